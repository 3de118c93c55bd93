# Notes

## Open questions
None.

## Rules that must always hold
1. The heater never turns on unless the supply's current matches the magnet's.
2. No ramp is ever faster than the limit of the band that it's in.
3. No ramp starts with too little helium to finish. One that starts reaches its target without a quench, unless someone stops it.
4. While the switch is closed, nothing but a quench changes the magnet's current.
5. A restart never changes the magnet's current, and never loses a current that a poll has shown.
6. A quench always leaves a record, which polls show until someone acknowledges it.
7. A job (what FIELD starts) that's accepted and left alone ends, without a quench, in just the time and helium that it quoted, with the magnet at the new current, the switch closed and the output at 0.
8. Every second of a job keeps rules 1 to 6, and they're checked as firmly as outside one.
9. A job goes the same way however SKIP or `--speed` cuts up its time, even when one SKIP spans it all.
10. An ended job never resumes, and only the next accepted FIELD changes its record.
11. Once HELIUM has answered OK, the level is exactly the one given, and a restart keeps it.
12. HELIUM by itself never moves a current, the switch or the coil's temperature.
13. Even while the disk is failing, no reply shows a current, a helium level or a record that a restart then contradicts, unless a later command or the passing of time changed it.
14. A script of up to 16 KB that's sent at once leaves the magnet the same whether or not its sender reads the replies.
15. A line with no newline never runs.

## Other rules
- Simulated time moves once in each real second, by `--speed` seconds, so the first step of a ramp may come at any point in its first real second.
- Time stands still while the server is stopped or can't save, and never catches up. A save that takes over a second loses the whole seconds that it spans. Polls get the last saved state meanwhile, unless it's `in_doubt`, which a save that's only slow doesn't cause.
- A malformed poll gets its usual refusal, even while polls are `in_doubt`.
- The server doesn't start if it can't save its restart.
- A step of a ramp ends at a band's edge, so each leg takes a whole number of seconds, rounded up.
- A ramp's progress is the share of its time that has passed.
- A ramp to the present output is checked like any other, and is over at once.
- Repeating a heater command, HOLD, FILL or RESET succeeds and changes nothing. Reversing the heater starts the whole wait again.
- Only the latest quench's record is kept. Its `at` is the real time at which it was simulated, even inside a SKIP.
- A restart doesn't acknowledge a quench, refill the helium or cool the coil.
- A blank line gets no reply. A client that's silent for an hour, or takes a minute over one line, is disconnected with no reply, and any ramp goes on.
- A last line with no newline gets `too_long`, and not `unfinished`, if it has over 1,025 bytes, which is the limit and a CR.
- A script goes on after a refusal that leaves the connection open. A longer one than 16 KB is answered 16 KB at a time.
- A client that reads none of its replies for a minute, once they have backed up, is disconnected.
- Each connection is counted as 1 MB, for a script's replies, so a server with 256 MB is `full` at 128 clients.
- A field is read as a current is, so zeros after its sixth decimal don't count.
- A level is read as a current is, so zeros after its third decimal don't count.
- HELIUM's `low_helium` has an explanation of its own, since FILL wouldn't help there.
- A QUENCH that's refused for `no_current` doesn't end a job.
- In the second that one step of a job ends, the job is already in the next, and that's the step that JOB shows if it's ended then.
- FIELD's `low_helium` has the same explanation as RAMP's, though it's about the whole job.

### Settled by the owner
- A restart is a power cut: any ramp is dropped, the heater goes off, the switch closes on the current that was last saved, and the output comes back at 0 A.
- A ramp keeps to its band's rate even while the magnet is disconnected.
- Two currents match only if they're equal, to the milliamp.
- The magnet is the one in README.md, of 3 T and one polarity, and its numbers are invented.
- The replies to requests that are sent together go out together, after the last is saved. So a slow disk delays them all, and a crash can leave many commands saved but unanswered.
- The server starts even if its data may be missing. With no data, it logs a warning and starts a new magnet at 0 A, unless `DATA_THERE=1` is in its environment.
- On damaged data, the server exits with 4. Only a newest change that's cut short after a crash is dropped, with a line in the log, and that can lose a current that a poll showed.
- The server has to be stopped before its data folder is moved or a backup is restored. Changes that are accepted in the moment after such a swap can be lost.
- HELIUM is refused when it would leave a running ramp or job short. A trainer can send HOLD first.
- Every ramp has to end with the reserve of 500 L, even one that runs the magnet down, so a magnet that's short of it needs FILL or QUENCH first.
