# Notes

## Rules that must always hold
1. The heater never turns on unless the supply's current matches the magnet's, to the milliamp.
2. No ramp is ever faster than the limit of the band that it's in, even while the magnet is disconnected.
3. No ramp starts with too little helium to finish. One that starts reaches its target without a quench, unless someone stops it.
4. While the switch is closed, nothing but a quench changes the magnet's current.
5. A restart never changes the magnet's current. Even while the disk is failing, no reply shows a current, a helium level or a record that a restart then contradicts, unless a later command or the passing of time changed it.
6. A quench always leaves a record, which polls show until someone acknowledges it.
7. Every second of a job (what FIELD starts) keeps rules 1 to 6, and they're checked as firmly as outside one.
8. A job that's accepted and left alone ends, without a quench, in just the time and helium that it quoted, with the magnet at the new current, the switch closed and the output at 0. It goes the same way however SKIP or `--speed` cuts up its time, even when one SKIP spans it all.
9. An ended job never resumes, and only the next accepted FIELD changes its record.
10. Once HELIUM has answered OK, the level is exactly the one given. By itself, it never moves a current, the switch or the coil's temperature.
11. A script of up to 16 KB that's sent at once leaves the magnet the same whether or not its sender reads the replies.
12. A line with no newline never runs.

## Other rules
- Zeros after the last decimal that a number may have don't count.
- Repeating a heater command, HOLD, FILL or RESET succeeds and changes nothing. Reversing the heater starts the whole wait again.
- A step of a ramp ends at a band's edge, so each leg takes a whole number of seconds, rounded up.
- A ramp's progress is the share of its time that has passed.
- A ramp to the present output is checked like any other, and is over at once.
- Even a ramp that runs the magnet down has to end with 500 L, so a magnet that's short of that needs FILL or QUENCH first.
- `low_helium` has one explanation for RAMP and FIELD, and another for HELIUM, where FILL wouldn't help.
- In the second that one step of a job ends, the job is already in the next, and that's the step that JOB shows if it's ended then.
- Only the latest quench's record is kept. Its `at` is the real time at which it was simulated, even inside a SKIP.
- Simulated time moves once in each real second, by `--speed` seconds, so the first step of a ramp may come at any point in its first real second.
- Time stands still while the server is stopped or can't save, and never catches up. A save that takes over a second loses the whole seconds that it spans. Being slow doesn't put it in doubt, so polls get the last saved state meanwhile.
- A malformed poll gets its usual refusal, even while polls are `in_doubt`.
- A restart doesn't acknowledge a quench or cool the coil.
- The server doesn't start if it can't save its restart.
- With no data, the server logs a warning and starts a new magnet at 0 A. If `DATA_THERE=1` is in its environment, it exits with 2 instead.
- A script's replies wait until its last command is saved, so a slow disk delays them all, and a crash can leave many commands saved but unanswered. A script of over 16 KB is answered 16 KB at a time.
- A blank line gets no reply.
- A last line with no newline gets `too_long`, and not `unfinished`, if it has over 1,025 bytes, which is the limit and a CR.
- A client is disconnected with no reply if it's silent for an hour, takes a minute over one line, or reads none of its replies for a minute once they have backed up. Any ramp goes on.
- Each connection is counted as 1 MB, for a script's replies, so a server with 256 MB is `full` at 128 clients.
