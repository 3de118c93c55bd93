# Notes

## Open questions
- **What does a restart do to a ramp?** SPEC.md only says that the magnet's current survives. Here a restart is a power cut: the ramp is dropped, the heater goes off, the switch closes on the current that was last saved, and the output comes back at 0 A.
- **May a ramp go faster while the magnet is disconnected?** Real supplies allow it. SPEC.md says that no ramp exceeds its band's rate, so here it doesn't.
- **How close is a match?** SPEC.md gives no tolerance, so the currents have to be equal, to the milliamp.
- **Which magnet is it?** SPEC.md gives no numbers. Ours are invented, for a 3 T magnet of one polarity.
- **Should requests that are sent together be answered one by one?** Here their replies go out together, after the last is saved. So a slow disk delays them all, and a crash can leave many commands saved but unanswered. Simply sending each at once would cut off a script whose sender has hung up, perhaps with the heater on.
- **Should the server start when its data may be missing?** If the newest saved change is damaged, the store takes it for an unfinished write, logs that and goes back one change, which can lose a current that a poll showed. With no data, as when it's run from another folder, it logs a warning and starts a new magnet at 0 A. `DATA_THERE=1` in its environment refuses the second, and refusing the first would also stop it after some power cuts.
- **May a magnet be run down on less than 500 L?** SPEC.md only asks for enough helium to finish. Here every ramp has to end with our reserve of 500 L, so a magnet that's short of it needs FILL or QUENCH first.

## Rules that must always hold
1. The heater never turns on unless the supply's current matches the magnet's.
2. No ramp is ever faster than the limit of the band that it's in.
3. No ramp starts with too little helium to finish. One that starts reaches its target without a quench, unless someone stops it.
4. While the switch is closed, nothing but a quench changes the magnet's current.
5. A restart never changes the magnet's current, and never loses a current that a poll has shown.
6. A quench always leaves a record, which polls show until someone acknowledges it.

## Other rules
- Simulated time moves once in each real second, by `--speed` seconds, so the first step of a ramp may come at any point in its first real second.
- Time stands still while the server is stopped or can't save, and never catches up. A save that takes over a second loses the whole seconds that it spans. Polls still get the last saved state.
- The server doesn't start if it can't save its restart.
- A step of a ramp ends at a band's edge, so each leg takes a whole number of seconds, rounded up.
- A ramp's progress is the share of its time that has passed.
- A ramp to the present output is checked like any other, and is over at once.
- Repeating a heater command, HOLD, FILL or RESET succeeds and changes nothing. Reversing the heater starts the whole wait again.
- Only the latest quench's record is kept. Its `at` is the real time at which it was simulated, even inside a SKIP.
- A restart doesn't acknowledge a quench, refill the helium or cool the coil.
- A blank line gets no reply, and a line that never ends isn't run. A client that's silent for an hour, or takes a minute over one line, is disconnected, and any ramp goes on.
- Requests that arrive together are run in order, even after a refusal. If their sender hangs up, they still run, up to 64 KB of replies (about 400 commands).
