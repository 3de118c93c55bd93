# Reviews

## 2027-01-09, at 768d886
**No bug found.** All of this was tried on the built server.

- **Rules.** 36,000 random steps were compared with a separate model, reply by reply, and none differed. They leaned on band edges, the ends of a job's steps and levels a millilitre either side of a refusal, and had 179 quenches and 466 restarts. README.md's rehearsals run as written.
- **Input.** Signs, exponents, commas, huge numbers, Unicode, NULs, CR LF, lines at and over the limit, a line that never ends, and commands after an unknown one.
- **Clients and time.** 300 races of FIELD against HELIUM among 20 clients, a client that never reads, a paused process, 1,000 day-long SKIPs at once (0.5 s), and 300,000 saves (under 5 MB on disk).
- **Data.** 25 kills during a job, a disk that fails and recovers, each file removed or emptied, the journal cut short or corrupted, files replaced while in use, a folder reached through a link, and data saved by the build from before FIELD.

### For the owner to decide
1. **HELIUM can't spring a low reading during a ramp or a job,** though the ticket wants one "during a rehearsal". After `FIELD 3` and `SKIP 6089`, with the magnet already on its own and one second of `park` left, `HELIUM 450` gets `low_helium`. That level couldn't cause a quench. Sending HOLD first ends the engineer's job. This is the open question in NOTES.md.
2. **A long script stops partway if its sender hangs up without reading.** Of `HELIUM 1` to `HELIUM 1000`, sent at once, only the first 754 ran. A script that's cut off like that could leave the heater on. NOTES.md names the limit. Scripts of 50 lines always ran in full, and so did one of 3,000 whose replies were read.
3. **Swapping the data folder under a running server loses later changes, with no warning.** After `FIELD 1` and `SKIP 9000`, I renamed the folder and put a copy in its place. `FIELD 3` and `SKIP 9000` then showed 500 A, but a restart showed 166.667 A, since the server had gone on using the renamed folder. So stop the server before restoring a backup. Replacing the files themselves is noticed, and gets `unconfirmed`.
4. **Damage to the newest change is handled more strictly than NOTES.md says.** It says that the server logs it and goes back one change. That happened only when the journal was cut short after a crash, where a shown 500 A went back to 0 A. With one byte of that change altered, or the same cut after a clean stop, the server exits with 4. That's the store's way of starting, and it's safer, but it isn't what the owner settled.
