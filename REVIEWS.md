# Reviews

## 2027-01-09, at 41acf2a
**One bug found,** which takes a failing disk. This review looked where the one below didn't, on the built server.

- **Numbers.** 60,000 generated spellings, with long runs of zeros, exponents and values near powers of two, were read as currents, fields and rates, and 6,000 as levels. Each reply matched exact arithmetic. Also the largest rate through a restart, a byte order mark, telnet's codes, bare CRs, comments, and replies sent back as requests.
- **Clients and time.** The clock kept pace under floods from up to 200 clients, though one flood held up a newcomer for 10 s. Also the minute for a line in real time, 15,000 connections in turn, a half-closed script of 50,000 lines, and SIGTERM during scripts.
- **Starting and stopping.** 486 kills and full-disk errors, one at each disk call of a start and a stop, on new, clean and crashed data. Six signals during a job, closed output, a second server during a job, `DATA_THERE`, odd paths, a folder with other files in it, and one data folder inside another.
- **Saving.** 150 copies of a busy server's folder, syncs that fail once or for good, syncs of up to 80 s, and a disk that turns read-only.

### Bug: while the disk stays broken, polls show a current that a restart then loses
**Input.** Start a new magnet with `--speed 0`, and send `FIELD 3` and `SKIP 6090`. Then have the disk fail a sync and refuse to truncate, as one does that turns read-only after an error:

    strace -f -o /dev/null -p PID -e inject=fdatasync,ftruncate:error=EIO

Send `QUENCH`, which gets `ERR unconfirmed the command may or may not have been saved, so check with STATUS`. Reconnect, and send `STATUS` and `RECORD`. Stop the server, start it without the fault, and send `STATUS`.

**Right answer.** The two STATUS replies agree on the magnet's current, whether or not the quench counted, or else the first says that it can't tell yet. The refusal and README.md both say that STATUS settles an `unconfirmed` command, and rule 5 in NOTES.md says that a restart never loses a current that a poll has shown.

**What it did.** Five seconds after the refusal, STATUS gave `OK state=holding output=0.000 magnet=500.000 …`, and RECORD gave `OK quench=none`. After the restart, STATUS gave `OK state=quenched output=0.000 magnet=0.000 … quench=button … dumped=500.000 …`. That happened after both SIGTERM, which exited with 0, and a kill.

The clock does it too, and then no client gets an error. At `--speed 100`, in the `ramp` step of `FIELD 0` from 3 T, a poll showed `magnet=353.000` five seconds into such a fault, and a restart showed `magnet=332.500`.

If only the sync fails, the replies agree. That includes `set_disk_fault(:error)` in a test, which doesn't show the bug.

### For the owner to decide
The four points below still stand, and there's one more.

- **A script's last line is dropped without a word if it has no newline.** With the heater on and `RAMP 500` running, I sent `SKIP 3000\nHEATER OFF` and closed the sending side. The only reply was SKIP's OK. The heater stayed on, and `SKIP 86400` then quenched the magnet. NOTES.md says that such a line isn't run, which is safe, but an ERR would tell the sender.

## 2027-01-09, at 768d886
**No bug found.** All of this was tried on the built server.

- **Rules.** 36,000 random steps were compared with a separate model, reply by reply, and none differed. They leaned on band edges, the ends of a job's steps and levels a millilitre either side of a refusal, and had 179 quenches and 466 restarts. README.md's rehearsals run as written.
- **Input.** Signs, exponents, commas, huge numbers, Unicode, NULs, CR LF, lines at and over the limit, a line that never ends, and commands after an unknown one.
- **Clients and time.** 300 races of FIELD against HELIUM among 20 clients, a client that never reads, a paused process, 1,000 day-long SKIPs at once (0.5 s), and 300,000 saves (under 5 MB on disk).
- **Data.** 25 kills during a job, a disk that fails and recovers, each file removed or emptied, the journal cut short or corrupted, files replaced while in use, a folder reached through a link, and data saved by the build from before FIELD.

### For the owner to decide
1. **HELIUM can't spring a low reading during a ramp or a job,** though the ticket wants one "during a rehearsal". After `FIELD 3` and `SKIP 6089`, with the magnet already on its own and one second of `park` left, `HELIUM 450` gets `low_helium`. That level couldn't cause a quench. Sending HOLD first ends the engineer's job. This is the open question in NOTES.md.
2. **A long script stops partway if its sender hangs up without reading.** Of `HELIUM 1` to `HELIUM 1000`, sent at once, only the first 754 ran. A script that's cut off like that could leave the heater on. NOTES.md names the limit. Scripts of 50 lines always ran in full, and so did one of 3,000 whose replies were read.
3. **Swapping the data folder under a running server loses later changes, with no warning.** After `FIELD 1` and `SKIP 9000`, I renamed the folder and put a copy in its place. `FIELD 3` and `SKIP 9000` then showed 500 A, but a restart showed 166.667 A, since the server had gone on using the renamed folder. So stop the server before restoring a backup. Replacing the files themselves is noticed, and gets `unconfirmed`.
4. **Damage to the newest change is handled more strictly than NOTES.md says.** It says that the server logs it and goes back one change. That happened only when the journal was cut short after a crash, where a shown 500 A went back to 0 A. With one byte of that change altered, or the same cut after a clean stop, the server exits with 4. That's the store's way of starting, and it's safer, but it isn't what the owner settled.
