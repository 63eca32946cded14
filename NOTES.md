# Notes

## Open questions
None.

## Rules that must always hold
1. **Never twice.** No desk fires a cue twice, even across a restart.
2. **In order.** A desk fires and logs cues in number order.
3. **Never late.** No cue plays at or after its deadline, as long as the clocks are within the margin.
4. **The log is true.** A cue that's logged as fired went off, and one that's logged as skipped or passed didn't. Only a crash leaves one in doubt, and only one that the desk had begun to fire. No entry ever changes.
5. **No needless skip.** A desk only skips a cue that may have expired.
6. **The show goes on.** No desk waits for a cue past its deadline.
7. **Nothing goes unnoticed.** Once messages get through, every desk's log accounts for every cue, including the last.
8. **Its own cues.** No desk asks or waits for a cue that's only for the other department, or skips one before its deadline. No desk passes a cue of its own.
9. **One save for a run.** A run of cues that a desk can already skip or pass holds up its next cue by one save at most, however long the run is.
10. **Never early.** No cue plays before its time on the sheet, as long as the clocks are within the margin, whatever happens to messages and whenever a crash falls.
11. **No GO needed.** A desk that has its next cue, and stays up, needs no further message to play it. It begins to fire as soon as it's sure of the time and isn't saving, unless it has to skip the cue by then.
12. **Unplugged is cut off.** No message that's sent to or by a node while it's unplugged ever arrives.
13. **All is audited.** The audit judges every event, including each request and wait, whatever is printed.

## Other rules
- **Calling.** No cue is due before 0s. One that falls due while the manager is saving or down joins its next save, with the same deadline, even if that has passed. A save's cues go out in one message as it ends, so a desk gets or misses them together. If a crash stops that message, they still count as called, so they can be repaired and get their GO.
- **GO.** A cue gets a GO if its save landed before its time, even if the manager has restarted since, is saving other cues, or the cue expires at that very time. Cues with the same time share one. A GO that falls due while the manager is down, or at the instant of its crash or restart, is never given. The timeline has no line for one that's lost, delayed or repeated.
- **Standby.** A desk saves nothing for a cue that it stands by with, so a crash leaves no doubt, and it asks for the cue again. It asks for the later cues that it lacks at once if it hasn't asked since its last log entry or within `--retry`, and sends nothing if it lacks none.
- **Passing.** A desk passes the other department's cue as soon as it's next, if it has the cue or its bulletin lists it, even before its time or after it has expired.
- **Skipping.** A missing cue of the desk's own holds up later ones until it expires, even if they expire first. A desk may skip a cue of its own before its deadline, by at most its margin plus its clock's error, and that can be before the cue's time. A cue on standby is skipped (late) once the desk's clock reads the deadline less the margin, even if the desk becomes sure of the time at that instant.
- **Saves.** A save takes as long whatever it holds. A cue that expires while its intent is being saved starts a run of skips and passes. A firing's outcome and a doubt each have a save of their own.
- **Waiting.** The audit fails any wait that goes past the deadline on the manager's clock, even if the cause is a clock that's slower than the margin allows.
- **Totals.** The lines under the totals count late and missing skips alike, by the sheet's departments. A doubt isn't a skip.
- **The end of a run.** Random losses and crashes stop at the show's last deadline, and the run goes on until every log is complete. So even `--loss 100` ends, with every cue logged and none fired.
- **Unplugging.** A cable stays out until TO, through any crash or restart and even past the last deadline. A desk that has missed the end of the show then completes its log from the first heartbeat at or after TO. Unplugging isn't a crash, so the node keeps what it holds, and the manager still calls cues, gives GOs and answers a request that was on its way, though all of that is lost. The timeline shows those losses as it shows random ones, and always has `is unplugged` at FROM and `is plugged back in` at TO, even if the node is down or the show is over.
- **Seeds.** A seed fixes the starting clocks and the planned times of the crashes, whatever the standby or the cable. Half of those times are aimed at the moments just after a cue's time on the sheet, and the rest fall anywhere in its lifetime. A desk's clock gets a new error at each restart.
- **Line endings.** A line of a sheet may end with LF, CR LF, CR or any of Unicode's other line endings. Blank lines and lines that start with `#` are ignored.
- **Times.** A time or a lifetime, in a sheet or an option, is at most a year, and `--write` times the number of cues is at most 1,000 years. That keeps arithmetic on times exact.
