# Notes

## Open questions
None.

## Rules that must always hold
1. **Never twice.** No node fires a cue twice, even across a restart.
2. **In order.** A node fires and logs cues in number order.
3. **Never late.** No cue plays at or after its deadline, as long as the clocks are within the margin.
4. **The log is true.** A cue that's logged as fired went off, and one that's logged as skipped or passed didn't. Only a crash leaves one in doubt, and only one that the node had begun to fire. No entry ever changes.
5. **No needless skip.** A node only skips a cue that may have expired.
6. **The show goes on.** No node waits for a cue past its deadline.
7. **Nothing goes unnoticed.** Once messages get through, every node's log accounts for every cue, including the last.
8. **Its own cues.** No node asks or waits for a cue that's only for the other department, or skips one before its deadline. No node passes a cue of its own.
9. **One save for a run.** A run of cues that a node can already skip or pass holds up its next cue by one save at most, however long the run is.
10. **Never early.** No cue plays before its time on the sheet, as long as the clocks are within the margin, whatever happens to messages and whenever a crash falls.
11. **No GO needed.** A node that has its next cue, and stays up, needs no further message to play it. It begins to fire as soon as it's sure of the time and isn't saving, unless it has to skip the cue by then.
12. **Unplugged is cut off.** No message that's sent to or by a node while it's unplugged ever arrives.
13. **Only when asked.** `--unplug` has no effect on a run that doesn't give it, not even on the random draws.
14. **All is audited.** The audit judges every event, including each request and wait, whatever is printed.

## Other rules
- A cue is due to be called `--standby` before its time on the sheet, but not before 0s. Its lifetime counts from its time on the sheet. If the manager is down when it's due, it calls the cue when it's back, with the same deadline, even if that has passed.
- The manager saves all the cues that are due in one save, including any that fell due during its last save or while it was down. It then calls them in number order, in one message, so a desk gets or misses them together.
- If that save lands as the manager crashes, the message is never sent. Its cues still count as called at that time, so they can be repaired and get their GO.
- A cue gets a GO if its save landed before its time, even if the manager has restarted since, is saving other cues, or the cue expires at that very time. Cues with the same time share one. A GO that falls due while the manager is down, or at the instant of its crash or restart, is never given.
- A GO tells all that a heartbeat does. It can be lost, delayed or repeated, with no line in the timeline for that.
- A node is sure that a cue's time has come once its clock reads that time plus the margin, or once it gets any message that the manager sent at or after that time. A call is sent when its save ends. Until then the node stands by and saves nothing for the cue, so a crash leaves no doubt, and it asks for the cue again.
- While it stands by, a node asks every `--retry` for all the later cues of its own that it knows it lacks. It asks at once if it hasn't asked since its last log entry or within `--retry`, and sends nothing if it lacks none.
- A cue is for lighting, sound or both, and every node follows the whole numbering. A node logs the other department's cue as passed as soon as it's next, if it has the cue or its bulletin lists it, even before its time or after it has expired. With neither, the cue has expired and the node can't tell whose it was, so it logs a skip (missing).
- The lines under the totals split a desk's skips, late and missing alike, by the sheet's departments. A cue for both is the desk's own, and a doubt isn't a skip.
- A missing cue that's the node's own, or for both, holds up later ones until it expires, even if they expire first.
- A node may skip a cue of its own just before its deadline, by at most its margin plus its clock's error, so as not to risk playing it late. That can be before the cue's time. A cue on standby is skipped (late) once the node's clock reads the deadline less the margin, even if the node becomes sure of the time at that instant.
- A run stops at the first cue that the node would fire, must stand by with or must still wait for, and no cue is skipped sooner to join one. A cue that expires while its intent is being saved starts a run. A firing's outcome and a doubt each have a save of their own.
- A save takes as long whatever it holds, and a crash leaves all of it or none.
- A desk is waiting for a cue if that's the next one to log, it has heard of it since it last started, and it isn't saving. That includes standing by. The audit fails any such wait that goes past the deadline on the manager's clock, even if the cause is a clock that's slower than the margin allows.
- Random losses and crashes stop at the show's last deadline, and the run goes on until every log is complete. So even `--loss 100` ends, with every cue logged and none fired.
- A node is unplugged from FROM up to but not including TO, even past the last deadline. A desk that has missed the end of the show completes its log from the first heartbeat at or after TO.
- Only the time that a message is sent decides whether the cable loses it. So an unplugged manager still answers a request that was on its way, and the answer is lost. It still calls cues and gives GOs too.
- The timeline shows the cable's losses as it shows random ones. It always has `is unplugged` at FROM and `is plugged back in` at TO, ahead of anything else at that instant, even if the node is down or the show is over.
- An unplugged node stays up, keeps what it holds and isn't told. That isn't a crash, and no crash or restart ends it. A seed plans the same crashes, and gives the same starting clocks, with or without `--unplug`.
- `--unplug` takes a node's name exactly as the report gives it, and times with no spaces, as on the sheet. It can only be given once.
- Half of the crashes are aimed at the moments just after a cue's time on the sheet, and the rest fall anywhere in its lifetime. A seed plans the same crashes, and gives the same starting clocks, whatever the standby. A node's clock gets a new error at each restart.
- A line of a sheet may end with LF, CR LF, CR or any of Unicode's other line endings. Blank lines and lines that start with `#` are ignored.
- A time or a lifetime, in a sheet or an option, is at most a year, and `--write` times the number of cues is at most 1,000 years. That keeps arithmetic on times exact.
