# Reviews

## 2027-01-06, at ae50944

**No bug found.**

### What I tried
- 20,000 generated shows with a pulled cable, mixing every fault, standby and margin, with FROM and TO on or 1ms from a call, a cue's time or a deadline. A separate checker read each timeline, table and totals. It looked for cues that played twice, early, late or through the cable, wrong or missing GOs, needless losses and misplaced `is unplugged` lines, and with the faults off, for cues that should have played.
- Odd times and `--unplug` values, and sheets that were empty, cut short, repeated, not UTF-8, or held `#`, control codes or odd line endings. Sheets came through links and pipes too, and from the program's own output.
- A million cues, a thousand desks, year-long options and README.md's sample timelines.

### For the owner to decide
Each of these keeps to NOTES.md, but could hurt a user. The audit passes in every one that ran to its end. A `/` separates a sheet's lines.

1. **A long outage can fill memory, even with `--summary`,** and README.md's "Limits" doesn't say so. It happens when a desk knows that it lacks cues as the cable is pulled, so it depends on the seed.
   - A three-hour show, from `awk 'BEGIN { for (i = 0; i < 3000; i++) print 60 + int(i * 3.6) "s 2s both Q" }'`, with `--lighting 10 --sound 10 --standby 4h --crash 0 --seed 7 --unplug manager:0.25s-4h --summary`, took 8s and 3.5 GB. With seed 1 it took 1.8 GB, and 29 MB without the cable.
   - `30d 1s sound Bows`, with `--lighting 0 --standby 365d --seed 7 --unplug sound-1:0.3s-30d --summary`, took 4.6 GB. With 365d for both 30d's, I stopped it at 10 GB, after 10s. At that rate it needs about 55 GB. I didn't count this as a bug, since the show of a real length still ended in seconds.
2. **A crash undoes a desk's whole standby.** Take `1s 1s sound Wind / 10s 1s sound Thunder / 20s 1s sound Bell`, with `--lighting 0 --loss 0 --standby 1m --seed 9 --unplug sound-1:0.5s-30s`. The desk has all three cues, crashes at 1.9s and is back at 3.6s. It loses Thunder and Bell, and logs nothing more until 30s. No standby is long enough for that, and crashes are on by default. Should a desk save the cues that it holds?
3. **One lost cue with a long lifetime stalls a desk for the whole outage.** Take `1s 10m sound Ambience / 1.1s 1s sound Thunder`, with `--lighting 0 --crash 0 --seed 12 --unplug manager:1.15s-5m`. The desk has Thunder in time, but waits five minutes for Ambience and then skips Thunder. SPEC.md asks both for number order and that no cue stalls the show.
4. **A short cue does need its GO.** Take `1s 40ms sound Snap`, with `--lighting 0 --loss 0 --crash 0 --write 0s --delay 0s --standby 1s`. It played for all of 40 seeds, and for none with `--unplug sound-1:0.5s-2s`. By the clock alone, a cue's lifetime has to be more than twice the margin, plus a save.
5. **The totals overstate what an outage cost.** In README.md's own example, where the cable "costs the thunder", sound-1 has 2 under `skipped (missing)`. The other is a lighting cue that it would never have played.
6. **A second `--unplug` replaces the first with no warning.** `--unplug sound-1:0s-2s --unplug manager:25s-26s`, on the sheet in 2 with the faults off, plays every cue, so someone who meant two cables would think that the show survives both.
7. **The timeline can say `calls` for a cue that was never sent.** Take `1s 1s sound Thunder`, with `--lighting 0 --loss 0 --seed 1671 --timeline`. The manager `calls cue 1` and `crashes` at 1.001s, and the desk logs it as missing with no `misses` line. The cue was only saved.

## 2027-01-06, at c8ac6b4

**No bug found.** This review looked mostly at runs with no pulled cable.

### What I tried
- 10,000 generated shows with every fault, many with clocks worse than the margin. A separate checker found just the early and late cues that the audit named, and no double firing, false entry or incomplete log. Each gave the same output and exit code as the build from before `--unplug` (ec6ed77).
- 10,000 shows with crashes as the only fault, mixing standby, margin and heartbeat. Given the crashes and restarts, and which saves landed at a crash, a separate model predicted every call and firing to the millisecond.
- Options at their edges, 100,000 desks, a three-hour show on standby with one fault turned up at a time, and instructions with wide characters, terminal escapes and direction marks.

### For the owner to decide
None of these breaks a rule in NOTES.md, and the audit passes in each run whose verdict I read. A `/` separates a sheet's lines.

1. **Heavy loss with a long standby can fill memory too, with no cable pulled.** The three-hour show of 3,000 cues above, with `--lighting 10 --sound 10 --standby 4h --loss 90 --summary`, took 11s and 7.6 GB, against 0.4 GB at the default loss. On the default three desks it took 1.2 GB, and with `--timeline` for `--summary` it printed 830 MB. README.md's "Limits" covers many live cues, but doesn't say how much loss and more desks add.
2. **One seed can make standby look harmful.** A seed keeps its crash times whatever the standby, but not how long each crash lasts. `examples/tempest.cues --lighting 0 --loss 0 --seed 13` plays the thunder, and with `--standby 2s` loses it. The desk crashes at 2.182s in both, and is back at 2.436s in one and 3.226s in the other. Someone who's finding out how much standby a show needs has to try many seeds, or turn the random faults off.
3. **Cues that share a time can be lost with no loss or crash.** Thirty lines of `1s 300ms lighting Lamp`, with `--lighting 1 --sound 0 --loss 0 --crash 0 --standby 1s`, fire 13 and skip 17 as late, though the desk has them all in advance. Each firing takes two saves, so more standby can't help.
4. **Only the timeline shows how long after its time a cue played.** `1s 10m sound Ambience`, with `--lighting 0 --loss 0 --crash 0 --unplug sound-1:0s-9m`, plays nine minutes after its time. The table says `fired`, and the audit says that none fired late, so the outage seems to have cost nothing.
5. **A short final cue gets fewer crashes than `--crash` says.** `1s 100ms sound Snap`, with `--lighting 0 --crash 100`, crashed the desk for only 341 of seeds 1 to 400, and for all of them with a lifetime of 2s. Crashes stop at the last deadline, even those that were aimed at that cue.
6. **Naming two departments leaves one out with no warning.** `2m 1s lighting sound Storm` is a lighting cue with the instruction `sound Storm`, which the sound desk passes.
