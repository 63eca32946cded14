# cues

In a theater, a *cue* is a numbered instruction, such as dimming the lights or playing thunder, that's only of use until its deadline. This program rehearses a show's cues on a simulated network that loses, delays and repeats messages, between machines that crash and restart with only what they saved. It tells you which cues played and which were lost, and checks that none played twice, late or out of order.

## A first run

A *cue sheet* has a line for each cue, in time order. This one is examples/tempest.cues:

    # time  lifetime  department  instruction
    0s      3s        lighting    House lights out
    1s      2s        sound       Wind rises
    2s      400ms     lighting    Lightning
    2.2s    800ms     sound       Thunder
    4s      2s        both        The ship splits

Each line says when the cue is to play, how long it's good for, which department it's for (`lighting`, `sound` or `both`) and what to do. So the thunder is cue 4, which may play from 2.2s, and expires at its *deadline* of 3s.

Build the program with `stet build`, and then run the sheet:

    tmp/main examples/tempest.cues --lighting 1 --seed 94

It prints this:

    cue  instruction       lighting-1  sound-1
      1  House lights out  fired       passed
      2  Wind rises        passed      fired
      3  Lightning         fired       skipped (missing)
      4  Thunder           passed      skipped (late)
      5  The ship splits   fired       in doubt

    node        crashes  fired  passed  skipped (late)  skipped (missing)  in doubt
    lighting-1        0      3       2               0                  0         0
    sound-1           2      1       1               1                  1         1
    sound-1 skipped 1 of its own cues, and 1 of the other department's.

    Audit passed: every cue is logged, and none fired twice, late or out of order.

The simulated machines are called *nodes*. One of them is the stage *manager*, which *calls* each cue by sending it to all the others. Those are the *desks*, here lighting-1 and sound-1, which play the cues. A desk's own cues are those for its department or for both, but it logs every cue, with one of five outcomes:

| Outcome | What it means |
|-|-|
| fired | The desk played the cue. |
| passed | The cue was only for the other department, so the desk had nothing to do. |
| skipped (late) | The desk had the cue, but its time ran out before the desk could play it. |
| skipped (missing) | The cue's time ran out while the desk didn't have it. |
| in doubt | The desk crashed after it had begun to fire the cue, and can't tell whether it went off. It moves on, so as never to play it twice. |

The second table has each desk's totals. A desk also skips the other department's cue if that expires before it learns whose it was, as sound-1 did with the lightning. That costs the show nothing, so a line under the totals says how many of the skips were of that kind.

The last line is the *audit*, which checks all that happened against the sheet. Skipping a cue that has run out of time doesn't fail it, so read the totals to see what a show lost. The exit code is 0 if the audit passes, 1 if it fails, 2 for wrong input and 3 if output was lost.

## Trying other settings

`--help` lists the options, which set the number of desks and each kind of fault. The faults are random, but the same `--seed` and options always give the same run. With no sheet, the program makes up a show:

    tmp/main                                    # a made-up show of 12 cues
    tmp/main --cues 100000 --loss 50 --summary  # a long, rough one, without the table of cues

### The timeline

`--timeline` begins the report with what happened, event by event. For the first run, that includes a repair, two skips in one save and the doubt:

    1.667s  sound-1     asks for cue 2
    1.697s  manager     resends cue 2
    3.929s  sound-1     logs cue 3 as skipped (missing)
    3.929s  sound-1     logs cue 4 as skipped (late)
    4.037s  sound-1     FIRES cue 5: The ship splits
    4.041s  sound-1     crashes
    4.665s  sound-1     restarts
    4.669s  sound-1     logs cue 5 as in doubt

**Only the timeline shows how long after its time a cue played.** A cue that's good for ten minutes can play after nine, and the table still just says `fired`. To the audit, a cue is only late from its deadline on.

### Standby

By default, a cue only leaves the manager when it should already be playing, so any trouble just then costs it. `--standby` has the manager call each cue that long ahead, and give a *GO*, which is a message that says that the cue's time has come:

    tmp/main examples/tempest.cues --lighting 1 --standby 2s --seed 88 --timeline

In that run, cues 3 and 4 play on time with no GO, while the manager is down:

    0.012s  manager     calls cue 2 for sound, to play at 1.000s, good until 3.000s
    0.012s  manager     calls cue 3 for lighting, to play at 2.000s, good until 2.400s
    0.214s  manager     calls cue 4 for sound, to play at 2.200s, good until 3.000s
    1.000s  manager     gives GO for cue 2
    1.014s  sound-1     FIRES cue 2: Wind rises
    1.017s  manager     crashes
    2.027s  lighting-1  FIRES cue 3: Lightning
    2.211s  sound-1     FIRES cue 4: Thunder
    2.777s  manager     restarts

**Many short cues at one time can be skipped, whatever the standby.** A desk fires its cues one by one, and each firing takes two saves, so the later ones can expire even with no loss or crash. Of thirty lines of `1s 300ms lighting Lamp`, run with `--lighting 1 --sound 0 --loss 0 --crash 0 --standby 1s`, 13 are fired and 17 are skipped as late.

### A pulled cable

`--unplug NODE:FROM-TO` cuts one node off for one stretch, so that you can see how much standby a show needs. NODE is `manager` or a desk's name, exactly as the report gives it. FROM and TO are on the manager's clock, written with no spaces as on the sheet, and each is from 0s to a year. Every message that's sent to or by that node from FROM up to but not including TO is lost, while one that's already on its way still arrives. The node stays up and isn't told, and the random faults go on as well, unless you turn them off:

    tmp/main examples/tempest.cues --lighting 0 --loss 0 --crash 0 --unplug sound-1:1.5s-3.5s --timeline

That costs the thunder, which is cue 4:

    1.500s  sound-1  is unplugged
    2.208s  sound-1  misses cue 4, lost on the network
    3.500s  sound-1  is plugged back in
    3.691s  sound-1  logs cue 4 as skipped (missing)

With `--standby 1s` as well, the desk has the thunder in time:

    1.204s  manager  calls cue 4 for sound, to play at 2.200s, good until 3.000s
    1.500s  sound-1  is unplugged
    2.215s  sound-1  FIRES cue 4: Thunder
    3.500s  sound-1  is plugged back in

A run has only one such stretch, so giving `--unplug` more than once is wrong input, even with the same value. For every other option, the last one counts.

### Comparing settings

**Compare settings over many seeds,** or turn the random faults off, because one seed can mislead. Whatever the standby or the cable, a seed plans its crashes for the same times. But how long each one lasts can change, and with that, whether a later one finds its node up. So can the losses and delays. For example:

    tmp/main examples/tempest.cues --lighting 0 --loss 0 --seed 13 --timeline

The desk crashes at 2.182s, is back at 2.436s and plays the thunder. With `--standby 2s` it crashes at the same time, but isn't back until 3.226s, and so by bad luck the thunder is lost.

## How it works

- **Calling.** The manager numbers all the cues that are due and saves them together, and only then broadcasts them. If it crashes in between, each one's line in the timeline ends with `, but crashes before sending it`.
- **Gaps.** Every message from the manager has a *bulletin*, which gives its latest number, and the department and deadline of each cue that hasn't expired. A desk asks the manager for all the cues of its own that it lacks, and repeats that every `--retry`. Even if the manager is down, it can pass the other department's cue without ever getting it, and skip its own on time.
- **A lost final cue** is noticed from a *heartbeat*, which is a bulletin that the manager sends every `--heartbeat`.
- **Catching up.** A desk logs a whole run of cues that it can skip or pass in one save.
- **Crashes.** A desk saves its intent to fire, fires, and saves the outcome. If it restarts and finds an intent with no outcome, it logs the cue as in doubt and moves on. A save is assumed to land whole or not at all.
- **Clocks.** Deadlines are on the manager's clock. A desk assumes that its own clock is within `--margin` of that, though it may jump, and `--clock-error` says how far off it can really be. A desk only fires with more than the margin to spare, and checks that again after saving its intent. Firing itself is assumed to take no time.
- **Standby.** A cue is due `--standby` before its time. A desk stands by with it until its own clock reads that time plus `--margin`, or until it gets any message that was sent at or after that time. A GO is just a heartbeat that's sent at that time, so a desk can do without it. Meanwhile it keeps asking for any later cues that it lacks.

If the clocks are worse than the desks assume, the audit catches late cues and overlong waits, as in this run:

    tmp/main --cues 200 --summary --delay 1s --clock-error 1s --margin 0s

With `--standby 5s` as well, it catches early ones too.

## Finding your way in the code

SPEC.md has the brief, and NOTES.md has the rules.

- src/node.stet has the rules that a desk follows, and src/manager.stet has the manager's. src/desk.stet and src/booth.stet put them in machines that can crash.
- src/cluster.stet runs those machines through a show. Its parts in src/cluster/ have the network, the crashes, the booth's schedule, the heartbeats and the running of the desks.
- src/recording.stet hands each event to src/audit.stet, and keeps those that src/report.stet will print.
- src/main.stet is the command, and src/command_line.stet reads its input or refuses it.
- src/rules.stet and src/truth.stet state what's proved of a show. They and the audit repeat parts of the code on purpose, so keep them apart from what they check.
- A module's tests are beside it, and those of the whole command are in src/command/. The scripts in test/ and slow/ run large shows through the built program.

`stet prove` checks the proofs, and `stet test --scripts` runs the tests.

## Limits

`--cues` is at most 1,000,000, and `--lighting` and `--sound` are each at most 100,000. More is wrong input. A sheet may be longer. Every desk logs every cue, so time and memory grow with their product, and a run that's near both limits won't fit in memory.

The audit judges each event as it happens, so the same cues take no more memory however long the show or an outage lasts. Only `--timeline` takes memory for all that it prints, which can be gigabytes: a desk that lacks cues lists them all at every `--retry`. A `--delay` or a `--retry` of days takes memory too, since each heartbeat is held until it arrives, and one that reaches a desk as it waits to retry leaves a timer until then. Ten days of either take about 0.6 GB on three desks.

Two kinds of show are slow to simulate:

- **Many thousands of cues that are live at once.** Every message lists every live cue, so time and memory grow with the square of their number. 20,000 that are called 30ms apart take about 15s, and 10,000 that are called 1us apart with `--write 0s --crash 0` take 2.5 GB. A single burst is cheaper, but one of 100,000 still takes a minute and 6 GB with the default faults. Cues on standby count as live, from when they're called, so `--cues 20000 --standby 365d` takes about 50s and 1.3 GB.
- **Shows that last for months.** Every heartbeat is simulated, so a year takes about a minute, on standby or not. A cable that stays out after the show is over adds nothing to that.

## What's proved

**The desks and the manager** are proved to keep these rules, for any messages, clock readings, crashes and restarts:

- No desk fires a cue twice, or out of number order.
- A cue that's logged as fired went off, and one that's logged as skipped or passed didn't. No entry changes. A desk only logs a doubt about a cue whose intent it finds at a restart, and has no more doubts than crashes.
- A desk that holds its next cue, if that's one of its own, saves its intent to fire as soon as its clock or a message shows that the cue's time has come, and no sooner. It then fires. If its clock is within `--margin` of the deadline at either step, it skips the cue instead.
- A desk on standby needs no GO to wake it: it never asks to sleep past the cue's time plus `--margin`. But a cue that's good for no more than twice the margin can only play if a message shows that its time has come.
- While a desk waits or stands by, it asks within each `--retry` for all the listed cues of its own that it lacks and could still play.
- A running desk takes in every cue that reaches it, and only waits for a cue that it lacks or is standing by with. It only goes idle when its saved log has every cue that it has heard of.
- A desk logs a whole run of skips and passes in one save, up to the next cue that it could still play, or to the last that it has heard of. No cue is skipped just to join a run.
- The manager's messages only announce numbers that it has saved, and its saved number never goes back.

**Every simulated show** is proved to keep these, whatever its sheet, standby, faults and seed. They go by the sheet's times and the manager's clock:

- The manager never saves a cue more than `--standby` before its time on the sheet.
- Each cue in a message is the sheet's cue of that number, even after the manager crashes. A bulletin has the sheet's departments and deadlines, and leaves out no cue up to its latest number that hasn't expired.
- No message that's sent to or by a node while it's unplugged ever arrives.
- A desk only fires its own department's cues, with the sheet's instruction, and only passes the other's.
- A desk only asks and waits for its own department's cues, however bad its clock is.
- A desk only skips a cue that has expired, or one of its own that will within `--margin` plus `--clock-error`.
- If `--margin` is at least `--clock-error`, no cue plays before its time on the sheet, or at or after its deadline.
- With such a margin, no desk waits past the deadline of its next cue, once it has heard of it. Standing by is waiting, but time spent down or saving isn't.

**The command** is proved to give the simulation exactly the desks, margin, standby, intervals and faults that the options give, including the times of a pulled cable. No run makes up more cues, or has more desks, than "Limits" allows. The audit is given every event of that show, with or without `--timeline`, and a run only exits with 0 if the audit finds nothing. The simulator only keeps a list of events for `--timeline`, and leaves out the waits, which aren't printed.

In these rules, a desk only holds or has heard of what has reached it since it last started. A crash makes it forget the cues that it had on standby, so one that restarts while it's cut off plays none of them, and doesn't log them until a message gets through.

The proofs stop at the assumptions under "How it works". Those about firings, log entries, requests and waits in a show speak of the events that the simulator records. They don't say that any cue gets played: a show in which every cue arrives too late meets them all, and passes the audit, so read a run's totals for its skips.

## What's only tested or checked

- Tests on generated shows and faults check that broadcasts and repairs get through, that a run ends, and that every log is then complete.
- Tests check that the simulator records each firing, log entry, request and wait, and keeps a desk's disk across a restart.
- Tests check that the simulator really makes each fault, at the rate and over the range that it's given, for every node and every kind of message, and that it keeps to `--heartbeat` and `--retry`.
- Tests on generated shows check that the timeline marks just those calls that were never sent, and that the lines under the totals split each desk's skips rightly.
- Tests on examples and generated seeds check that a pulled cable loses nothing else, that it's in the timeline ahead of anything else at its instants, and that it changes nothing before FROM.
- Tests on generated bursts and backlogs check that the manager saves all the cues that are due together and calls them in order, and that a run's save takes no longer than any other.
- Tests on generated shows and faults check that the simulator wakes a desk on standby as soon as its clock or a message shows that the time has come, and that each GO is given when it should be.
- A test on generated seeds checks that the starting clocks and the planned times of the crashes don't depend on the standby or the cable. Some seeded runs also have their whole output fixed by tests.
- Memory is measured to see that it doesn't grow with the length of a show or an outage. That's done on generated shows, with a `--retry` of up to a minute, and by hand on a three-hour show (slow/three_hours.sh).
- Examples test the options' defaults, which values are accepted and how the rest are refused, `--seed` and `--cues`, the cue sheet's reader, reading `--unplug` and finding the node that it names, the report and the audit itself.

Every run is also audited against the cue sheet, for rules 1 to 8 and 10 in NOTES.md. The audit doesn't see saves, arrivals or what a desk holds, so it can't check rules 9, 11 and 12.
