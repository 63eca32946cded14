# cues

A simulated cluster that delivers numbered theater cues to lighting and sound nodes. The network loses, delays and repeats messages, and every node, including the stage manager's, can crash and restart with only what it saved. SPEC.md has the brief, and NOTES.md has the rules.

## Running it

    stet build
    tmp/main                                    # a made-up show of 12 cues
    tmp/main --cues 100000 --loss 50 --summary  # a long, rough one
    tmp/main examples/tempest.cues --lighting 1 --seed 94 --timeline

Each run prints the nodes' logs, their totals and an audit. The last one's timeline includes a repair, two skips in one save and a doubt:

    1.667s  sound-1     asks for cue 2
    1.697s  manager     resends cue 2
    3.929s  sound-1     logs cue 3 as skipped (missing)
    3.929s  sound-1     logs cue 4 as skipped (late)
    4.037s  sound-1     FIRES cue 5: The ship splits
    4.041s  sound-1     crashes
    4.665s  sound-1     restarts
    4.669s  sound-1     logs cue 5 as in doubt

A cue sheet has a line for each cue, in time order, such as `2.2s 800ms sound Thunder`: when it's to play, how long it's good for, who it's for (`lighting`, `sound` or `both`) and what to do. Its lifetime counts from that time, and a cue for both departments is every desk's own. `--help` lists the faults that you can set. The exit code is 0 if the audit passes, 1 if it fails, 2 for wrong input and 3 if output was lost.

### Standby

By default a cue only leaves the manager when it should already be playing, so any trouble just then costs it. `--standby` has the manager call each cue that long ahead, and give a GO at its time:

    tmp/main examples/tempest.cues --lighting 1 --standby 2s --seed 88 --timeline

In that run, cues 3 and 4 play on time with no GO, while the manager is down:

    0.012s  manager     calls cue 2 for sound, to play at 1.000s, good until 3.000s
    0.012s  manager     calls cue 3 for lighting, to play at 2.000s, good until 2.400s
    0.214s  manager     calls cue 4 for sound, to play at 2.200s, good until 3.000s
    1.000s  manager     gives GO for cue 2
    1.014s  sound-1     FIRES cue 2: Wind rises
    1.017s  manager     crashes
    2.027s  lighting-1  FIRES cue 3: Lightning
    2.211s  sound-1     FIRES cue 4: Thunder
    2.777s  manager     restarts

### A pulled cable

`--unplug NODE:FROM-TO` cuts one node off for one stretch, so that you can see how much standby a show needs. NODE is `manager` or a desk's name, exactly as the report gives it. FROM and TO are on the manager's clock, written with no spaces as on the sheet, and each is from 0s to a year. Every message that's sent to or by that node from FROM up to but not including TO is lost, while one that's already on its way still arrives. The node stays up and isn't told, and the random faults go on as well, unless you turn them off:

    tmp/main examples/tempest.cues --lighting 0 --loss 0 --crash 0 --unplug sound-1:1.5s-3.5s --timeline

That costs the thunder, which is cue 4:

    1.500s  sound-1  is unplugged
    2.208s  sound-1  misses cue 4, lost on the network
    3.500s  sound-1  is plugged back in
    3.691s  sound-1  logs cue 4 as skipped (missing)

The desk also skips the lightning, which it would never have played, since that expired before it could learn whose it was. Each desk that skipped any such cue gets a line under the totals:

    sound-1 skipped 1 of its own cues, and 1 of the other department's.

With `--standby 1s` as well, the desk has the thunder in time:

    1.204s  manager  calls cue 4 for sound, to play at 2.200s, good until 3.000s
    1.500s  sound-1  is unplugged
    2.215s  sound-1  FIRES cue 4: Thunder
    3.500s  sound-1  is plugged back in

A run has only one such stretch, so giving `--unplug` more than once is wrong input, even with the same value. For every other option, the last one counts.

## How it works

- **Calling.** The manager numbers all the cues that are due and saves them together, and only then broadcasts them. If it crashes in between, each one's line in the timeline ends with `, but crashes before sending it`.
- **Standby.** A cue is due `--standby` before its time. A node stands by with it until its own clock reads that time plus `--margin`, or until it gets any message that was sent at or after that time. A GO is just a heartbeat that's sent at that time, so a node can do without it. Meanwhile it keeps asking for any later cues that it lacks.
- **Gaps.** Every message from the manager has a *bulletin*: its latest number, and the department and deadline of each cue that hasn't expired. A node asks the manager for all the cues of its own that it lacks, and repeats that every `--retry`. Even if the manager is down, it can pass the other department's cue without ever getting it, and skip its own on time.
- **A lost final cue** is noticed from the bulletin that the manager sends every `--heartbeat`.
- **Catching up.** A node logs a whole run of cues that it can skip or pass in one save.
- **Crashes.** A node saves its intent, fires, and saves the outcome. If it restarts and finds an intent with no outcome, it logs the cue as *in doubt* and moves on. A save is assumed to land whole or not at all.
- **Clocks.** Deadlines are on the manager's clock. Other clocks are assumed to be within `--margin` of it, and may jump. A node only fires with more than the margin to spare, and checks that again after saving its intent. Firing itself is assumed to take no time.

To see the audit catch late cues and overlong waits when the clocks are worse than the nodes assume:

    tmp/main --cues 200 --summary --delay 1s --clock-error 1s --margin 0s

With `--standby 5s` as well, it catches early ones too.

The rules are in src/node.stet and src/manager.stet. src/desk.stet and src/booth.stet put them in machines that can crash, and src/cluster.stet joins those with a network.

## Limits

`--cues` is at most 1,000,000, and `--lighting` and `--sound` are each at most 100,000. More is wrong input. A sheet may be longer. Every desk logs every cue, so time and memory grow with their product, and a run that's near both limits won't fit in memory.

The audit judges each event as it happens, so the same cues take no more memory however long the show or an outage lasts. Only `--timeline` takes memory for all that it prints, which can be gigabytes: a desk that lacks cues lists them all at every `--retry`. A `--delay` or a `--retry` of days takes memory too, since each heartbeat is held until it arrives, and one that reaches a desk as it waits to retry leaves a timer until then. Ten days of either take about 0.6 GB on three desks.

Two kinds of show are slow to simulate:

- **Many thousands of cues that are live at once.** Every message lists every live cue, so time and memory grow with the square of their number. 20,000 that are called 30ms apart take about 15s, and 10,000 that are called 1us apart with `--write 0s --crash 0` take 2.5 GB. A single burst is cheaper, but one of 100,000 still takes a minute and 6 GB with the default faults. Cues on standby count as live, from when they're called, so `--cues 20000 --standby 365d` takes about 50s and 1.3 GB.
- **Shows that last for months.** Every heartbeat is simulated, so a year takes about a minute, on standby or not. A cable that stays out after the show is over adds nothing to that.

## What's proved

**Of the nodes' rules,** for any messages, clock readings, crashes and restarts:

- No node fires a cue twice, or out of number order.
- A cue that's logged as fired went off, and one that's logged as skipped or passed didn't. No entry changes. A node only logs a doubt about a cue whose intent it finds at a restart, and has no more doubts than crashes.
- A node that holds its next cue, if that's one of its own, saves its intent to fire as soon as its clock or a message shows that the cue's time has come, and no sooner. It then fires. If its clock is within `--margin` of the deadline at either step, it skips the cue instead.
- A node on standby needs no GO to wake it: it never asks to sleep past the cue's time plus `--margin`. But a cue that's good for no more than twice the margin can only play if a message shows that its time has come.
- While a node waits or stands by, it asks within each `--retry` for all the listed cues of its own that it lacks and could still play.
- A running node takes in every cue that reaches it, and only waits for a cue that it lacks or is standing by with. It only goes idle when its saved log has every cue that it has heard of.
- A node logs a whole run of skips and passes in one save, up to the next cue that it could still play, or to the last that it has heard of. No cue is skipped just to join a run.
- The manager's messages only announce numbers that it has saved, and its saved number never goes back.

**Of every simulated show,** whatever its sheet, standby, faults and seed, by the sheet's times and the manager's clock (src/rules.stet):

- The manager never saves a cue more than `--standby` before its time on the sheet.
- Each cue in a message is the sheet's cue of that number, even after the manager crashes. A bulletin has the sheet's departments and deadlines, and leaves out no cue up to its latest number that hasn't expired.
- No message that's sent to or by a node while it's unplugged ever arrives.
- A node only fires its own department's cues, with the sheet's instruction, and only passes the other's.
- A node only asks and waits for its own department's cues, however bad its clock is.
- A node only skips a cue that has expired, or one of its own that will within `--margin` plus `--clock-error`.
- If `--margin` is at least `--clock-error`, no cue plays before its time on the sheet, or at or after its deadline.
- With such a margin, no node waits past the deadline of its next cue, once it has heard of it. Standing by is waiting, but time spent down or saving isn't.

**Of the command:** the simulation gets exactly the nodes, margin, standby, intervals and faults that the options give, including the times of a pulled cable. No run makes up more cues, or has more nodes, than "Limits" allows. The audit is given that show's whole history, with or without `--timeline`, and a run only exits with 0 if the audit finds nothing. The simulator only keeps a list of events for `--timeline`, and leaves out the waits, which aren't printed.

In these rules, a node only holds or has heard of what has reached it since it last started. A crash makes it forget the cues that it had on standby, so one that restarts while it's cut off plays none of them, and doesn't log them until a message gets through.

The proofs stop at the assumptions under "How it works". Those about firings, log entries, requests and waits in a show speak of the events that the simulator records. They don't say that any cue gets played: a show in which every cue arrives too late meets them all, and passes the audit, so read a run's totals for its skips.

## What's only tested or checked

- That broadcasts and repairs get through, that a run ends, and that every log is then complete. These are tested on generated shows and faults.
- That the simulator records each firing, log entry, request and wait, and keeps a desk's disk across a restart.
- That the simulator really makes each fault, at the rate and over the range that it's given, for every machine and every kind of message, and that it keeps to `--heartbeat` and `--retry`.
- That the timeline marks just those calls that were never sent, and that the lines under the totals split each desk's skips rightly. These are tested on generated shows.
- That a pulled cable loses nothing else, that it's in the timeline ahead of anything else at its instants, that it changes nothing before FROM, and that a seed's clocks and crashes don't depend on it. These are tested on examples and generated seeds.
- That the manager saves all the cues that are due together and calls them in order, and that a run's save takes no longer than any other. These are tested on generated bursts and backlogs.
- That the simulator wakes a desk on standby as soon as its clock or a message shows that the time has come, that each GO is given when it should be, and that a seed's clocks and crashes don't depend on the standby. These are tested on generated shows and faults.
- That memory doesn't grow with the length of a show or an outage. This is measured on generated shows, with a `--retry` of up to a minute, and by hand on a three-hour show (slow/three_hours.sh).
- The options' defaults, which values are accepted and how the rest are refused, `--seed` and `--cues`, the cue sheet's reader, reading `--unplug` and finding the node that it names, the report and the audit itself. These are tested by examples.

Every run is also audited against the cue sheet, for rules 1 to 8 and 10 in NOTES.md. The audit doesn't see saves, arrivals or what a desk holds, so it can't check rules 9, 11 and 12.
