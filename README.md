# cues

A simulated cluster that delivers numbered theater cues to lighting and sound nodes. The network loses, delays and repeats messages, and every node, including the stage manager's, can crash and restart with only what it saved. SPEC.md has the brief, and NOTES.md has the rules.

## Running it

    stet build
    tmp/main                                    # a made-up show of 12 cues
    tmp/main --cues 100000 --loss 50 --summary  # a long, rough one
    tmp/main examples/tempest.cues --lighting 1 --seed 24 --timeline

Each run prints the nodes' logs, their totals and an audit. The last one's timeline includes a repair, a skip and a doubt:

    1.830s  lighting-1  asks for cue 2
    1.833s  manager     resends cue 2
    3.474s  lighting-1  logs cue 4 as skipped (missing)
    4.022s  sound-1     FIRES cue 5: The ship splits
    4.024s  sound-1     crashes
    4.557s  sound-1     restarts
    4.567s  sound-1     logs cue 5 as in doubt

A cue sheet has a line for each cue, in time order, such as `2.2s 800ms sound Thunder`: when it's called, how long it's good for, who it's for (`lighting`, `sound` or `both`) and what to do. `--help` lists the faults that you can set. The exit code is 0 if the audit passes, 1 if it fails, 2 for wrong input and 3 if output was lost.

## How it works

- **Calling.** The manager numbers a cue and saves it, and only then broadcasts it.
- **Gaps.** Every message from the manager has a *bulletin*: its latest number, and the deadline of each cue that hasn't expired. A node asks the manager for all that it lacks, and repeats that every `--retry`. It knows the deadline of a cue that it never got, so it can skip it on time even if the manager is down. Messages grow with the number of cues that are live at once.
- **A lost final cue** is noticed from the bulletin that the manager sends every `--heartbeat`.
- **Crashes.** A node saves its intent, fires, and saves the outcome. If it restarts and finds an intent with no outcome, it logs the cue as *in doubt* and moves on. A save is assumed to land whole or not at all.
- **Clocks.** Deadlines are on the manager's clock. Other clocks are assumed to be within `--margin` of it, and may jump. A node only fires with more than the margin to spare, and checks that again after saving its intent. Firing itself is assumed to take no time.

To see the audit catch late cues and overlong waits when the clocks are worse than the nodes assume:

    tmp/main --cues 200 --summary --delay 1s --clock-error 1s --margin 0s

The rules are in src/node.stet and src/manager.stet. src/desk.stet and src/booth.stet put them in machines that can crash, and src/cluster.stet joins those with a network.

## What's proved

For any messages, clock readings, crashes and restarts:

- No node fires a cue twice, or out of number order.
- A cue that's logged as fired went off, and one that's logged as skipped or passed didn't. No entry changes, and a node has no more doubts than crashes.
- A node whose clock is within the margin never fires a cue at or after its deadline.
- A node only skips a cue if its clock is within the margin of the deadline or past it, or the manager has called the cue and no longer lists it. The manager's rules only drop a cue that has expired.
- A node only waits for a cue that it lacks, and never asks to sleep past that cue's deadline on its own clock. It only goes idle when it has settled every cue that it has heard of.
- The manager's messages only announce numbers that it has saved, and its saved number never goes back.

## What's only tested or checked

The simulator isn't proved: that it gives each machine the right time and messages, and wakes it when it asks. Nor is it proved that a repair gets through, or that every log ends up complete. Those are tested on generated shows and faults. The cue sheet's reader and the report are tested by examples.

Every run is also audited against the cue sheet, for all seven rules in NOTES.md.
