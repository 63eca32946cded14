// What desks make of lost cues, backlogs and bursts.
import server/scenarios
import ../main { expect_output }

// The desk misses cue 1 and gets cue 2, and no repair comes in time.
const first_cue_lost =
  "--lighting 1 --sound 0 --repeat 0 --loss 50 --crash 0 --heartbeat 1h --retry 1h --seed 21"

test "a lost cue of the other department's doesn't hold up a desk" with scenarios {
  expected = """
    cue  instruction  lighting-1
      1  Rain         passed
      2  Flash        fired

    node        crashes  fired  passed  skipped (late)  skipped (missing)  in doubt
    lighting-1        0      1       1               0                  0         0

    Audit passed: every cue is logged, and none fired twice, late or out of order.
    """
  expect_output("0s 10s sound Rain\n1s 500ms lighting Flash\n", first_cue_lost, expected)
}

test "a lost cue for both departments holds up later ones until it expires" with scenarios {
  expected = """
    cue  instruction  lighting-1
      1  Storm        skipped (missing)
      2  Flash        skipped (late)

    node        crashes  fired  passed  skipped (late)  skipped (missing)  in doubt
    lighting-1        0      0       0               1                  1         0

    Audit passed: every cue is logged, and none fired twice, late or out of order.
    """
  expect_output("0s 10s both Storm\n1s 500ms lighting Flash\n", first_cue_lost, expected)
}

test "a cue that expired before a desk heard of it is skipped, whoever it was for" with scenarios {
  expected = """
    cue  instruction  lighting-1
      1  Rain         skipped (missing)
      2  Flash        fired

    node        crashes  fired  passed  skipped (late)  skipped (missing)  in doubt
    lighting-1        0      1       0               0                  1         0
    lighting-1 skipped 0 of its own cues, and 1 of the other department's.

    Audit passed: every cue is logged, and none fired twice, late or out of order.
    """
  expect_output("0s 500ms sound Rain\n1s 500ms lighting Flash\n", first_cue_lost, expected)
}

test "with every message lost, the log is completed after the last deadline" with scenarios {
  cue_sheet = """
    1s 3.1s sound Wind
    2s 1s lighting Flash
    """
  arguments = "--lighting 0 --loss 100 --repeat 0 --crash 0 --delay 0s --write 0s "
    + "--clock-error 0s --timeline --summary"
  expected = """
      time  node     event
    1.000s  manager  calls cue 1 for sound, good until 4.100s
    1.000s  sound-1  misses cue 1, lost on the network
    2.000s  manager  calls cue 2 for lighting, good until 3.000s
    2.000s  sound-1  misses cue 2, lost on the network
    4.200s  sound-1  logs cue 1 as skipped (missing)
    4.200s  sound-1  logs cue 2 as skipped (missing)

    node     crashes  fired  passed  skipped (late)  skipped (missing)  in doubt
    sound-1        0      0       0               0                  2         0
    sound-1 skipped 1 of its own cues, and 1 of the other department's.

    Audit passed: every cue is logged, and none fired twice, late or out of order.
    """
  expect_output(cue_sheet, arguments, expected)
}

test "a desk that has missed 99 cues catches up in time for the next" with scenarios {
  chase = List.filled_by(100, i => "{i * 250}ms 200ms lighting Chase\n").join("")
  expected = """
    node        crashes  fired  passed  skipped (late)  skipped (missing)  in doubt
    lighting-1        1      2       0               0                 99         0

    Audit passed: every cue is logged, and none fired twice, late or out of order.
    """
  expect_output(
    "{chase}27.3s 500ms lighting Blackout\n",
    "--lighting 1 --sound 0 --repeat 0 --loss 0 --delay 0s --crash 1 "
      + "--downtime 1m --seed 1042 --summary",
    expected,
  )
}

test "a burst of the other department's cues doesn't cost the cue after it" with scenarios {
  layers = "0s 10s sound Layer\n".repeat(100)
  expected = """
    node        crashes  fired  passed  skipped (late)  skipped (missing)  in doubt
    lighting-1        0      1     100               0                  0         0

    Audit passed: every cue is logged, and none fired twice, late or out of order.
    """
  expect_output(
    "{layers}0s 500ms lighting Flash\n",
    "--lighting 1 --sound 0 --repeat 0 --loss 0 --delay 0s --crash 0 --summary",
    expected,
  )
}

test "each desk fires its own part of a burst, and passes the rest" with scenarios {
  burst = """
    0s 1s sound Wind
    0s 1s sound Rain
    0s 1s lighting Flash
    0s 1s sound Thunder
    0s 1s both Wreck
    """
  expected = """
    cue  instruction  lighting-1  sound-1
      1  Wind         passed      fired
      2  Rain         passed      fired
      3  Flash        fired       passed
      4  Thunder      passed      fired
      5  Wreck        fired       fired

    node        crashes  fired  passed  skipped (late)  skipped (missing)  in doubt
    lighting-1        0      2       3               0                  0         0
    sound-1           0      4       1               0                  0         0

    Audit passed: every cue is logged, and none fired twice, late or out of order.
    """
  expect_output(burst, "--lighting 1 --repeat 0 --loss 0 --delay 0s --crash 0", expected)
}
