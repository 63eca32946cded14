// What a run prints: the table of cues, the totals, the timeline and the audit's verdict.
import server/scenarios { CommandResult, run_command }
import ../main { expect_output, no_faults, tempest, with_tool }

test "a sheet's show is reported cue by cue" with scenarios {
  expected = """
    cue  instruction  lighting-1  sound-1
      1  Dim          fired       passed
      2  Thunder      passed      skipped (late)
      3  Blackout     fired       fired

    node        crashes  fired  passed  skipped (late)  skipped (missing)  in doubt
    lighting-1        0      2       1               0                  0         0
    sound-1           0      1       1               1                  0         0

    Audit passed: every cue is logged, and none fired twice, late or out of order.

    """
  with_tool(() => {
    expect run_command("show --lighting 1 {no_faults}") == CommandResult { stdout: expected }
  })
}

test "a sheet with no cues gets empty tables, and passes the audit" with scenarios {
  cue_sheet = "# No cues yet\n\n"
  arguments = "--lighting 0"
  expected = """
    cue  instruction  sound-1

    node     crashes  fired  passed  skipped (late)  skipped (missing)  in doubt
    sound-1        0      0       0               0                  0         0

    Audit passed: every cue is logged, and none fired twice, late or out of order.
    """
  expect_output(cue_sheet, arguments, expected)
}

test "--summary leaves out the table of cues, and nothing else" with scenarios {
  with_tool(() => {
    expect run_command("show --summary").stdout == run_command("show").stdout.cut_text("\n\n").1
  })
}

test "the totals say how many of a desk's skips were the other department's" with scenarios {
  arguments = "--lighting 0 --loss 0 --crash 0 --unplug sound-1:1.5s-3.5s"
  expected = """
    cue  instruction       sound-1
      1  House lights out  passed
      2  Wind rises        fired
      3  Lightning         skipped (missing)
      4  Thunder           skipped (missing)
      5  The ship splits   fired

    node     crashes  fired  passed  skipped (late)  skipped (missing)  in doubt
    sound-1        0      2       1               0                  2         0
    sound-1 skipped 1 of its own cues, and 1 of the other department's.

    Audit passed: every cue is logged, and none fired twice, late or out of order.
    """
  expect_output(tempest, arguments, expected)
}

test "only a desk that skipped the other department's cues gets a line, even with --summary"
    with scenarios {
  cue_sheet = """
    1s 2s sound Wind
    2s 400ms lighting Lightning
    2.2s 800ms sound Thunder
    2.5s 500ms both Blackout
    5s 10ms sound Snap
    6s 2s lighting Dawn
    """
  arguments = "--lighting 2 --sound 2 --loss 100 {no_faults} --margin 20ms "
    + "--unplug sound-2:1.5s-3.5s --summary"
  expected = """
    node        crashes  fired  passed  skipped (late)  skipped (missing)  in doubt
    lighting-1        0      3       3               0                  0         0
    lighting-2        0      3       3               0                  0         0
    sound-1           0      3       2               1                  0         0
    sound-2           0      1       1               1                  3         0
    sound-2 skipped 3 of its own cues, and 1 of the other department's.

    Audit passed: every cue is logged, and none fired twice, late or out of order.
    """
  expect_output(cue_sheet, arguments, expected)
}

test "the timeline tells the story, and a sheet can't put control codes in it" with scenarios {
  expected = """
      time  node        event
    1.050s  manager     calls cue 1 for sound, good until 2.050s
    1.050s  lighting-1  logs cue 1 as passed
    1.050s  sound-1     FIRES cue 1: Bell\u{fffd}[2J
    1.050s  sound-1     logs cue 1 as fired
    """
  with_tool(() => {
    expect run_command("bell --timeline --lighting 1 {no_faults}").stdout.cut_text("\n\n").0
      == expected
  })
}

test "the timeline says so if the manager crashes between saving a cue and sending it"
    with scenarios {
  cue_sheet = """
    1s 1s sound Thunder
    """
  arguments = "--lighting 0 --loss 0 --seed 1671 --timeline"
  expected = """
      time  node     event
    1.001s  manager  calls cue 1 for sound, good until 2.000s, but crashes before sending it
    1.001s  manager  crashes
    2.103s  manager  restarts
    2.223s  sound-1  logs cue 1 as skipped (missing)

    cue  instruction  sound-1
      1  Thunder      skipped (missing)

    node     crashes  fired  passed  skipped (late)  skipped (missing)  in doubt
    sound-1        0      0       0               0                  1         0

    Audit passed: every cue is logged, and none fired twice, late or out of order.
    """
  expect_output(cue_sheet, arguments, expected)
}

test "a cue that's sent just before the manager crashes is a plain call" with scenarios {
  cue_sheet = """
    1s 1s sound Thunder
    """
  arguments = "--lighting 0 --loss 0 --seed 5104 --timeline"
  expected = """
      time  node     event
    1.015s  manager  calls cue 1 for sound, good until 2.000s
    1.015s  manager  crashes
    1.091s  sound-1  FIRES cue 1: Thunder
    1.092s  sound-1  logs cue 1 as fired
    2.768s  manager  restarts

    cue  instruction  sound-1
      1  Thunder      fired

    node     crashes  fired  passed  skipped (late)  skipped (missing)  in doubt
    sound-1        0      1       0               0                  0         0

    Audit passed: every cue is logged, and none fired twice, late or out of order.
    """
  expect_output(cue_sheet, arguments, expected)
}

test "bad clocks make cues play late and desks wait too long, unless the margin covers them"
    with scenarios {
  with_tool(() => {
    bad_clocks = "--cues 200 --summary --delay 1s --clock-error 1s"
    expect run_command(bad_clocks).exit_code == 0

    trusting = run_command("{bad_clocks} --margin 0s")
    expect trusting.exit_code == 1 and trusting.stdout.contains("played late")
    expect trusting.stdout.contains("was waited for past its deadline")
  })
}

test "a clock that's faster than the margin plays a cue early, and the audit fails" with scenarios {
  cue_sheet = """
    10s 5s lighting Blackout
    """
  arguments = "--standby 5s --lighting 1 --sound 0 --loss 0 --crash 0 --delay 0s --write 0s "
    + "--clock-error 1s --margin 0s --seed 6"
  expected = """
    cue  instruction  lighting-1
      1  Blackout     fired

    node        crashes  fired  passed  skipped (late)  skipped (missing)  in doubt
    lighting-1        0      1       0               0                  0         0

    Audit FAILED:
      lighting-1: cue 1 played early
    """
  expect_output(cue_sheet, arguments, expected, exit_code: 1)
}

test "a failed audit lists each stall once, among the late cues, in the order they came"
    with scenarios {
  cue_sheet = """
    1s 500ms both Storm
    3s 500ms both Flash
    5s 500ms both Bows
    """
  arguments = "--lighting 1 --loss 50 --repeat 0 --crash 0 --delay 1s --write 0s "
    + "--clock-error 1s --margin 0s --seed 11 --summary"
  expected = """
    node        crashes  fired  passed  skipped (late)  skipped (missing)  in doubt
    lighting-1        0      1       0               0                  2         0
    sound-1           0      3       0               0                  0         0

    Audit FAILED:
      sound-1: cue 1 was waited for past its deadline
      sound-1: cue 1 played late
      lighting-1: cue 1 was waited for past its deadline
      sound-1: cue 2 was waited for past its deadline
      sound-1: cue 2 played late
    """
  expect_output(cue_sheet, arguments, expected, exit_code: 1)
}
