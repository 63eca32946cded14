// These tests run the real main on a simulated machine.
import server/scenarios { CommandResult, run_command, write_file }

pub fn with_tool(scene: fn()) {
  scenarios.run(
    main,
    autostart: false,
    files: [
      ("show", "1s 2s lighting Dim\n2s 0s sound Thunder\n3s 1s both Blackout\n"),
      ("bell", "1.05s 1s sound Bell\u{1b}[2J\n"),
      ("bad", "1s 2s props Sword\n"),
    ],
    scene,
  )
}

pub const no_faults = "--loss 0 --repeat 0 --crash 0 --delay 0s --write 0s --clock-error 0s"

// Runs a sheet, and expects just this output.
pub fn expect_output(cue_sheet: Str, arguments: Str, expected: Str, exit_code: u8 = 0) {
  with_tool(() => {
    write_file("show.cues", cue_sheet)
    expect run_command("show.cues {arguments}")
      == CommandResult { exit_code, stdout: "{expected}\n" }
  })
}

// Expects the command to print nothing but this message, and to exit with 2.
pub fn expect_refusal(arguments: Str, message: Str) {
  with_tool(() => {
    expect run_command(arguments) == CommandResult { exit_code: 2, stderr: "cues: {message}\n" }
  })
}

pub const tempest = """
  # time  lifetime  department  instruction
  0s      3s        lighting    House lights out
  1s      2s        sound       Wind rises
  2s      400ms     lighting    Lightning
  2.2s    800ms     sound       Thunder
  4s      2s        both        The ship splits
  """

test "a sheet's show is reported cue by cue" with scenarios {
  expected = """
    cue  instruction  lighting-1  sound-1
      1  Dim          fired       passed
      2  Thunder      passed      skipped (late)
      3  Blackout     fired       fired

    node        crashes  fired  passed  skipped (late)  skipped (missing)  in doubt
    lighting-1        0      2       1               0                  0         0
    sound-1           0      1       1               1                  0         0

    Audit passed: every cue is logged, and none fired twice, late or out of order.

    """
  with_tool(() => {
    expect run_command("show --lighting 1 {no_faults}") == CommandResult { stdout: expected }
  })
}

test "bad clocks make cues play late and desks wait too long, unless the margin covers them"
    with scenarios {
  with_tool(() => {
    bad_clocks = "--cues 200 --summary --delay 1s --clock-error 1s"
    expect run_command(bad_clocks).exit_code == 0

    trusting = run_command("{bad_clocks} --margin 0s")
    expect trusting.exit_code == 1 and trusting.stdout.contains("played late")
    expect trusting.stdout.contains("was waited for past its deadline")
  })
}

test "--summary leaves out the table of cues, and nothing else" with scenarios {
  with_tool(() => {
    expect run_command("show --summary").stdout == run_command("show").stdout.cut_text("\n\n").1
  })
}

test "the timeline tells the story, and a sheet can't put control codes in it" with scenarios {
  expected = """
      time  node        event
    1.050s  manager     calls cue 1 for sound, good until 2.050s
    1.050s  lighting-1  logs cue 1 as passed
    1.050s  sound-1     FIRES cue 1: Bell\u{fffd}[2J
    1.050s  sound-1     logs cue 1 as fired
    """
  with_tool(() => {
    expect run_command("bell --timeline --lighting 1 {no_faults}").stdout.cut_text("\n\n").0
      == expected
  })
}

// The desk misses cue 1 and gets cue 2, and no repair comes in time.
const first_cue_lost =
  "--lighting 1 --sound 0 --repeat 0 --loss 50 --crash 0 --heartbeat 1h --retry 1h --seed 21"

test "a lost cue of the other department's doesn't hold up a desk" with scenarios {
  expected = """
    cue  instruction  lighting-1
      1  Rain         passed
      2  Flash        fired

    node        crashes  fired  passed  skipped (late)  skipped (missing)  in doubt
    lighting-1        0      1       1               0                  0         0

    Audit passed: every cue is logged, and none fired twice, late or out of order.
    """
  expect_output("0s 10s sound Rain\n1s 500ms lighting Flash\n", first_cue_lost, expected)
}

test "a lost cue for both departments holds up later ones until it expires" with scenarios {
  expected = """
    cue  instruction  lighting-1
      1  Storm        skipped (missing)
      2  Flash        skipped (late)

    node        crashes  fired  passed  skipped (late)  skipped (missing)  in doubt
    lighting-1        0      0       0               1                  1         0

    Audit passed: every cue is logged, and none fired twice, late or out of order.
    """
  expect_output("0s 10s both Storm\n1s 500ms lighting Flash\n", first_cue_lost, expected)
}

test "a cue that expired before a desk heard of it is skipped, whoever it was for" with scenarios {
  expected = """
    cue  instruction  lighting-1
      1  Rain         skipped (missing)
      2  Flash        fired

    node        crashes  fired  passed  skipped (late)  skipped (missing)  in doubt
    lighting-1        0      1       0               0                  1         0
    lighting-1 skipped 0 of its own cues, and 1 of the other department's.

    Audit passed: every cue is logged, and none fired twice, late or out of order.
    """
  expect_output("0s 500ms sound Rain\n1s 500ms lighting Flash\n", first_cue_lost, expected)
}

test "a desk that has missed 99 cues catches up in time for the next" with scenarios {
  chase = List.filled_by(100, i => "{i * 250}ms 200ms lighting Chase\n").join("")
  expected = """
    node        crashes  fired  passed  skipped (late)  skipped (missing)  in doubt
    lighting-1        1      2       0               0                 99         0

    Audit passed: every cue is logged, and none fired twice, late or out of order.
    """
  expect_output(
    "{chase}27.3s 500ms lighting Blackout\n",
    "--lighting 1 --sound 0 --repeat 0 --loss 0 --delay 0s --crash 1 --downtime 1m --seed 1042 --summary",
    expected,
  )
}

test "a burst of the other department's cues doesn't cost the cue after it" with scenarios {
  layers = "0s 10s sound Layer\n".repeat(100)
  expected = """
    node        crashes  fired  passed  skipped (late)  skipped (missing)  in doubt
    lighting-1        0      1     100               0                  0         0

    Audit passed: every cue is logged, and none fired twice, late or out of order.
    """
  expect_output(
    "{layers}0s 500ms lighting Flash\n",
    "--lighting 1 --sound 0 --repeat 0 --loss 0 --delay 0s --crash 0 --summary",
    expected,
  )
}

test "each desk fires its own part of a burst, and passes the rest" with scenarios {
  burst = """
    0s 1s sound Wind
    0s 1s sound Rain
    0s 1s lighting Flash
    0s 1s sound Thunder
    0s 1s both Wreck
    """
  expected = """
    cue  instruction  lighting-1  sound-1
      1  Wind         passed      fired
      2  Rain         passed      fired
      3  Flash        fired       passed
      4  Thunder      passed      fired
      5  Wreck        fired       fired

    node        crashes  fired  passed  skipped (late)  skipped (missing)  in doubt
    lighting-1        0      2       3               0                  0         0
    sound-1           0      4       1               0                  0         0

    Audit passed: every cue is logged, and none fired twice, late or out of order.
    """
  expect_output(burst, "--lighting 1 --repeat 0 --loss 0 --delay 0s --crash 0", expected)
}

test "a clock that's faster than the margin plays a cue early, and the audit fails" with scenarios {
  cue_sheet = """
    10s 5s lighting Blackout
    """
  arguments = "--standby 5s --lighting 1 --sound 0 --loss 0 --crash 0 --delay 0s --write 0s "
    + "--clock-error 1s --margin 0s --seed 6"
  expected = """
    cue  instruction  lighting-1
      1  Blackout     fired

    node        crashes  fired  passed  skipped (late)  skipped (missing)  in doubt
    lighting-1        0      1       0               0                  0         0

    Audit FAILED:
      lighting-1: cue 1 played early
    """
  expect_output(cue_sheet, arguments, expected, exit_code: 1)
}

test "the totals say how many of a desk's skips were the other department's" with scenarios {
  arguments = "--lighting 0 --loss 0 --crash 0 --unplug sound-1:1.5s-3.5s"
  expected = """
    cue  instruction       sound-1
      1  House lights out  passed
      2  Wind rises        fired
      3  Lightning         skipped (missing)
      4  Thunder           skipped (missing)
      5  The ship splits   fired

    node     crashes  fired  passed  skipped (late)  skipped (missing)  in doubt
    sound-1        0      2       1               0                  2         0
    sound-1 skipped 1 of its own cues, and 1 of the other department's.

    Audit passed: every cue is logged, and none fired twice, late or out of order.
    """
  expect_output(tempest, arguments, expected)
}

test "only a desk that skipped the other department's cues gets a line, even with --summary"
    with scenarios {
  cue_sheet = """
    1s 2s sound Wind
    2s 400ms lighting Lightning
    2.2s 800ms sound Thunder
    2.5s 500ms both Blackout
    5s 10ms sound Snap
    6s 2s lighting Dawn
    """
  arguments = "--lighting 2 --sound 2 --loss 100 {no_faults} --margin 20ms "
    + "--unplug sound-2:1.5s-3.5s --summary"
  expected = """
    node        crashes  fired  passed  skipped (late)  skipped (missing)  in doubt
    lighting-1        0      3       3               0                  0         0
    lighting-2        0      3       3               0                  0         0
    sound-1           0      3       2               1                  0         0
    sound-2           0      1       1               1                  3         0
    sound-2 skipped 3 of its own cues, and 1 of the other department's.

    Audit passed: every cue is logged, and none fired twice, late or out of order.
    """
  expect_output(cue_sheet, arguments, expected)
}

test "the timeline says so if the manager crashes between saving a cue and sending it"
    with scenarios {
  cue_sheet = """
    1s 1s sound Thunder
    """
  arguments = "--lighting 0 --loss 0 --seed 1671 --timeline"
  expected = """
      time  node     event
    1.001s  manager  calls cue 1 for sound, good until 2.000s, but crashes before sending it
    1.001s  manager  crashes
    2.103s  manager  restarts
    2.223s  sound-1  logs cue 1 as skipped (missing)

    cue  instruction  sound-1
      1  Thunder      skipped (missing)

    node     crashes  fired  passed  skipped (late)  skipped (missing)  in doubt
    sound-1        0      0       0               0                  1         0

    Audit passed: every cue is logged, and none fired twice, late or out of order.
    """
  expect_output(cue_sheet, arguments, expected)
}

test "a cue that's sent just before the manager crashes is a plain call" with scenarios {
  cue_sheet = """
    1s 1s sound Thunder
    """
  arguments = "--lighting 0 --loss 0 --seed 5104 --timeline"
  expected = """
      time  node     event
    1.015s  manager  calls cue 1 for sound, good until 2.000s
    1.015s  manager  crashes
    1.091s  sound-1  FIRES cue 1: Thunder
    1.092s  sound-1  logs cue 1 as fired
    2.768s  manager  restarts

    cue  instruction  sound-1
      1  Thunder      fired

    node     crashes  fired  passed  skipped (late)  skipped (missing)  in doubt
    sound-1        0      1       0               0                  0         0

    Audit passed: every cue is logged, and none fired twice, late or out of order.
    """
  expect_output(cue_sheet, arguments, expected)
}
