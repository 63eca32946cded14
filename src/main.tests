// These tests run the real main on a simulated machine.
import server/scenarios { CommandResult, run_command, write_file }

pub fn with_tool(scene: fn()) {
  scenarios.run(
    main,
    autostart: false,
    files: [
      ("show", "1s 2s lighting Dim\n2s 0s sound Thunder\n3s 1s both Blackout\n"),
      ("bell", "1.05s 1s sound Bell\u{1b}[2J\n"),
      ("bad", "1s 2s props Sword\n"),
    ],
    scene,
  )
}

const no_faults = "--loss 0 --repeat 0 --crash 0 --delay 0s --write 0s --clock-error 0s"

// Runs a sheet, and expects just this output.
fn expect_output(cue_sheet: Str, arguments: Str, expected: Str, exit_code: u8 = 0) {
  with_tool(() => {
    write_file("show.cues", cue_sheet)
    expect run_command("show.cues {arguments}")
      == CommandResult { exit_code, stdout: "{expected}\n" }
  })
}

// Expects the command to print nothing but this message, and to exit with 2.
pub fn expect_refusal(arguments: Str, message: Str) {
  with_tool(() => {
    expect run_command(arguments) == CommandResult { exit_code: 2, stderr: "cues: {message}\n" }
  })
}

const tempest = """
  # time  lifetime  department  instruction
  0s      3s        lighting    House lights out
  1s      2s        sound       Wind rises
  2s      400ms     lighting    Lightning
  2.2s    800ms     sound       Thunder
  4s      2s        both        The ship splits
  """

const four_sounds = """
  1s 500ms sound Wind
  2s 800ms sound Thunder
  3s 2s sound Rain
  6s 1s sound Bell
  """

const storm_to_bows = """
  1s 500ms both Storm
  2s 400ms lighting Lightning
  2.2s 800ms sound Thunder
  3s 2s lighting Dawn
  6s 1s both Bows
  """

test "a sheet's show is reported cue by cue" with scenarios {
  expected = """
    cue  instruction  lighting-1  sound-1
      1  Dim          fired       passed
      2  Thunder      passed      skipped (late)
      3  Blackout     fired       fired

    node        crashes  fired  passed  skipped (late)  skipped (missing)  in doubt
    lighting-1        0      2       1               0                  0         0
    sound-1           0      1       1               1                  0         0

    Audit passed: every cue is logged, and none fired twice, late or out of order.

    """
  with_tool(() => {
    expect run_command("show --lighting 1 {no_faults}") == CommandResult { stdout: expected }
  })
}

test "bad clocks make cues play late and desks wait too long, unless the margin covers them"
    with scenarios {
  with_tool(() => {
    bad_clocks = "--cues 200 --summary --delay 1s --clock-error 1s"
    expect run_command(bad_clocks).exit_code == 0

    trusting = run_command("{bad_clocks} --margin 0s")
    expect trusting.exit_code == 1 and trusting.stdout.contains("played late")
    expect trusting.stdout.contains("was waited for past its deadline")
  })
}

test "--summary leaves out the table of cues, and nothing else" with scenarios {
  with_tool(() => {
    expect run_command("show --summary").stdout == run_command("show").stdout.cut_text("\n\n").1
  })
}

test "the timeline tells the story, and a sheet can't put control codes in it" with scenarios {
  expected = """
      time  node        event
    1.050s  manager     calls cue 1 for sound, good until 2.050s
    1.050s  lighting-1  logs cue 1 as passed
    1.050s  sound-1     FIRES cue 1: Bell\u{fffd}[2J
    1.050s  sound-1     logs cue 1 as fired
    """
  with_tool(() => {
    expect run_command("bell --timeline --lighting 1 {no_faults}").stdout.cut_text("\n\n").0
      == expected
  })
}

// The desk misses cue 1 and gets cue 2, and no repair comes in time.
const first_cue_lost =
  "--lighting 1 --sound 0 --repeat 0 --loss 50 --crash 0 --heartbeat 1h --retry 1h --seed 21"

test "a lost cue of the other department's doesn't hold up a desk" with scenarios {
  expected = """
    cue  instruction  lighting-1
      1  Rain         passed
      2  Flash        fired

    node        crashes  fired  passed  skipped (late)  skipped (missing)  in doubt
    lighting-1        0      1       1               0                  0         0

    Audit passed: every cue is logged, and none fired twice, late or out of order.
    """
  expect_output("0s 10s sound Rain\n1s 500ms lighting Flash\n", first_cue_lost, expected)
}

test "a lost cue for both departments holds up later ones until it expires" with scenarios {
  expected = """
    cue  instruction  lighting-1
      1  Storm        skipped (missing)
      2  Flash        skipped (late)

    node        crashes  fired  passed  skipped (late)  skipped (missing)  in doubt
    lighting-1        0      0       0               1                  1         0

    Audit passed: every cue is logged, and none fired twice, late or out of order.
    """
  expect_output("0s 10s both Storm\n1s 500ms lighting Flash\n", first_cue_lost, expected)
}

test "a cue that expired before a desk heard of it is skipped, whoever it was for" with scenarios {
  expected = """
    cue  instruction  lighting-1
      1  Rain         skipped (missing)
      2  Flash        fired

    node        crashes  fired  passed  skipped (late)  skipped (missing)  in doubt
    lighting-1        0      1       0               0                  1         0
    lighting-1 skipped 0 of its own cues, and 1 of the other department's.

    Audit passed: every cue is logged, and none fired twice, late or out of order.
    """
  expect_output("0s 500ms sound Rain\n1s 500ms lighting Flash\n", first_cue_lost, expected)
}

test "a desk that has missed 99 cues catches up in time for the next" with scenarios {
  chase = List.filled_by(100, i => "{i * 250}ms 200ms lighting Chase\n").join("")
  expected = """
    node        crashes  fired  passed  skipped (late)  skipped (missing)  in doubt
    lighting-1        1      2       0               0                 99         0

    Audit passed: every cue is logged, and none fired twice, late or out of order.
    """
  expect_output(
    "{chase}27.3s 500ms lighting Blackout\n",
    "--lighting 1 --sound 0 --repeat 0 --loss 0 --delay 0s --crash 1 --downtime 1m --seed 1042 --summary",
    expected,
  )
}

test "a burst of the other department's cues doesn't cost the cue after it" with scenarios {
  layers = "0s 10s sound Layer\n".repeat(100)
  expected = """
    node        crashes  fired  passed  skipped (late)  skipped (missing)  in doubt
    lighting-1        0      1     100               0                  0         0

    Audit passed: every cue is logged, and none fired twice, late or out of order.
    """
  expect_output(
    "{layers}0s 500ms lighting Flash\n",
    "--lighting 1 --sound 0 --repeat 0 --loss 0 --delay 0s --crash 0 --summary",
    expected,
  )
}

test "each desk fires its own part of a burst, and passes the rest" with scenarios {
  burst = """
    0s 1s sound Wind
    0s 1s sound Rain
    0s 1s lighting Flash
    0s 1s sound Thunder
    0s 1s both Wreck
    """
  expected = """
    cue  instruction  lighting-1  sound-1
      1  Wind         passed      fired
      2  Rain         passed      fired
      3  Flash        fired       passed
      4  Thunder      passed      fired
      5  Wreck        fired       fired

    node        crashes  fired  passed  skipped (late)  skipped (missing)  in doubt
    lighting-1        0      2       3               0                  0         0
    sound-1           0      4       1               0                  0         0

    Audit passed: every cue is logged, and none fired twice, late or out of order.
    """
  expect_output(burst, "--lighting 1 --repeat 0 --loss 0 --delay 0s --crash 0", expected)
}

test "cues are called ahead, and those that share a time get one GO" with scenarios {
  cue_sheet = """
    0s 3s lighting House lights out
    500ms 2s sound Wind rises
    2.1s 400ms lighting Lightning
    2.1s 2s both The ship splits
    """
  arguments = "--standby 1s --lighting 1 --sound 0 {no_faults} --margin 20ms --timeline"
  expected = """
      time  node        event
    0.000s  manager     calls cue 1 for lighting, to play at 0.000s, good until 3.000s
    0.000s  manager     calls cue 2 for sound, to play at 0.500s, good until 2.500s
    0.000s  lighting-1  FIRES cue 1: House lights out
    0.000s  lighting-1  logs cue 1 as fired
    0.000s  lighting-1  logs cue 2 as passed
    0.500s  manager     gives GO for cue 2
    1.100s  manager     calls cue 3 for lighting, to play at 2.100s, good until 2.500s
    1.100s  manager     calls cue 4 for both, to play at 2.100s, good until 4.100s
    2.100s  manager     gives GO for cues 3, 4
    2.100s  lighting-1  FIRES cue 3: Lightning
    2.100s  lighting-1  logs cue 3 as fired
    2.100s  lighting-1  FIRES cue 4: The ship splits
    2.100s  lighting-1  logs cue 4 as fired

    cue  instruction       lighting-1
      1  House lights out  fired
      2  Wind rises        passed
      3  Lightning         fired
      4  The ship splits   fired

    node        crashes  fired  passed  skipped (late)  skipped (missing)  in doubt
    lighting-1        0      3       1               0                  0         0

    Audit passed: every cue is logged, and none fired twice, late or out of order.
    """
  expect_output(cue_sheet, arguments, expected)
}

test "a GO plays a cue that the clock alone wouldn't, but a cue that's too short is skipped"
    with scenarios {
  cue_sheet = """
    3.1s 600ms lighting Flash
    5.1s 300ms lighting Flicker
    7.1s 1s sound Thunder
    9.1s 2s lighting Fade up to dawn
    """
  arguments = "--standby 3s --lighting 1 --sound 0 {no_faults} --margin 500ms --timeline"
  expected = """
      time  node        event
    0.100s  manager     calls cue 1 for lighting, to play at 3.100s, good until 3.700s
    2.100s  manager     calls cue 2 for lighting, to play at 5.100s, good until 5.400s
    3.100s  manager     gives GO for cue 1
    3.100s  lighting-1  FIRES cue 1: Flash
    3.100s  lighting-1  logs cue 1 as fired
    4.100s  manager     calls cue 3 for sound, to play at 7.100s, good until 8.100s
    4.900s  lighting-1  logs cue 2 as skipped (late)
    4.900s  lighting-1  logs cue 3 as passed
    5.100s  manager     gives GO for cue 2
    6.100s  manager     calls cue 4 for lighting, to play at 9.100s, good until 11.100s
    7.100s  manager     gives GO for cue 3
    9.100s  manager     gives GO for cue 4
    9.100s  lighting-1  FIRES cue 4: Fade up to dawn
    9.100s  lighting-1  logs cue 4 as fired

    cue  instruction      lighting-1
      1  Flash            fired
      2  Flicker          skipped (late)
      3  Thunder          passed
      4  Fade up to dawn  fired

    node        crashes  fired  passed  skipped (late)  skipped (missing)  in doubt
    lighting-1        0      2       1               1                  0         0

    Audit passed: every cue is logged, and none fired twice, late or out of order.
    """
  expect_output(cue_sheet, arguments, expected)
}

test "with a long standby, every short cue plays on a bad network" with scenarios {
  cue_sheet = """
    60s 200ms lighting Lightning
    60.5s 200ms sound Thunder
    61s 200ms both The ship splits
    61.5s 200ms lighting Lightning again
    62s 200ms both Blackout and silence
    """
  arguments = "--standby 1m --loss 50 --delay 2s --crash 0"
  expected = """
    cue  instruction           lighting-1  lighting-2  sound-1
      1  Lightning             fired       fired       passed
      2  Thunder               passed      passed      fired
      3  The ship splits       fired       fired       fired
      4  Lightning again       fired       fired       passed
      5  Blackout and silence  fired       fired       fired

    node        crashes  fired  passed  skipped (late)  skipped (missing)  in doubt
    lighting-1        0      4       1               0                  0         0
    lighting-2        0      4       1               0                  0         0
    sound-1           0      3       2               0                  0         0

    Audit passed: every cue is logged, and none fired twice, late or out of order.
    """
  expect_output(cue_sheet, arguments, expected)
}

// The manager crashes for good at the first cue.
test "cues on standby play with the manager down, unless the margin leaves no time" with scenarios {
  cue_sheet = """
    1s 2s lighting Storm clouds
    5s 201ms lighting Lightning
    6s 200ms lighting Flicker
    7s 1s both The ship splits
    """
  arguments = "--standby 30s --lighting 1 --loss 0 --repeat 0 --delay 0s --write 0s "
    + "--clock-error 0s --margin 100ms --downtime 10h --seed 115"
  expected = """
    cue  instruction      lighting-1      sound-1
      1  Storm clouds     fired           passed
      2  Lightning        fired           passed
      3  Flicker          skipped (late)  passed
      4  The ship splits  fired           fired

    node        crashes  fired  passed  skipped (late)  skipped (missing)  in doubt
    lighting-1        0      3       0               1                  0         0
    sound-1           0      1       3               0                  0         0

    Audit passed: every cue is logged, and none fired twice, late or out of order.
    """
  expect_output(cue_sheet, arguments, expected)
}

test "a desk that crashes on standby asks again, and has no doubt" with scenarios {
  cue_sheet = """
    1s 10s lighting House lights out
    20s 300ms lighting Lightning
    21s 300ms both The ship splits
    """
  arguments = "--standby 30s --lighting 1 --sound 0 --loss 0 --seed 115"
  expected = """
    cue  instruction       lighting-1
      1  House lights out  fired
      2  Lightning         fired
      3  The ship splits   fired

    node        crashes  fired  passed  skipped (late)  skipped (missing)  in doubt
    lighting-1        1      3       0               0                  0         0

    Audit passed: every cue is logged, and none fired twice, late or out of order.
    """
  expect_output(cue_sheet, arguments, expected)
}

test "a clock that's faster than the margin plays a cue early, and the audit fails" with scenarios {
  cue_sheet = """
    10s 5s lighting Blackout
    """
  arguments = "--standby 5s --lighting 1 --sound 0 --loss 0 --crash 0 --delay 0s --write 0s "
    + "--clock-error 1s --margin 0s --seed 6"
  expected = """
    cue  instruction  lighting-1
      1  Blackout     fired

    node        crashes  fired  passed  skipped (late)  skipped (missing)  in doubt
    lighting-1        0      1       0               0                  0         0

    Audit FAILED:
      lighting-1: cue 1 played early
    """
  expect_output(cue_sheet, arguments, expected, exit_code: 1)
}

test "a standby of 0s changes nothing" with scenarios {
  arguments = "--standby 0s --lighting 1 --seed 94 --timeline"
  expected = """
      time  node        event
    0.013s  manager     calls cue 1 for lighting, good until 3.000s
    0.022s  lighting-1  FIRES cue 1: House lights out
    0.036s  sound-1     logs cue 1 as passed
    0.042s  lighting-1  logs cue 1 as fired
    0.106s  sound-1     crashes
    0.559s  manager     crashes
    1.166s  manager     restarts
    1.166s  manager     calls cue 2 for sound, good until 3.000s
    1.166s  sound-1     misses cue 2, lost on the network
    1.202s  lighting-1  logs cue 2 as passed
    1.589s  sound-1     restarts
    1.667s  sound-1     asks for cue 2
    1.697s  manager     resends cue 2
    1.770s  sound-1     FIRES cue 2: Wind rises
    1.787s  sound-1     logs cue 2 as fired
    2.004s  manager     calls cue 3 for lighting, good until 2.400s
    2.004s  sound-1     misses cue 3, lost on the network
    2.022s  lighting-1  FIRES cue 3: Lightning
    2.033s  manager     crashes
    2.034s  lighting-1  logs cue 3 as fired
    3.886s  manager     restarts
    3.886s  manager     calls cue 4 for sound, good until 3.000s
    3.901s  lighting-1  logs cue 4 as passed
    3.929s  sound-1     logs cue 3 as skipped (missing)
    3.929s  sound-1     logs cue 4 as skipped (late)
    4.015s  manager     calls cue 5 for both, good until 6.000s
    4.037s  sound-1     FIRES cue 5: The ship splits
    4.041s  sound-1     crashes
    4.049s  lighting-1  FIRES cue 5: The ship splits
    4.058s  lighting-1  logs cue 5 as fired
    4.665s  sound-1     restarts
    4.669s  sound-1     logs cue 5 as in doubt

    cue  instruction       lighting-1  sound-1
      1  House lights out  fired       passed
      2  Wind rises        passed      fired
      3  Lightning         fired       skipped (missing)
      4  Thunder           passed      skipped (late)
      5  The ship splits   fired       in doubt

    node        crashes  fired  passed  skipped (late)  skipped (missing)  in doubt
    lighting-1        0      3       2               0                  0         0
    sound-1           2      1       1               1                  1         1
    sound-1 skipped 1 of its own cues, and 1 of the other department's.

    Audit passed: every cue is logged, and none fired twice, late or out of order.
    """
  expect_output(tempest, arguments, expected)
}

test "an unplugged desk misses cues, and catches up once it's plugged back in" with scenarios {
  arguments = "--unplug sound-1:1.5s-3.5s --lighting 0 --timeline"
  expected = """
      time  node     event
    1.000s  manager  calls cue 1 for sound, good until 1.500s
    1.000s  sound-1  FIRES cue 1: Wind
    1.000s  sound-1  logs cue 1 as fired
    1.500s  sound-1  is unplugged
    2.000s  manager  calls cue 2 for sound, good until 2.800s
    2.000s  sound-1  misses cue 2, lost on the network
    3.000s  manager  calls cue 3 for sound, good until 5.000s
    3.000s  sound-1  misses cue 3, lost on the network
    3.500s  sound-1  is plugged back in
    3.600s  sound-1  logs cue 2 as skipped (missing)
    3.600s  sound-1  asks for cue 3
    3.600s  manager  resends cue 3
    3.600s  sound-1  FIRES cue 3: Rain
    3.600s  sound-1  logs cue 3 as fired
    6.000s  manager  calls cue 4 for sound, good until 7.000s
    6.000s  sound-1  FIRES cue 4: Bell
    6.000s  sound-1  logs cue 4 as fired

    cue  instruction  sound-1
      1  Wind         fired
      2  Thunder      skipped (missing)
      3  Rain         fired
      4  Bell         fired

    node     crashes  fired  passed  skipped (late)  skipped (missing)  in doubt
    sound-1        0      3       0               0                  1         0

    Audit passed: every cue is logged, and none fired twice, late or out of order.
    """
  expect_output(four_sounds, "{arguments} {no_faults}", expected)
}

test "cues on standby play while their desk is unplugged" with scenarios {
  arguments = "--unplug sound-1:1.5s-3.5s --standby 2.5s --margin 50ms --lighting 0 --timeline"
  expected = """
      time  node     event
    0.000s  manager  calls cue 1 for sound, to play at 1.000s, good until 1.500s
    0.000s  manager  calls cue 2 for sound, to play at 2.000s, good until 2.800s
    0.500s  manager  calls cue 3 for sound, to play at 3.000s, good until 5.000s
    1.000s  manager  gives GO for cue 1
    1.000s  sound-1  FIRES cue 1: Wind
    1.000s  sound-1  logs cue 1 as fired
    1.500s  sound-1  is unplugged
    2.000s  manager  gives GO for cue 2
    2.050s  sound-1  FIRES cue 2: Thunder
    2.050s  sound-1  logs cue 2 as fired
    3.000s  manager  gives GO for cue 3
    3.050s  sound-1  FIRES cue 3: Rain
    3.050s  sound-1  logs cue 3 as fired
    3.500s  sound-1  is plugged back in
    3.500s  manager  calls cue 4 for sound, to play at 6.000s, good until 7.000s
    6.000s  manager  gives GO for cue 4
    6.000s  sound-1  FIRES cue 4: Bell
    6.000s  sound-1  logs cue 4 as fired

    cue  instruction  sound-1
      1  Wind         fired
      2  Thunder      fired
      3  Rain         fired
      4  Bell         fired

    node     crashes  fired  passed  skipped (late)  skipped (missing)  in doubt
    sound-1        0      4       0               0                  0         0

    Audit passed: every cue is logged, and none fired twice, late or out of order.
    """
  expect_output(four_sounds, "{arguments} {no_faults}", expected)
}

test "a cue that's called as the manager is unplugged is lost, and then repaired" with scenarios {
  cue_sheet = """
    2s 800ms lighting Lightning
    3s 1s lighting Blackout
    """
  arguments = "--unplug manager:2s-2.1s --lighting 1 --sound 0 --timeline"
  expected = """
      time  node        event
    2.000s  manager     is unplugged
    2.000s  manager     calls cue 1 for lighting, good until 2.800s
    2.000s  lighting-1  misses cue 1, lost on the network
    2.100s  manager     is plugged back in
    2.200s  lighting-1  asks for cue 1
    2.200s  manager     resends cue 1
    2.200s  lighting-1  FIRES cue 1: Lightning
    2.200s  lighting-1  logs cue 1 as fired
    3.000s  manager     calls cue 2 for lighting, good until 4.000s
    3.000s  lighting-1  FIRES cue 2: Blackout
    3.000s  lighting-1  logs cue 2 as fired

    cue  instruction  lighting-1
      1  Lightning    fired
      2  Blackout     fired

    node        crashes  fired  passed  skipped (late)  skipped (missing)  in doubt
    lighting-1        0      2       0               0                  0         0

    Audit passed: every cue is logged, and none fired twice, late or out of order.
    """
  expect_output(cue_sheet, "{arguments} {no_faults}", expected)
}

test "unplugging one desk leaves the others alone" with scenarios {
  arguments = "--unplug lighting-2:1.5s-3.5s"
  expected = """
    cue  instruction  lighting-1  lighting-2         sound-1
      1  Storm        fired       fired              fired
      2  Lightning    fired       skipped (missing)  passed
      3  Thunder      passed      skipped (missing)  fired
      4  Dawn         fired       fired              passed
      5  Bows         fired       fired              fired

    node        crashes  fired  passed  skipped (late)  skipped (missing)  in doubt
    lighting-1        0      4       1               0                  0         0
    lighting-2        0      3       0               0                  2         0
    sound-1           0      3       2               0                  0         0
    lighting-2 skipped 1 of its own cues, and 1 of the other department's.

    Audit passed: every cue is logged, and none fired twice, late or out of order.
    """
  expect_output(storm_to_bows, "{arguments} {no_faults}", expected)
}

test "unplugging the manager cuts off every desk" with scenarios {
  arguments = "--unplug manager:1.5s-3.5s"
  expected = """
    cue  instruction  lighting-1         lighting-2         sound-1
      1  Storm        fired              fired              fired
      2  Lightning    skipped (missing)  skipped (missing)  skipped (missing)
      3  Thunder      skipped (missing)  skipped (missing)  skipped (missing)
      4  Dawn         fired              fired              passed
      5  Bows         fired              fired              fired

    node        crashes  fired  passed  skipped (late)  skipped (missing)  in doubt
    lighting-1        0      3       0               0                  2         0
    lighting-2        0      3       0               0                  2         0
    sound-1           0      2       1               0                  2         0
    lighting-1 skipped 1 of its own cues, and 1 of the other department's.
    lighting-2 skipped 1 of its own cues, and 1 of the other department's.
    sound-1 skipped 1 of its own cues, and 1 of the other department's.

    Audit passed: every cue is logged, and none fired twice, late or out of order.
    """
  expect_output(storm_to_bows, "{arguments} {no_faults}", expected)
}

test "a cable can be out for minutes, between a call and its GO" with scenarios {
  cue_sheet = """
    4m100ms 1s sound Bell
    4m100ms 1s sound Horn
    4m100ms 1s sound Drum
    """
  arguments = "--unplug sound-1:1m30s-3m --standby 3m --margin 50ms --lighting 0 --timeline"
  expected = """
        time  node     event
     60.100s  manager  calls cue 1 for sound, to play at 240.100s, good until 241.100s
     60.100s  manager  calls cue 2 for sound, to play at 240.100s, good until 241.100s
     60.100s  manager  calls cue 3 for sound, to play at 240.100s, good until 241.100s
     90.000s  sound-1  is unplugged
    180.000s  sound-1  is plugged back in
    240.100s  manager  gives GO for cues 1, 2, 3
    240.100s  sound-1  FIRES cue 1: Bell
    240.100s  sound-1  logs cue 1 as fired
    240.100s  sound-1  FIRES cue 2: Horn
    240.100s  sound-1  logs cue 2 as fired
    240.100s  sound-1  FIRES cue 3: Drum
    240.100s  sound-1  logs cue 3 as fired

    cue  instruction  sound-1
      1  Bell         fired
      2  Horn         fired
      3  Drum         fired

    node     crashes  fired  passed  skipped (late)  skipped (missing)  in doubt
    sound-1        0      3       0               0                  0         0

    Audit passed: every cue is logged, and none fired twice, late or out of order.
    """
  expect_output(cue_sheet, "{arguments} {no_faults}", expected)
}

test "the totals say how many of a desk's skips were the other department's" with scenarios {
  arguments = "--lighting 0 --loss 0 --crash 0 --unplug sound-1:1.5s-3.5s"
  expected = """
    cue  instruction       sound-1
      1  House lights out  passed
      2  Wind rises        fired
      3  Lightning         skipped (missing)
      4  Thunder           skipped (missing)
      5  The ship splits   fired

    node     crashes  fired  passed  skipped (late)  skipped (missing)  in doubt
    sound-1        0      2       1               0                  2         0
    sound-1 skipped 1 of its own cues, and 1 of the other department's.

    Audit passed: every cue is logged, and none fired twice, late or out of order.
    """
  expect_output(tempest, arguments, expected)
}

test "only a desk that skipped the other department's cues gets a line, even with --summary"
    with scenarios {
  cue_sheet = """
    1s 2s sound Wind
    2s 400ms lighting Lightning
    2.2s 800ms sound Thunder
    2.5s 500ms both Blackout
    5s 10ms sound Snap
    6s 2s lighting Dawn
    """
  arguments = "--lighting 2 --sound 2 --loss 100 {no_faults} --margin 20ms "
    + "--unplug sound-2:1.5s-3.5s --summary"
  expected = """
    node        crashes  fired  passed  skipped (late)  skipped (missing)  in doubt
    lighting-1        0      3       3               0                  0         0
    lighting-2        0      3       3               0                  0         0
    sound-1           0      3       2               1                  0         0
    sound-2           0      1       1               1                  3         0
    sound-2 skipped 3 of its own cues, and 1 of the other department's.

    Audit passed: every cue is logged, and none fired twice, late or out of order.
    """
  expect_output(cue_sheet, arguments, expected)
}

test "the timeline says so if the manager crashes between saving a cue and sending it"
    with scenarios {
  cue_sheet = """
    1s 1s sound Thunder
    """
  arguments = "--lighting 0 --loss 0 --seed 1671 --timeline"
  expected = """
      time  node     event
    1.001s  manager  calls cue 1 for sound, good until 2.000s, but crashes before sending it
    1.001s  manager  crashes
    2.103s  manager  restarts
    2.223s  sound-1  logs cue 1 as skipped (missing)

    cue  instruction  sound-1
      1  Thunder      skipped (missing)

    node     crashes  fired  passed  skipped (late)  skipped (missing)  in doubt
    sound-1        0      0       0               0                  1         0

    Audit passed: every cue is logged, and none fired twice, late or out of order.
    """
  expect_output(cue_sheet, arguments, expected)
}

test "a cue that's sent just before the manager crashes is a plain call" with scenarios {
  cue_sheet = """
    1s 1s sound Thunder
    """
  arguments = "--lighting 0 --loss 0 --seed 5104 --timeline"
  expected = """
      time  node     event
    1.015s  manager  calls cue 1 for sound, good until 2.000s
    1.015s  manager  crashes
    1.091s  sound-1  FIRES cue 1: Thunder
    1.092s  sound-1  logs cue 1 as fired
    2.768s  manager  restarts

    cue  instruction  sound-1
      1  Thunder      fired

    node     crashes  fired  passed  skipped (late)  skipped (missing)  in doubt
    sound-1        0      1       0               0                  0         0

    Audit passed: every cue is logged, and none fired twice, late or out of order.
    """
  expect_output(cue_sheet, arguments, expected)
}

test "cues that were never sent are still repaired, and get their GO" with scenarios {
  cue_sheet = """
    1s 1s sound Wind
    6s 2s sound Thunder
    6s 2s both The storm breaks
    """
  arguments = "--lighting 0 --loss 0 --repeat 0 --standby 5s --seed 550 --timeline"
  expected = """
      time  node     event
    0.013s  manager  calls cue 1 for sound, to play at 1.000s, good until 2.000s
    1.000s  manager  gives GO for cue 1
    1.002s  manager  calls cue 2 for sound, to play at 6.000s, good until 8.000s, but crashes before sending it
    1.002s  manager  calls cue 3 for both, to play at 6.000s, good until 8.000s, but crashes before sending it
    1.002s  manager  crashes
    1.014s  sound-1  FIRES cue 1: Wind
    1.029s  sound-1  logs cue 1 as fired
    1.490s  manager  restarts
    1.641s  sound-1  asks for cues 2, 3
    1.677s  manager  resends cues 2, 3
    6.000s  manager  gives GO for cues 2, 3
    6.017s  sound-1  FIRES cue 2: Thunder
    6.032s  sound-1  logs cue 2 as fired
    6.041s  sound-1  FIRES cue 3: The storm breaks
    6.050s  sound-1  logs cue 3 as fired

    cue  instruction       sound-1
      1  Wind              fired
      2  Thunder           fired
      3  The storm breaks  fired

    node     crashes  fired  passed  skipped (late)  skipped (missing)  in doubt
    sound-1        0      3       0               0                  0         0

    Audit passed: every cue is logged, and none fired twice, late or out of order.
    """
  expect_output(cue_sheet, arguments, expected)
}
