// Cues that are called ahead of their time, by --standby.
import server/scenarios
import ../main { expect_output, no_faults, tempest }

test "cues are called ahead, and those that share a time get one GO" with scenarios {
  cue_sheet = """
    0s 3s lighting House lights out
    500ms 2s sound Wind rises
    2.1s 400ms lighting Lightning
    2.1s 2s both The ship splits
    """
  arguments = "--standby 1s --lighting 1 --sound 0 {no_faults} --margin 20ms --timeline"
  expected = """
      time  node        event
    0.000s  manager     calls cue 1 for lighting, to play at 0.000s, good until 3.000s
    0.000s  manager     calls cue 2 for sound, to play at 0.500s, good until 2.500s
    0.000s  lighting-1  FIRES cue 1: House lights out
    0.000s  lighting-1  logs cue 1 as fired
    0.000s  lighting-1  logs cue 2 as passed
    0.500s  manager     gives GO for cue 2
    1.100s  manager     calls cue 3 for lighting, to play at 2.100s, good until 2.500s
    1.100s  manager     calls cue 4 for both, to play at 2.100s, good until 4.100s
    2.100s  manager     gives GO for cues 3, 4
    2.100s  lighting-1  FIRES cue 3: Lightning
    2.100s  lighting-1  logs cue 3 as fired
    2.100s  lighting-1  FIRES cue 4: The ship splits
    2.100s  lighting-1  logs cue 4 as fired

    cue  instruction       lighting-1
      1  House lights out  fired
      2  Wind rises        passed
      3  Lightning         fired
      4  The ship splits   fired

    node        crashes  fired  passed  skipped (late)  skipped (missing)  in doubt
    lighting-1        0      3       1               0                  0         0

    Audit passed: every cue is logged, and none fired twice, late or out of order.
    """
  expect_output(cue_sheet, arguments, expected)
}

test "a GO plays a cue that the clock alone wouldn't, but a cue that's too short is skipped"
    with scenarios {
  cue_sheet = """
    3.1s 600ms lighting Flash
    5.1s 300ms lighting Flicker
    7.1s 1s sound Thunder
    9.1s 2s lighting Fade up to dawn
    """
  arguments = "--standby 3s --lighting 1 --sound 0 {no_faults} --margin 500ms --timeline"
  expected = """
      time  node        event
    0.100s  manager     calls cue 1 for lighting, to play at 3.100s, good until 3.700s
    2.100s  manager     calls cue 2 for lighting, to play at 5.100s, good until 5.400s
    3.100s  manager     gives GO for cue 1
    3.100s  lighting-1  FIRES cue 1: Flash
    3.100s  lighting-1  logs cue 1 as fired
    4.100s  manager     calls cue 3 for sound, to play at 7.100s, good until 8.100s
    4.900s  lighting-1  logs cue 2 as skipped (late)
    4.900s  lighting-1  logs cue 3 as passed
    5.100s  manager     gives GO for cue 2
    6.100s  manager     calls cue 4 for lighting, to play at 9.100s, good until 11.100s
    7.100s  manager     gives GO for cue 3
    9.100s  manager     gives GO for cue 4
    9.100s  lighting-1  FIRES cue 4: Fade up to dawn
    9.100s  lighting-1  logs cue 4 as fired

    cue  instruction      lighting-1
      1  Flash            fired
      2  Flicker          skipped (late)
      3  Thunder          passed
      4  Fade up to dawn  fired

    node        crashes  fired  passed  skipped (late)  skipped (missing)  in doubt
    lighting-1        0      2       1               1                  0         0

    Audit passed: every cue is logged, and none fired twice, late or out of order.
    """
  expect_output(cue_sheet, arguments, expected)
}

test "with a long standby, every short cue plays on a bad network" with scenarios {
  cue_sheet = """
    60s 200ms lighting Lightning
    60.5s 200ms sound Thunder
    61s 200ms both The ship splits
    61.5s 200ms lighting Lightning again
    62s 200ms both Blackout and silence
    """
  arguments = "--standby 1m --loss 50 --delay 2s --crash 0"
  expected = """
    cue  instruction           lighting-1  lighting-2  sound-1
      1  Lightning             fired       fired       passed
      2  Thunder               passed      passed      fired
      3  The ship splits       fired       fired       fired
      4  Lightning again       fired       fired       passed
      5  Blackout and silence  fired       fired       fired

    node        crashes  fired  passed  skipped (late)  skipped (missing)  in doubt
    lighting-1        0      4       1               0                  0         0
    lighting-2        0      4       1               0                  0         0
    sound-1           0      3       2               0                  0         0

    Audit passed: every cue is logged, and none fired twice, late or out of order.
    """
  expect_output(cue_sheet, arguments, expected)
}

// The manager crashes for good at the first cue.
test "cues on standby play with the manager down, unless the margin leaves no time" with scenarios {
  cue_sheet = """
    1s 2s lighting Storm clouds
    5s 201ms lighting Lightning
    6s 200ms lighting Flicker
    7s 1s both The ship splits
    """
  arguments = "--standby 30s --lighting 1 --loss 0 --repeat 0 --delay 0s --write 0s "
    + "--clock-error 0s --margin 100ms --downtime 10h --seed 115"
  expected = """
    cue  instruction      lighting-1      sound-1
      1  Storm clouds     fired           passed
      2  Lightning        fired           passed
      3  Flicker          skipped (late)  passed
      4  The ship splits  fired           fired

    node        crashes  fired  passed  skipped (late)  skipped (missing)  in doubt
    lighting-1        0      3       0               1                  0         0
    sound-1           0      1       3               0                  0         0

    Audit passed: every cue is logged, and none fired twice, late or out of order.
    """
  expect_output(cue_sheet, arguments, expected)
}

test "a desk that crashes on standby asks again, and has no doubt" with scenarios {
  cue_sheet = """
    1s 10s lighting House lights out
    20s 300ms lighting Lightning
    21s 300ms both The ship splits
    """
  arguments = "--standby 30s --lighting 1 --sound 0 --loss 0 --seed 115"
  expected = """
    cue  instruction       lighting-1
      1  House lights out  fired
      2  Lightning         fired
      3  The ship splits   fired

    node        crashes  fired  passed  skipped (late)  skipped (missing)  in doubt
    lighting-1        1      3       0               0                  0         0

    Audit passed: every cue is logged, and none fired twice, late or out of order.
    """
  expect_output(cue_sheet, arguments, expected)
}

test "cues that were never sent are still repaired, and get their GO" with scenarios {
  cue_sheet = """
    1s 1s sound Wind
    6s 2s sound Thunder
    6s 2s both The storm breaks
    """
  arguments = "--lighting 0 --loss 0 --repeat 0 --standby 5s --seed 550 --timeline"
  expected = """
      time  node     event
    0.013s  manager  calls cue 1 for sound, to play at 1.000s, good until 2.000s
    1.000s  manager  gives GO for cue 1
    1.002s  manager  calls cue 2 for sound, to play at 6.000s, good until 8.000s, but crashes before sending it
    1.002s  manager  calls cue 3 for both, to play at 6.000s, good until 8.000s, but crashes before sending it
    1.002s  manager  crashes
    1.014s  sound-1  FIRES cue 1: Wind
    1.029s  sound-1  logs cue 1 as fired
    1.490s  manager  restarts
    1.641s  sound-1  asks for cues 2, 3
    1.677s  manager  resends cues 2, 3
    6.000s  manager  gives GO for cues 2, 3
    6.017s  sound-1  FIRES cue 2: Thunder
    6.032s  sound-1  logs cue 2 as fired
    6.041s  sound-1  FIRES cue 3: The storm breaks
    6.050s  sound-1  logs cue 3 as fired

    cue  instruction       sound-1
      1  Wind              fired
      2  Thunder           fired
      3  The storm breaks  fired

    node     crashes  fired  passed  skipped (late)  skipped (missing)  in doubt
    sound-1        0      3       0               0                  0         0

    Audit passed: every cue is logged, and none fired twice, late or out of order.
    """
  expect_output(cue_sheet, arguments, expected)
}

test "a standby of 0s changes nothing" with scenarios {
  arguments = "--standby 0s --lighting 1 --seed 94 --timeline"
  expected = """
      time  node        event
    0.013s  manager     calls cue 1 for lighting, good until 3.000s
    0.022s  lighting-1  FIRES cue 1: House lights out
    0.036s  sound-1     logs cue 1 as passed
    0.042s  lighting-1  logs cue 1 as fired
    0.106s  sound-1     crashes
    0.559s  manager     crashes
    1.166s  manager     restarts
    1.166s  manager     calls cue 2 for sound, good until 3.000s
    1.166s  sound-1     misses cue 2, lost on the network
    1.202s  lighting-1  logs cue 2 as passed
    1.589s  sound-1     restarts
    1.667s  sound-1     asks for cue 2
    1.697s  manager     resends cue 2
    1.770s  sound-1     FIRES cue 2: Wind rises
    1.787s  sound-1     logs cue 2 as fired
    2.004s  manager     calls cue 3 for lighting, good until 2.400s
    2.004s  sound-1     misses cue 3, lost on the network
    2.022s  lighting-1  FIRES cue 3: Lightning
    2.033s  manager     crashes
    2.034s  lighting-1  logs cue 3 as fired
    3.886s  manager     restarts
    3.886s  manager     calls cue 4 for sound, good until 3.000s
    3.901s  lighting-1  logs cue 4 as passed
    3.929s  sound-1     logs cue 3 as skipped (missing)
    3.929s  sound-1     logs cue 4 as skipped (late)
    4.015s  manager     calls cue 5 for both, good until 6.000s
    4.037s  sound-1     FIRES cue 5: The ship splits
    4.041s  sound-1     crashes
    4.049s  lighting-1  FIRES cue 5: The ship splits
    4.058s  lighting-1  logs cue 5 as fired
    4.665s  sound-1     restarts
    4.669s  sound-1     logs cue 5 as in doubt

    cue  instruction       lighting-1  sound-1
      1  House lights out  fired       passed
      2  Wind rises        passed      fired
      3  Lightning         fired       skipped (missing)
      4  Thunder           passed      skipped (late)
      5  The ship splits   fired       in doubt

    node        crashes  fired  passed  skipped (late)  skipped (missing)  in doubt
    lighting-1        0      3       2               0                  0         0
    sound-1           2      1       1               1                  1         1
    sound-1 skipped 1 of its own cues, and 1 of the other department's.

    Audit passed: every cue is logged, and none fired twice, late or out of order.
    """
  expect_output(tempest, arguments, expected)
}
