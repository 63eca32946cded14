// Shows in which --unplug cuts a node off.
import server/scenarios
import ../main { expect_output, no_faults }

const four_sounds = """
  1s 500ms sound Wind
  2s 800ms sound Thunder
  3s 2s sound Rain
  6s 1s sound Bell
  """

test "an unplugged desk misses cues, and catches up once it's plugged back in" with scenarios {
  arguments = "--unplug sound-1:1.5s-3.5s --lighting 0 --timeline"
  expected = """
      time  node     event
    1.000s  manager  calls cue 1 for sound, good until 1.500s
    1.000s  sound-1  FIRES cue 1: Wind
    1.000s  sound-1  logs cue 1 as fired
    1.500s  sound-1  is unplugged
    2.000s  manager  calls cue 2 for sound, good until 2.800s
    2.000s  sound-1  misses cue 2, lost on the network
    3.000s  manager  calls cue 3 for sound, good until 5.000s
    3.000s  sound-1  misses cue 3, lost on the network
    3.500s  sound-1  is plugged back in
    3.600s  sound-1  logs cue 2 as skipped (missing)
    3.600s  sound-1  asks for cue 3
    3.600s  manager  resends cue 3
    3.600s  sound-1  FIRES cue 3: Rain
    3.600s  sound-1  logs cue 3 as fired
    6.000s  manager  calls cue 4 for sound, good until 7.000s
    6.000s  sound-1  FIRES cue 4: Bell
    6.000s  sound-1  logs cue 4 as fired

    cue  instruction  sound-1
      1  Wind         fired
      2  Thunder      skipped (missing)
      3  Rain         fired
      4  Bell         fired

    node     crashes  fired  passed  skipped (late)  skipped (missing)  in doubt
    sound-1        0      3       0               0                  1         0

    Audit passed: every cue is logged, and none fired twice, late or out of order.
    """
  expect_output(four_sounds, "{arguments} {no_faults}", expected)
}

test "cues on standby play while their desk is unplugged" with scenarios {
  arguments = "--unplug sound-1:1.5s-3.5s --standby 2.5s --margin 50ms --lighting 0 --timeline"
  expected = """
      time  node     event
    0.000s  manager  calls cue 1 for sound, to play at 1.000s, good until 1.500s
    0.000s  manager  calls cue 2 for sound, to play at 2.000s, good until 2.800s
    0.500s  manager  calls cue 3 for sound, to play at 3.000s, good until 5.000s
    1.000s  manager  gives GO for cue 1
    1.000s  sound-1  FIRES cue 1: Wind
    1.000s  sound-1  logs cue 1 as fired
    1.500s  sound-1  is unplugged
    2.000s  manager  gives GO for cue 2
    2.050s  sound-1  FIRES cue 2: Thunder
    2.050s  sound-1  logs cue 2 as fired
    3.000s  manager  gives GO for cue 3
    3.050s  sound-1  FIRES cue 3: Rain
    3.050s  sound-1  logs cue 3 as fired
    3.500s  sound-1  is plugged back in
    3.500s  manager  calls cue 4 for sound, to play at 6.000s, good until 7.000s
    6.000s  manager  gives GO for cue 4
    6.000s  sound-1  FIRES cue 4: Bell
    6.000s  sound-1  logs cue 4 as fired

    cue  instruction  sound-1
      1  Wind         fired
      2  Thunder      fired
      3  Rain         fired
      4  Bell         fired

    node     crashes  fired  passed  skipped (late)  skipped (missing)  in doubt
    sound-1        0      4       0               0                  0         0

    Audit passed: every cue is logged, and none fired twice, late or out of order.
    """
  expect_output(four_sounds, "{arguments} {no_faults}", expected)
}

test "a cue that's called as the manager is unplugged is lost, and then repaired" with scenarios {
  cue_sheet = """
    2s 800ms lighting Lightning
    3s 1s lighting Blackout
    """
  arguments = "--unplug manager:2s-2.1s --lighting 1 --sound 0 --timeline"
  expected = """
      time  node        event
    2.000s  manager     is unplugged
    2.000s  manager     calls cue 1 for lighting, good until 2.800s
    2.000s  lighting-1  misses cue 1, lost on the network
    2.100s  manager     is plugged back in
    2.200s  lighting-1  asks for cue 1
    2.200s  manager     resends cue 1
    2.200s  lighting-1  FIRES cue 1: Lightning
    2.200s  lighting-1  logs cue 1 as fired
    3.000s  manager     calls cue 2 for lighting, good until 4.000s
    3.000s  lighting-1  FIRES cue 2: Blackout
    3.000s  lighting-1  logs cue 2 as fired

    cue  instruction  lighting-1
      1  Lightning    fired
      2  Blackout     fired

    node        crashes  fired  passed  skipped (late)  skipped (missing)  in doubt
    lighting-1        0      2       0               0                  0         0

    Audit passed: every cue is logged, and none fired twice, late or out of order.
    """
  expect_output(cue_sheet, "{arguments} {no_faults}", expected)
}

const storm_to_bows = """
  1s 500ms both Storm
  2s 400ms lighting Lightning
  2.2s 800ms sound Thunder
  3s 2s lighting Dawn
  6s 1s both Bows
  """

test "unplugging one desk leaves the others alone" with scenarios {
  arguments = "--unplug lighting-2:1.5s-3.5s"
  expected = """
    cue  instruction  lighting-1  lighting-2         sound-1
      1  Storm        fired       fired              fired
      2  Lightning    fired       skipped (missing)  passed
      3  Thunder      passed      skipped (missing)  fired
      4  Dawn         fired       fired              passed
      5  Bows         fired       fired              fired

    node        crashes  fired  passed  skipped (late)  skipped (missing)  in doubt
    lighting-1        0      4       1               0                  0         0
    lighting-2        0      3       0               0                  2         0
    sound-1           0      3       2               0                  0         0
    lighting-2 skipped 1 of its own cues, and 1 of the other department's.

    Audit passed: every cue is logged, and none fired twice, late or out of order.
    """
  expect_output(storm_to_bows, "{arguments} {no_faults}", expected)
}

test "the first of several desks can be unplugged, and the rest play on" with scenarios {
  cue_sheet = """
    1s 500ms both Storm
    2s 400ms both Flash
    6s 1s both Bows
    """
  arguments = "--lighting 3 --sound 2 --unplug lighting-1:1.5s-3.5s --summary {no_faults}"
  expected = """
    node        crashes  fired  passed  skipped (late)  skipped (missing)  in doubt
    lighting-1        0      2       0               0                  1         0
    lighting-2        0      3       0               0                  0         0
    lighting-3        0      3       0               0                  0         0
    sound-1           0      3       0               0                  0         0
    sound-2           0      3       0               0                  0         0

    Audit passed: every cue is logged, and none fired twice, late or out of order.
    """
  expect_output(cue_sheet, arguments, expected)
}

test "unplugging the manager cuts off every desk" with scenarios {
  arguments = "--unplug manager:1.5s-3.5s"
  expected = """
    cue  instruction  lighting-1         lighting-2         sound-1
      1  Storm        fired              fired              fired
      2  Lightning    skipped (missing)  skipped (missing)  skipped (missing)
      3  Thunder      skipped (missing)  skipped (missing)  skipped (missing)
      4  Dawn         fired              fired              passed
      5  Bows         fired              fired              fired

    node        crashes  fired  passed  skipped (late)  skipped (missing)  in doubt
    lighting-1        0      3       0               0                  2         0
    lighting-2        0      3       0               0                  2         0
    sound-1           0      2       1               0                  2         0
    lighting-1 skipped 1 of its own cues, and 1 of the other department's.
    lighting-2 skipped 1 of its own cues, and 1 of the other department's.
    sound-1 skipped 1 of its own cues, and 1 of the other department's.

    Audit passed: every cue is logged, and none fired twice, late or out of order.
    """
  expect_output(storm_to_bows, "{arguments} {no_faults}", expected)
}

test "a cable can be out for minutes, between a call and its GO" with scenarios {
  cue_sheet = """
    4m100ms 1s sound Bell
    4m100ms 1s sound Horn
    4m100ms 1s sound Drum
    """
  arguments = "--unplug sound-1:1m30s-3m --standby 3m --margin 50ms --lighting 0 --timeline"
  expected = """
        time  node     event
     60.100s  manager  calls cue 1 for sound, to play at 240.100s, good until 241.100s
     60.100s  manager  calls cue 2 for sound, to play at 240.100s, good until 241.100s
     60.100s  manager  calls cue 3 for sound, to play at 240.100s, good until 241.100s
     90.000s  sound-1  is unplugged
    180.000s  sound-1  is plugged back in
    240.100s  manager  gives GO for cues 1, 2, 3
    240.100s  sound-1  FIRES cue 1: Bell
    240.100s  sound-1  logs cue 1 as fired
    240.100s  sound-1  FIRES cue 2: Horn
    240.100s  sound-1  logs cue 2 as fired
    240.100s  sound-1  FIRES cue 3: Drum
    240.100s  sound-1  logs cue 3 as fired

    cue  instruction  sound-1
      1  Bell         fired
      2  Horn         fired
      3  Drum         fired

    node     crashes  fired  passed  skipped (late)  skipped (missing)  in doubt
    sound-1        0      3       0               0                  0         0

    Audit passed: every cue is logged, and none fired twice, late or out of order.
    """
  expect_output(cue_sheet, "{arguments} {no_faults}", expected)
}

test "a desk that's unplugged past the show completes its log at the next heartbeat"
    with scenarios {
  cue_sheet = """
    1s 1s sound Wind
    2s 1s sound Bows
    """
  arguments = "--lighting 0 --unplug sound-1:1.5s-60.1s --timeline --summary {no_faults}"
  expected = """
       time  node     event
     1.000s  manager  calls cue 1 for sound, good until 2.000s
     1.000s  sound-1  FIRES cue 1: Wind
     1.000s  sound-1  logs cue 1 as fired
     1.500s  sound-1  is unplugged
     2.000s  manager  calls cue 2 for sound, good until 3.000s
     2.000s  sound-1  misses cue 2, lost on the network
    60.100s  sound-1  is plugged back in
    60.200s  sound-1  logs cue 2 as skipped (missing)

    node     crashes  fired  passed  skipped (late)  skipped (missing)  in doubt
    sound-1        0      1       0               0                  1         0

    Audit passed: every cue is logged, and none fired twice, late or out of order.
    """
  expect_output(cue_sheet, arguments, expected)
}
