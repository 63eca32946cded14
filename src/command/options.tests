// The options' defaults, what they set, and how --help describes them.
import random
import server/scenarios { CommandResult, run_command }
import ../cluster
import ../faults { Dice, Faults }
import ../main { with_tool }
import ../node { Config }
import ../report
import ../sheet { Span }
import ../show { Show }

// Returns the timeline of a show that's set up without the command's help.
fn direct_run(
  seed: u64,
  cue_count: Size,
  nodes: [Config],
  heartbeat: Span,
  trouble: Faults,
) -> Text {
  var rng = random.new(seed)
  show = Show { sheet: sheet.improvise(cue_count, edit rng), nodes, heartbeat }
  report.timeline(show, cluster.perform(show, Dice(trouble, rng)).recording.kept)
}

fn configs(lighting: Size, sound: Size, margin: Span, retry: Span) -> List<Config> {
  List.filled(lighting, Config { department: :lighting, margin, retry })
    + List.filled(sound, Config { department: :sound, margin, retry })
}

fn expect_timeline(arguments: Str, expected: Str) {
  with_tool(() => {
    expect run_command(arguments).stdout.starts_with("{expected}\n")
  })
}

test "with no options, the show is the one that --help describes" with scenarios {
  trouble = Faults {
    loss: 20,
    repeat: 10,
    max_delay: 80ms,
    max_write: 20ms,
    max_clock_error: 20ms,
    crash: 15,
    max_downtime: 2s,
  }

  expect_timeline("--timeline", direct_run(1, 12, configs(2, 1, 20ms, 150ms), 200ms, trouble))
}

test "every option can be set below its default" with scenarios {
  arguments = "--timeline --seed 0 --cues 11 --lighting 1 --sound 0 --margin 7ms --retry 30ms "
    + "--heartbeat 130ms --loss 15 --repeat 2 --delay 60ms --write 3ms --clock-error 5ms "
    + "--crash 9 --downtime 500ms"
  trouble = Faults {
    loss: 15,
    repeat: 2,
    max_delay: 60ms,
    max_write: 3ms,
    max_clock_error: 5ms,
    crash: 9,
    max_downtime: 500ms,
  }

  expect_timeline(arguments, direct_run(0, 11, configs(1, 0, 7ms, 30ms), 130ms, trouble))
}

test "every option can be set above its default" with scenarios {
  arguments = "--timeline --seed 9 --cues 40 --lighting 3 --sound 2 --margin 90ms --retry 400ms "
    + "--heartbeat 700ms --loss 60 --repeat 80 --delay 300ms --write 45ms --clock-error 70ms "
    + "--crash 50 --downtime 5s"
  trouble = Faults {
    loss: 60,
    repeat: 80,
    max_delay: 300ms,
    max_write: 45ms,
    max_clock_error: 70ms,
    crash: 50,
    max_downtime: 5s,
  }

  expect_timeline(arguments, direct_run(9, 40, configs(3, 2, 90ms, 400ms), 700ms, trouble))
}

test "for every other option, the last one counts" with scenarios {
  (first, last) = each(
    ("--cues 5", "--cues 7"),
    ("--cues 1000001", "--cues 7"),
    ("--lighting 5", "--lighting 1"),
    ("--sound 0", "--sound 2"),
    ("--seed 5", "--seed 7"),
    ("--standby 5s", "--standby 1s"),
    ("--loss 100", "--loss 0"),
    ("--margin 1s", "--margin 30ms"),
  )
  with_tool(() => {
    expect run_command("--timeline {first} {last}") == run_command("--timeline {last}")
  })
}

test "a seed repeats a run" with scenarios {
  with_tool(() => {
    expect run_command("--seed 5") == run_command("--seed 5")
    expect run_command("--seed 5") != run_command("--seed 6")
  })
}

test "with no sheet, the seed makes up the cues as well as the faults" with scenarios {
  expected = """
      time  node        event
    1.408s  manager     calls cue 1 for sound, good until 2.300s
    1.416s  lighting-1  crashes
    1.451s  sound-1     FIRES cue 1: Church bell
    1.463s  sound-1     logs cue 1 as fired
    1.833s  lighting-1  restarts
    2.037s  lighting-1  logs cue 1 as passed
    2.514s  manager     calls cue 2 for lighting, good until 3.900s
    2.514s  sound-1     misses cue 2, lost on the network
    2.536s  lighting-1  FIRES cue 2: Fade up to dawn
    2.552s  lighting-1  logs cue 2 as fired
    2.609s  sound-1     logs cue 2 as passed
    2.909s  manager     calls cue 3 for both, good until 5.800s
    2.909s  lighting-1  misses cue 3, lost on the network
    2.954s  sound-1     FIRES cue 3: The storm breaks
    2.958s  sound-1     logs cue 3 as fired
    3.052s  lighting-1  asks for cue 3
    3.124s  manager     resends cue 3
    3.175s  lighting-1  FIRES cue 3: The storm breaks
    3.185s  lighting-1  logs cue 3 as fired
    3.307s  manager     calls cue 4 for both, good until 5.500s
    3.323s  sound-1     FIRES cue 4: Blackout and silence
    3.338s  sound-1     logs cue 4 as fired
    3.352s  lighting-1  FIRES cue 4: Blackout and silence
    3.369s  lighting-1  logs cue 4 as fired
    5.744s  lighting-1  crashes
    6.223s  lighting-1  restarts

    cue  instruction           lighting-1  sound-1
      1  Church bell           passed      fired
      2  Fade up to dawn       fired       passed
      3  The storm breaks      fired       fired
      4  Blackout and silence  fired       fired

    node        crashes  fired  passed  skipped (late)  skipped (missing)  in doubt
    lighting-1        2      3       1               0                  0         0
    sound-1           0      3       1               0                  0         0

    Audit passed: every cue is logged, and none fired twice, late or out of order.

    """
  with_tool(() => {
    expect run_command("--cues 4 --lighting 1 --seed 3 --timeline")
      == CommandResult { stdout: expected }
  })
}

test "--help describes --unplug" with scenarios {
  with_tool(() => {
    expect run_command("--help").stdout.contains("--unplug NODE:FROM-TO  pull a node's cable")
  })
}

test "--help gives each count's limit" with scenarios {
  with_tool(() => {
    help = run_command("--help").stdout
    expect help.contains("how many cues to make up (default: 12) (0 to 1000000)")
    expect help.contains("how many lighting nodes there are (0 to 100000)")
    expect help.contains("how many sound nodes there are (0 to 100000)")
  })
}
