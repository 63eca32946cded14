// Wrong input, and the limits on what's right.
import server/scenarios { CommandResult, run_command, write_file }
import ../main { expect_refusal, with_tool }

test "wrong input is refused" with scenarios {
  expect_refusal("bad", "line 1: the department has to be lighting, sound or both")
  expect_refusal("absent", `"absent": no such file or folder`)

  for (arguments, message) in [
    ("show --cues 3", "--cues can't be used with a SHEET"),
    ("--loss 101", "--loss must be 0 to 100"),
    ("--retry 0s", "--retry: has to be above 0s, and at most a year"),
    ("--retry 366d", "--retry: has to be above 0s, and at most a year"),
    ("--heartbeat 0s", "--heartbeat: has to be above 0s, and at most a year"),
    ("--delay=-1s", "--delay has to be a length of time, such as 250ms, 30s or 1h30m"),
    ("--standby=-1s", "--standby has to be a length of time, such as 250ms, 30s or 1h30m"),
    ("--downtime 366d", "--downtime: has to be from 0s to a year"),
    ("--lighting 0 --sound 0", "there has to be a lighting or a sound node"),
  ] {
    expect_refusal(arguments, "{message} (see --help)")
  }
}

test "a cue that's out of order is refused by its line, even if lines end with CR" with scenarios {
  with_tool(() => {
    write_file("show.cues", "# Act 1\r2s 1s sound Bell\r\r1s 1s sound Horn\r")
    expect run_command("show.cues") == CommandResult {
      exit_code: 2,
      stderr: "cues: line 4: this cue is earlier than the one before it\n",
    }
  })
}

test "a count that's over its limit is refused" with scenarios {
  (option, limit) = each(("--lighting", 100_000), ("--sound", 100_000), ("--cues", 1_000_000))
  count = each(100_000_000_000_000, limit + 1)
  expect_refusal("{option} {count} --summary", "{option} must be 0 to {limit} (see --help)")
}

test "a standby is at most a year" with scenarios {
  with_tool(() => { expect run_command("show --standby 365d").exit_code == 0 })

  expect_refusal("show --standby 9000h", "--standby: has to be from 0s to a year (see --help)")
}

const slowest = "--lighting 0 --write 365d --heartbeat 365d --retry 365d --summary"

test "a show that would outlast the simulated clock is refused" with scenarios {
  message = "--write times the number of cues has to be at most 1000 years"
  expect_refusal("--cues 40000 {slowest}", message)
  expect_refusal("--cues 1001 --write 365d --summary", message)
}

test "the longest show that's allowed fits the clock, with every delay at its limit"
    with scenarios {
  longest = "{slowest} --delay 365d --downtime 365d --clock-error 365d --crash 100"
  with_tool(() => {
    expect run_command("--cues 1000 {longest}").exit_code == 0
    expect run_command("--cues 1001 {longest}").exit_code == 2
  })
}

test "--unplug has to name one of the show's nodes, just as the report does" with scenarios {
  name = each("sound-2", "sound-0", "sound-01", "sound", "Sound-1", "booth", "manager-1", "")
  message = "--unplug: the show has no such node"
  expect_refusal("show --unplug {name}:1s-2s", message)
  expect_refusal("show --unplug lighting-1:1s-2s --lighting 0", message)
}

test "--unplug has to end after it begins" with scenarios {
  cable = each("sound-1:2s-2s", "manager:1m-59s")
  expect_refusal("show --unplug {cable}", "--unplug: TO has to be after FROM")
}

test "--unplug is refused in any other form" with scenarios {
  cable = each("sound-1", "sound-1:1s-366d")
  expect_refusal(
    "show --unplug {cable}",
    "--unplug has to look like sound-1:1.5s-3.5s, with each time from 0s to a year (see --help)",
  )
}

test "a second cable is refused" with scenarios {
  expect_refusal(
    "show --lighting 0 --loss 0 --crash 0 --unplug sound-1:0s-2s --unplug manager:25s-26s",
    "--unplug can only be given once (see --help)",
  )
}

// A cable's stretch begins at the second that's given, so that two can be the same.
type Argument = cable(Second) | joined_cable(Second) | seed(u8)
type Second = Int where 0 <= it <= 2

fn Argument.word(self) -> Text {
  match self {
    :cable(from) => "--unplug sound-1:{from}s-5s"
    :joined_cable(from) => "--unplug=manager:{from}s-5s"
    :seed(seed) => "--seed {seed}"
  }
}

test "a run either pulls every cable that it's given, or is refused" (arguments: List<Argument>)
    with scenarios {
  cable_count = arguments.count(argument => argument is not :seed(_))
  with_tool(() => {
    run = run_command((["show --timeline"] + arguments.map(argument => argument.word())).join(" "))
    if run.exit_code == 0 {
      expect run.stdout.count("is unplugged") == cable_count
    } else {
      expect cable_count > 1
      expect run.exit_code == 2 and run.stdout == "" and run.stderr.contains("--unplug")
    }
  })
}

test "a sheet that's named like --unplug isn't a second cable" with scenarios {
  with_tool(() => {
    write_file("--unplug", "1s 1s sound Wind\n")
    expect run_command("--unplug manager:1s-2s -- --unplug").exit_code == 0
  })
}
