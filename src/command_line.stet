// Reads the command line and any sheet that it names, and sets up the run or refuses it.
import cli
import io
import random
import system
import ./faults { Dice, Faults, Percent }
import ./node { Config }
import ./report { Layout }
import ./sheet { Line, Span }
import ./show { Show }
import ./unplug { Unplug }

const default_cue_count = 12

// Saves are the only delays that add up, a few for each cue, and the clock ends after 18,000 years.
const max_years_of_saves = 1000

type CueCount = Int where 0 <= it <= 1_000_000
type NodeCount = Int where 0 <= it <= 100_000
type Interval = Duration where 0s < it <= sheet.year, "has to be above 0s, and at most a year"

// Delivers a show's cues to lighting and sound nodes on a simulated network, and audits the result.
// Each line of SHEET is a cue, as in "1m30s 2s sound Thunder": its time, its lifetime, its
// department (lighting, sound or both) and its instruction.
// With --unplug, every message that's sent to or by NODE from FROM up to TO is lost. NODE is
// manager or a desk's name, and the times are on the manager's clock. It can only be given once.
pub data Options {
  sheet: cli.File?,
  cues: CueCount?,              // with no SHEET, how many cues to make up (default: 12)
  lighting: NodeCount = 2,      // how many lighting nodes there are
  sound: NodeCount = 1,         // how many sound nodes there are
  seed: u64 = 1,                // the same seed repeats the same run
  standby: Span = 0s,           // how long before its time the manager calls each cue
  loss: Percent = 20,           // the chance that a message is lost
  repeat: Percent = 10,         // the chance that a message arrives twice
  delay: Span = 80ms,           // the longest that a message takes
  write: Span = 20ms,           // the longest that a save takes
  crash: Percent = 15,          // the chance that a node crashes, for each cue
  downtime: Span = 2s,          // the longest that a restart takes
  unplug: Unplug?,              // pull a node's cable, as in sound-1:1.5s-3.5s
  clock_error: Span = 20ms,     // how far a node's clock may really be off
  margin: Span?,                // how far nodes assume it may be (default: --clock-error)
  heartbeat: Interval = 200ms,  // how often the manager announces its latest cue
  retry: Interval = 150ms,      // how often a node asks for a missing cue
  timeline: Bool,               // begin with what happened, event by event
  summary: Bool,                // leave out the table of cues
}
  where sheet is none or cues is none, "--cues can't be used with a SHEET",
    lighting > 0 or sound > 0, "there has to be a lighting or a sound node"

pub Options is cli.Cli {
  sheet as "SHEET",
  loss as "--loss PERCENT",
  repeat as "--repeat PERCENT",
  crash as "--crash PERCENT",
  unplug as "--unplug NODE:FROM-TO"
}

// All that a run needs.
pub data Rehearsal { show: Show, dice: Dice, layout: Layout }

// All wrong input fails with this.
pub data Refusal { reason: LogLine }

fn refusal(reason: LogLine) -> Refusal { Refusal { reason } }

fn misuse(reason: LogLine) -> Refusal { refusal("{reason} (see --help)") }

pub fn read() -> Rehearsal {
  options = cli.read<Options>("cues") catch e { fail misuse(e.text()) }
  if unplug.is_repeated(Env.args()) { fail misuse("--unplug can only be given once") }

  var rng = random.new(options.seed)
  show = options.show(edit rng)
  Rehearsal {
    dice: Dice(options.faults(show), rng),
    show,
    layout: Layout { has_timeline: options.timeline, has_logs: not options.summary },
  }
}

fn Options.show(self, edit rng: random.Rng) -> Show {
  lines = @lines(edit rng)
  if @write * lines.size > sheet.year * max_years_of_saves {
    fail refusal("--write times the number of cues has to be at most {max_years_of_saves} years")
  }

  Show { sheet: lines, nodes: @nodes(), heartbeat: @heartbeat, standby: @standby }
}

fn Options.lines(self, edit rng: random.Rng) -> List<Line> {
  file = @sheet else return sheet.improvise(@cues else default_cue_count, edit rng)
  text = io.read_text(file.path()) catch e { fail refusal("{e}") }
  sheet.parse(text) catch bad {
    fail refusal("line {bad.line_number}: {system.unquoted_line(bad.problem.message)}")
  }
}

fn Options.nodes(self) -> List<Config> {
  config = Config { department: :lighting, margin: @margin else @clock_error, retry: @retry }
  List.filled(@lighting, config) + List.filled(@sound, Config { ..config, department: :sound })
}

fn Options.faults(self, show: Show) -> Faults {
  outage = @unplug?.outage(show) catch problem {
    fail refusal("--unplug: {system.unquoted_line(problem.message)}")
  }

  Faults {
    loss: @loss,
    repeat: @repeat,
    max_delay: @delay,
    max_write: @write,
    max_clock_error: @clock_error,
    crash: @crash,
    max_downtime: @downtime,
    outage,
  }
}

pub spec fn is_as_asked(options: Options, show: Show, trouble: Faults) -> Bool {
  trouble.loss == options.loss
    and trouble.repeat == options.repeat
    and trouble.max_delay == options.delay
    and trouble.max_write == options.write
    and trouble.max_clock_error == options.clock_error
    and trouble.crash == options.crash
    and trouble.max_downtime == options.downtime
    and unplug.is_as_asked(options.unplug, trouble.outage, show)
    and show.standby == options.standby
    and show.heartbeat == options.heartbeat
    and show.nodes.size == options.lighting + options.sound
    and every i, config in show.nodes {
      (config.department is :lighting) == (i < options.lighting)
        and config.margin == (options.margin else options.clock_error)
        and config.retry == options.retry
    }
}
