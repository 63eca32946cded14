// Judges a performance by its cue sheet, one event at a time. It calls none of the nodes' rules.
import ./cluster { Show }
import ./history { Event }
import ./journal { Outcome }
import ./node { Config }
import ./protocol { Cue, CueNumber }
import ./sheet { Line }

pub table Offense | description: Str {
  twice           | "fired twice"
  out_of_order    | "was fired or logged out of order"
  late            | "played late"
  early           | "played early"
  not_as_called   | "played on the wrong desk or with the wrong instruction"
  false_entry     | "has a log entry that isn't true"
  needless_skip   | "was skipped with time to spare"
  stall           | "was waited for past its deadline"
  unnoticed       | "was never logged"
  not_its_own     | "was for the other department, but was asked for, waited for or skipped early"
}

pub data Violation { desk: Size, number: Int, offense: Offense }

// What has been seen of one desk so far.
type Watch {
  fired: Set<Int> = Set(),
  logged: Size = 0,
  has_crashed_since_entry: Bool = false,
  stalled_on: Int? = none,  // A long stall is only reported once.
}

pub type Audit {
  pub readonly show: read Show,
  pub readonly max_clock_error: Duration,
  pub readonly judged: ProofOnly<List<Event>> = proof_only([]),
  watches: List<Watch>,
  found: List<Violation> = [],
}

pub fn Audit.new(show: Show, max_clock_error: Duration) -> Audit {
  Audit { show, max_clock_error, watches: List.filled(show.nodes.size, Watch {}) }
}

pub fn Audit.judge(edit self, event: Event) {
  claim @judged == old @judged + [event]

  @judged = proof_only(@judged + [event])
  :desk(desk) = event.machine else return
  edit watch = @watches[desk]
  match event.what {
    :fired(cue) => {
      if watch.judge_firing(@show, desk, cue, event.at) is some(offense) {
        @found.push(Violation { desk, number: cue.number, offense })
      }

      watch.fired.add(cue.number)
    }
    :logged(number, outcome) => {
      latest_reading = event.at + @max_clock_error
      if watch.judge_entry(@show, desk, number, outcome, latest_reading) is some(offense) {
        @found.push(Violation { desk, number, offense })
      }

      watch.logged = number
      watch.has_crashed_since_entry = false
    }
    :waited_for(number) => if is_stall(@show, number, event.at) and watch.stalled_on != number {
      @found.push(Violation { desk, number, offense: :stall })
      watch.stalled_on = number
    }
    :crashed => watch.has_crashed_since_entry = true
    else => {}
  }

  for number in treated_as_own(@show, event) {
    if @show.sheet.get(number - 1) is some(line) and not is_own(line, @show.nodes[desk]) {
      @found.push_unique(Violation { desk, number, offense: :not_its_own })
    }
  }
}

// This is for when the show is over, since any cue with no entry yet counts as never logged.
pub fn Audit.violations(self) -> List<Violation> {
  var found = copy @found
  for desk, watch in @watches {
    for number in watch.logged + 1..=@show.sheet.size {
      found.push(Violation { desk, number, offense: :unnoticed })
    }
  }

  found
}

fn Watch.judge_firing(self, show: Show, desk: Size, cue: Cue, at: Moment) -> Offense? {
  if @fired.has(cue.number) { return :twice }
  if cue.number != @logged + 1 { return :out_of_order }
  line = show.sheet.get(cue.number - 1) else return :not_as_called
  if at >= line.deadline { return :late }
  if at < line.play_at { return :early }

  is_as_called = cue.instruction == line.instruction and is_own(line, show.nodes[desk])
  if is_as_called { none } else { :not_as_called }
}

// `latest_reading` is the latest time that the desk's clock may have shown.
fn Watch.judge_entry(
  self,
  show: Show,
  desk: Size,
  number: Int,
  outcome: Outcome,
  latest_reading: Moment,
) -> Offense? {
  if number != @logged + 1 { return :out_of_order }
  line = show.sheet.get(number - 1) else return :false_entry
  is_true = match outcome {
    :fired => @fired.has(number)
    :passed => not @fired.has(number) and not is_own(line, show.nodes[desk])
    :skipped_late | :skipped_missing => not @fired.has(number)
    :in_doubt => @has_crashed_since_entry
  }

  if not is_true { return :false_entry }

  has_time = line.deadline - latest_reading > show.nodes[desk].margin
  if outcome is :skipped_late | :skipped_missing and has_time { :needless_skip } else { none }
}

// No wait is justified for a cue that isn't on the sheet.
fn is_stall(show: Show, number: Int, waited_until: Moment) -> Bool {
  line = show.sheet.get(number - 1) else return true
  waited_until > line.deadline
}

// Returns the cues for which a desk has done something that it may only do for its own.
fn treated_as_own(show: Show, event: Event) -> List<CueNumber> {
  match event.what {
    :asked(numbers) => numbers
    :waited_for(number) => [number]
    :logged(number, :skipped_late | :skipped_missing)
      if show.sheet.get(number - 1) is some(line) and event.at < line.deadline => [number]
    else => []
  }
}

fn is_own(line: Line, config: Config) -> Bool {
  line.target is :both or line.target.name == config.department.name
}
