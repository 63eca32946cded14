// Judges a performance by its cue sheet, one event at a time. It calls none of the nodes' rules.
import ./event { Event }
import ./journal { Outcome }
import ./node { Config }
import ./protocol { Cue, CueNumber }
import ./sheet { Line }
import ./show { Show }

pub table Offense | description: Str {
  twice           | "fired twice"
  out_of_order    | "was fired or logged out of order"
  late            | "played late"
  early           | "played early"
  not_as_called   | "played on the wrong desk or with the wrong instruction"
  false_entry     | "has a log entry that isn't true"
  needless_skip   | "was skipped with time to spare"
  stall           | "was waited for past its deadline"
  unnoticed       | "was never logged"
  not_its_own     | "was for the other department, but was asked for, waited for or skipped early"
}

// A desk that's at fault in one of these ways shows it at each wait or request for the same cue.
fn Offense.is_ongoing(self) -> Bool { self is :stall | :not_its_own }

pub data Violation { desk: Size, number: Int, offense: Offense }

// What has been seen of one desk so far.
type Watch { fired: Set<Int> = Set(), logged: Size = 0, has_crashed_since_entry: Bool = false }

pub type Audit {
  pub readonly show: read Show,
  pub readonly max_clock_error: Duration,
  pub readonly judged: ProofOnly<List<Event>> = proof_only([]),
  watches: List<Watch>,
  found: List<Violation> = [],

  // The ongoing offenses that have been reported, by desk and cue. An entry for the cue ends them,
  // so they don't pile up in a long show.
  ongoing: Map<(Size, Int), List<Offense>> = Map(),
}

pub fn Audit.new(show: Show, max_clock_error: Duration) -> Audit {
  Audit { show, max_clock_error, watches: List.filled(show.nodes.size, Watch {}) }
}

pub fn Audit.judge(edit self, event: Event) {
  claim @judged == old @judged + [event]

  @judged = proof_only(@judged + [event])
  :desk(desk) = event.machine else return
  match event.what {
    :fired(cue) => @judge_firing(desk, cue, event.at)
    :logged(number, outcome) => @judge_entry(desk, number, outcome, event.at)
    :waited_for(number) => @judge_wait(desk, number, event.at)
    :asked(numbers) => for number in numbers { @judge_as_own(desk, number) }
    :crashed => @watches[desk].has_crashed_since_entry = true
    else => {}
  }
}

// This is for when the show is over, since any cue with no entry yet counts as never logged.
pub fn Audit.violations(self) -> List<Violation> {
  var found = copy @found
  for desk, watch in @watches {
    for number in watch.logged + 1..=@show.sheet.size {
      found.push(Violation { desk, number, offense: :unnoticed })
    }
  }

  found
}

fn Audit.judge_firing(edit self, desk: Size, cue: Cue, at: Moment) {
  if @firing_offense(desk, cue, at) is some(offense) { @report(desk, cue.number, offense) }
  @watches[desk].fired.add(cue.number)
}

fn Audit.firing_offense(self, desk: Size, cue: Cue, at: Moment) -> Offense? {
  watch = @watches[desk]
  if watch.fired.has(cue.number) { return :twice }
  if cue.number != watch.logged + 1 { return :out_of_order }
  line = @show.sheet.get(cue.number - 1) else return :not_as_called
  if at >= line.deadline { return :late }
  if at < line.play_at { return :early }

  is_as_called = cue.instruction == line.instruction and is_own(line, @show.nodes[desk])
  if is_as_called { none } else { :not_as_called }
}

fn Audit.judge_entry(edit self, desk: Size, number: CueNumber, outcome: Outcome, at: Moment) {
  if @entry_offense(desk, number, outcome, at) is some(offense) { @report(desk, number, offense) }
  if is_skip(outcome) and @show.sheet.get(number - 1) is some(line) and at < line.deadline {
    @judge_as_own(desk, number)
  }

  @watches[desk].logged = number
  @watches[desk].has_crashed_since_entry = false
  _ = @ongoing.swap_remove((desk, number))
}

fn Audit.entry_offense(self, desk: Size, number: Int, outcome: Outcome, at: Moment) -> Offense? {
  watch = @watches[desk]
  if number != watch.logged + 1 { return :out_of_order }
  line = @show.sheet.get(number - 1) else return :false_entry
  is_true = match outcome {
    :fired => watch.fired.has(number)
    :passed => not watch.fired.has(number) and not is_own(line, @show.nodes[desk])
    :skipped_late | :skipped_missing => not watch.fired.has(number)
    :in_doubt => watch.has_crashed_since_entry
  }

  if not is_true { return :false_entry }

  latest_reading = at + @max_clock_error  // The latest time that the desk's clock may have shown.
  has_time = line.deadline - latest_reading > @show.nodes[desk].margin
  if is_skip(outcome) and has_time { :needless_skip } else { none }
}

fn Audit.judge_wait(edit self, desk: Size, number: CueNumber, until: Moment) {
  // No wait is justified for a cue that isn't on the sheet.
  is_justified = @show.sheet.get(number - 1) is some(line) and until <= line.deadline
  if not is_justified { @report(desk, number, :stall) }
  @judge_as_own(desk, number)
}

// The desk has done something with this cue that it may only do with one of its own.
fn Audit.judge_as_own(edit self, desk: Size, number: CueNumber) {
  if @show.sheet.get(number - 1) is some(line) and not is_own(line, @show.nodes[desk]) {
    @report(desk, number, :not_its_own)
  }
}

fn Audit.report(edit self, desk: Size, number: Int, offense: Offense) {
  if offense.is_ongoing() {
    edit reported = @ongoing.get_or_insert((desk, number), [])
    if reported.has(offense) { return }
    reported.push(offense)
  }

  @found.push(Violation { desk, number, offense })
}

fn is_skip(outcome: Outcome) -> Bool { outcome is :skipped_late | :skipped_missing }

fn is_own(line: Line, config: Config) -> Bool {
  line.target is :both or line.target.name == config.department.name
}
