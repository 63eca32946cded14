// The rules that every event of a show is proved to keep, judged by the cue sheet and the manager's
// clock. The audit checks them again as the program runs, and shares no code with these.
import ./faults { Outage }
import ./event { Event }
import ./journal { Outcome }
import ./node { Config }
import ./protocol { Cue }
import ./sheet { Line }
import ./show { Machine, Show }

// `clock_error` is the most that a desk's clock is really off.
pub spec fn keeps_rules(event: Event, show: Show, clock_error: Duration) -> Bool {
  :desk(index) = event.machine else return true
  match event.what {
    :fired(cue) => show.nodes.get(index) is some(config)
      and is_right_firing(cue, show.sheet, config, event.at, clock_error)
    :logged(number, outcome) => show.nodes.get(index) is some(config)
      and is_right_entry(outcome, number, show.sheet, config, event.at, clock_error)
    :waited_for(number) => show.nodes.get(index) is some(config)
      and is_right_wait(number, show.sheet, config, event.at, clock_error)
    :asked(numbers) => show.nodes.get(index) is some(config)
      and every number in numbers { is_right_request(number, show.sheet, config) }
    else => true
  }
}

// **Never early, never late,** and just as the sheet has it.
spec fn is_right_firing(
  cue: Cue,
  sheet: [Line],
  config: Config,
  at: Moment,
  clock_error: Duration,
) -> Bool {
  sheet.get(cue.number - 1) is some(line)
    and is_own(line, config)
    and cue.instruction == line.instruction
    and if clock_error <= config.margin { line.play_at <= at < line.deadline }
}

// **No needless skip.** No desk passes a cue of its own, or skips another's before its deadline.
pub spec fn is_right_entry(
  outcome: Outcome,
  number: Int,
  sheet: [Line],
  config: Config,
  at: Moment,
  clock_error: Duration,
) -> Bool {
  match outcome {
    :passed => sheet.get(number - 1) is some(line) and not is_own(line, config)
    :skipped_late | :skipped_missing => sheet.get(number - 1) is some(line)
      and line.deadline - at <= config.margin + clock_error
      and (is_own(line, config) or line.deadline <= at)
    :fired | :in_doubt => true
  }
}

// **The show goes on,** and a desk only waits for **its own cues.**
spec fn is_right_wait(
  number: Int,
  sheet: [Line],
  config: Config,
  until: Moment,
  clock_error: Duration,
) -> Bool {
  sheet.get(number - 1) is some(line)
    and is_own(line, config)
    and if clock_error <= config.margin { until <= line.deadline }
}

// A desk only asks for **its own cues.**
pub spec fn is_right_request(number: Int, sheet: [Line], config: Config) -> Bool {
  sheet.get(number - 1) is some(line) and is_own(line, config)
}

// **Unplugged is cut off.**
pub spec fn is_unplugged(machine: Machine, at: Moment, pulled: Outage?) -> Bool {
  pulled is some(outage) and outage.machine == machine and outage.from <= at and at < outage.to
}

pub spec fn is_own(line: Line, config: Config) -> Bool {
  line.target is :both or (line.target is :lighting) == (config.department is :lighting)
}
