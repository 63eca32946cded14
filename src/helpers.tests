import ./faults { Percent }
import ./node { Config, Margin, RetryInterval }
import ./protocol { Bulletin, Cue, CueNumber, Department, Listing, Target, Update }
import ./sheet { Line }

// Returns the time this long after the show starts.
pub fn at(elapsed: Duration) -> Moment { Moment.epoch() + elapsed }

// Both times count from the start of the show.
pub fn line(
  from: Duration,
  deadline: Duration,
  target: Target = :both,
  instruction: Str = "go",
) -> Line {
  Line { play_at: at(from), deadline: at(deadline), target, instruction }
}

pub fn configs(departments: [Department], margin: Margin, retry: RetryInterval) -> List<Config> {
  departments.map(department => Config { department, margin, retry })
}

pub fn cue(number: CueNumber, deadline: Duration, from: Duration = 0s) -> Cue {
  Cue { number, target: :both, instruction: "go", play_at: at(from), deadline: at(deadline) }
}

// Returns an update whose bulletin lists these cues, and which carries only some of them.
pub fn update(live: [Cue], carrying: [Int] = [], sent: Duration = 0s) -> Update {
  bulletin = Bulletin {
    latest: live.last()?.number else 0,
    live: live.map(each => Listing {
      number: each.number,
      target: each.target,
      deadline: each.deadline,
    }),
  }

  Update { sent_at: at(sent), bulletin, cues: live.filter(each => carrying.has(each.number)) }
}

// This is for a thousand or more results from a fixed seed. Never and always have to be exact.
pub fn expect_rate(results: [Bool], percent: Percent) {
  slack = if percent is 0 | 100 { 0 } else { results.size / 25 }
  expect (results.count(result => result) - results.size * percent / 100).abs() <= slack
}

// Expects times that fill the whole range evenly, and never leave it.
pub fn expect_spread(times: [Duration], low: Duration, high: Duration) {
  edge = (high - low) / 100
  expect times.min() is some(least) and low <= least <= low + edge
  expect times.max() is some(most) and high - edge <= most <= high
  if low < high { expect_rate(times.map(time => time < (low + high) / 2), 50) }
}
