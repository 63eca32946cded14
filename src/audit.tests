import random
import ./faults { Dice, Faults, Percent }
import ./helpers { at, cue }
import ./history { Happening }
import ./protocol { Department, Target }

// Judges one desk's part in a show whose one cue is called at 1s, and expires at 2s.
fn offenses(elapsed: Duration, happenings: [Happening]) -> List<Offense> {
  show = Show {
    calls: [Call { at: at(1s), deadline: at(2s), target: :both, instruction: "go" }],
    nodes: [Config { department: :sound, margin: 10ms, retry: 1s }],
    heartbeat: 1s,
  }

  events = happenings.map(what => Event { at: at(elapsed), machine: :desk(0), what })
  find_violations(show, 5ms, events).map(violation => violation.offense)
}

test "the audit notices each way of breaking a rule" {
  fire: Happening = :fired(cue(1, 2s))
  log: Happening = :logged(1, :fired)
  expect offenses(1s, [fire, log]) == []
  expect offenses(1s, [fire, :crashed, :logged(1, :in_doubt)]) == []
  expect offenses(1985ms, [:logged(1, :skipped_late)]) == []

  expect offenses(1s, [fire, :crashed, fire, log]) == [:twice]
  expect offenses(1s, [fire, log, log]) == [:out_of_order]
  expect offenses(1s, [:fired(cue(2, 2s)), fire, log]) == [:out_of_order]
  expect offenses(2s, [fire, log]) == [:late]
  expect offenses(999ms, [fire, log]) == [:not_as_called]
  expect offenses(1s, [:logged(1, each(:fired, :passed, :in_doubt))]) == [:false_entry]
  expect offenses(1999ms, [fire, :logged(1, :skipped_late)]) == [:false_entry]
  expect offenses(1984ms, [:logged(1, :skipped_missing)]) == [:needless_skip]
  expect offenses(1s, [fire]) == [:unnoticed]
}

test "a desk may wait for a cue up to its deadline, and no longer" {
  wait: Happening = :waited_for(1)
  skip: Happening = :logged(1, :skipped_missing)
  expect offenses(2s, [wait, skip]) == []
  expect offenses(2s + 1us, [wait, wait, skip]) == [:stall]
  expect offenses(2s, [skip, :waited_for(2)]) == [:stall]

  // A desk that only hears of a cue after its deadline hasn't waited for it.
  expect offenses(1h, [skip]) == []
}

// Times are whole milliseconds of a similar size, so that they often tie or overtake each other.
data Trial {
  cues: List<(u8, u8, Target)>,  // The pause before each cue, its lifetime and its target.
  loss: Percent,
  repeat: Percent,
  crash: Percent,
  delay: u8,
  write: Brief,
  downtime: u8,
  clock_error: Brief,
  spare_margin: Brief,
  retry: u8,
  heartbeat: u8,
}

type Brief = Int where 0 <= it <= 20

fn ms(count: Int) -> Duration { count * 1ms }

test "no show breaks a rule, whatever goes wrong" (trial: Trial, seed: u64) {
  var calls = List<Call>(), now = at(0s)
  for i, (pause, lifetime, target) in trial.cues {
    now += ms(pause)
    calls.push(Call { at: now, deadline: now + ms(lifetime), target, instruction: "effect {i}" })
  }

  margin = ms(trial.clock_error + trial.spare_margin)
  nodes =
    Department.all.map(department => Config { department, margin, retry: ms(trial.retry) + 1ms })
  show = Show { calls, nodes, heartbeat: ms(trial.heartbeat) + 1ms }
  trouble = Faults {
    loss: trial.loss,
    repeat: trial.repeat,
    crash: trial.crash,
    max_delay: ms(trial.delay),
    max_write: ms(trial.write),
    max_downtime: ms(trial.downtime),
    max_clock_error: ms(trial.clock_error),
  }

  performance = cluster.perform(show, Dice(trouble, random.new(seed)))
  expect find_violations(show, trouble.max_clock_error, performance.history) == []
}

test "a long, rough show meets every outcome, and doubts on both sides, and breaks no rule" {
  var rng = random.new(1)
  nodes = Department.all.map(department => Config { department, margin: 30ms, retry: 100ms })
  show = Show { calls: sheet.improvise(2000, edit rng), nodes, heartbeat: 200ms }
  trouble = Faults {
    loss: 40,
    repeat: 30,
    crash: 30,
    max_delay: 100ms,
    max_write: 30ms,
    max_downtime: 1s,
    max_clock_error: 30ms,
  }

  performance = cluster.perform(show, Dice(trouble, rng))
  expect find_violations(show, 30ms, performance.history) == []

  for desk in performance.desks {
    outcomes = desk.journal.outcomes
    expect Outcome.all.all(outcome => outcomes.has(outcome))

    doubts_that_played = desk.played.count(number => outcomes[number - 1] is :in_doubt)
    expect 0 < doubts_that_played < outcomes.count(outcome => outcome is :in_doubt)
  }
}
