import random
import ./cluster
import ./event { Happening }
import ./faults { Dice, Faults, Outage, Percent }
import ./helpers { at, configs, cue, line }
import ./protocol { Department, Target }
import ./recording { Keep }
import ./show { Machine }

fn find_violations(show: Show, max_clock_error: Duration, events: [Event]) -> List<Violation> {
  var audit = Audit(show, max_clock_error)
  for event in events { audit.judge(event) }
  audit.violations()
}

// Judges what these desks did, all at one time. Each has a margin of 10ms, and its clock may be off
// by 5ms.
fn judge_deeds(
  lines: [Line],
  desks: [Department],
  elapsed: Duration,
  deeds: [(Size, Happening)],
) -> List<Violation> {
  show = Show { sheet: lines, nodes: configs(desks, 10ms, 1s), heartbeat: 1s }
  events = deeds.map(((desk, what)) => Event { at: at(elapsed), machine: :desk(desk), what })
  find_violations(show, 5ms, events)
}

// Judges one desk's part in a show whose one cue plays at 1s, and expires at 2s.
fn offenses(elapsed: Duration, happenings: [Happening]) -> List<Offense> {
  judge_deeds([line(1s, 2s)], [:sound], elapsed, happenings.map(what => (0, what)))
    .map(found => found.offense)
}

test "the audit notices each way of breaking a rule" {
  fire: Happening = :fired(cue(1, 2s))
  log: Happening = :logged(1, :fired)
  expect offenses(1s, [fire, log]) == []
  expect offenses(1s, [fire, :crashed, :logged(1, :in_doubt)]) == []
  expect offenses(1985ms, [:logged(1, :skipped_late)]) == []

  expect offenses(1s, [fire, :crashed, fire, log]) == [:twice]
  expect offenses(1s, [fire, log, log]) == [:out_of_order]
  expect offenses(1s, [:fired(cue(2, 2s)), fire, log]) == [:out_of_order]
  expect offenses(2s, [fire, log]) == [:late]
  expect offenses(999ms, [fire, log]) == [:early]
  expect offenses(1s, [:logged(1, each(:fired, :passed, :in_doubt))]) == [:false_entry]
  expect offenses(1999ms, [fire, :logged(1, :skipped_late)]) == [:false_entry]
  expect offenses(1984ms, [:logged(1, :skipped_missing)]) == [:needless_skip]
  expect offenses(1s, [fire]) == [:unnoticed]
}

test "the audit holds a firing to the sheet, whatever the cue says of itself" {
  log: Happening = :logged(1, :fired)
  expect offenses(2s - 1us, [:fired(cue(1, 2s)), log]) == []
  expect offenses(2s, [:fired(cue(1, 1h)), log]) == [:late]
  expect offenses(1s - 1us, [:fired(cue(1, 2s)), log]) == [:early]
  expect offenses(1s, [:fired(Cue { ..cue(1, 2s), instruction: "stop" }), log]) == [:not_as_called]
  expect offenses(1s, [:fired(cue(1, 2s)), log, :fired(cue(2, 2s)), :logged(2, :fired)])
    == [:not_as_called, :false_entry]
}

test "each skip is held to the margin, and can't hide a firing" {
  skip: Happening = :logged(1, each(Outcome.skipped_late, :skipped_missing))
  expect offenses(1985ms, [skip]) == []
  expect offenses(1985ms - 1us, [skip]) == [:needless_skip]
  expect offenses(1999ms, [:fired(cue(1, 2s)), skip]) == [:false_entry]
}

// Judges a show of two lighting cues, in which desk 0 is for lighting and desk 1 for sound.
fn violations(deeds: [(Size, Happening)]) -> List<(Size, Int, Offense)> {
  judge_deeds(List.filled(2, line(0s, 1s, :lighting)), [:lighting, :sound], 0s, deeds)
    .map(found => (found.desk, found.number, found.offense))
}

test "each desk is judged on its own, by its department" {
  fire: Happening = :fired(cue(1, 1s))
  expect violations([
    (0, fire),
    (1, fire),
    (0, :logged(1, :fired)),
    (1, :logged(1, :passed)),
    (0, :logged(2, :passed)),
    (1, :logged(2, :passed)),
  ]) == [(1, 1, :not_as_called), (1, 1, :false_entry), (0, 2, :false_entry)]
  expect violations([(1, :logged(1, :passed))])
    == [(0, 1, :unnoticed), (0, 2, :unnoticed), (1, 2, :unnoticed)]
}

test "a crash excuses one doubt on its own desk, and no log may jump a cue" {
  expect violations([
    (0, :crashed),
    (1, :logged(2, :passed)),
    (0, :logged(1, :in_doubt)),
    (0, :logged(2, :in_doubt)),
  ]) == [(1, 2, :out_of_order), (0, 2, :false_entry)]
}

test "a desk may wait for a cue up to its deadline, and no longer" {
  wait: Happening = :waited_for(1)
  skip: Happening = :logged(1, :skipped_missing)
  expect offenses(2s, [wait, skip]) == []
  expect offenses(2s + 1us, [wait, wait, skip]) == [:stall]
  expect offenses(2s, [skip, :waited_for(2)]) == [:stall]

  // A desk that only hears of a cue after its deadline hasn't waited for it.
  expect offenses(1h, [skip]) == []
}

// Judges whether a lighting desk meddled with a show whose second cue expires at 1s.
fn meddlings(target: Target, elapsed: Duration, what: Happening) -> List<Int> {
  judge_deeds([line(0s, 1s, :lighting), line(0s, 1s, target)], [:lighting], elapsed, [(0, what)])
    .filter(found => found.offense is :not_its_own)
    .map(found => found.number)
}

test "a desk may only ask for its own cues, wait for them or skip them early" {
  skip: Happening = :logged(2, each(Outcome.skipped_late, :skipped_missing))
  for what in [:asked([1, 2]), :waited_for(2), skip] {
    expect meddlings(:sound, 1s - 1us, what) == [2]
    expect meddlings(:lighting, 1s - 1us, what) == []
    expect meddlings(:both, 1s - 1us, what) == []
  }

  expect meddlings(:sound, 1s, skip) == []
  expect meddlings(:sound, 0s, :logged(2, :passed)) == []
}

test "a desk that keeps meddling with a cue is reported once, but each extra firing is reported" {
  ask: Happening = :asked([1, 2])
  expect violations([(1, ask), (1, :waited_for(1)), (1, ask)])
      .filter(found => found.2 != :unnoticed)
    == [(1, 1, :not_its_own), (1, 2, :not_its_own)]

  fire: Happening = :fired(cue(1, 2s))
  expect offenses(1s, [fire, fire, fire, :logged(1, :fired)]) == [:twice, :twice]
}

// Times are whole milliseconds of a similar size, so that they often tie or overtake each other.
data Trial {
  cues: List<(u8, u8, Target)>,  // The pause before each cue, its lifetime and its target.
  loss: Percent,
  repeat: Percent,
  crash: Percent,
  delay: u8,
  write: Brief,
  downtime: u8,
  clock_error: Brief,
  spare_margin: Brief,
  retry: u8,
  heartbeat: u8,
  standby: u8,
  unplugged_at: u8,
  unplugged_for: u8,
}

type Brief = Int where 0 <= it <= 20

fn ms(count: Int) -> Duration { count * 1ms }

// The stretch is scaled so that it may begin or end after the show does.
fn each_outage(trial: Trial) -> Outage? {
  machine = try each(none, some(Machine.booth), some(Machine.desk(0)))
  from = at(ms(trial.unplugged_at) * 4)
  Outage { machine, from, to: from + ms(trial.unplugged_for) * 8 + 1ms }
}

test "no show breaks a rule, whatever goes wrong" (trial: Trial, seed: u64) {
  var lines = List<Line>(), elapsed = 0s
  for i, (pause, lifetime, target) in trial.cues {
    elapsed += ms(pause)
    lines.push(line(elapsed, elapsed + ms(lifetime), target, "effect {i}"))
  }

  margin = ms(trial.clock_error + trial.spare_margin)
  nodes = configs([:lighting, :sound], margin, ms(trial.retry) + 1ms)
  show = Show {
    sheet: lines,
    nodes,
    heartbeat: ms(trial.heartbeat) + 1ms,
    standby: each(0s, ms(trial.standby), 1h),
  }

  trouble = Faults {
    loss: trial.loss,
    repeat: trial.repeat,
    crash: trial.crash,
    max_delay: ms(trial.delay),
    max_write: ms(trial.write),
    max_downtime: ms(trial.downtime),
    max_clock_error: ms(trial.clock_error),
    outage: each_outage(trial),
  }

  performance = cluster.perform(show, Dice(trouble, random.new(seed)))
  expect performance.recording.audit.violations() == []

  // The audit judges the events, while the user is shown the desks' logs, so they have to agree.
  for index, desk in performance.desks {
    events = performance.recording.kept.filter(event => event.machine == :desk(index))
    expect desk.played
      == events.filter_map(event => if event.what is :fired(fired) { fired.number } else { none })
    expect desk.journal.outcomes
      == events.filter_map(event => if event.what is :logged(_, outcome) { outcome } else { none })
    expect desk.crashes == events.count(event => event.what is :crashed)
  }
}

test "a long, rough show meets every outcome, and doubts on both sides, and breaks no rule" {
  var rng = random.new(1)
  nodes = configs([:lighting, :sound], 30ms, 100ms)
  show = Show {
    sheet: sheet.improvise(2000, edit rng),
    nodes,
    heartbeat: 200ms,
    standby: each(0s, 3s),
  }

  trouble = Faults {
    loss: 40,
    repeat: 30,
    crash: 30,
    max_delay: 100ms,
    max_write: 30ms,
    max_downtime: 1s,
    max_clock_error: 30ms,
  }

  performance = cluster.perform(show, Dice(trouble, rng))
  expect performance.recording.audit.violations() == []

  for desk in performance.desks {
    outcomes = desk.journal.outcomes
    expect Outcome.all.all(outcome => outcomes.has(outcome))

    doubts_that_played = desk.played.count(number => outcomes[number - 1] is :in_doubt)
    expect 0 < doubts_that_played < outcomes.count(outcome => outcome is :in_doubt)
  }
}

test "the audit finds the same in a show with bad clocks, whichever events are kept" (seed: u64) {
  var rng = random.new(seed)
  nodes = configs([:lighting, :sound], 0s, 100ms)
  show = Show { sheet: sheet.improvise(20, edit rng), nodes, heartbeat: 200ms, standby: 1s }
  dice = Dice(Faults { loss: 60, crash: 30, max_delay: 1s, max_clock_error: 1s }, rng)
  events = cluster.perform(show, dice, :everything).recording.kept

  keep = each(Keep.all)
  performance = cluster.perform(show, dice, keep)
  expect performance.recording.audit.violations() == find_violations(show, 1s, events)
  expect performance.recording.kept == match keep {
    :nothing => []
    :timeline => events.filter(event => event.what is not :waited_for(_))
    :everything => events
  }
}
