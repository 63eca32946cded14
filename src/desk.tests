import ./helpers { at, cue, update }

fn two_cues() -> Update { update([cue(1, 1s), cue(2, 1s)], carrying: [1, 2]) }

fn desk_with_two_cues() -> Desk {
  var desk = Desk(Config { department: :sound, margin: 10ms, retry: 100ms })
  desk.receive(two_cues())
  desk
}

// A move is one step of the node's, or the end of one write.
fn Desk.advance(edit self, moves: Int) {
  for _ in 0..moves {
    if @finish_write() is none { _ = @step(at(0s)) }
  }
}

fn Desk.reboot_and_hear_again(edit self) {
  @crash()
  @restart()
  @receive(two_cues())
}

table CrashPoint  | moves: Int | outcome: Outcome | goes_off: Bool {
  before_intent   | 0          | :fired           | true
  writing_intent  | 1          | :fired           | true
  before_firing   | 2          | :in_doubt        | false
  after_firing    | 3          | :in_doubt        | true
  writing_outcome | 4          | :in_doubt        | true
  after_outcome   | 5          | :fired           | true
}

test "a crash at any point in a cue never repeats it, and the next cue fires" {
  point = each(CrashPoint.all)
  var desk = desk_with_two_cues()
  desk.advance(point.moves)
  desk.reboot_and_hear_again()
  desk.advance(20)
  expect desk.journal.outcomes == [point.outcome, :fired]
  expect desk.played == if point.goes_off { [1, 2] } else { [2] }
}

test "a second crash around the writing of a doubt leaves one doubt" {
  var desk = desk_with_two_cues()
  desk.advance(CrashPoint.after_firing.moves)
  desk.reboot_and_hear_again()
  desk.advance(each(0..3))
  desk.reboot_and_hear_again()
  desk.advance(20)
  expect desk.journal.outcomes == [:in_doubt, :fired]
  expect desk.played == [1, 2]
}

test "a crash loses the cues that were held, and those sent while the desk is down" {
  var desk = desk_with_two_cues()
  desk.crash()
  desk.receive(two_cues())
  expect desk.step(at(0s)) is none

  desk.restart()
  expect desk.step(at(0s)) == :listen
}

test "standing by is waiting, and a crash then leaves no doubt" {
  line = update([cue(1, 3s, from: 2s)], carrying: [1])
  var desk = Desk(Config { department: :sound, margin: 10ms, retry: 100ms })
  desk.receive(line)
  desk.advance(20)
  expect desk.awaited_cue() == 1

  desk.crash()
  desk.restart()
  desk.receive(Update { ..line, cues: [] })
  expect desk.step(at(1s)) == :ask(protocol.Request { missing: [1] })

  desk.receive(Update { ..line, sent_at: at(2s) })
  while desk.step(at(2s)) is some(:save(_) | :fire(_)) { _ = desk.finish_write() }
  expect desk.journal.outcomes == [:fired] and desk.played == [1]
}

test "a desk awaits a cue that it has heard of, unless it's saving or down" {
  var desk = Desk(Config { department: :sound, margin: 10ms, retry: 100ms })
  expect desk.awaited_cue() is none

  desk.receive(update([cue(1, 1s), cue(2, 2s)]))
  expect desk.awaited_cue() == 1
  expect desk.step(at(1s)) == :save(:outcomes([:skipped_missing]))
  expect desk.awaited_cue() is none

  _ = desk.finish_write()
  expect desk.awaited_cue() == 2

  desk.crash()
  expect desk.awaited_cue() is none
}

// Each way that a cue can stand with a sound desk whose clock shows 1s, and whose margin is 10ms.
// `entry` is what the desk can log for it at once.
table Standing     | target: protocol.Target | deadline: Duration | has_come: Bool | entry: Outcome? {
  other_held       | :lighting               | 5s                 | true           | :passed
  other_lost       | :lighting               | 5s                 | false          | :passed
  other_expired    | :lighting               | 1s                 | true           | :passed
  too_late         | :sound                  | 1010ms             | true           | :skipped_late
  lost_too_long    | :both                   | 1010ms             | false          | :skipped_missing
  no_longer_listed | :lighting               | 0s                 | false          | :skipped_missing
  playable         | :sound                  | 1010001us          | true           | none
  worth_a_wait     | :both                   | 1010001us          | false          | none
}

type Dismissible = Standing where it.entry is not none

// The desk also holds one more cue, which it can fire.
fn desk_facing(standings: [Standing]) -> Desk {
  var live = List<protocol.Cue>(), carrying = List<Int>()
  for i, standing in standings + [Standing.playable] {
    if standing is :no_longer_listed { continue }
    live.push(protocol.Cue { ..cue(i + 1, standing.deadline), target: standing.target })
    if standing.has_come { carrying.push(i + 1) }
  }

  var desk = Desk(Config { department: :sound, margin: 10ms, retry: 100ms })
  desk.receive(update(live, carrying))
  desk
}

fn Desk.save_once(edit self, elapsed: Duration) {
  _ = @step(at(elapsed))
  _ = @finish_write()
}

fn entries(run: [Standing]) -> List<Outcome> { run.filter_map(standing => standing.entry) }

test "one save logs all the cues before the first that a desk would fire or wait for" (
  run: List<Dismissible>,
  rest: List<Standing>,
) {
  var desk = desk_facing(run.map(standing => standing) + [each(:playable, :worth_a_wait)] + rest)
  desk.save_once(1s)
  expect desk.journal.outcomes == entries(run)
}

test "a cue that expires while its intent is saved shares a save with the run after it" (
  run: List<Dismissible>,
) {
  var desk = desk_facing([Standing.too_late] + run)
  desk.save_once(999ms)
  expect desk.journal.has_intent

  desk.save_once(1s)
  expect desk.journal.outcomes == [Outcome.skipped_late] + entries(run)
  expect not desk.journal.has_intent
}

test "a crash leaves all of a run or none of it, and no doubt" (run: List<Dismissible>) {
  has_landed = each(false, true)
  var desk = desk_facing([Standing.other_lost] + run)
  _ = desk.step(at(1s))
  if has_landed { _ = desk.finish_write() }
  desk.crash()
  desk.restart()
  desk.save_once(1s)
  expect desk.journal.outcomes == if has_landed { [Outcome.passed] + entries(run) } else { [] }
}
