import ./helpers { at, cue, update }

fn two_cues() -> Update { update([cue(1, 1s), cue(2, 1s)], carrying: [1, 2]) }

fn desk_with_two_cues() -> Desk {
  var desk = Desk(Config { department: :sound, margin: 10ms, retry: 100ms })
  desk.receive(two_cues())
  desk
}

// A move is one step of the node's, or the end of one write.
fn Desk.advance(edit self, moves: Int) {
  for _ in 0..moves {
    if @finish_write() is none { _ = @step(at(0s)) }
  }
}

fn Desk.reboot_and_hear_again(edit self) {
  @crash()
  @restart()
  @receive(two_cues())
}

table CrashPoint  | moves: Int | outcome: Outcome | goes_off: Bool {
  before_intent   | 0          | :fired           | true
  writing_intent  | 1          | :fired           | true
  before_firing   | 2          | :in_doubt        | false
  after_firing    | 3          | :in_doubt        | true
  writing_outcome | 4          | :in_doubt        | true
  after_outcome   | 5          | :fired           | true
}

test "a crash at any point in a cue never repeats it, and the next cue fires" {
  point = each(CrashPoint.all)
  var desk = desk_with_two_cues()
  desk.advance(point.moves)
  desk.reboot_and_hear_again()
  desk.advance(20)
  expect desk.journal.outcomes == [point.outcome, :fired]
  expect desk.played == if point.goes_off { [1, 2] } else { [2] }
}

test "a second crash around the writing of a doubt leaves one doubt" {
  var desk = desk_with_two_cues()
  desk.advance(CrashPoint.after_firing.moves)
  desk.reboot_and_hear_again()
  desk.advance(each(0..3))
  desk.reboot_and_hear_again()
  desk.advance(20)
  expect desk.journal.outcomes == [:in_doubt, :fired]
  expect desk.played == [1, 2]
}

test "a crash loses the cues that were held, and those sent while the desk is down" {
  var desk = desk_with_two_cues()
  desk.crash()
  desk.receive(two_cues())
  expect desk.step(at(0s)) is none

  desk.restart()
  expect desk.step(at(0s)) == :listen
}

test "a desk awaits a cue that it has heard of, unless it's saving or down" {
  var desk = Desk(Config { department: :sound, margin: 10ms, retry: 100ms })
  expect desk.awaited_cue() is none

  desk.receive(update([cue(1, 1s), cue(2, 2s)]))
  expect desk.awaited_cue() == 1
  expect desk.step(at(1s)) == :save(:outcome(:skipped_missing))
  expect desk.awaited_cue() is none

  _ = desk.finish_write()
  expect desk.awaited_cue() == 2

  desk.crash()
  expect desk.awaited_cue() is none
}
