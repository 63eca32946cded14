import random
import ./faults { Faults }
import ./helpers { at }
import ./journal { Outcome }

fn show_of(calls: [Call], margin: node.Margin = 0s) -> Show {
  nodes = protocol.Department.all.map(department => Config { department, margin, retry: 50ms })
  Show { calls, nodes, heartbeat: 100ms }
}

fn storm(lifetime: Duration) -> Show {
  show_of([
    Call { at: at(1s), deadline: at(1s + lifetime), target: :lighting, instruction: "dim" },
    Call { at: at(2s), deadline: at(2s + lifetime), target: :sound, instruction: "thunder" },
    Call { at: at(2s), deadline: at(2s + lifetime), target: :both, instruction: "blackout" },
  ])
}

fn logs(show: Show, trouble: Faults, seed: u64) -> List<List<Outcome>> {
  perform(show, Dice(trouble, random.new(seed))).desks.map(each => each.journal.outcomes)
}

test "in a perfect world, each cue fires as it's called" {
  performance = perform(storm(1s), Dice(Faults {}, random.new(1)))
  firings =
    performance.history.filter(event => event.what is :fired(_) and event.machine == :desk(0))
  expect firings.map(event => event.at) == [at(1s), at(2s)]
  expect performance.desks.map(each => each.played) == [[1, 3], [2, 3]]
}

test "given time, every cue gets through a bad network, including the last" (seed: u64) {
  trouble = Faults { loss: 70, repeat: 50, max_delay: 2s, max_write: 20ms }
  expect logs(storm(1h), trouble, seed) == [[:fired, :passed, :fired], [:passed, :fired, :fired]]
}

test "if nothing gets through in time, every cue is logged as a skip" {
  skips = List.filled(3, Outcome.skipped_missing)
  expect logs(storm(1s), Faults { loss: 100 }, 1) == [skips, skips]
}

test "a show may have no cues" { expect logs(show_of([]), Faults {}, 1) == [[], []] }

test "with time to spare, crashes cost no cue but those that they leave in doubt" (seed: u64) {
  trouble = Faults { crash: 100, max_write: 5ms, max_downtime: 10ms }
  for log in logs(storm(1h), trouble, seed) {
    expect log.size == 3
    expect log.all(outcome => outcome is :fired | :passed | :in_doubt)
  }
}

test "the logs are completed even if every machine is down when the show ends" (seed: u64) {
  trouble = Faults { crash: 100, max_write: 5ms, max_downtime: 1m }
  expect logs(storm(1s), trouble, seed).map(log => log.size) == [3, 3]
}

test "a desk settles a gap by the deadline, with no heartbeat to wake it" (seed: u64) {
  show = Show { ..storm(1500ms), heartbeat: 1h }
  events = perform(show, Dice(Faults { loss: 80 }, random.new(seed))).history
  for asking in events {
    :asked(missing) = asking.what else continue
    for event in events {
      if event.machine == asking.machine
          and event.what is :logged(number, _)
          and missing.has(number) {
        expect event.at <= show.calls[number - 1].deadline
      }
    }
  }
}
