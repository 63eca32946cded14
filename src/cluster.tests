import random
import ./faults { Faults }
import ./helpers { at, cue, update }
import ./journal { Outcome }

fn show_of(calls: [Call], margin: node.Margin = 0s) -> Show {
  nodes = protocol.Department.all.map(department => Config { department, margin, retry: 50ms })
  Show { calls, nodes, heartbeat: 100ms }
}

fn storm(lifetime: Duration) -> Show {
  show_of([
    Call { at: at(1s), deadline: at(1s + lifetime), target: :lighting, instruction: "dim" },
    Call { at: at(2s), deadline: at(2s + lifetime), target: :sound, instruction: "thunder" },
    Call { at: at(2s), deadline: at(2s + lifetime), target: :both, instruction: "blackout" },
  ])
}

fn logs(show: Show, trouble: Faults, seed: u64) -> List<List<Outcome>> {
  perform(show, Dice(trouble, random.new(seed))).desks.map(each => each.journal.outcomes)
}

test "in a perfect world, each cue fires as it's called" {
  performance = perform(storm(1s), Dice(Faults {}, random.new(1)))
  firings =
    performance.history.filter(event => event.what is :fired(_) and event.machine == :desk(0))
  expect firings.map(event => event.at) == [at(1s), at(2s)]
  expect performance.desks.map(each => each.played) == [[1, 3], [2, 3]]
}

test "given time, every cue gets through a bad network, including the last" (seed: u64) {
  trouble = Faults { loss: 70, repeat: 50, max_delay: 2s, max_write: 20ms }
  expect logs(storm(1h), trouble, seed) == [[:fired, :passed, :fired], [:passed, :fired, :fired]]
}

test "if nothing gets through in time, every cue is logged as a skip" {
  skips = List.filled(3, Outcome.skipped_missing)
  expect logs(storm(1s), Faults { loss: 100 }, 1) == [skips, skips]
}

test "a show may have no cues" { expect logs(show_of([]), Faults {}, 1) == [[], []] }

test "with time to spare, crashes cost no cue but those that they leave in doubt" (seed: u64) {
  trouble = Faults { crash: 100, max_write: 5ms, max_downtime: 10ms }
  for log in logs(storm(1h), trouble, seed) {
    expect log.size == 3
    expect log.all(outcome => outcome is :fired | :passed | :in_doubt)
  }
}

test "the logs are completed even if every machine is down when the show ends" (seed: u64) {
  trouble = Faults { crash: 100, max_write: 5ms, max_downtime: 1m }
  expect logs(storm(1s), trouble, seed).map(log => log.size) == [3, 3]
}

test "a desk settles a gap by the deadline, with no heartbeat to wake it" (seed: u64) {
  show = Show { ..storm(1500ms), heartbeat: 1h }
  events = perform(show, Dice(Faults { loss: 80 }, random.new(seed))).history
  for asking in events {
    :asked(missing) = asking.what else continue
    for event in events {
      if event.machine == asking.machine
          and event.what is :logged(number, _)
          and missing.has(number) {
        expect event.at <= show.calls[number - 1].deadline
      }
    }
  }
}

// Returns a cluster whose first desk has just heard of a cue that expires at 120ms, from a manager
// that's down for good.
fn cluster_with_a_gap(show: Show) -> Cluster {
  var cluster = Cluster {
    show,
    last_deadline: at(120ms),
    dice: Dice(Faults {}, random.new(1)),
    agenda: Agenda(at(0s)),
    desks: show.nodes.map(config => Desk(config)),
    clock_offsets: [0s, 0s],
  }

  cluster.booth.crash()
  cluster.handle(:update_arrives(0, update([cue(1, 120ms)])))
  cluster
}

fn one_short_cue() -> Show {
  show_of([Call { at: at(0s), deadline: at(120ms), target: :both, instruction: "go" }], 10ms)
}

test "a desk is woken just when it asks, for each retry and then for the skip" {
  show = one_short_cue()
  var cluster = cluster_with_a_gap(show)
  while cluster.agenda.advance() is some(task) { cluster.handle(task) }

  deeds = cluster.history.filter(event => event.what is not :waited_for(_))
  expect deeds.map(event => (event.at, event.what)) == [
    (at(0s), :asked([1])),
    (at(50ms), :asked([1])),
    (at(100ms), :asked([1])),
    (at(110ms), :logged(1, :skipped_missing)),
  ]
}

test "a wait is on record, whatever ends it" {
  show = one_short_cue()
  var cluster = cluster_with_a_gap(show)
  cluster.history.clear()
  repair = update([cue(1, 120ms)], carrying: [1])
  cluster.handle(each(Task.update_arrives(0, repair), :resume(:desk(0), 1), :crash(:desk(0))))
  expect cluster.history[0] == Event { at: at(0s), machine: :desk(0), what: :waited_for(1) }
}
