import random
import ./faults { Dice, Faults, Percent }
import ./helpers { at, configs, cue, line, update }
import ./protocol { Department }

fn show_for(departments: [Department]) -> Show {
  Show { sheet: List.filled(3, line(0s, 1s)), nodes: configs(departments, 0s, 1s), heartbeat: 1s }
}

test "the timeline names each kind of trouble, and who had it" {
  events = [
    Event { at: at(5ms), machine: :desk(1), what: :lost_cues([1]) },
    Event { at: at(1s), machine: :desk(1), what: :waited_for(1) },
    Event { at: at(1s), machine: :desk(1), what: :asked([1, 3]) },
    Event { at: at(1s), machine: :desk(1), what: :lost_request },
    Event { at: at(1m), machine: :booth, what: :resent([1, 3]) },
    Event { at: at(1m), machine: :desk(2), what: :crashed },
    Event { at: at(1m), machine: :desk(2), what: :restarted },
    Event { at: at(1m), machine: :booth, what: :unplugged },
    Event { at: at(61s), machine: :booth, what: :plugged_in },
  ]
  expected = """
       time  node        event
     0.005s  lighting-2  misses cue 1, lost on the network
     1.000s  lighting-2  asks for cues 1, 3
     1.000s  lighting-2  has its request lost on the network
    60.000s  manager     resends cues 1, 3
    60.000s  sound-1     crashes
    60.000s  sound-1     restarts
    60.000s  manager     is unplugged
    61.000s  manager     is plugged back in

    """
  expect timeline(show_for([:lighting, :lighting, :sound]), events) == expected
}

test "the tables show a doubt, a skip, a crash and a cue with no entry" {
  show = show_for([:sound])
  var desk = Desk(show.nodes[0])
  desk.receive(update([cue(1, 1s)], carrying: [1]))
  _ = desk.step(at(0s))
  _ = desk.finish_write()
  desk.crash()
  desk.restart()
  desk.receive(update([cue(2, 1s)]))
  while desk.step(at(1s)) is some(:save(_)) { _ = desk.finish_write() }

  expected = """
    cue  instruction  sound-1
      1  go           in doubt
      2  go           skipped (missing)
      3  go           ?
    node     crashes  fired  passed  skipped (late)  skipped (missing)  in doubt
    sound-1        1      0       0               0                  1         1

    """
  expect logs(show, [desk]) + totals(show, [desk]) == expected
}

test "a failed audit names each desk and cue" {
  violations = [
    Violation { desk: 1, number: 2, offense: :twice },
    Violation { desk: 0, number: 3, offense: :stall },
  ]
  expected = """
    Audit FAILED:
      sound-1: cue 2 fired twice
      lighting-1: cue 3 was waited for past its deadline

    """
  show = show_for([:lighting, :sound])
  expect verdict(show, violations) == expected
  expect verdict(show, violations[..1]).starts_with("Audit FAILED")
}

// The expected lines come from what happened and from the sheet, and not from the desks' logs.
test "the totals let a reader work out how many of its own cues each desk skipped" (
  seed: u64,
  loss: Percent,
  crash: Percent,
) {
  var rng = random.new(seed)
  show = Show { ..show_for([:lighting, :lighting, :sound]), sheet: sheet.improvise(20, edit rng) }
  trouble = Faults { loss, crash, max_delay: 500ms, max_write: 200ms, max_downtime: 2s }
  performance = cluster.perform(show, Dice(trouble, rng))

  var expected = List<Text>()
  for index, (name, other) in [
    ("lighting-1", "sound"),
    ("lighting-2", "sound"),
    ("sound-1", "lighting"),
  ] {
    var own = 0, others = 0
    for event in performance.recording.kept {
      :logged(number, :skipped_late | :skipped_missing) = event.what else continue
      if event.machine != :desk(index) { continue }
      if show.sheet[number - 1].target.name == other { others += 1 } else { own += 1 }
    }

    if others > 0 {
      expected.push("{name} skipped {own} of its own cues, and {others} of the other department's.")
    }
  }

  expect totals(show, performance.desks).lines()[4..].join("\n") == expected.join("\n")
}

// With every message lost, each cue that goes out has a `misses` line. The last cue's lifetime
// keeps the losses going until all have been called.
test "a call's line says that it wasn't sent just when nothing went out" (seed: u64) {
  lines = List.filled_by(30, i => {
    from = i / 2 * 100ms
    line(from, from + if i == 29 { 1m } else { 50ms })
  })

  show = Show { ..show_for([:sound]), sheet: lines, standby: each(0s, 200ms) }
  trouble = Faults { loss: 100, crash: 50, max_write: 20ms, max_downtime: 50ms }
  events = cluster.perform(show, Dice(trouble, random.new(seed))).recording.kept
  sent = events.flat_map(event => if event.what is :lost_cues(numbers) { numbers } else { [] })
  printed = timeline(show, events).lines().filter(row => row.contains("calls cue"))
  expect printed.size == lines.size
  for i, row in printed {
    expect row.ends_with(", but crashes before sending it") == not sent.has(i + 1)
  }
}
