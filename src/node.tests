import ./helpers { at, cue, update }

const lighting = Config { department: :lighting, margin: 10ms, retry: 100ms }

fn node_with(updates: [Update]) -> Node {
  var node = Node.start(lighting, Journal())
  for each in updates { node.receive(each) }
  node
}

// Returns all that the node does at this time, up to its next wait.
fn Node.run(edit self, elapsed: Duration) -> List<Action> {
  var actions = List<Action>()
  loop {
    action = @step(at(elapsed))
    actions.push(action)
    if action is :listen | :wait(_) { return actions }
  }
}

fn firing(fired: Cue) -> List<Action> { [:save(:intent), :fire(fired), :save(:outcomes([:fired]))] }

test "a cue is fired between its intent and its outcome, and a repeat is ignored" {
  broadcast = update([cue(1, 1s)], carrying: [1])
  var node = node_with([broadcast, broadcast])
  expect node.run(0s) == firing(cue(1, 1s)) + [:listen]

  node.receive(broadcast)
  expect node.run(0s) == [:listen]
  expect node.held.is_empty()
}

test "cues that arrive out of order are fired in order" {
  cues = [cue(1, 2s), cue(2, 1s)]
  var node = node_with([update(cues, carrying: [2]), update(cues[..1], carrying: [1])])
  expect node.run(0s) == firing(cues[0]) + firing(cues[1]) + [:listen]
}

test "the other department's cue is passed" {
  var node = node_with([update([Cue { ..cue(1, 1s), target: :sound }], carrying: [1])])
  expect node.run(0s) == [:save(:outcomes([:passed])), :listen]
}

test "a cue is skipped from one margin before its deadline" {
  broadcast = update([cue(1, 1s)], carrying: [1])
  var early = node_with([broadcast]), late = node_with([broadcast])
  expect early.run(990ms - 1us) == firing(cue(1, 1s)) + [:listen]
  expect late.run(990ms) == [:save(:outcomes([:skipped_late])), :listen]
}

test "a cue that expires while its intent is being saved is skipped" {
  var node = node_with([update([cue(1, 1s)], carrying: [1])])
  expect node.step(at(0s)) == :save(:intent)
  expect node.run(990ms) == [:save(:outcomes([:skipped_late])), :listen]
}

test "after a crash, an intent with no outcome becomes a doubt, and the node moves on" {
  var saved = Journal()
  saved.append(:intent)
  var node = Node.start(lighting, saved)
  node.receive(update([cue(1, 1s), cue(2, 1s)], carrying: [1, 2]))
  expect node.step(at(0s)) == :save(:outcomes([:in_doubt]))
  expect node.run(0s) == firing(cue(2, 1s)) + [:listen]
}

fn asking(missing: [CueNumber]) -> Action { :ask(Request { missing }) }

test "a gap holds up later cues, and is asked for until it's repaired" {
  cues = [cue(1, 5s), cue(2, 5s), cue(3, 5s)]
  var node = node_with([update(cues, carrying: [2])])
  expect node.run(0s) == [asking([1, 3]), :wait(100ms)]
  expect node.run(60ms) == [:wait(40ms)]
  expect node.run(100ms) == [asking([1, 3]), :wait(100ms)]

  node.receive(update(cues, carrying: [1, 3]))
  expect node.run(120ms) == cues.flat_map(firing) + [:listen]
}

test "a new gap is asked for at once, and an expired cue isn't asked for" {
  cues = [cue(1, 5s), cue(2, 5s), cue(3, 10ms)]
  var node = node_with([update(cues)])
  expect node.run(0s) == [asking([1, 2]), :wait(100ms)]

  node.receive(update(cues, carrying: [1]))
  expect node.run(1ms) == firing(cues[0]) + [asking([2]), :wait(100ms)]
}

test "a heartbeat reveals a lost final cue" {
  cues = [cue(1, 5s), cue(2, 5s)]
  var node = node_with([update(cues[..1], carrying: [1])])
  expect node.run(0s) == firing(cues[0]) + [:listen]

  node.receive(update(cues))
  expect node.run(1s) == [asking([2]), :wait(100ms)]
}

test "with the manager silent, a missing cue is skipped on time, and the next one fires" {
  cues = [cue(1, 1h), cue(2, 1s), cue(3, 2s)]
  var node = node_with([update(cues, carrying: [1, 3])])
  expect node.run(950ms) == firing(cues[0]) + [asking([2]), :wait(40ms)]
  expect node.run(990ms) == [:save(:outcomes([:skipped_missing]))] + firing(cues[2]) + [:listen]
}

test "a cue can expire while it waits behind a gap" {
  cues = [cue(1, 5s), cue(2, 1s)]
  var node = node_with([update(cues, carrying: [2])])
  expect node.run(2s) == [asking([1]), :wait(100ms)]

  node.receive(update(cues, carrying: [1]))
  expect node.run(2s) == firing(cues[0]) + [:save(:outcomes([:skipped_late])), :listen]
}

test "cues that the manager has forgotten are skipped, and a stale heartbeat changes nothing" {
  var node = node_with([update([cue(3, 5s)], carrying: [3]), update([cue(1, 1s)])])
  skips: Action = :save(:outcomes([:skipped_missing, :skipped_missing]))
  expect node.run(2s) == [skips] + firing(cue(3, 5s)) + [:listen]
}

fn thunder(number: CueNumber, deadline: Duration) -> Cue {
  Cue { ..cue(number, deadline), target: :sound }
}

test "the other department's cue is passed from its listing alone, however little time it has" {
  var node = node_with([update([thunder(1, 1s), cue(2, 5s)], carrying: [2])])
  expect node.run(each(0s, 995ms, 2s))
    == [:save(:outcomes([:passed]))] + firing(cue(2, 5s)) + [:listen]
}

test "a request leaves out the other department's cues" {
  cues = [cue(1, 5s), thunder(2, 5s), Cue { ..cue(3, 5s), target: :lighting }]
  var node = node_with([update(cues)])
  expect node.run(0s) == [asking([1, 3]), :wait(100ms)]
}

// This cue's time is 2s, and it's sent at 0s.
fn standing_by(deadline: Duration) -> Node {
  node_with([update([cue(1, deadline, from: 2s)], carrying: [1])])
}

test "with no message, a node stands by until its clock reads the cue's time plus the margin" {
  var node = standing_by(3s)
  expect node.run(0s) == [:wait(2010ms)]
  expect node.run(2010ms - 1us) == [:wait(1us)]
  expect node.run(2010ms) == firing(cue(1, 3s, from: 2s)) + [:listen]
}

test "any message that's sent from the cue's time on ends a standby, and a stale one can't undo it" {
  held = cue(1, 3s, from: 2s)
  var node = standing_by(3s)
  node.receive(update([held], sent: 2s - 1us))
  expect node.run(1995ms) == [:wait(15ms)]

  node.receive(update([held], carrying: each([], [1]), sent: 2s))
  node.receive(update([held], sent: 1s))
  expect node.run(1995ms) == firing(held) + [:listen]
}

test "a message from the cue's time counts even if it overtakes the cue" {
  held = cue(1, 3s, from: 2s)
  var node = node_with([update([held], sent: 2s), update([held], carrying: [1])])
  expect node.run(1995ms) == firing(held) + [:listen]
}

test "a cue on standby is skipped one margin before its deadline, and a tie is a skip" {
  deadline = each(2s, 2015ms, 2020ms)
  var node = standing_by(deadline)
  expect node.run(0s) == [:wait(deadline - 10ms)]

  if each(false, true) { node.receive(update([cue(1, deadline, from: 2s)], sent: 2s)) }
  expect node.run(deadline - 10ms) == [:save(:outcomes([:skipped_late])), :listen]
}

test "the other department's cues are passed before their time, up to a cue on standby" {
  cues = [1, 2, 3, 4].map(number => Cue {
    ..cue(number, 3s, from: 2s),
    target: if number == 3 { :lighting } else { :sound },
  })

  var node = node_with([update(cues, carrying: [1, 3, 4])])
  expect node.run(0s) == [:save(:outcomes([:passed, :passed])), :wait(2010ms)]
}

test "on standby, a node asks at every retry for the later cues of its own that it lacks" {
  cues = [
    cue(1, 3s, from: 2s),
    cue(2, 5s, from: 4s),
    Cue { ..thunder(3, 5s), play_at: at(4s) },
    cue(4, 5s, from: 4s),
  ]
  var node = standing_by(3s)
  expect node.run(0s) == [:wait(2010ms)]

  node.receive(update(cues))
  expect node.run(1s) == [asking([2, 4]), :wait(100ms)]

  node.receive(update(cues, carrying: [2]))
  expect node.run(1060ms) == [:wait(40ms)]
  expect node.run(1100ms) == [asking([4]), :wait(100ms)]

  node.receive(update(cues, carrying: [4]))
  expect node.run(1200ms) == [:wait(810ms)]
}

test "a repair that's under way doesn't hold up a cue on standby" {
  cues = [cue(1, 3s, from: 2s), cue(2, 5s, from: 4s)]
  var node = node_with([update(cues, carrying: [1])])
  expect node.run(1990ms) == [asking([2]), :wait(20ms)]
  expect node.run(2010ms) == firing(cues[0]) + [asking([2]), :wait(100ms)]
}
