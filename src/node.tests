import ./helpers { at, cue, update }

const lighting = Config { department: :lighting, margin: 10ms }

fn node_with(updates: [Update]) -> Node {
  var node = Node.start(lighting, Journal())
  for each in updates { node.receive(each) }
  node
}

// Returns all that the node does at this time, up to its next wait.
fn Node.run(edit self, elapsed: Duration) -> List<Action> {
  var actions = List<Action>()
  loop {
    action = @step(at(elapsed))
    actions.push(action)
    if action is :listen { return actions }
  }
}

fn firing(fired: Cue) -> List<Action> { [:save(:intent), :fire(fired), :save(:outcome(:fired))] }

test "a cue is fired between its intent and its outcome, and a repeat is ignored" {
  broadcast = update([cue(1, 1s)], carrying: [1])
  var node = node_with([broadcast, broadcast])
  expect node.run(0s) == firing(cue(1, 1s)) + [:listen]

  node.receive(broadcast)
  expect node.run(0s) == [:listen]
  expect node.held.is_empty()
}

test "cues that arrive out of order are fired in order" {
  cues = [cue(1, 2s), cue(2, 1s)]
  var node = node_with([update(cues, carrying: [2]), update(cues[..1], carrying: [1])])
  expect node.run(0s) == firing(cues[0]) + firing(cues[1]) + [:listen]
}

test "the other department's cue is passed" {
  var node = node_with([update([Cue { ..cue(1, 1s), target: :sound }], carrying: [1])])
  expect node.run(0s) == [:save(:outcome(:passed)), :listen]
}

test "a cue is skipped from one margin before its deadline" {
  broadcast = update([cue(1, 1s)], carrying: [1])
  var early = node_with([broadcast]), late = node_with([broadcast])
  expect early.run(990ms - 1us) == firing(cue(1, 1s)) + [:listen]
  expect late.run(990ms) == [:save(:outcome(:skipped_late)), :listen]
}

test "a cue that expires while its intent is being saved is skipped" {
  var node = node_with([update([cue(1, 1s)], carrying: [1])])
  expect node.step(at(0s)) == :save(:intent)
  expect node.run(990ms) == [:save(:outcome(:skipped_late)), :listen]
}

test "after a crash, an intent with no outcome becomes a doubt, and the node moves on" {
  var saved = Journal()
  saved.append(:intent)
  var node = Node.start(lighting, saved)
  node.receive(update([cue(1, 1s), cue(2, 1s)], carrying: [1, 2]))
  expect node.step(at(0s)) == :save(:outcome(:in_doubt))
  expect node.run(0s) == firing(cue(2, 1s)) + [:listen]
}
