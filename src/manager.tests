import ./helpers { at, line }

// The second cue expires first.
fn after_three_cues() -> Manager {
  var manager = Manager()
  _ = manager.call([line(0s, 5s, :lighting, "dim")])
  _ = manager.call([line(0s, 2s, :sound, "thunder"), line(0s, 9s, :both, "storm")])
  manager
}

test "a broadcast has the next number, and lists the cues before it" {
  var manager = after_three_cues()
  cues = manager.call([line(1s, 7s, :sound, "rain")])
  update = manager.broadcast(cues, at(1s))
  expect update.cues
    == [Cue { number: 4, target: :sound, instruction: "rain", play_at: at(1s), deadline: at(7s) }]
  expect update.bulletin.latest == 4
  expect update.bulletin.listing_of(2) == Listing { number: 2, target: :sound, deadline: at(2s) }
  expect update.bulletin.listing_of(5) is none
}

test "a cue is repaired up to its deadline, and not at it" {
  var manager = after_three_cues()
  request = Request { missing: [2, 3, 8] }
  manager.forget_expired(at(2s - 1us))
  expect manager.repair(request, at(2s - 1us)).cues.map(cue => cue.number) == [2, 3]

  manager.forget_expired(at(2s))
  expect manager.repair(request, at(2s)).cues.map(cue => cue.number) == [3]
  expect manager.repair(request, at(2s)).bulletin.listing_of(2) is none
}

test "the numbering goes on after every cue has expired" {
  var manager = after_three_cues()
  manager.forget_expired(at(1m))
  expect manager.heartbeat(at(1m)) == Update { sent_at: at(1m), bulletin: Bulletin { latest: 3 } }
  expect manager.call([line(0s, 2m, :both, "bows")])[0].number == 4
}
