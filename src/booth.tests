import ./helpers { at, line }

fn booth_saving_a_cue() -> Booth {
  var booth = Booth()
  booth.begin_call([line(0s, 1s)], at(0s))
  booth
}

test "a cue that was never saved is never mentioned" {
  var booth = booth_saving_a_cue()
  expect booth.heartbeat(at(0s))?.bulletin.latest == 0

  booth.crash()
  expect booth.heartbeat(at(0s)) is none

  booth.restart()
  expect booth.finish_write(at(0s)) is none
  expect booth.heartbeat(at(0s))?.bulletin.latest == 0
}

test "a cue that was saved can be repaired after a restart, until it expires" {
  var booth = booth_saving_a_cue()
  broadcast = booth.finish_write(at(999ms))
  booth.crash()
  booth.restart()
  expect booth.repair(Request { missing: [1] }, at(999ms)) == broadcast
  expect booth.repair(Request { missing: [1] }, at(1s))?.cues.size == 0
}

test "an expired cue is dropped from the next save, so that bulletins stay short" {
  var booth = booth_saving_a_cue()
  _ = booth.finish_write(at(0s))
  booth.begin_call([line(1s, 2s)], at(1s))
  _ = booth.finish_write(at(1s))
  expect booth.saved.live.map(cue => cue.number) == [2]
}

test "a backlog is announced only once it's saved, and a crash leaves all of it or none" {
  has_landed = each(false, true)
  var booth = Booth()
  booth.begin_call([line(0s, 1s), line(2s, 3s), line(2s, 3s)], at(2s))
  expect booth.heartbeat(at(2s))?.bulletin == protocol.Bulletin {}
  if has_landed {
    expect booth.finish_write(at(2s))?.cues.map(cue => cue.number) == [1, 2, 3]
  }

  booth.crash()
  booth.restart()
  expect booth.heartbeat(at(2s))?.bulletin.latest == if has_landed { 3 } else { 0 }
}

test "each message says when it was sent, which for a call is when its save ends" {
  var booth = booth_saving_a_cue()
  expect booth.finish_write(at(20ms))?.sent_at == at(20ms)
  expect booth.heartbeat(at(30ms))?.sent_at == at(30ms)
  expect booth.repair(Request { missing: [1] }, at(40ms))?.sent_at == at(40ms)
}
