// When the booth calls its cues and gives their GOs, and how it answers a request.
part of cluster

// Calls all the cues that are due, or waits until the next one is.
fn Cluster.run_booth(edit self) {
  uncalled = @show.sheet[@booth.saved.latest..]
  next = uncalled.first() else return
  if @until_due(next) > 0s { return @set_timer(:booth, @until_due(next)) }
  due_count = uncalled.find_where(line => @until_due(line) > 0s) else uncalled.size
  @booth.begin_call(uncalled[..due_count], @agenda.now)
  @set_timer(:booth, @dice.write_time())
}

fn Cluster.until_due(self, line: Line) -> Duration { line.play_at - @agenda.now - @show.standby }

// Lets the booth's save land, if it has one. Its cues count as called even if they aren't sent.
fn Cluster.finish_call(edit self, is_sent: Bool) {
  update = @booth.finish_write(@agenda.now) else return
  for cue in update.cues { @note(:booth, :called(cue, is_sent)) }
  @plan_gos(update.cues)
  if is_sent { @broadcast(update) }
}

// Cues that share a time are due together, so they're always in one save and get one GO. That save
// has their times, so a GO that's still to come outlasts a crash.
fn Cluster.plan_gos(edit self, saved: [Cue]) {
  for together in saved.chunks_by(cue => cue.play_at) {
    wait = together[0].play_at - @agenda.now
    if wait > 0s { @agenda.add(wait, :go(together.map(cue => cue.number))) }
  }
}

// A booth that's down gives no GO, then or later.
fn Cluster.give_go(edit self, numbers: List<CueNumber>) {
  update = @booth.heartbeat(@agenda.now) else return
  @note(:booth, :gave_go(numbers))
  @broadcast(update)
}

fn Cluster.repair(edit self, index: Size, request: Request) {
  update = @booth.repair(request, @agenda.now) else return
  if not update.cues.is_empty() { @note(:booth, :resent(update.cues.map(cue => cue.number))) }
  @send_update(index, update)
}
