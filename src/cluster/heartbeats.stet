// The booth's heartbeats, which keep the run going for as long as a desk needs one.
part of cluster

fn Cluster.send_heartbeat(edit self) {
  if @booth.heartbeat(@agenda.now) is some(update) { @broadcast(update) }
  if not @is_ending() { @agenda.add(@until_next_heartbeat(), :heartbeat) }
}

// A real booth would send heartbeats for ever. These stop once they have nothing left to tell,
// which is what ends the simulation.
fn Cluster.is_ending(self) -> Bool {
  all_have_logged = @desks.all(each => each.journal.outcomes.size == @show.sheet.size)
  all_have_logged or (@is_last_word() and @outage_now() is none)
}

// Whether a heartbeat that's sent now tells of every cue, and only a pulled cable can keep it from
// a desk.
fn Cluster.is_last_word(self) -> Bool {
  @is_calm()
    and @booth.saved.latest == @show.sheet.size
    and @booth.is_up()
    and @desks.all(each => each.is_up())
}

// If a cable has cut off the last word, the next heartbeat that's any use is the first one after
// the outage, which may be a year away.
fn Cluster.until_next_heartbeat(self) -> Duration {
  if @outage_now() is some(outage) and @is_last_word() {
    beats = (outage.to - @agenda.now).micros().ceil_div(@show.heartbeat.micros())
    return @show.heartbeat * beats
  }

  @show.heartbeat
}
