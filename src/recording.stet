// The record of a show. It audits each event as it happens, and keeps those that are wanted.
import ./audit { Audit }
import ./event { Event, Happening }
import ./show { Show }

// Which events are kept once the audit has judged them. A desk can ask and wait for as long as the
// show lasts, so any that are kept can fill memory.
pub type Keep = nothing | timeline | everything

table is_kept(what: Happening, keep: Keep) -> Bool {
  _              | :nothing  => false
  :waited_for(_) | :timeline => false
  _              | _         => true
}

pub type Recording {
  pub readonly events: ProofOnly<List<Event>> = proof_only([]),  // All that happened.
  pub readonly keep: Keep,
  pub readonly kept: List<Event> = [],
  pub readonly audit: Audit,
}
  // Whichever events are kept, the audit has judged them all.
  claim @audit.judged == @events
  claim @kept == @events.filter(event => is_kept(event.what, @keep))

pub fn Recording.new(show: Show, max_clock_error: Duration, keep: Keep) -> Recording {
  Recording { keep, audit: Audit(show, max_clock_error) }
}

pub fn Recording.add(edit self, take event: Event) {
  @events = proof_only(@events + [event])
  @audit.judge(event)
  if is_kept(event.what, @keep) { @kept.push(event) }
}
