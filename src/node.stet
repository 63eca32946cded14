// The rules of a lighting or sound node. It's given messages and the time on its own clock, and
// says what to do next, one action at a time, so that a crash can fall between any two.
import ./journal { Journal, Outcome, Outcomes, Record }
import ./protocol { Bulletin, Cue, CueNumber, Department, Listing, Request, Target, Update, is_for }

pub type Margin = Duration where it >= 0s
pub type RetryInterval = Duration where it > 0s

pub data Config {
  department: Department,
  margin: Margin,        // The most that the node's clock is assumed to differ from the manager's.
  retry: RetryInterval,  // How long it waits for a repair before it asks again.
}

pub type Action =
  | save(Record)  // The record has to be on the disk before the next step.
  | fire(Cue)     // This has to happen at once, since the deadline has only just been checked.
  | ask(Request)
  | wait(Duration)  // Step again after this long, or when a message comes.
  | listen          // There's nothing to do until a message comes.

// How far the node has got with its next cue. A cue can't be fired and logged in one stroke, so
// the node saves its intent, then fires, and then saves the outcome.
pub type Phase =
  | ready
  | armed(Cue)  // The intent is saved, and the cue hasn't gone off.
  | fired       // The cue went off, and the journal doesn't say so yet.
  | unsure      // The intent was saved before a crash.

pub type Node {
  pub readonly config: Config,
  pub readonly next: CueNumber,  // The first cue that has no outcome.
  pub readonly phase: Phase,
  pub readonly held: Map<Int, Cue> = Map(),       // The cues that wait for their turn, by number.
  pub readonly bulletin: Bulletin = Bulletin {},  // The one with the latest cue so far.
  pub readonly heard_time: Moment? = none,        // The latest time that any message was sent at.
  asked_at: Moment? = none,                       // When it last asked, since its last entry.
}
  claim every number, cue in @held { cue.number == number and number <= @bulletin.latest }
  claim if @phase is :armed(cue) {
    cue.number == @next and is_for(cue.target, @config.department)
  }

// A first start is just a restart with an empty journal.
pub fn Node.start(config: Config, journal: Journal) -> Node {
  claim (result.phase is :unsure) == journal.has_intent

  phase: Phase = if journal.has_intent { :unsure } else { :ready }
  Node { config, next: journal.next_number(), phase }
}

// Updates may come in any order, and any number of times.
pub fn Node.receive(edit self, update: Update) {
  claim @bulletin.latest == max(old @bulletin.latest, update.bulletin.latest)
  claim @bulletin == old @bulletin or @bulletin == update.bulletin
  claim @heard_time == max(old @heard_time else update.sent_at, update.sent_at)
  claim every cue in update.cues {
    if cue.number >= @next { @held.has(cue.number) }
  }

  claim every number, cue in @held { update.cues.has(cue) or (old @held).get(number) == cue }
  claim every number, _ in old @held { @held.has(number) }
  claim @asked_at == old @asked_at

  if update.bulletin.latest > @bulletin.latest { @bulletin = update.bulletin }
  @heard_time = max(@heard_time else update.sent_at, update.sent_at)
  for cue in update.cues {
    if cue.number >= @next { @held[cue.number] = cue }
  }
}

pub fn Node.step(edit self, now: Moment) -> Action {
  // **Never late,** wherever the manager's clock stands within the margin.
  claim if result is :fire(cue) {
    every show_time: Moment {
      if show_time - now <= @config.margin { show_time < cue.deadline }
    }
  }

  // **Never early,** wherever the manager's clock stands within the margin.
  claim if result is :save(:intent) and @phase is :armed(cue) {
    every show_time: Moment {
      if now - show_time <= @config.margin and (@heard_time else show_time) <= show_time {
        cue.play_at <= show_time
      }
    }
  }

  // **No GO needed.** It begins to fire just when it's sure of the time, and then goes on to fire,
  // unless it has to skip the cue.
  claim if old @phase is :ready and (old @held).get(old @next) is some(cue) {
    (result is :save(:intent))
      == ((old self).may_yet_fire(cue.number, now) and @is_sure_of(cue, now))
  }

  claim if old @phase is :armed(cue) and cue.deadline - now > @config.margin {
    result == :fire(cue)
  }

  claim if result is :wait(pause) and @held.get(@next) is some(cue) {
    pause <= @config.margin - (now - cue.play_at)
  }

  // **Its own cues** are the only ones that it fires, asks for or waits for.
  claim if result is :fire(cue) { is_for(cue.target, @config.department) }
  claim if result is :save(:intent) | :ask(_) | :wait(_) { (old self).may_yet_fire(@next, now) }
  claim if result is :ask(request) {
    every number in request.missing {
      any listing in @bulletin.live {
        listing.number == number and is_for(listing.target, @config.department)
      }
    }
  }

  // What's fired is the cue that was received, with the deadline that it came with.
  claim if result is :save(:intent) {
    old @phase is :ready and @phase is :armed(cue) and (old @held).get(@next) == cue
  }

  claim if result is :fire(cue) { old @phase == :armed(cue) }

  // A doubt is about the cue that a crash cut short, and about no other.
  claim (result == :save(:outcomes([:in_doubt]))) == (old @phase is :unsure)
  claim (result == :save(:outcomes([:fired]))) == (old @phase is :fired)
  claim @phase is not :unsure

  // Each skip or pass has its own reason, whichever others it's saved with.
  claim if result is :save(:outcomes(run)) and old @phase is :ready | :armed(_) {
    every i, outcome in run { (old self).may_dismiss(old @next + i, outcome, now) }
  }

  // **One save** takes the node to a cue that it may yet fire, or past all that it has heard of.
  claim if result is :save(:outcomes(_)) and old @phase is :ready | :armed(_) {
    @next > @bulletin.latest or @may_yet_fire(@next, now)
  }

  // **The show goes on.** The node only rests when it has logged every cue that it has heard of.
  // It only waits for a cue that it lacks or must stand by with, and never past its deadline.
  claim if result is :listen { @next > @bulletin.latest }
  claim if result is :ask(_) | :wait(_) {
    (if @held.get(@next) is some(cue) { not @is_sure_of(cue, now) })
      and @deadline_of(@next) is some(deadline)
      and now < deadline
  }

  claim if result is :wait(pause) {
    @deadline_of(@next) is some(deadline) and 0s < pause <= deadline - now - @config.margin
  }

  // It can't get out of a wait, or into a skip, by forgetting what it has been sent.
  claim @bulletin == old @bulletin and @heard_time == old @heard_time
  claim every number, cue in old @held {
    if number >= @next { @held.get(number) == cue }
  }

  // While it waits or stands by, it keeps asking for all the cues that it lacks, and no others.
  claim if result is :ask(request) {
    (@held.has(@next) or request.missing.has(@next))
      and not request.missing.is_empty()
      and every number in request.missing { not @held.has(number) }
      and every listing in @bulletin.live {
        if @lacks(listing, now) { request.missing.has(listing.number) }
      }
  }

  claim if result is :wait(pause)
      and (not @held.has(@next) or any listing in @bulletin.live { @lacks(listing, now) }) {
    @asked_at is some(asked_at) and pause <= @config.retry - (now - asked_at)
  }

  // Only a request starts the wait for a retry.
  claim if result is :ask(_) {
    @asked_at == now
  } else {
    @asked_at is none or @asked_at == old @asked_at
  }

  match copy @phase {
    :ready => {
      run = @run_from(@next, now)
      if not run.is_empty() { return @settle(run) }
      cue = @held.get(@next) else return @chase_gap(now)
      standby = @standby_left(cue, now)
      if standby > 0s {
        return @ask_or_wait(min(standby, @time_left(cue.deadline, now)), now)
      }

      @phase = :armed(cue)
      :save(:intent)
    }
    :armed(cue) => {
      // Saving the intent took time, so the earlier check of the deadline no longer counts.
      if @time_left(cue.deadline, now) <= 0s {
        return @settle([Outcome.skipped_late] + @run_from(@next + 1, now))
      }

      @phase = :fired
      :fire(cue)
    }
    :fired => @settle([:fired])
    :unsure => @settle([:in_doubt])
  }
}

// A cue's deadline, if the node has been told it.
spec fn Node.deadline_of(self, number: Int) -> Moment? {
  if @phase is :armed(cue) and cue.number == number { return cue.deadline }
  @held.get(number)?.deadline else @bulletin.listing_of(number)?.deadline
}

// Whose a cue is, if the node has been told.
spec fn Node.target_of(self, number: Int) -> Target? {
  if @phase is :armed(cue) and cue.number == number { return cue.target }
  @held.get(number)?.target else @bulletin.listing_of(number)?.target
}

// Whether the node knows that a cue is its own, and is sure that it hasn't expired.
spec fn Node.may_yet_fire(self, number: Int, now: Moment) -> Bool {
  @target_of(number) is some(target)
    and is_for(target, @config.department)
    and @deadline_of(number) is some(deadline)
    and deadline - now > @config.margin
}

// Whether this is a cue that the node may yet fire, and doesn't have.
spec fn Node.lacks(self, listing: Listing, now: Moment) -> Bool {
  listing.number >= @next
    and not @held.has(listing.number)
    and is_for(listing.target, @config.department)
    and listing.deadline - now > @config.margin
}

// Whether the node's clock or any message shows that a cue's time has come.
spec fn Node.is_sure_of(self, cue: Cue, now: Moment) -> Bool {
  now - cue.play_at >= @config.margin or (@heard_time is some(sent_at) and sent_at >= cue.play_at)
}

// **No needless skip.** A node only skips a cue of its own within the margin of its deadline or
// after it, or one that the manager has called and no longer lists. It only passes the other
// department's.
spec fn Node.may_dismiss(self, number: Int, outcome: Outcome, now: Moment) -> Bool {
  target = @target_of(number) else return outcome is :skipped_missing and number <= @bulletin.latest
  if not is_for(target, @config.department) { return outcome is :passed }
  outcome is :skipped_late | :skipped_missing
    and @deadline_of(number) is some(deadline)
    and deadline - now <= @config.margin
}

// Returns the skips and passes from this cue on, up to one that has to be fired or waited for.
fn Node.run_from(self, first: CueNumber, now: Moment) -> List<Outcome> {
  var run = List<Outcome>()
  while @dismissal(first + run.size, now) is some(outcome) { run.push(outcome) }
  run
}

// Returns a cue's outcome if the node can already skip or pass it.
fn Node.dismissal(self, number: Int, now: Moment) -> Outcome? {
  if @held.get(number) is some(cue) {
    if not is_for(cue.target, @config.department) { return :passed }
    return if @time_left(cue.deadline, now) <= 0s { :skipped_late } else { none }
  }

  if number > @bulletin.latest { return none }
  listing = @bulletin.listing_of(number) else return :skipped_missing
  if not is_for(listing.target, @config.department) { return :passed }
  if @time_left(listing.deadline, now) <= 0s { :skipped_missing } else { none }
}

fn Node.chase_gap(edit self, now: Moment) -> Action {
  if @next > @bulletin.latest { return :listen }
  listing = @bulletin.listing_of(@next) else panic("a cue that isn't listed is skipped at once")
  @ask_or_wait(@time_left(listing.deadline, now), now)
}

// Keeps repairs going while the next cue holds the node up, which is for `longest` at most.
fn Node.ask_or_wait(edit self, longest: Duration, now: Moment) -> Action {
  until_retry = if @asked_at is some(asked_at) { @config.retry - (now - asked_at) } else { 0s }
  if until_retry > 0s { return :wait(min(until_retry, longest)) }

  missing = @missing(now)
  if missing.is_empty() { return :wait(longest) }
  @asked_at = now
  :ask(Request { missing })
}

// One request covers every gap, so that a run of losses takes one round trip to repair.
fn Node.missing(self, now: Moment) -> List<CueNumber> {
  @bulletin.live
    .filter(
      listing => listing.number >= @next
        and is_for(listing.target, @config.department)
        and not @held.has(listing.number)
        and @time_left(listing.deadline, now) > 0s
    )
    .map(listing => listing.number)
}

fn Node.settle(edit self, take outcomes: Outcomes) -> Action {
  for number in @next..@next + outcomes.size { _ = @held.swap_remove(number) }
  @next += outcomes.size
  @phase = :ready
  @asked_at = none
  :save(:outcomes(outcomes))
}

// Returns how much longer the node has to stand by with a cue, if no message cuts that short.
fn Node.standby_left(self, cue: Cue, now: Moment) -> Duration {
  if @heard_time is some(sent_at) and cue.play_at <= sent_at { return 0s }
  @config.margin - (now - cue.play_at)
}

// Returns how much longer the node can be sure that a deadline hasn't come.
fn Node.time_left(self, deadline: Moment, now: Moment) -> Duration {
  deadline - now - @config.margin
}
