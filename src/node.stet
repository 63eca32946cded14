// The rules of a lighting or sound node. It's given messages and the time on its own clock, and
// says what to do next, one action at a time, so that a crash can fall between any two.
import ./journal { Journal, Outcome, Record }
import ./protocol { Bulletin, Cue, CueNumber, Department, Request, Target, Update, is_for }

pub type Margin = Duration where it >= 0s
pub type RetryInterval = Duration where it > 0s

pub data Config {
  department: Department,
  margin: Margin,        // The most that the node's clock is assumed to differ from the manager's.
  retry: RetryInterval,  // How long it waits for a repair before it asks again.
}

pub type Action =
  | save(Record)  // The record has to be on the disk before the next step.
  | fire(Cue)     // This has to happen at once, since the deadline has only just been checked.
  | ask(Request)
  | wait(Duration)  // Step again after this long, or when a message comes.
  | listen          // There's nothing to do until a message comes.

// How far the node has got with its next cue. A cue can't be fired and logged in one stroke, so
// the node saves its intent, then fires, and then saves the outcome.
pub type Phase =
  | ready
  | armed(Cue)  // The intent is saved, and the cue hasn't gone off.
  | fired       // The cue went off, and the journal doesn't say so yet.
  | unsure      // The intent was saved before a crash.

pub type Node {
  pub readonly config: Config,
  pub readonly next: CueNumber,  // The first cue that has no outcome.
  pub readonly phase: Phase,
  pub readonly held: Map<Int, Cue> = Map(),       // The cues that wait for their turn, by number.
  pub readonly bulletin: Bulletin = Bulletin {},  // The one with the latest cue so far.
  asked_at: Moment? = none,                       // When it last asked for its next cue.
}
  claim every number, cue in @held { cue.number == number and number <= @bulletin.latest }
  claim if @phase is :armed(cue) {
    cue.number == @next and is_for(cue.target, @config.department)
  }

// A first start is just a restart with an empty journal.
pub fn Node.start(config: Config, journal: Journal) -> Node {
  claim (result.phase is :unsure) == journal.has_intent

  phase: Phase = if journal.has_intent { :unsure } else { :ready }
  Node { config, next: journal.next_number(), phase }
}

// Updates may come in any order, and any number of times.
pub fn Node.receive(edit self, update: Update) {
  claim @bulletin.latest == max(old @bulletin.latest, update.bulletin.latest)
  claim @bulletin == old @bulletin or @bulletin == update.bulletin
  claim every cue in update.cues {
    if cue.number >= @next { @held.has(cue.number) }
  }

  claim every number, cue in @held { update.cues.has(cue) or (old @held).get(number) == cue }
  claim every number, _ in old @held { @held.has(number) }

  if update.bulletin.latest > @bulletin.latest { @bulletin = update.bulletin }
  for cue in update.cues {
    if cue.number >= @next { @held[cue.number] = cue }
  }
}

pub fn Node.step(edit self, now: Moment) -> Action {
  // **Never late,** wherever the manager's clock stands within the margin.
  claim if result is :fire(cue) {
    every show_time: Moment {
      if show_time - now <= @config.margin { show_time < cue.deadline }
    }
  }

  // Thunder never comes from the lighting desk, and the sound desk never passes it.
  claim if result is :fire(cue) { is_for(cue.target, @config.department) }
  claim if result is :save(:outcome(:passed)) {
    (old self).next_target() is some(target) and not is_for(target, @config.department)
  }

  // **Its own cues** are the only ones that it asks for, waits for or knowingly skips.
  claim if result is :ask(_) | :wait(_) | :save(:outcome(:skipped_late | :skipped_missing)) {
    if (old self).next_target() is some(target) { is_for(target, @config.department) }
  }

  claim if result is :ask(request) {
    every number in request.missing {
      any listing in @bulletin.live {
        listing.number == number and is_for(listing.target, @config.department)
      }
    }
  }

  // What's fired is the cue that was received, with the deadline that it came with.
  claim if result is :save(:intent) {
    old @phase is :ready and @phase is :armed(cue) and (old @held).get(@next) == cue
  }

  claim if result is :fire(cue) { old @phase == :armed(cue) }

  // A doubt is about the cue that a crash cut short, and about no other.
  claim (result is :save(:outcome(:in_doubt))) == (old @phase is :unsure)
  claim @phase is not :unsure

  // **No needless skip.** A cue is only skipped within the margin of its deadline or after it, or
  // when the manager has called it and no longer lists it.
  claim if result is :save(:outcome(:skipped_late | :skipped_missing)) {
    if (old self).next_deadline() is some(deadline) {
      deadline - now <= @config.margin
    } else {
      old @next <= @bulletin.latest
    }
  }

  // **The show goes on.** The node only rests when it has logged every cue that it has heard of.
  // It only waits for a cue that it doesn't have, and never past that cue's deadline.
  claim if result is :listen { @next > @bulletin.latest }
  claim if result is :ask(_) | :wait(_) {
    not @held.has(@next) and @next_deadline() is some(deadline) and now < deadline
  }

  claim if result is :wait(pause) {
    @next_deadline() is some(deadline) and 0s < pause <= deadline - now - @config.margin
  }

  // It can't get out of a wait, or into a skip, by forgetting what it has been sent.
  claim @bulletin == old @bulletin
  claim every number, cue in old @held {
    if number >= @next { @held.get(number) == cue }
  }

  // While it waits, it keeps asking for that cue.
  claim if result is :ask(request) { request.missing.has(@next) }
  claim if result is :wait(pause) {
    @asked_at is some(asked_at) and pause <= @config.retry - (now - asked_at)
  }

  match copy @phase {
    :ready => if @held.get(@next) is some(cue) { @begin(cue, now) } else { @chase_gap(now) }
    :armed(cue) => {
      // Saving the intent took time, so the earlier check of the deadline no longer counts.
      if @time_left(cue.deadline, now) <= 0s { return @settle(:skipped_late) }
      @phase = :fired
      :fire(cue)
    }
    :fired => @settle(:fired)
    :unsure => @settle(:in_doubt)
  }
}

// The deadline of the next cue, if the node has been told one.
spec fn Node.next_deadline(self) -> Moment? {
  if @phase is :armed(cue) { return cue.deadline }
  @held.get(@next)?.deadline else @bulletin.listing_of(@next)?.deadline
}

// Whose the next cue is, if the node has been told.
spec fn Node.next_target(self) -> Target? {
  if @phase is :armed(cue) { return cue.target }
  @held.get(@next)?.target else @bulletin.listing_of(@next)?.target
}

fn Node.begin(edit self, cue: Cue, now: Moment) -> Action {
  proved require cue.number == @next

  if not is_for(cue.target, @config.department) { return @settle(:passed) }
  if @time_left(cue.deadline, now) <= 0s { return @settle(:skipped_late) }
  @phase = :armed(cue)
  :save(:intent)
}

fn Node.chase_gap(edit self, now: Moment) -> Action {
  if @next > @bulletin.latest { return :listen }
  listing = @bulletin.listing_of(@next) else return @settle(:skipped_missing)
  if not is_for(listing.target, @config.department) { return @settle(:passed) }
  time_left = @time_left(listing.deadline, now)
  if time_left <= 0s { return @settle(:skipped_missing) }

  until_retry = if @asked_at is some(asked_at) { @config.retry - (now - asked_at) } else { 0s }
  if until_retry > 0s { return :wait(min(until_retry, time_left)) }

  @asked_at = now
  :ask(Request { missing: @missing(now) })
}

// One request covers every gap, so that a run of losses takes one round trip to repair.
fn Node.missing(self, now: Moment) -> List<CueNumber> {
  @bulletin.live
    .filter(
      listing => listing.number >= @next
        and is_for(listing.target, @config.department)
        and not @held.has(listing.number)
        and @time_left(listing.deadline, now) > 0s
    )
    .map(listing => listing.number)
}

fn Node.settle(edit self, outcome: Outcome) -> Action {
  _ = @held.swap_remove(@next)
  @next += 1
  @phase = :ready
  @asked_at = none
  :save(:outcome(outcome))
}

// Returns how much longer the node can be sure that a deadline hasn't come.
fn Node.time_left(self, deadline: Moment, now: Moment) -> Duration {
  deadline - now - @config.margin
}
