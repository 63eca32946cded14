// The rules of a lighting or sound node. It's given messages and the time on its own clock, and
// says what to do next, one action at a time, so that a crash can fall between any two.
import ./journal { Journal, Outcome, Record }
import ./protocol { Cue, CueNumber, Department, Update, is_for }

pub type Margin = Duration where it >= 0s

pub data Config {
  department: Department,
  margin: Margin,  // The most that the node's clock is assumed to differ from the manager's.
}

pub type Action =
  | save(Record)  // The record has to be on the disk before the next step.
  | fire(Cue)     // This has to happen at once, since the deadline has only just been checked.
  | listen        // There's nothing to do until a message comes.

// How far the node has got with its next cue. A cue can't be fired and logged in one stroke, so
// the node saves its intent, then fires, and then saves the outcome.
pub type Phase =
  | ready
  | armed(Cue)  // The intent is saved, and the cue hasn't gone off.
  | fired       // The cue went off, and the journal doesn't say so yet.
  | unsure      // The intent was saved before a crash.

pub type Node {
  pub readonly config: Config,
  pub readonly next: CueNumber,  // The first cue that has no outcome.
  pub readonly phase: Phase,
  pub readonly held: Map<Int, Cue> = Map(),  // The cues that wait for their turn, by number.
}
  claim every number, cue in @held { cue.number == number }
  claim if @phase is :armed(cue) {
    cue.number == @next and is_for(cue.target, @config.department)
  }

// A first start is just a restart with an empty journal.
pub fn Node.start(config: Config, journal: Journal) -> Node {
  phase: Phase = if journal.has_intent { :unsure } else { :ready }
  Node { config, next: journal.next_number(), phase }
}

// Updates may come in any order, and any number of times.
pub fn Node.receive(edit self, update: Update) {
  for cue in update.cues {
    if cue.number >= @next { @held[cue.number] = cue }
  }
}

pub fn Node.step(edit self, now: Moment) -> Action {
  // **Never late,** wherever the manager's clock stands within the margin.
  claim if result is :fire(cue) {
    every show_time: Moment {
      if show_time - now <= @config.margin { show_time < cue.deadline }
    }
  }

  // Thunder never comes from the lighting desk.
  claim if result is :fire(cue) { is_for(cue.target, @config.department) }

  match copy @phase {
    :ready => if @held.get(@next) is some(cue) { @begin(cue, now) } else { :listen }
    :armed(cue) => {
      // Saving the intent took time, so the earlier check of the deadline no longer counts.
      if @time_left(cue.deadline, now) <= 0s { return @settle(:skipped_late) }
      @phase = :fired
      :fire(cue)
    }
    :fired => @settle(:fired)
    :unsure => @settle(:in_doubt)
  }
}

fn Node.begin(edit self, cue: Cue, now: Moment) -> Action {
  proved require cue.number == @next

  if not is_for(cue.target, @config.department) { return @settle(:passed) }
  if @time_left(cue.deadline, now) <= 0s { return @settle(:skipped_late) }
  @phase = :armed(cue)
  :save(:intent)
}

fn Node.settle(edit self, outcome: Outcome) -> Action {
  _ = @held.swap_remove(@next)
  @next += 1
  @phase = :ready
  :save(:outcome(outcome))
}

// Returns how much longer the node can be sure that a deadline hasn't come.
fn Node.time_left(self, deadline: Moment, now: Moment) -> Duration {
  deadline - now - @config.margin
}
