// A simulated lighting or sound desk: a node, its disk and the equipment that it drives. The
// claims on Desk hold after any sequence of messages, clock readings, crashes and restarts.
import ./journal { Journal, Outcome, Record }
import ./node { Action, Config, Node }
import ./protocol { CueNumber, Update }
import ./rules { is_own, is_right_request }
import ./sheet { Line }
import ./truth { is_true_bulletin, is_true_cue, is_true_update }

pub type Desk {
  pub readonly config: Config,
  pub readonly journal: Journal = Journal(),
  pub readonly played: List<Int> = [],  // The cues that really went off. The node can't see this.
  pub readonly crashes: Size = 0,
  memory: Node?,                         // This is none while the desk is down.
  pub readonly writing: Record? = none,  // The record that's on its way to the disk.
}
  // **Never twice,** and **in order.**
  claim every later in 0..@played.size {
    every earlier in 0..later { @played[earlier] < @played[later] }
  }

  // **The log is true.** Only the cue that's being fired can have gone off with no entry yet, and
  // each doubt takes a crash.
  claim every i, outcome in @journal.outcomes { is_true(outcome, @played.has(i + 1)) }
  claim every number in @played { number <= @journal.next_number() }
  claim if @played.has(@journal.next_number()) { @journal.has_intent }
  claim doubts(@journal, @memory, @writing) <= @crashes
  claim every method { @journal.outcomes.size >= old @journal.outcomes.size }
  claim every method {
    every i, outcome in old @journal.outcomes { @journal.outcomes[i] == outcome }
  }

  // This is why those hold.
  claim if @memory is none { @writing is none }
  claim if @memory is some(running) {
    running.config == @config
      and is_in_step(running, @writing, @journal, @played.has(@journal.next_number()))
  }

spec fn is_true(outcome: Outcome, went_off: Bool) -> Bool {
  match outcome {
    :fired => went_off
    :passed | :skipped_late | :skipped_missing => not went_off
    :in_doubt => true
  }
}

// Counts the doubts in the journal, and one that's bound to be added.
spec fn doubts(saved: Journal, memory: Node?, writing: Record?) -> Int {
  is_unsure = if memory is some(running) { running.phase is :unsure } else { saved.has_intent }
  coming = if writing is some(:outcomes(outcomes)) { count_doubts(outcomes) } else { 0 }
  count_doubts(saved.outcomes) + coming + if is_unsure { 1 } else { 0 }
}

spec fn count_doubts(outcomes: [Outcome]) -> Int { outcomes.count(outcome => outcome is :in_doubt) }

// What the node believes about its next cue matches the disk and the stage.
spec fn is_in_step(running: Node, writing: Record?, saved: Journal, went_off: Bool) -> Bool {
  match writing {
    some(:intent) =>
      running.next == saved.next_number() and running.phase is :armed(_) and not went_off
    some(:outcomes(outcomes)) => running.next == saved.next_number() + outcomes.size
      and running.phase is :ready
      and every i, outcome in outcomes { is_true(outcome, i == 0 and went_off) }
    none => running.next == saved.next_number() and match running.phase {
      :ready => not saved.has_intent
      :armed(_) => saved.has_intent and not went_off
      :fired => went_off
      :unsure => saved.has_intent
    }
  }
}

// Whether all that the node remembers is true to this sheet.
pub spec fn Desk.follows(self, sheet: [Line], show_time: Moment) -> Bool {
  if @memory is some(running) {
    is_true_bulletin(running.bulletin, sheet, show_time)
      and (running.heard_time else show_time) <= show_time
      and every _, cue in running.held { is_true_cue(cue, sheet) }
      and if running.phase is :armed(cue) { is_true_cue(cue, sheet) }
  }
}

// Whether the time has come for any cue that the desk has begun to fire.
pub spec fn Desk.is_on_time(self, show_time: Moment) -> Bool {
  if @memory is some(running) and running.phase is :armed(cue) { cue.play_at <= show_time }
}

// The highest number that has reached the desk since it last started.
pub fn Desk.heard_of(self) -> Int { @memory?.bulletin.latest else 0 }

// Whether the desk has no need to ask for this cue, since it has it or is past it.
spec fn Desk.has_got(self, number: Int) -> Bool {
  @memory is some(running) and (number < running.next or running.held.has(number))
}

pub fn Desk.new(config: Config) -> Desk { Desk { config, memory: Node.start(config, Journal()) } }

pub fn Desk.is_up(self) -> Bool { @memory is not none }

// Returns the next cue to log, if the desk has heard of it and isn't busy saving. This doesn't ask
// what the node means to do, so it also shows a node that has overslept.
pub fn Desk.awaited_cue(self) -> CueNumber? {
  claim (result is not none) == (@writing is none and @journal.outcomes.size < @heard_of())
  claim if result is some(number) { number == @journal.outcomes.size + 1 }

  running = try @memory
  next = @journal.next_number()
  if @writing is none and next <= running.bulletin.latest { next } else { none }
}

// A desk that's down hears nothing.
pub fn Desk.receive(edit self, update: Update) {
  claim if @is_up() {
    @heard_of() == max((old self).heard_of(), update.bulletin.latest)
      and every cue in update.cues { @has_got(cue.number) }
  }

  claim every sheet: List<Line> {
    every show_time: Moment {
      if (old self).follows(sheet, show_time) and is_true_update(update, sheet, show_time) {
        @follows(sheet, show_time)
      }
    }
  }

  if edit @memory is some(running) { running.receive(update) }
}

// Has the node take its next action, unless it's down or waiting for its disk. `now` is the time
// on the desk's own clock.
pub fn Desk.step(edit self, now: Moment) -> Action? {
  claim (result is none) == (old @memory is none or old @writing is not none)
  claim @played == if result is some(:fire(cue)) { old @played + [cue.number] } else { old @played }

  // **Nothing goes unnoticed.** A desk only rests once its saved log has all that it has heard of.
  claim @heard_of() == (old self).heard_of()
  claim if result is some(:listen) { @journal.outcomes.size >= @heard_of() }

  claim every sheet: List<Line> {
    every show_time: Moment {
      if (old self).follows(sheet, show_time) {
        @follows(sheet, show_time)
          and if result is some(action) {
            is_right(action, @config, sheet, @journal.outcomes.size, now, show_time)
          }
      }
    }
  }

  // **Never early,** unless its clock is fast by more than the margin.
  claim every sheet: List<Line> {
    every show_time: Moment {
      if (old self).follows(sheet, show_time)
          and (old self).is_on_time(show_time)
          and now - show_time <= @config.margin {
        @is_on_time(show_time) and if result is some(:fire(cue)) { cue.play_at <= show_time }
      }
    }
  }

  if @writing is not none { return none }
  edit running = @memory else return none
  action = running.step(now)
  match action {
    :save(record) => @writing = record
    :fire(cue) => @played.push(cue.number)
    :ask(_) | :wait(_) | :listen => {}
  }

  action
}

// Judges an action by the sheet, and not by what the node was told.
spec fn is_right(
  action: Action,
  config: Config,
  sheet: [Line],
  logged: Int,
  now: Moment,
  show_time: Moment,
) -> Bool {
  is_clock_good = show_time - now <= config.margin
  match action {
    :fire(cue) => sheet.get(logged) is some(line)
      and is_own(line, config)
      and cue.instruction == line.instruction
      and if is_clock_good { show_time < line.deadline }
    :save(:outcomes(outcomes)) => every i, outcome in outcomes {
      is_right_outcome(outcome, logged + i + 1, config, sheet, now, show_time)
    }
    :wait(pause) => sheet.get(logged) is some(line)
      and is_own(line, config)
      and if is_clock_good { show_time + pause <= line.deadline }
    :ask(request) => logged < sheet.size
      and every number in request.missing { is_right_request(number, sheet, config) }
    :save(:intent) => logged < sheet.size
    :listen => true
  }
}

spec fn is_right_outcome(
  outcome: Outcome,
  number: Int,
  config: Config,
  sheet: [Line],
  now: Moment,
  show_time: Moment,
) -> Bool {
  match outcome {
    :passed => sheet.get(number - 1) is some(line) and not is_own(line, config)
    :skipped_late | :skipped_missing => sheet.get(number - 1) is some(line)
      and (line.deadline <= show_time
        or (is_own(line, config) and line.deadline - now <= config.margin))
    :fired | :in_doubt => true
  }
}

// Lets the disk finish its write, if it has one, and returns the record.
pub fn Desk.finish_write(edit self) -> Record? {
  record = try @writing.take()
  @journal.append(record)
  record
}

// An unfinished write is lost whole. For one that lands just in time, finish it first.
pub fn Desk.crash(edit self) {
  @memory = none
  @writing = none
  @crashes += 1
}

pub fn Desk.restart(edit self) {
  require not @is_up()

  @memory = Node.start(@config, @journal)
}
