// The stage manager's simulated machine: the manager's rules, and a disk.
import ./manager { Manager }
import ./protocol { Request, Update }
import ./sheet { Call }

// A new cue on its way to the disk. No message mentions it until it gets there.
type Draft { manager: Manager, broadcast: Update }

pub type Booth {
  pub readonly saved: Manager = Manager(),
  memory: Manager? = Manager(),  // This is none while the booth is down.
  writing: Draft? = none,
}
  // A number that has been saved is never given out again, even after a crash.
  claim every method { @saved.latest >= old @saved.latest }
  claim if @memory is some(running) { running.latest == @saved.latest }
  claim if @writing is some(draft) {
    draft.manager.latest == @saved.latest + 1
      and draft.broadcast.bulletin.latest == draft.manager.latest
      and every cue in draft.broadcast.cues { cue.number == draft.manager.latest }
  }

pub fn Booth.new() -> Booth { Booth {} }

pub fn Booth.is_up(self) -> Bool { @memory is not none }

pub fn Booth.begin_call(edit self, call: Call, now: Moment) {
  require @writing is none

  var manager = copy @memory else panic("a booth that's down can't call a cue")
  manager.forget_expired(now)
  broadcast = manager.call(call.target, call.instruction, call.deadline)
  @writing = Draft { manager, broadcast }
}

// Lets the disk finish its write, if it has one, and returns the broadcast that may now be sent.
pub fn Booth.finish_write(edit self) -> Update? {
  claim if result is some(update) { update.bulletin.latest == @saved.latest }

  Draft { manager, broadcast } = try @writing.take()
  @saved = manager
  @memory = manager
  broadcast
}

// Returns the repair for a request, or with no request, a heartbeat. A booth that's down is silent.
pub fn Booth.update(edit self, request: Request?, now: Moment) -> Update? {
  claim if result is some(update) { update.bulletin.latest == @saved.latest }

  edit running = @memory else return none
  running.forget_expired(now)
  if request is some(asked) { running.repair(asked) } else { running.heartbeat() }
}

pub fn Booth.crash(edit self) {
  @memory = none
  @writing = none
}

pub fn Booth.restart(edit self) { @memory = @saved }
