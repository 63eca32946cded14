// The stage manager's simulated machine: the manager's rules, and a disk.
import ./manager { Manager }
import ./protocol { Cue, Request, Update }
import ./sheet { Line, Span }
import ./truth { is_true_cue, is_true_update }

// New cues on their way to the disk. No message mentions them until they get there.
type Draft { manager: Manager, cues: List<Cue> }

pub type Booth {
  pub readonly saved: Manager = Manager(),
  memory: Manager? = Manager(),  // This is none while the booth is down.
  writing: Draft? = none,
}
  // A number that has been saved is never given out again, even after a crash.
  claim every method { @saved.latest >= old @saved.latest }
  claim if @memory is some(running) { running.latest == @saved.latest }
  claim if @writing is some(draft) {
    draft.manager.latest == @saved.latest + draft.cues.size
      and every i, cue in draft.cues { cue.number == @saved.latest + i + 1 }
  }

// Whether the booth has been calling this sheet. Each method keeps this true, so a number never
// stands for two cues, none is called more than the standby before its time, and a crash never
// loses a cue that's still of use.
pub spec fn Booth.follows(self, sheet: [Line], standby: Span, now: Moment) -> Bool {
  remembers(@saved, sheet, standby, now)
    and (if @memory is some(running) { remembers(running, sheet, standby, now) })
    and if @writing is some(draft) {
      remembers(draft.manager, sheet, standby, now)
        and every cue in draft.cues { is_true_cue(cue, sheet) }
    }
}

spec fn remembers(manager: Manager, sheet: [Line], standby: Span, now: Moment) -> Bool {
  manager.latest <= sheet.size
    and every cue in manager.live { is_true_cue(cue, sheet) }
    and every i in 0..manager.latest { sheet[i].play_at - now <= standby }
    and every i in 0..manager.latest {
      sheet[i].deadline <= now or any cue in manager.live { cue.number == i + 1 }
    }
}

// Any message announces just what's saved, and says when it was sent. A booth that followed a sheet
// still does, and its message is true to that sheet.
spec fn Booth.speaks_truly(self, message: Update?, earlier: Booth, now: Moment) -> Bool {
  (if message is some(update) {
    update.bulletin.latest == @saved.latest and update.sent_at == now
  })
    and every sheet: List<Line> {
      every standby: Span {
        if earlier.follows(sheet, standby, now) {
          @follows(sheet, standby, now)
            and if message is some(update) { is_true_update(update, sheet, now) }
        }
      }
    }
}

pub fn Booth.new() -> Booth { Booth {} }

pub fn Booth.is_up(self) -> Bool { @memory is not none }

// Starts one save for all of these cues.
pub fn Booth.begin_call(edit self, due: [Line], now: Moment) {
  require @writing is none
  claim every sheet: List<Line> {
    every standby: Span {
      if (old self).follows(sheet, standby, now) and every i, line in due {
        sheet.get(@saved.latest + i) == line and line.play_at - now <= standby
      } {
        @follows(sheet, standby, now)
      }
    }
  }

  var manager = copy @memory else panic("a booth that's down can't call a cue")
  manager.forget_expired(now)
  cues = manager.call(due)
  @writing = Draft { manager, cues }
}

// Lets the disk finish its write, if it has one, and returns the broadcast that may now be sent.
pub fn Booth.finish_write(edit self, now: Moment) -> Update? {
  claim @speaks_truly(result, old self, now)

  Draft { manager, cues } = try @writing.take()
  @saved = manager
  @memory = manager
  @saved.broadcast(cues, now)
}

// A GO is one of these too, sent at a cue's time. A booth that's down is silent.
pub fn Booth.heartbeat(edit self, now: Moment) -> Update? {
  claim @speaks_truly(result, old self, now)

  edit running = @memory else return none
  running.forget_expired(now)
  running.heartbeat(now)
}

// A booth that's down doesn't answer.
pub fn Booth.repair(edit self, request: Request, now: Moment) -> Update? {
  claim @speaks_truly(result, old self, now)

  edit running = @memory else return none
  running.forget_expired(now)
  running.repair(request, now)
}

pub fn Booth.crash(edit self) {
  @memory = none
  @writing = none
}

pub fn Booth.restart(edit self) { @memory = @saved }
