// What it means for a message to be true to the cue sheet. The booth is proved to send only such
// messages, and a desk that only gets those is proved to keep the rules by the sheet's deadlines.
// `show_time` is on the manager's clock, and what's true at one time stays true later.
import ./protocol { Bulletin, Cue, Update }
import ./sheet { Call }

pub spec fn is_true_cue(cue: Cue, calls: [Call]) -> Bool {
  calls.get(cue.number - 1) is some(call)
    and cue.target == call.target
    and cue.instruction == call.instruction
    and cue.at == call.at
    and cue.deadline == call.deadline
}

// It has the sheet's departments and deadlines, and leaves out no cue that has been called and
// hasn't expired.
pub spec fn is_true_bulletin(bulletin: Bulletin, calls: [Call], show_time: Moment) -> Bool {
  bulletin.latest <= calls.size
    and every listing in bulletin.live {
      calls.get(listing.number - 1) is some(call)
        and listing.target == call.target
        and listing.deadline == call.deadline
    }
    and every i in 0..bulletin.latest {
      calls[i].deadline <= show_time or any listing in bulletin.live { listing.number == i + 1 }
    }
}

pub spec fn is_true_update(update: Update, calls: [Call], show_time: Moment) -> Bool {
  update.sent_at <= show_time
    and is_true_bulletin(update.bulletin, calls, show_time)
    and every cue in update.cues { is_true_cue(cue, calls) }
}
