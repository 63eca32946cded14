// What it means for a message to be true to the cue sheet. The booth is proved to send only such
// messages, and a desk that only gets those is proved to keep the rules by the sheet's deadlines.
// `show_time` is on the manager's clock, and what's true at one time stays true later.
import ./protocol { Bulletin, Cue, Update }
import ./sheet { Line }

pub spec fn is_true_cue(cue: Cue, sheet: [Line]) -> Bool {
  sheet.get(cue.number - 1) is some(line)
    and cue.target == line.target
    and cue.instruction == line.instruction
    and cue.play_at == line.play_at
    and cue.deadline == line.deadline
}

// It has the sheet's departments and deadlines, and leaves out no cue that has been called and
// hasn't expired.
pub spec fn is_true_bulletin(bulletin: Bulletin, sheet: [Line], show_time: Moment) -> Bool {
  bulletin.latest <= sheet.size
    and every listing in bulletin.live {
      sheet.get(listing.number - 1) is some(line)
        and listing.target == line.target
        and listing.deadline == line.deadline
    }
    and every i in 0..bulletin.latest {
      sheet[i].deadline <= show_time or any listing in bulletin.live { listing.number == i + 1 }
    }
}

pub spec fn is_true_update(update: Update, sheet: [Line], show_time: Moment) -> Bool {
  update.sent_at <= show_time
    and is_true_bulletin(update.bulletin, sheet, show_time)
    and every cue in update.cues { is_true_cue(cue, sheet) }
}
