// The log that a lighting or sound node saves, which is all that it has after a crash.

pub type Outcome =
  | fired
  | passed           // The cue was for the other department.
  | skipped_late     // The node had the cue, but its time ran out.
  | skipped_missing  // Its time ran out while the node didn't have it.
  | in_doubt         // The node crashed after its intent, and can't tell whether the cue went off.

// The outcomes of one or more cues in a row.
pub type Outcomes = List<Outcome> where it.size > 0

// What one save adds. It starts at the first cue that has no outcome, so the log can't have a gap
// or a repeat.
pub type Record = intent | outcomes(Outcomes)

pub type Journal {
  pub readonly outcomes: List<Outcome> = [],  // Cue 1's comes first.
  pub readonly has_intent: Bool = false,      // The node has set out to fire the next cue.
}

pub fn Journal.new() -> Journal { Journal {} }

pub fn Journal.next_number(self) -> Int { @outcomes.size + 1 }

pub fn Journal.append(edit self, record: Record) {
  match record {
    :intent => @has_intent = true
    :outcomes(outcomes) => {
      @outcomes.extend(outcomes)
      @has_intent = false
    }
  }
}
