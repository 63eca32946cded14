import ./protocol { Bulletin, Cue, CueNumber, Expiry, Update }

// Returns the time this long after the show starts.
pub fn at(elapsed: Duration) -> Moment { Moment.epoch() + elapsed }

pub fn cue(number: CueNumber, deadline: Duration) -> Cue {
  Cue { number, target: :both, instruction: "go", deadline: at(deadline) }
}

// Returns an update whose bulletin lists these cues, and which carries only some of them.
pub fn update(live: [Cue], carrying: [Int] = []) -> Update {
  bulletin = Bulletin {
    latest: live.last()?.number else 0,
    live: live.map(each => Expiry { number: each.number, deadline: each.deadline }),
  }

  Update { bulletin, cues: live.filter(each => carrying.has(each.number)) }
}
