// The rules of the stage manager's node, which numbers the cues and repeats them on request.
import ./protocol { Bulletin, Cue, Listing, Request, Update }
import ./sheet { Line }

// All of this is saved. The manager keeps nothing about the other nodes, so it has nothing to
// rebuild after a crash.
pub type Manager { pub readonly latest: Size = 0, pub readonly live: List<Cue> = [] }
  claim every cue in @live { cue.number <= @latest }

pub fn Manager.new() -> Manager { Manager {} }

// Gives cues the next numbers. The manager has to be saved before they're broadcast, or a crash
// could give the same number to another cue.
pub fn Manager.call(edit self, due: [Line]) -> List<Cue> {
  claim @latest == old @latest + due.size
  claim result.size == due.size
  claim every i, cue in result {
    cue.number == old @latest + i + 1
      and cue.target == due[i].target
      and cue.instruction == due[i].instruction
      and cue.play_at == due[i].play_at
      and cue.deadline == due[i].deadline
  }

  claim @live == old @live + result

  cues = List.filled_by(due.size, i => Cue {
    number: @latest + i + 1,
    target: due[i].target,
    instruction: due[i].instruction,
    play_at: due[i].play_at,
    deadline: due[i].deadline,
  })

  @latest += due.size
  @live.extend(cues)
  cues
}

pub fn Manager.broadcast(self, take cues: List<Cue>, now: Moment) -> Update {
  claim result.sent_at == now and result.bulletin == @bulletin() and result.cues == old cues

  Update { sent_at: now, bulletin: @bulletin(), cues }
}

// Keeps bulletins short, however long the show is.
pub fn Manager.forget_expired(edit self, now: Moment) {
  // A cue can be repaired for as long as it's of use.
  claim @live == (old @live).filter(cue => now < cue.deadline)
  claim @latest == old @latest

  @live.retain(cue => now < cue.deadline)
}

// Heartbeats are how a node notices a lost final cue, which leaves no gap in the numbering.
pub fn Manager.heartbeat(self, now: Moment) -> Update {
  claim result.sent_at == now and result.bulletin == @bulletin()

  Update { sent_at: now, bulletin: @bulletin() }
}

// A cue that has been forgotten is left out, and the bulletin tells the node that it has expired.
pub fn Manager.repair(self, request: Request, now: Moment) -> Update {
  claim result.sent_at == now and result.bulletin == @bulletin()
  claim every cue in @live {
    if request.missing.has(cue.number) { result.cues.has(cue) }
  }

  claim every cue in result.cues { @live.has(cue) and request.missing.has(cue.number) }

  missing = Set.of(request.missing)
  Update { sent_at: now, bulletin: @bulletin(), cues: @live.filter(cue => missing.has(cue.number)) }
}

pub fn Manager.bulletin(self) -> Bulletin {
  // A node gives up on a cue that isn't listed, so every live one has to be.
  claim result.latest == @latest and result.live.size == @live.size
  claim every i, cue in @live {
    result.live[i].number == cue.number
      and result.live[i].target == cue.target
      and result.live[i].deadline == cue.deadline
  }

  Bulletin {
    latest: @latest,
    live: @live.map(cue => Listing {
      number: cue.number,
      target: cue.target,
      deadline: cue.deadline,
    }),
  }
}
