// What happened in a show, as an onlooker with the manager's clock would see it.
import ./journal { Outcome }
import ./protocol { Cue, CueNumber }
import ./show { Machine }

pub data Event { at: Moment, machine: Machine, what: Happening }

pub type Happening =
  | called(Cue, is_sent: Bool)  // It isn't sent if the booth crashes as its save lands.
  | gave_go(List<CueNumber>)
  | fired(Cue)
  | logged(CueNumber, Outcome)
  | waited_for(CueNumber)  // Up to now, it knew of this cue and sat idle with no entry for it.
  | asked(List<CueNumber>)
  | resent(List<CueNumber>)
  | lost_cues(List<CueNumber>)  // They were on their way to this machine.
  | lost_request                // It was on its way from this machine.
  | crashed
  | restarted
  | unplugged
  | plugged_in
