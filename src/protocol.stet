// Cues, and the messages that carry them. Every time in them is on the stage manager's clock.

pub type CueNumber = Int where it >= 1
pub type Department = lighting | sound
pub type Target = lighting | sound | both

pub table is_for(target: Target, department: Department) -> Bool {
  :both     | _         => true
  :lighting | :lighting => true
  :sound    | :sound    => true
  _         | _         => false
}

// A cue may play from `play_at`, its time on the sheet, and has expired once the time reaches its
// deadline.
pub data Cue {
  number: CueNumber,
  target: Target,
  instruction: Text,
  play_at: Moment,
  deadline: Moment,
}

pub data Listing { number: CueNumber, target: Target, deadline: Moment }

// What the manager had called when it sent a message. It tells a node which cues it has missed,
// whose they are and how long each is worth waiting for, even if the manager is never heard from
// again.
pub data Bulletin {
  latest: Size = 0,          // Cues 1 to `latest` have been called.
  live: List<Listing> = [],  // Those that aren't listed here have expired.
}

// Returns none for a cue that had expired, or hadn't been called.
pub fn Bulletin.listing_of(self, number: Int) -> Listing? {
  claim (result is none) == every listing in @live { listing.number != number }
  claim if result is some(listing) { listing.number == number and @live.has(listing) }

  @live.first_where(listing => listing.number == number)
}

// All that the manager ever sends. A broadcast has the new cues of one save, a repair has the cues
// that a node asked for, and a heartbeat has none. Nor has a GO, since `sent_at` is all that a node
// on standby needs.
pub data Update { sent_at: Moment, bulletin: Bulletin, cues: List<Cue> = [] }
  where every cue in cues { cue.number <= bulletin.latest }

// All that a node ever sends.
pub data Request { missing: List<CueNumber> }
