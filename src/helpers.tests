// Returns the time this long after the show starts.
pub fn at(elapsed: Duration) -> Moment { Moment.epoch() + elapsed }
