// What goes wrong in the simulated theater, and the dice that decide when.
import random
import ./sheet { Span }
import ./show { Machine }

pub type Percent = Int where 0 <= it <= 100

// A stretch for which one machine is unplugged, up to but not including `to`.
pub data Outage { machine: Machine, from: Moment, to: Moment } where from < to

// The defaults are a perfect world.
pub data Faults {
  loss: Percent = 0,
  repeat: Percent = 0,
  max_delay: Span = 0s,
  max_write: Span = 0s,
  max_clock_error: Span = 0s,
  crash: Percent = 0,  // For each machine and each cue.
  max_downtime: Span = 0s,
  outage: Outage? = none,
}

pub type Dice { pub readonly faults: Faults, rng: random.Rng }

pub fn Dice.new(faults: Faults, take rng: random.Rng) -> Dice { Dice { faults, rng } }

pub fn Dice.loses_message(edit self) -> Bool { @chance(@faults.loss) }

// Returns the delay of each copy of a message. Delays are independent, so messages get reordered.
pub fn Dice.deliveries(edit self) -> List<Duration> {
  copies = if @chance(@faults.repeat) { 2 } else { 1 }
  List.filled_by(copies, _ => @up_to(@faults.max_delay))
}

pub fn Dice.write_time(edit self) -> Duration { @up_to(@faults.max_write) }

pub fn Dice.clock_offset(edit self) -> Duration {
  claim result.abs() <= @faults.max_clock_error

  @up_to(@faults.max_clock_error * 2) - @faults.max_clock_error
}

// Returns how long after a cue's time a machine crashes, if it does. Crashes at random times
// would seldom hit the few milliseconds that matter, so half are aimed at the time that it takes to
// save the cue, deliver it, and save an intent and an outcome.
pub fn Dice.crash_delay(edit self, lifetime: Duration) -> Duration? {
  if not @chance(@faults.crash) { return none }
  window = if @chance(50) { @faults.max_delay + @faults.max_write * 3 } else { lifetime }
  @up_to(window)
}

pub fn Dice.write_survives_crash(edit self) -> Bool { @chance(50) }

pub fn Dice.downtime(edit self) -> Duration { @up_to(@faults.max_downtime) }

fn Dice.chance(edit self, percent: Percent) -> Bool { @rng.below(100) < percent }

fn Dice.up_to(edit self, most: Duration) -> Duration { @rng.between(0, most.micros()) * 1us }
