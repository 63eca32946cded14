// A passed audit only means something if the dice make all the trouble that was asked for.
import ./helpers { expect_rate, expect_spread }

const rolls = 2000

fn dice_for(trouble: Faults) -> Dice { Dice(trouble, random.new(1)) }

fn each_percent() -> Percent { each(0, 10, 70, 100) }

fn each_span() -> Span { each(0s, 1ms, 5s, sheet.year) }

test "messages are lost at the given rate" {
  loss = each_percent()
  var dice = dice_for(Faults { loss })
  expect_rate(List.filled_by(rolls, _ => dice.loses_message()), loss)
}

test "messages are repeated at the given rate" {
  repeat = each_percent()
  var dice = dice_for(Faults { repeat })
  copies = List.filled_by(rolls, _ => dice.deliveries().size)
  expect copies.all(count => count is 1 | 2)
  expect_rate(copies.map(count => count == 2), repeat)
}

test "each copy of a message has its own delay" {
  max_delay = each_span()
  var dice = dice_for(Faults { repeat: 100, max_delay })
  pairs = List.filled_by(rolls, _ => dice.deliveries())
  expect_spread(pairs.map(pair => pair[0]), 0s, max_delay)
  expect_spread(pairs.map(pair => pair[1]), 0s, max_delay)
  if max_delay > 0s { expect_rate(pairs.map(pair => pair[1] < pair[0]), 50) }
}

test "a save takes any time up to the longest" {
  max_write = each_span()
  var dice = dice_for(Faults { max_write })
  expect_spread(List.filled_by(rolls, _ => dice.write_time()), 0s, max_write)
}

test "a restart takes any time up to the longest" {
  max_downtime = each_span()
  var dice = dice_for(Faults { max_downtime })
  expect_spread(List.filled_by(rolls, _ => dice.downtime()), 0s, max_downtime)
}

test "a clock may be fast or slow, by anything up to the largest error" {
  max_clock_error = each_span()
  var dice = dice_for(Faults { max_clock_error })
  expect_spread(List.filled_by(rolls, _ => dice.clock_offset()), -max_clock_error, max_clock_error)
}

test "machines crash at the given rate" {
  crash = each_percent()
  var dice = dice_for(Faults { crash })
  expect_rate(List.filled_by(rolls, _ => dice.crash_delay(1s) is not none), crash)
}

test "half of the crashes come within a delivery and three saves, and the rest at any time" {
  var dice = dice_for(Faults { crash: 100, max_delay: 70ms, max_write: 10ms })
  delays = List.filled_by(rolls, _ => dice.crash_delay(1h) else panic("there was no crash"))
  expect_rate(delays.map(delay => delay < 1s), 50)
  expect_spread(delays.filter(delay => delay < 200ms), 0s, 100ms)
  expect_spread(delays.filter(delay => delay >= 200ms), 0s, 1h)
}

test "a save that a crash cuts short lands half of the time" {
  var dice = dice_for(Faults {})
  expect_rate(List.filled_by(rolls, _ => dice.write_survives_crash()), 50)
}
