// Simulated time, and what's due to happen in it.

pub type Agenda<T> { pub readonly now: Moment, entries: Heap<Entry<T>>, added: Size = 0 }
  claim is_heap(@entries.items(), is_sooner)
  claim every entry in @entries.items() { entry.due >= @now }

// Entries that are due together come out in the order that they were added.
type Entry<T> { due: Moment, serial: Size, item: T }

fn is_sooner<T>(a: Entry<T>, b: Entry<T>) -> Bool { (a.due, a.serial) < (b.due, b.serial) }

pub spec fn Agenda.has(self, item: T) -> Bool {
  any entry in @entries.items() { identical(entry.item, item) }
}

pub spec fn Agenda.is_due_by(self, item: T, time: Moment) -> Bool {
  any entry in @entries.items() { identical(entry.item, item) and entry.due <= time }
}

pub spec fn Agenda.keeps_all_of(self, earlier: Agenda<T>) -> Bool {
  every item: T {
    every time: Moment {
      if earlier.is_due_by(item, time) { @is_due_by(item, time) }
    }
  }
}

pub fn Agenda.new<T>(now: Moment) -> Agenda<T> { Agenda { now, entries: Heap() } }

pub fn Agenda.add(edit self, delay: Duration, take item: T) {
  require delay >= 0s
  require (@now + delay) - @now == delay  // A sum of times is clamped, which would stop the clock.
  claim every other: T {
    if @has(other) { identical(other, item) or (old self).has(other) }
  }

  claim every time: Moment {
    if @now + delay <= time { @is_due_by(item, time) }
  }

  claim @keeps_all_of(old self)

  @entries.push(Entry { due: @now + delay, serial: @added, item }, is_sooner)
  @added += 1
}

// Moves the time on to the next item, and returns that item.
pub fn Agenda.advance(edit self) -> T? {
  // Time never runs backward, and nothing comes out that wasn't put in.
  claim @now >= old @now
  claim if result is some(item) { (old self).has(item) }
  claim every item: T {
    if @has(item) { (old self).has(item) }
  }

  // Nothing is dropped, and time never passes an item that's still to come.
  claim every item: T {
    every time: Moment {
      if (old self).is_due_by(item, time) {
        result is some(taken)
          and @now <= time
          and (identical(taken, item) or @is_due_by(item, time))
      }
    }
  }

  entry = try @entries.pop(is_sooner)
  @now = entry.due
  take entry.item
}

test "items come out by time, and ties in order" (delays: List<u8>) {
  var agenda = Agenda<Int>(Moment.epoch())
  for i, delay in delays { agenda.add(Int(delay) * 1ms, i) }
  for i in List.filled_by(delays.size, i => i).sorted_by(i => delays[i]) {
    expect agenda.advance() == i
    expect agenda.now.ms() == delays[i]
  }

  expect agenda.advance() is none
}
