// Runs the desks, and says what it takes for one to be left waiting properly.
part of cluster

// Returns the deadline of the cue that a desk is waiting for, if its clock is good enough to keep
// it.
spec fn Cluster.awaited_deadline(self, index: Int) -> Moment? {
  each = try @desks.get(index)
  if each.config.margin < @dice.faults.max_clock_error { return none }
  @show.sheet.get((try each.awaited_cue()) - 1)?.deadline
}

// A desk that's waiting has a timer that will go off by the deadline.
spec fn Cluster.will_wake(self, index: Size) -> Bool {
  if @awaited_deadline(index) is some(deadline) {
    @timers.get(:desk(index)) is some(timer)
      and @agenda.is_due_by(:resume(:desk(index), timer), deadline)
  }
}

// A desk that's waiting at all is waiting for a cue of its own, however bad its clock is.
spec fn Cluster.awaits_own(self, index: Size) -> Bool {
  if @desks.get(index) is some(each) and each.awaited_cue() is some(number) {
    @show.sheet.get(number - 1) is some(line) and is_own(line, each.config)
  }
}

// This machine is only left with a proper wait, and no other desk's has been spoiled.
spec fn Cluster.attends_to(self, machine: Machine, earlier: Cluster) -> Bool {
  every i in 0..@desks.size {
    (if machine == :desk(i) or earlier.will_wake(i) { @will_wake(i) })
      and if machine == :desk(i) or earlier.awaits_own(i) { @awaits_own(i) }
  }
}

// Carries out a desk's actions until it has to wait.
fn Cluster.run_desk(edit self, index: Size) {
  claim @attends_to(:desk(index), old self)

  machine: Machine = :desk(index)
  while @desks[index].step(@agenda.now + @clock_offsets[index]) is some(action) {
    invariant every i in 0..@desks.size {
      if i != index and (old self).will_wake(i) { @will_wake(i) }
    }

    invariant every i in 0..@desks.size {
      if i != index and (old self).awaits_own(i) { @awaits_own(i) }
    }

    match action {
      :fire(cue) => @note(machine, :fired(cue))
      :ask(request) => @send_request(index, request)
      :save(_) => return @set_timer(machine, @dice.write_time())
      :wait(pause) => return @set_timer(machine, pause)
      :listen => return
    }
  }
}

// Lets a desk's save land, if it has one.
fn Cluster.finish_desk_write(edit self, index: Size) {
  first = @desks[index].journal.next_number()
  if @desks[index].finish_write() is some(:outcomes(outcomes)) {
    for i, outcome in outcomes { @note(:desk(index), :logged(first + i, outcome)) }
  }
}

// Whether a message leaves a desk waiting just as it was: it has no cue, names no new one, and
// comes too soon to show that the awaited cue's time has come, or any later cue's.
fn Cluster.changes_nothing(self, to: Size, update: Update) -> Bool {
  number = @desks[to].awaited_cue() else return false
  update.cues.is_empty()
    and update.bulletin.latest <= @desks[to].heard_of()
    and @agenda.now < @show.sheet[number - 1].play_at
}
