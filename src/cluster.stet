// Runs a booth and its desks through a show, on a simulated network. This file has their state
// and the loop that hands out tasks, and the parts carry those out.
part cluster/crashes, cluster/network

import ./agenda { Agenda }
import ./booth { Booth }
import ./desk { Desk }
import ./event { Event, Happening }
import ./faults { Dice, Outage }
import ./protocol { Cue, CueNumber, Request, Update }
import ./recording { Keep, Recording }
import ./rules { is_own, is_right_entry, is_right_request, is_unplugged, keeps_rules }
import ./sheet { Line, curtain_up }
import ./show { Machine, Show }
import ./truth { is_true_update }

pub data Performance { recording: Recording, desks: List<Desk> }

type Task =
  | heartbeat
  | go(List<CueNumber>)
  | update_arrives(to: Size, Update)
  | request_arrives(from: Size, Request, sent_at: Moment)
  | resume(Machine, timer: Int)
  | crash(Machine)
  | restart(Machine)
  | unplug(Machine)
  | plug_in(Machine)

type Cluster {
  show: read Show,
  last_deadline: Moment,  // Random losses and crashes stop then, so that the logs can finish.
  dice: Dice,
  agenda: Agenda<Task>,
  booth: Booth = Booth(),
  desks: List<Desk>,
  clock_offsets: List<Duration>,
  timers: Map<Machine, Int> = Map(),  // Only a machine's latest timer goes off.
  recording: Recording,
}
  claim @recording.audit.show == @show
    and @recording.audit.max_clock_error == @dice.faults.max_clock_error
  claim every event in @recording.events { keeps_rules(event, @show, @dice.faults.max_clock_error) }

  // This is why that holds: no machine or message has anything that isn't true to the sheet.
  claim @booth.follows(@show.sheet, @show.standby, @agenda.now)
  claim every task: Task {
    if @agenda.has(task) { is_true_task(task, @show, @agenda.now) }
  }
  claim @desks.size == @show.nodes.size and every i, each in @desks {
    each.config == @show.nodes[i]
      and each.follows(@show.sheet, @agenda.now)
      and (if @dice.faults.max_clock_error <= each.config.margin { each.is_on_time(@agenda.now) })
      and if each.writing is some(:outcomes(outcomes)) {
        every k, outcome in outcomes {
          is_right_entry(
            outcome,
            each.journal.next_number() + k,
            @show.sheet,
            each.config,
            @agenda.now,
            @dice.faults.max_clock_error,
          )
        }
      }
  }
  claim every offset in @clock_offsets { offset.abs() <= @dice.faults.max_clock_error }

  // No message that was sent to or by an unplugged machine is on its way.
  claim every task: Task {
    if @agenda.has(task) { not is_cut_off(task, @dice.faults.outage) }
  }

  // A timer that has been set stays on the agenda.
  claim every method { @agenda.keeps_all_of(old @agenda) }

spec fn is_true_task(task: Task, show: Show, now: Moment) -> Bool {
  if task is :update_arrives(_, update) { is_true_update(update, show.sheet, now) }
}

// Returns the deadline of the cue that a desk is waiting for, if its clock is good enough to keep
// it.
spec fn Cluster.awaited_deadline(self, index: Int) -> Moment? {
  each = try @desks.get(index)
  if each.config.margin < @dice.faults.max_clock_error { return none }
  @show.sheet.get((try each.awaited_cue()) - 1)?.deadline
}

// A desk that's waiting has a timer that will go off by the deadline.
spec fn Cluster.will_wake(self, index: Size) -> Bool {
  if @awaited_deadline(index) is some(deadline) {
    @timers.get(:desk(index)) is some(timer)
      and @agenda.is_due_by(:resume(:desk(index), timer), deadline)
  }
}

// A desk that's waiting at all is waiting for a cue of its own, however bad its clock is.
spec fn Cluster.awaits_own(self, index: Size) -> Bool {
  if @desks.get(index) is some(each) and each.awaited_cue() is some(number) {
    @show.sheet.get(number - 1) is some(line) and is_own(line, each.config)
  }
}

// This machine is only left with a proper wait, and no other desk's has been spoiled.
spec fn Cluster.attends_to(self, machine: Machine, earlier: Cluster) -> Bool {
  every i in 0..@desks.size {
    (if machine == :desk(i) or earlier.will_wake(i) { @will_wake(i) })
      and if machine == :desk(i) or earlier.awaits_own(i) { @awaits_own(i) }
  }
}

pub fn perform(show: Show, take dice: Dice, keep: Keep = :everything) -> Performance {
  claim every event in result.recording.events {
    keeps_rules(event, show, (old dice).faults.max_clock_error)
  }

  claim result.recording.keep == keep
    and result.recording.audit.show == show
    and result.recording.audit.max_clock_error == (old dice).faults.max_clock_error

  var cluster = Cluster.open(show, dice, keep)
  while cluster.agenda.advance() is some(task) {
    invariant every i in 0..cluster.desks.size { cluster.will_wake(i) and cluster.awaits_own(i) }

    // So the outage that `handle` goes by is the one that was asked for.
    invariant cluster.dice.faults == (old dice).faults

    cluster.handle(task)
  }

  Performance { recording: cluster.recording, desks: cluster.desks }
}

// The clocks and the crashes are drawn first, so that they don't depend on the standby.
fn Cluster.open(show: Show, take dice: Dice, keep: Keep = :everything) -> Cluster {
  claim result.show == show
    and result.dice.faults == (old dice).faults
    and result.recording.keep == keep
  claim every i in 0..result.desks.size { result.will_wake(i) and result.awaits_own(i) }

  clock_offsets = show.nodes.map(_ => dice.clock_offset())
  var cluster = Cluster {
    show,
    last_deadline: show.last_deadline(),
    recording: Recording(show, dice.faults.max_clock_error, keep),
    dice,
    agenda: Agenda(curtain_up()),
    desks: show.nodes.map(config => Desk(config)),
    clock_offsets,
  }

  cluster.plan_outage()
  cluster.plan_crashes()
  cluster.run_booth()
  cluster.send_heartbeat()
  cluster
}

fn Cluster.handle(edit self, task: Task) {
  proved require is_true_task(task, @show, @agenda.now)

  // **Unplugged is cut off.** Every message arrives here, and none was sent through a pulled cable.
  proved require not is_cut_off(task, @dice.faults.outage)

  // No wait is overdue, and each has a timer on the agenda, unless this task is that timer.
  proved require every i in 0..@desks.size {
    if @awaited_deadline(i) is some(deadline) { @agenda.now <= deadline }
  }

  proved require every i in 0..@desks.size {
    @will_wake(i) or (@timers.get(:desk(i)) is some(timer) and task == :resume(:desk(i), timer))
  }

  proved require every i in 0..@desks.size { @awaits_own(i) }
  claim every i in 0..@desks.size { @will_wake(i) and @awaits_own(i) }

  // A standby can last for a year of heartbeats, and each would leave a timer on the agenda.
  if task is :update_arrives(to, update) and @changes_nothing(to, update) { return }

  // These are all the ways that a desk's wait can end, so the audit sees how long each one lasted.
  if task is :update_arrives(index, _) | :resume(:desk(index), _) | :crash(:desk(index))
      and @desks[index].awaited_cue() is some(number) {
    @note(:desk(index), :waited_for(number))
  }

  match task {
    :heartbeat => @send_heartbeat()
    :go(numbers) => @give_go(numbers)
    :update_arrives(to, update) => {
      @desks[to].receive(update)
      @run_desk(to)
    }
    :request_arrives(from, request, _) => @repair(from, request)
    :resume(machine, timer) => if @timers.get(machine) == timer { @resume(machine) }
    :crash(machine) => if @is_up(machine) and not @is_calm() { @crash(machine) }
    :restart(machine) => @restart(machine)
    :unplug(machine) => @note(machine, :unplugged)
    :plug_in(machine) => @note(machine, :plugged_in)
  }
}

// Whether a message leaves a desk waiting just as it was: it has no cue, names no new one, and
// comes too soon to show that the awaited cue's time has come, or any later cue's.
fn Cluster.changes_nothing(self, to: Size, update: Update) -> Bool {
  number = @desks[to].awaited_cue() else return false
  update.cues.is_empty()
    and update.bulletin.latest <= @desks[to].heard_of()
    and @agenda.now < @show.sheet[number - 1].play_at
}

fn Cluster.resume(edit self, machine: Machine) {
  claim @attends_to(machine, old self)

  match machine {
    :booth => {
      @finish_call(is_sent: true)
      @run_booth()
    }
    :desk(index) => {
      @finish_desk_write(index)
      @run_desk(index)
    }
  }
}

// Lets the booth's save land, if it has one. Its cues count as called even if they aren't sent.
fn Cluster.finish_call(edit self, is_sent: Bool) {
  update = @booth.finish_write(@agenda.now) else return
  for cue in update.cues { @note(:booth, :called(cue, is_sent)) }
  @plan_gos(update.cues)
  if is_sent { @broadcast(update) }
}

// Lets a desk's save land, if it has one.
fn Cluster.finish_desk_write(edit self, index: Size) {
  first = @desks[index].journal.next_number()
  if @desks[index].finish_write() is some(:outcomes(outcomes)) {
    for i, outcome in outcomes { @note(:desk(index), :logged(first + i, outcome)) }
  }
}

// Calls all the cues that are due, or waits until the next one is.
fn Cluster.run_booth(edit self) {
  uncalled = @show.sheet[@booth.saved.latest..]
  next = uncalled.first() else return
  if @until_due(next) > 0s { return @set_timer(:booth, @until_due(next)) }
  due_count = uncalled.find_where(line => @until_due(line) > 0s) else uncalled.size
  @booth.begin_call(uncalled[..due_count], @agenda.now)
  @set_timer(:booth, @dice.write_time())
}

fn Cluster.until_due(self, line: Line) -> Duration { line.play_at - @agenda.now - @show.standby }

// Cues that share a time are due together, so they're always in one save and get one GO. That save
// has their times, so a GO that's still to come outlasts a crash.
fn Cluster.plan_gos(edit self, saved: [Cue]) {
  for together in saved.chunks_by(cue => cue.play_at) {
    wait = together[0].play_at - @agenda.now
    if wait > 0s { @agenda.add(wait, :go(together.map(cue => cue.number))) }
  }
}

// A booth that's down gives no GO, then or later.
fn Cluster.give_go(edit self, numbers: List<CueNumber>) {
  update = @booth.heartbeat(@agenda.now) else return
  @note(:booth, :gave_go(numbers))
  @broadcast(update)
}

// Carries out a desk's actions until it has to wait.
fn Cluster.run_desk(edit self, index: Size) {
  claim @attends_to(:desk(index), old self)

  machine: Machine = :desk(index)
  while @desks[index].step(@agenda.now + @clock_offsets[index]) is some(action) {
    invariant every i in 0..@desks.size {
      if i != index and (old self).will_wake(i) { @will_wake(i) }
    }

    invariant every i in 0..@desks.size {
      if i != index and (old self).awaits_own(i) { @awaits_own(i) }
    }

    match action {
      :fire(cue) => @note(machine, :fired(cue))
      :ask(request) => @send_request(index, request)
      :save(_) => return @set_timer(machine, @dice.write_time())
      :wait(pause) => return @set_timer(machine, pause)
      :listen => return
    }
  }
}

fn Cluster.send_heartbeat(edit self) {
  if @booth.heartbeat(@agenda.now) is some(update) { @broadcast(update) }
  if not @is_ending() { @agenda.add(@until_next_heartbeat(), :heartbeat) }
}

// A real booth would send heartbeats for ever. These stop once they have nothing left to tell,
// which is what ends the simulation.
fn Cluster.is_ending(self) -> Bool {
  all_have_logged = @desks.all(each => each.journal.outcomes.size == @show.sheet.size)
  all_have_logged or (@is_last_word() and @outage_now() is none)
}

// Whether a heartbeat that's sent now tells of every cue, and only a pulled cable can keep it from
// a desk.
fn Cluster.is_last_word(self) -> Bool {
  @is_calm()
    and @booth.saved.latest == @show.sheet.size
    and @booth.is_up()
    and @desks.all(each => each.is_up())
}

// If a cable has cut off the last word, the next heartbeat that's any use is the first one after
// the outage, which may be a year away.
fn Cluster.until_next_heartbeat(self) -> Duration {
  if @outage_now() is some(outage) and @is_last_word() {
    beats = (outage.to - @agenda.now).micros().ceil_div(@show.heartbeat.micros())
    return @show.heartbeat * beats
  }

  @show.heartbeat
}

fn Cluster.repair(edit self, index: Size, request: Request) {
  update = @booth.repair(request, @agenda.now) else return
  if not update.cues.is_empty() { @note(:booth, :resent(update.cues.map(cue => cue.number))) }
  @send_update(index, update)
}

fn Cluster.is_calm(self) -> Bool { @agenda.now >= @last_deadline }

fn Cluster.set_timer(edit self, machine: Machine, delay: Duration) {
  edit timer = @timers.get_or_insert(machine, 0)
  timer += 1
  @agenda.add(delay, :resume(machine, timer))
}

fn Cluster.note(edit self, machine: Machine, take what: Happening) {
  proved require keeps_rules(
    Event { at: @agenda.now, machine, what },
    @show,
    @dice.faults.max_clock_error,
  )

  @recording.add(Event { at: @agenda.now, machine, what })
}
