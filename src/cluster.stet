// Runs a booth and its desks through a show, on a simulated network. This file has their state
// and the loop that hands out tasks, and the parts carry those out.
part cluster/crashes, cluster/desks, cluster/heartbeats, cluster/network, cluster/schedule

import ./agenda { Agenda }
import ./booth { Booth }
import ./desk { Desk }
import ./event { Event, Happening }
import ./faults { Dice, Outage }
import ./protocol { Cue, CueNumber, Request, Update }
import ./recording { Keep, Recording }
import ./rules { is_own, is_right_entry, is_right_request, is_unplugged, keeps_rules }
import ./sheet { Line, curtain_up }
import ./show { Machine, Show }
import ./truth { is_true_update }

pub data Performance { recording: Recording, desks: List<Desk> }

type Task =
  | heartbeat
  | go(List<CueNumber>)
  | update_arrives(to: Size, Update)
  | request_arrives(from: Size, Request, sent_at: Moment)
  | resume(Machine, timer: Int)
  | crash(Machine)
  | restart(Machine)
  | unplug(Machine)
  | plug_in(Machine)

type Cluster {
  show: read Show,
  last_deadline: Moment,  // Random losses and crashes stop then, so that the logs can finish.
  dice: Dice,
  agenda: Agenda<Task>,
  booth: Booth = Booth(),
  desks: List<Desk>,
  clock_offsets: List<Duration>,
  timers: Map<Machine, Int> = Map(),  // Only a machine's latest timer goes off.
  recording: Recording,
}
  claim @recording.audit.show == @show
    and @recording.audit.max_clock_error == @dice.faults.max_clock_error
  claim every event in @recording.events { keeps_rules(event, @show, @dice.faults.max_clock_error) }

  // This is why that holds: no machine or message has anything that isn't true to the sheet.
  claim @booth.follows(@show.sheet, @show.standby, @agenda.now)
  claim every task: Task {
    if @agenda.has(task) { is_true_task(task, @show, @agenda.now) }
  }
  claim @desks.size == @show.nodes.size and every i, each in @desks {
    each.config == @show.nodes[i]
      and each.follows(@show.sheet, @agenda.now)
      and (if @dice.faults.max_clock_error <= each.config.margin { each.is_on_time(@agenda.now) })
      and if each.writing is some(:outcomes(outcomes)) {
        every k, outcome in outcomes {
          is_right_entry(
            outcome,
            each.journal.next_number() + k,
            @show.sheet,
            each.config,
            @agenda.now,
            @dice.faults.max_clock_error,
          )
        }
      }
  }
  claim every offset in @clock_offsets { offset.abs() <= @dice.faults.max_clock_error }

  // No message that was sent to or by an unplugged machine is on its way.
  claim every task: Task {
    if @agenda.has(task) { not is_cut_off(task, @dice.faults.outage) }
  }

  // A timer that has been set stays on the agenda.
  claim every method { @agenda.keeps_all_of(old @agenda) }

spec fn is_true_task(task: Task, show: Show, now: Moment) -> Bool {
  if task is :update_arrives(_, update) { is_true_update(update, show.sheet, now) }
}

pub fn perform(show: Show, take dice: Dice, keep: Keep = :everything) -> Performance {
  claim every event in result.recording.events {
    keeps_rules(event, show, (old dice).faults.max_clock_error)
  }

  claim result.recording.keep == keep
    and result.recording.audit.show == show
    and result.recording.audit.max_clock_error == (old dice).faults.max_clock_error

  var cluster = Cluster.open(show, dice, keep)
  while cluster.agenda.advance() is some(task) {
    invariant every i in 0..cluster.desks.size { cluster.will_wake(i) and cluster.awaits_own(i) }

    // So the outage that `handle` goes by is the one that was asked for.
    invariant cluster.dice.faults == (old dice).faults

    cluster.handle(task)
  }

  Performance { recording: cluster.recording, desks: cluster.desks }
}

// The starting clocks and the crashes' times are drawn first, so that they don't depend on the
// standby or the cable. How long a crash lasts is only drawn when it happens.
fn Cluster.open(show: Show, take dice: Dice, keep: Keep = :everything) -> Cluster {
  claim result.show == show
    and result.dice.faults == (old dice).faults
    and result.recording.keep == keep
  claim every i in 0..result.desks.size { result.will_wake(i) and result.awaits_own(i) }

  clock_offsets = show.nodes.map(_ => dice.clock_offset())
  var cluster = Cluster {
    show,
    last_deadline: show.last_deadline(),
    recording: Recording(show, dice.faults.max_clock_error, keep),
    dice,
    agenda: Agenda(curtain_up()),
    desks: show.nodes.map(config => Desk(config)),
    clock_offsets,
  }

  cluster.plan_outage()
  cluster.plan_crashes()
  cluster.run_booth()
  cluster.send_heartbeat()
  cluster
}

fn Cluster.handle(edit self, task: Task) {
  proved require is_true_task(task, @show, @agenda.now)

  // **Unplugged is cut off.** Every message arrives here, and none was sent through a pulled cable.
  proved require not is_cut_off(task, @dice.faults.outage)

  // No wait is overdue, and each has a timer on the agenda, unless this task is that timer.
  proved require every i in 0..@desks.size {
    if @awaited_deadline(i) is some(deadline) { @agenda.now <= deadline }
  }

  proved require every i in 0..@desks.size {
    @will_wake(i) or (@timers.get(:desk(i)) is some(timer) and task == :resume(:desk(i), timer))
  }

  proved require every i in 0..@desks.size { @awaits_own(i) }
  claim every i in 0..@desks.size { @will_wake(i) and @awaits_own(i) }

  // A standby can last for a year of heartbeats, and each would leave a timer on the agenda.
  if task is :update_arrives(to, update) and @changes_nothing(to, update) { return }

  // These are all the ways that a desk's wait can end, so the audit sees how long each one lasted.
  if task is :update_arrives(index, _) | :resume(:desk(index), _) | :crash(:desk(index))
      and @desks[index].awaited_cue() is some(number) {
    @note(:desk(index), :waited_for(number))
  }

  match task {
    :heartbeat => @send_heartbeat()
    :go(numbers) => @give_go(numbers)
    :update_arrives(to, update) => {
      @desks[to].receive(update)
      @run_desk(to)
    }
    :request_arrives(from, request, _) => @repair(from, request)
    :resume(machine, timer) => if @timers.get(machine) == timer { @resume(machine) }
    :crash(machine) => if @is_up(machine) and not @is_calm() { @crash(machine) }
    :restart(machine) => @restart(machine)
    :unplug(machine) => @note(machine, :unplugged)
    :plug_in(machine) => @note(machine, :plugged_in)
  }
}

fn Cluster.resume(edit self, machine: Machine) {
  claim @attends_to(machine, old self)

  match machine {
    :booth => {
      @finish_call(is_sent: true)
      @run_booth()
    }
    :desk(index) => {
      @finish_desk_write(index)
      @run_desk(index)
    }
  }
}

fn Cluster.is_calm(self) -> Bool { @agenda.now >= @last_deadline }

fn Cluster.set_timer(edit self, machine: Machine, delay: Duration) {
  edit timer = @timers.get_or_insert(machine, 0)
  timer += 1
  @agenda.add(delay, :resume(machine, timer))
}

fn Cluster.note(edit self, machine: Machine, take what: Happening) {
  proved require keeps_rules(
    Event { at: @agenda.now, machine, what },
    @show,
    @dice.faults.max_clock_error,
  )

  @recording.add(Event { at: @agenda.now, machine, what })
}
