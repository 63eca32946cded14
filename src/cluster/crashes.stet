// When machines crash, and what a crash and a restart do to them.
part of cluster

fn Cluster.plan_crashes(edit self) {
  machines = [Machine.booth] + List.filled_by(@desks.size, index => Machine.desk(index))
  for line in @show.sheet {
    for machine in machines {
      delay = @dice.crash_delay(line.deadline - line.play_at) else continue
      @agenda.add(line.play_at + delay - @agenda.now, :crash(machine))
    }
  }
}

fn Cluster.is_up(self, machine: Machine) -> Bool {
  match machine {
    :booth => @booth.is_up()
    :desk(index) => @desks[index].is_up()
  }
}

fn Cluster.crash(edit self, machine: Machine) {
  claim @attends_to(machine, old self)

  // The machine never gets to act on a write that lands as it crashes.
  does_write_land = @dice.write_survives_crash()
  match machine {
    :booth => {
      if does_write_land { @finish_call(is_sent: false) }
      @booth.crash()
    }
    :desk(index) => {
      if does_write_land { @finish_desk_write(index) }
      @desks[index].crash()
    }
  }

  @timers.increment(machine)
  @note(machine, :crashed)
  @agenda.add(@dice.downtime(), :restart(machine))
}

fn Cluster.restart(edit self, machine: Machine) {
  claim @attends_to(machine, old self)

  match machine {
    :booth => @booth.restart()
    :desk(index) => {
      @desks[index].restart()
      @clock_offsets[index] = @dice.clock_offset()  // So the desk's clock may jump backward.
    }
  }

  @note(machine, :restarted)
  @resume(machine)
}
