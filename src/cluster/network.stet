// The network between the booth and the desks, and the cable that may be pulled.
part of cluster

// If a task is a message, returns the desk that it's to or from, and when it was sent. The booth is
// always at the other end.
spec fn sending(task: Task) -> (Size, Moment)? {
  match task {
    :update_arrives(to, update) => (to, update.sent_at)
    :request_arrives(from, _, sent_at) => (from, sent_at)
    else => none
  }
}

spec fn is_cut_off(task: Task, outage: Outage?) -> Bool {
  (index, sent_at) = sending(task) else return false
  is_unplugged(:booth, sent_at, outage) or is_unplugged(:desk(index), sent_at, outage)
}

fn Cluster.broadcast(edit self, update: Update) {
  proved require is_true_update(update, @show.sheet, @agenda.now)
  proved require update.sent_at == @agenda.now

  for index in 0..@desks.size { @send_update(index, update) }
}

fn Cluster.send_update(edit self, to: Size, update: Update) {
  proved require is_true_update(update, @show.sheet, @agenda.now)
  proved require update.sent_at == @agenda.now

  is_delivered = @transmit(to, :update_arrives(to, update))
  if not is_delivered and not update.cues.is_empty() {
    @note(:desk(to), :lost_cues(update.cues.map(cue => cue.number)))
  }
}

fn Cluster.send_request(edit self, from: Size, request: Request) {
  proved require @show.nodes.get(from) is some(config)
    and every number in request.missing { is_right_request(number, @show.sheet, config) }

  @note(:desk(from), :asked(request.missing))
  is_delivered = @transmit(from, :request_arrives(from, request, @agenda.now))
  if not is_delivered { @note(:desk(from), :lost_request) }
}

// This is the network between the booth and a desk. It returns false if it loses the message.
fn Cluster.transmit(edit self, index: Size, arrival: Task) -> Bool {
  proved require is_true_task(arrival, @show, @agenda.now)
  proved require sending(arrival) == (index, @agenda.now)

  // Once the random losses have stopped, a pulled cable is all that can lose a message.
  claim if @is_calm() { result == not is_cut_off(arrival, @dice.faults.outage) }

  if @outage_now() is some(outage)
      and (outage.machine is :booth or outage.machine == :desk(index)) {
    return false
  }

  if not @is_calm() and @dice.loses_message() { return false }
  for delay in @dice.deliveries() { @agenda.add(delay, arrival) }
  true
}

fn Cluster.outage_now(self) -> Outage? {
  outage = try @dice.faults.outage
  if outage.from <= @agenda.now < outage.to { outage } else { none }
}

// These go on the agenda before anything else, so that each comes first at its instant. They only
// make a record, since the network goes by the time.
fn Cluster.plan_outage(edit self) {
  outage = @dice.faults.outage else return
  @agenda.add(outage.from - @agenda.now, :unplug(outage.machine))
  @agenda.add(outage.to - @agenda.now, :plug_in(outage.machine))
}
