import random
import ./faults { Faults }
import ./helpers { at, configs, cue, expect_rate, expect_spread, line, update }
import ./journal { Outcome }
import ./node { Config }

fn show_of(lines: [Line], margin: node.Margin = 0s) -> Show {
  Show { sheet: lines, nodes: configs([:lighting, :sound], margin, 50ms), heartbeat: 100ms }
}

fn storm(lifetime: Duration) -> Show {
  show_of([
    line(1s, 1s + lifetime, :lighting, "dim"),
    line(2s, 2s + lifetime, :sound, "thunder"),
    line(2s, 2s + lifetime, :both, "blackout"),
  ])
}

fn dice_for(trouble: Faults, seed: u64 = 1) -> Dice { Dice(trouble, random.new(seed)) }

fn events_of(show: Show, trouble: Faults = Faults {}, seed: u64 = 1) -> List<Event> {
  perform(show, dice_for(trouble, seed)).recording.kept
}

fn logs(show: Show, trouble: Faults = Faults {}, seed: u64 = 1) -> List<List<Outcome>> {
  perform(show, dice_for(trouble, seed)).desks.map(each => each.journal.outcomes)
}

fn times_of(events: [Event], machine: Machine, is_wanted: fn(Happening) -> Bool) -> List<Moment> {
  events.filter(event => event.machine == machine and is_wanted(event.what)).map(event => event.at)
}

test "in a perfect world, each cue fires as it's called" {
  performance = perform(storm(1s), dice_for(Faults {}))
  firings = performance.recording.kept.filter(
    event => event.what is :fired(_) and event.machine == :desk(0)
  )
  expect firings.map(event => event.at) == [at(1s), at(2s)]
  expect performance.desks.map(each => each.played) == [[1, 3], [2, 3]]
}

test "given time, every cue gets through a bad network, including the last" (seed: u64) {
  trouble = Faults { loss: 70, repeat: 50, max_delay: 2s, max_write: 20ms }
  expect logs(storm(1h), trouble, seed) == [[:fired, :passed, :fired], [:passed, :fired, :fired]]
}

test "if nothing gets through in time, every cue is logged as a skip" {
  skips = List.filled(3, Outcome.skipped_missing)
  expect logs(storm(1s), Faults { loss: 100 }) == [skips, skips]
}

test "a show may have no cues" { expect logs(show_of([])) == [[], []] }

test "with time to spare, crashes cost no cue but those that they leave in doubt" (seed: u64) {
  trouble = Faults { crash: 100, max_write: 5ms, max_downtime: 10ms }
  for log in logs(storm(1h), trouble, seed) {
    expect log.size == 3
    expect log.all(outcome => outcome is :fired | :passed | :in_doubt)
  }
}

test "the logs are completed even if every machine is down when the show ends" (seed: u64) {
  trouble = Faults { crash: 100, max_write: 5ms, max_downtime: 1m }
  expect logs(storm(1s), trouble, seed).map(log => log.size) == [3, 3]
}

test "a desk settles a gap by the deadline, with no heartbeat to wake it" (seed: u64) {
  show = Show { ..storm(1500ms), heartbeat: 1h }
  events = events_of(show, Faults { loss: 80 }, seed)
  for asking in events {
    :asked(missing) = asking.what else continue
    for event in events {
      if event.machine == asking.machine
          and event.what is :logged(number, _)
          and missing.has(number) {
        expect event.at <= show.sheet[number - 1].deadline
      }
    }
  }
}

type Pause = Int where 0 <= it <= 15  // In milliseconds, so that cues often fall due during a save.

fn show_with_pauses(pauses: [Pause]) -> Show {
  var lines = List<Line>(), elapsed = 0s
  for pause in pauses {
    elapsed += pause * 1ms
    lines.push(line(elapsed, elapsed + 100ms))
  }

  show_of(lines)
}

// A cue may have to wait for a save that's under way, and then for its own.
test "the manager calls each cue in order, within two saves of when it's due or of a restart" (
  pauses: List<Pause>,
  seed: u64,
) {
  show = Show { ..show_with_pauses(pauses), standby: each(0s, 30ms) }
  trouble = Faults { crash: each(0, 30), max_write: 20ms, max_downtime: 200ms }
  var called = 0, up_since = at(0s)
  for event in events_of(show, trouble, seed) {
    if event.machine is :booth and event.what is :restarted { up_since = event.at }
    :called(next, _) = event.what else continue
    due = max(show.sheet[called].play_at - show.standby, at(0s))
    called += 1
    expect next.number == called
    expect due <= event.at <= max(due, up_since) + trouble.max_write * 2
  }

  expect called == show.sheet.size
}

fn is_booth_up(events: [Event], now: Moment) -> Bool {
  crashes = times_of(events, :booth, what => what is :crashed)
  restarts = times_of(events, :booth, what => what is :restarted)
  crashes.count(time => time <= now) == restarts.count(time => time < now)
}

test "cues that were called ahead get one GO at their time, unless the manager is down then" (
  pauses: List<Pause>,
  seed: u64,
) {
  show = Show { ..show_with_pauses(pauses), standby: each(0s, 10ms, 1h) }
  trouble = Faults { crash: each(0, 30), max_write: each(0s, 20ms), max_downtime: each(0s, 20ms) }
  events = events_of(show, trouble, seed)
  var expected = Map<Moment, List<CueNumber>>()
  for event in events {
    :called(next, _) = event.what else continue
    time = show.sheet[next.number - 1].play_at
    if event.at < time and is_booth_up(events, time) {
      expected.get_or_insert(time, []).push(next.number)
    }
  }

  expect events.filter(event => event.what is :gave_go(_))
    == expected.map((time, numbers) => Event { at: time, machine: :booth, what: :gave_go(numbers) })
}

test "a cue that expires at its time still gets its GO" {
  show = Show { ..storm(0s), standby: 1s }
  events = events_of(show)
  expect times_of(events, :booth, what => what is :gave_go(_)) == [at(1s), at(2s)]
}

// The three saves are the manager's, the run's and the intent's.
test "a cue behind any burst that a desk needn't fire plays within three saves" (
  ahead: List<(protocol.Target, Bool)>,
  seed: u64,
) {
  last = line(1s, 1s + 60ms + 1us, :lighting)
  burst = ahead.map(((target, is_long)) => Line {
    ..last,
    target,
    deadline: if target is :sound and is_long { at(10s) } else { at(1s) },
  })

  performance = perform(show_of(burst + [last]), dice_for(Faults { max_write: 20ms }, seed))
  expect performance.desks[0].played == [ahead.size + 1]
}

// Returns a cluster with nothing on its agenda, so that a test can decide what happens.
fn idle_cluster(show: Show, trouble: Faults = Faults {}) -> Cluster {
  Cluster {
    show,
    last_deadline: at(120ms),
    dice: dice_for(trouble),
    agenda: Agenda(at(0s)),
    desks: show.nodes.map(config => Desk(config)),
    clock_offsets: show.nodes.map(_ => 0s),
    recording: Recording(show, trouble.max_clock_error, :everything),
  }
}

// Returns an idle cluster whose manager has saved every cue, and sent none.
fn primed_cluster(show: Show, trouble: Faults = Faults {}) -> Cluster {
  var cluster = idle_cluster(show, trouble)
  cluster.booth.begin_call(show.sheet, at(0s))
  _ = cluster.booth.finish_write(at(0s))
  cluster
}

// Handles every task, until the agenda is empty.
fn Cluster.play_out(edit self) {
  while @agenda.advance() is some(task) { @handle(task) }
}

// Returns a cluster whose first desk has just heard of a cue that expires at 120ms, from a manager
// that's down for good.
fn cluster_with_a_gap(show: Show) -> Cluster {
  var cluster = idle_cluster(show)
  cluster.booth.crash()
  cluster.handle(:update_arrives(0, update([cue(1, 120ms)])))
  cluster
}

fn one_short_cue() -> Show { show_of([line(0s, 120ms)], 10ms) }

test "a desk is woken just when it asks, for each retry and then for the skip" {
  show = one_short_cue()
  var cluster = cluster_with_a_gap(show)
  cluster.play_out()

  deeds = cluster.recording.kept.filter(event => event.what is not :waited_for(_))
  expect deeds.map(event => (event.at, event.what)) == [
    (at(0s), :asked([1])),
    (at(50ms), :asked([1])),
    (at(100ms), :asked([1])),
    (at(110ms), :logged(1, :skipped_missing)),
  ]
}

test "a wait is on record, whatever ends it" {
  show = one_short_cue()
  var cluster = cluster_with_a_gap(show)
  earlier = cluster.recording.kept.size
  repair = update([cue(1, 120ms)], carrying: [1])
  cluster.handle(each(Task.update_arrives(0, repair), :resume(:desk(0), 1), :crash(:desk(0))))
  expect cluster.recording.kept[earlier]
    == Event { at: at(0s), machine: :desk(0), what: :waited_for(1) }
}

test "a standby is on record as one wait, however many heartbeats it lasts for" {
  show = Show { ..show_of([line(10m, 11m)], 10ms), standby: 1h }
  events = events_of(show)
  expect times_of(events, :desk(0), what => what is :waited_for(1)) == [at(10m)]
}

test "a desk on standby learns of a lost cue from a heartbeat, and gets it before its time" {
  show = Show { ..show_of([line(1m, 2m), line(1m, 2m)]), standby: 1m }
  var cluster = primed_cluster(show)
  cluster.handle(:update_arrives(0, update([cue(1, 2m, from: 1m)], carrying: [1])))
  cluster.handle(:update_arrives(0, cluster.booth.saved.heartbeat(at(0s))))
  cluster.play_out()

  expect times_of(cluster.recording.kept, :desk(0), what => what is :asked(_)) == [at(0s)]
  expect times_of(cluster.recording.kept, :desk(0), what => what is :fired(_)) == [at(1m), at(1m)]
}

test "heartbeats come at the show's interval" {
  heartbeat = each(1ms, 70ms, 1m)
  show = Show { ..one_short_cue(), heartbeat }
  var cluster = idle_cluster(show)
  cluster.handle(:heartbeat)
  while cluster.agenda.advance() is some(:update_arrives(_, _)) {}
  expect cluster.agenda.now == at(heartbeat)
}

test "a repair goes to the desk that asked, and is on record" {
  show = one_short_cue()
  var cluster = primed_cluster(show)
  cluster.handle(:request_arrives(1, Request { missing: [1] }, at(0s)))
  expect cluster.recording.kept == [Event { at: at(0s), machine: :booth, what: :resent([1]) }]
  expect cluster.agenda.advance() == :update_arrives(1, update([cue(1, 120ms)], carrying: [1]))
  expect cluster.agenda.advance() is none
}

test "a GO tells every desk all that a heartbeat does" {
  show = one_short_cue()
  var cluster = primed_cluster(show)
  cluster.handle(:go([1]))
  for index in 0..2 {
    expect cluster.agenda.advance() == :update_arrives(index, update([cue(1, 120ms)]))
  }

  expect cluster.agenda.advance() is none
}

test "one request repairs all of a desk's gaps, whichever desk it is" {
  one = one_short_cue()
  show = Show { ..one, sheet: List.filled(3, one.sheet[0]), nodes: List.filled(5, one.nodes[0]) }
  var cluster = primed_cluster(show)

  index = each(0..5)
  cluster.handle(:update_arrives(index, cluster.booth.saved.heartbeat(at(0s))))
  cluster.play_out()

  expect times_of(cluster.recording.kept, :desk(index), what => what is :asked(_)) == [at(0s)]
  expect cluster.desks[index].played == [1, 2, 3]
}

// What has reached a desk since it last started, noted without the node's help.
type Inbox { cues: Set<Int> = Set(), latest_sent: Moment? = none }

// Returns the next cue's time, if the desk has been sent that cue and is sitting idle.
fn Cluster.held_time(self, index: Size, inbox: Inbox) -> Moment? {
  next = @desks[index].journal.next_number()
  is_holding = inbox.cues.has(next) and @desks[index].writing is none
  if is_holding { @show.sheet[next - 1].play_at } else { none }
}

test "no desk sits on its next cue once its clock or any message shows that the time has come" (
  pauses: List<Pause>,
  seed: u64,
) {
  margin = each(0s, 10ms, 50ms)
  lines = show_with_pauses(pauses).sheet
    .map(line => Line { ..line, play_at: line.play_at + 200ms, deadline: line.deadline + 200ms })

  show = Show { ..show_of(lines, margin), standby: each(20ms, 200ms) }
  trouble = Faults {
    loss: 40,
    repeat: 20,
    crash: each(0, 20),
    max_delay: 30ms,
    max_write: 3ms,
    max_downtime: 30ms,
    max_clock_error: 10ms,
  }

  var cluster = Cluster.open(show, dice_for(trouble, seed))
  var inboxes = List.filled(2, Inbox {})
  while cluster.agenda.advance() is some(task) {
    for i, inbox in inboxes {
      time = cluster.held_time(i, inbox) else continue
      expect cluster.agenda.now + cluster.clock_offsets[i] <= time + margin
    }

    if task is :update_arrives(to, message) {
      inboxes[to].cues.extend(message.cues.map(sent => sent.number))
      inboxes[to].latest_sent = max(inboxes[to].latest_sent else message.sent_at, message.sent_at)
    }

    cluster.handle(task)
    for i, edit inbox in inboxes {
      if not cluster.desks[i].is_up() { inbox = Inbox {} }
      time = cluster.held_time(i, inbox) else continue
      expect inbox.latest_sent is some(sent_at) and sent_at < time
    }
  }
}

// The rest check that each fault reaches the machines, since a show with no faults passes any
// audit.

type Message = broadcast | heartbeat | go | request | repair

// Sends a thousand messages at time 0, and returns when they reach the first desk or the booth.
fn arrivals(message: Message, trouble: Faults) -> List<Duration> {
  show = one_short_cue()
  var cluster = idle_cluster(show, trouble)
  for _ in 0..1000 {
    match message {
      :broadcast => {
        cluster.booth = Booth()
        cluster.run_booth()
        cluster.resume(:booth)
      }
      :heartbeat => cluster.handle(:heartbeat)
      :go => cluster.handle(:go([1]))
      :request => {
        cluster.desks[0] = Desk(show.nodes[0])
        cluster.handle(:update_arrives(0, update([cue(1, 120ms)])))
      }
      :repair => cluster.handle(:request_arrives(0, Request { missing: [1] }, at(0s)))
    }
  }

  var times = List<Duration>()
  while cluster.agenda.advance() is some(task) {
    if task is :update_arrives(0, _) | :request_arrives(0, _, _) {
      times.push(cluster.agenda.now - at(0s))
    }
  }

  times
}

test "every kind of message can be lost, repeated and delayed" {
  message = each(Message.all)
  expect arrivals(message, Faults {}) == List.filled(1000, 0s)
  expect arrivals(message, Faults { loss: 100 }) == []
  expect arrivals(message, Faults { repeat: 100 }) == List.filled(2000, 0s)
  expect_spread(arrivals(message, Faults { repeat: 100, max_delay: 1s }), 0s, 1s)
}

// The cues are a minute apart, so that what happens to one is over before the next.
fn slow_show(lifetime: Duration) -> Show {
  lines = List.filled_by(1000, i => line(i * 1m, i * 1m + lifetime))
  Show { ..show_of(lines), heartbeat: 1m }
}

fn lags(starts: [Moment], ends: [Moment]) -> List<Duration> {
  expect starts.size == ends.size
  List.filled_by(starts.size, i => ends[i] - starts[i])
}

fn each_machine() -> Machine { each(Machine.booth, :desk(0), :desk(1)) }

test "every machine crashes, the manager's included, and is down for its downtime" {
  machine = each_machine()
  show = slow_show(10s)
  events = events_of(show, Faults { crash: 100, max_downtime: 5s })
  crashes = times_of(events, machine, what => what is :crashed)
  after_call = lags(show.sheet.map(line => line.play_at), crashes)
  expect_rate(after_call.map(lag => lag == 0s), 50)
  expect after_call.max() is some(latest) and 9.9s <= latest <= 10s
  expect_spread(lags(crashes, times_of(events, machine, what => what is :restarted)), 0s, 5s)
}

test "a machine does nothing while it's down" {
  machine = each_machine()
  trouble = Faults { loss: 30, crash: 100, max_delay: 1s, max_write: 1s, max_downtime: 5s }
  var is_down = false
  for event in events_of(slow_show(2s), trouble) {
    if event.machine != machine or event.what is :lost_cues(_) { continue }
    expect is_down == (event.what is :restarted)
    is_down = event.what is :crashed
  }
}

test "a manager that has crashed sends nothing, and a save that it lost is gone" {
  show = one_short_cue()
  var cluster = idle_cluster(show, Faults { max_downtime: 1h })
  cluster.run_booth()
  cluster.handle(:crash(:booth))
  expect cluster.booth.finish_write(at(0s)) is none

  cluster.handle(
    each(Task.heartbeat, :go([1]), :request_arrives(0, Request { missing: [1] }, at(0s)))
  )
  while cluster.agenda.advance() is some(task) { expect task is not :update_arrives(_, _) }
}

test "a desk logs its doubt as soon as it restarts, with no message to prompt it" {
  show = one_short_cue()
  var cluster = idle_cluster(show)
  cluster.handle(:update_arrives(0, update([cue(1, 120ms)], carrying: [1])))
  cluster.resume(:desk(0))
  cluster.desks[0].crash()
  cluster.agenda = Agenda(at(0s))
  cluster.handle(:restart(:desk(0)))
  cluster.play_out()
  expect cluster.desks[0].journal.outcomes == [:in_doubt]
}

test "a manager that's down at a cue's time calls it when it's back, with the same deadline" {
  show = one_short_cue()
  var cluster = idle_cluster(show, Faults { max_downtime: 1h })
  cluster.handle(:crash(:booth))
  cluster.play_out()

  expect cluster.agenda.now > at(120ms)
  expect cluster.recording.kept
      .filter(event => event.at == cluster.agenda.now)
      .map(event => event.what)
    == [
      :restarted,
      :called(cue(1, 120ms), is_sent: true),
      :logged(1, :skipped_late),
      :logged(1, :skipped_late),
    ]
}

test "the manager's save, the intent and the outcome each take time" {
  show = slow_show(10s)
  events = events_of(show, Faults { max_write: 1s })
  called = times_of(events, :booth, what => what is :called(_, _))
  fired = times_of(events, :desk(0), what => what is :fired(_))
  expect_spread(lags(show.sheet.map(line => line.play_at), called), 0s, 1s)
  expect_spread(lags(called, fired), 0s, 1s)
  expect_spread(lags(fired, times_of(events, :desk(0), what => what is :logged(_, _))), 0s, 1s)
}

test "a save that's under way at a crash may land or be lost, and nothing comes of it yet" {
  show = one_short_cue()
  var cluster = idle_cluster(show)
  var booth_saves = List<Bool>(), desk_saves = List<Bool>()
  for _ in 0..2000 {
    cluster.booth = Booth()
    cluster.run_booth()
    cluster.handle(:crash(:booth))
    booth_saves.push(cluster.booth.saved.latest == 1)

    cluster.desks[0] = Desk(show.nodes[0])
    cluster.handle(:update_arrives(0, update([cue(1, 120ms)], carrying: [1])))
    cluster.handle(:crash(:desk(0)))
    desk_saves.push(cluster.desks[0].journal.has_intent)
    expect cluster.desks[0].played == []
  }

  expect_rate(booth_saves, 50)
  expect_rate(desk_saves, 50)
  while cluster.agenda.advance() is some(task) { expect task is :resume(_, _) | :restart(_) }
}

// With no margin, a cue that expires as it's called shows a desk's clock: only a slow one fires it.
test "each desk has its own clock error" {
  config = Config { department: :sound, margin: 0s, retry: 1s }
  show = Show { ..storm(0s), nodes: List.filled(2000, config) }
  expect_rate(logs(show, Faults { max_clock_error: 1s }).map(log => log[2] is :fired), 50)
}

test "a desk's clock gets a new error at each restart, and only then" {
  for log in logs(slow_show(0s), Faults { max_clock_error: 1s, crash: 100 }) {
    expect_rate(log.map(outcome => outcome is :fired), 50)
  }

  for log in logs(slow_show(0s), Faults { max_clock_error: 1s }) {
    expect log.all(outcome => outcome == log[0])
  }
}

test "losses go on until the last deadline, and the next heartbeat gets through" {
  show = show_of([line(0s, each(4901ms, 5s), :both, "long"), line(1s, 2s, :both, "short")])
  events = events_of(show, Faults { loss: 100 })
  expect times_of(events, :desk(0), what => what is :logged(_, _)) == [at(5s), at(5s)]
}

test "no machine crashes from the last deadline on" (seed: u64) {
  events = events_of(storm(1s), Faults { crash: 100, max_delay: 2s }, seed)
  expect events.all(event => event.what is not :crashed or event.at < at(3s))
}

fn unplugged(machine: Machine, from: Duration, to: Duration) -> Outage {
  Outage { machine, from: at(from), to: at(to) }
}

test "a pulled cable loses every kind of message to or from its machine, and no other's" {
  message = each(Message.all)
  cut_off = unplugged(each(Machine.booth, :desk(0)), 0s, 1us)
  expect arrivals(message, Faults { repeat: 100, max_delay: 1s, outage: cut_off }) == []
  expect arrivals(message, Faults { outage: unplugged(:desk(1), 0s, 1h) }) == List.filled(1000, 0s)
}

test "messages that are on their way when the cable is pulled still arrive, repeats and all" {
  message = each(Message.all)
  trouble = Faults { repeat: 100, max_delay: 1s }
  outage = unplugged(each(Machine.booth, :desk(0)), 1us, 1h)
  expect arrivals(message, Faults { ..trouble, outage }) == arrivals(message, trouble)
}

test "a cable is out from its first instant up to its last, through crashes and restarts" {
  outage = unplugged(each(Machine.booth, :desk(0)), 10m, 20m)
  trouble = Faults { crash: each(0, 100), outage }
  events = events_of(slow_show(10s), trouble)
  lines = times_of(events, :booth, what => what is :called(_, _))
  losses = times_of(events, :desk(0), what => what is :lost_cues(_))
  expect losses.all(time => at(10m) <= time < at(20m))
  if trouble.crash == 0 { expect losses == lines[10..20] }

  firings = times_of(events, :desk(0), what => what is :fired(_))
  expect not firings.any(time => at(10m) <= time < at(20m))
}

test "a cable that's out past the last deadline holds up the log until the next heartbeat" {
  (to, heard) = each((3s, 3s), (3s + 1us, 3.1s), (59.95s, 1m), (1m, 1m), (sheet.year, sheet.year))
  outage = unplugged(each(Machine.booth, :desk(0)), 0s, to)
  events = events_of(storm(1s), Faults { outage })
  expect times_of(events, :desk(0), what => what is :logged(_, :skipped_missing))
    == List.filled(3, at(heard))
}

test "a seed gives the same starting clocks and planned crashes, whatever the standby or cable" (
  seed: u64,
) {
  plain_show = storm(1s)
  plain = Faults { loss: 30, crash: 60, max_delay: 80ms, max_write: 20ms, max_clock_error: 20ms }
  show = Show { ..plain_show, standby: each(0s, 1ms, 1500ms, 1h) }
  trouble = if each(false, true) {
    Faults { ..plain, outage: unplugged(each_machine(), each(0s, 1.5s), 2.5s) }
  } else {
    plain
  }

  expect Cluster.open(show, dice_for(trouble, seed)).clock_offsets
    == Cluster.open(plain_show, dice_for(plain, seed)).clock_offsets

  // With no downtime, every crash that's planned finds its machine up.
  expect events_of(show, trouble, seed).filter(event => event.what is :crashed)
    == events_of(plain_show, plain, seed).filter(event => event.what is :crashed)
}

// Calls, GOs and half of the crashes and restarts fall on whole seconds here.
test "unplugging and plugging in are each on record once, ahead of all else at that instant" (
  seed: u64,
) {
  machine = each_machine()
  (from, to) = each((0s, 1s), (1s, 2s), (2s, 1m), (1m, 2m))
  show = Show { ..storm(1s), standby: each(0s, 1s) }
  trouble = Faults { crash: 70, outage: unplugged(machine, from, to) }
  events = events_of(show, trouble, seed)
  pulled = Event { at: at(from), machine, what: :unplugged }
  back = Event { at: at(to), machine, what: :plugged_in }
  expect events.filter(event => event.what is :unplugged | :plugged_in) == [pulled, back]
  expect events.first_where(event => event.at >= at(from)) == pulled
  expect events.first_where(event => event.at >= at(to)) == back
}

test "a cable makes no difference to a show until it's pulled" (seed: u64) {
  from = each(1.5s, 2.1s, 1m)
  trouble = Faults { loss: 30, crash: 30, max_delay: 80ms, max_write: 20ms, max_downtime: 1s }
  outage = unplugged(each_machine(), from, 2m)
  plain = events_of(storm(1s), trouble, seed)
  pulled = events_of(storm(1s), Faults { ..trouble, outage }, seed)
  expect pulled.filter(event => event.at < at(from)) == plain.filter(event => event.at < at(from))
}

test "an unplugged manager answers a request that was on its way, and later ones are lost" {
  show = one_short_cue()
  var cluster = primed_cluster(show, Faults { outage: unplugged(:booth, 10ms, 1s) })
  cluster.agenda.add(20ms, :request_arrives(0, Request { missing: [1] }, at(0s)))
  cluster.agenda.add(70ms, :update_arrives(0, update([cue(1, 120ms)])))
  cluster.play_out()

  deeds = cluster.recording.kept.filter(event => event.what is not :waited_for(_))
  expect deeds.map(event => (event.at, event.machine, event.what)) == [
    (at(20ms), :booth, :resent([1])),
    (at(20ms), :desk(0), :lost_cues([1])),
    (at(70ms), :desk(0), :asked([1])),
    (at(70ms), :desk(0), :lost_request),
    (at(110ms), :desk(0), :logged(1, :skipped_missing)),
  ]
}
