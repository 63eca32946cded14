// Describes a performance to the user.
import unicode
import ./audit { Violation }
import ./cluster { Performance }
import ./desk { Desk }
import ./event { Event, Happening }
import ./journal { Outcome }
import ./protocol { CueNumber, is_for }
import ./recording { Keep }
import ./sheet { curtain_up }
import ./show { Show, booth_name }

// Which of its optional sections a report has.
pub data Layout { has_timeline: Bool, has_logs: Bool }

pub fn Layout.events_needed(self) -> Keep {
  if @has_timeline { :timeline } else { :nothing }
}

pub fn whole(
  show: Show,
  performance: Performance,
  violations: [Violation],
  layout: Layout,
) -> Text {
  var sections = List<Text>()
  if layout.has_timeline { sections.push(timeline(show, performance.recording.kept)) }
  if layout.has_logs { sections.push(logs(show, performance.desks)) }
  sections.push(totals(show, performance.desks))
  sections.push(verdict(show, violations))
  sections.join("\n")
}

table label(outcome: Outcome) -> Str {
  :fired           => "fired"
  :passed          => "passed"
  :skipped_late    => "skipped (late)"
  :skipped_missing => "skipped (missing)"
  :in_doubt        => "in doubt"
}

// The desks' saved logs, side by side.
fn logs(show: Show, desks: [Desk]) -> Text {
  heading: List<Text> = ["cue", "instruction"]
  var rows: List<List<Text>> = [heading + show.desk_names()]
  for index, line in show.sheet {
    var row: List<Text> = ["{index + 1}", line.instruction]
    for each in desks {
      row.push(if each.journal.outcomes.get(index) is some(outcome) { label(outcome) } else { "?" })
    }

    rows.push(row)
  }

  unicode.format_table(rows, [:right])
}

fn totals(show: Show, desks: [Desk]) -> Text {
  outcome_counts(show, desks) + skips_by_department(show, desks)
}

fn outcome_counts(show: Show, desks: [Desk]) -> Text {
  var heading: List<Text> = ["node", "crashes"]
  for outcome in Outcome.all { heading.push(label(outcome)) }

  var rows: List<List<Text>> = [heading]
  for index, name in show.desk_names() {
    log = desks[index].journal.outcomes
    var row: List<Text> = [name, "{desks[index].crashes}"]
    for outcome in Outcome.all { row.push("{log.count(entry => entry == outcome)}") }
    rows.push(row)
  }

  unicode.format_table(rows, List.filled_by(rows[0].size, column => if column == 0 {
    unicode.Align.left
  } else {
    :right
  }))
}

// A desk also skips the other department's cues if it never learns whose they were, which costs the
// show nothing.
fn skips_by_department(show: Show, desks: [Desk]) -> Text {
  var lines = ""
  for index, name in show.desk_names() {
    department = show.nodes[index].department
    var own = 0, others = 0
    for i, outcome in desks[index].journal.outcomes {
      if outcome is not :skipped_late | :skipped_missing { continue }
      if is_for(show.sheet[i].target, department) { own += 1 } else { others += 1 }
    }

    if others > 0 {
      lines.add("{name} skipped {own} of its own cues, and {others} of the other department's.\n")
    }
  }

  lines
}

fn verdict(show: Show, violations: [Violation]) -> Text {
  if violations.is_empty() {
    return "Audit passed: every cue is logged, and none fired twice, late or out of order.\n"
  }

  names = show.desk_names()
  lines =
    violations.map(each => "  {names[each.desk]}: cue {each.number} {each.offense.description}\n")
  "Audit FAILED:\n{lines.join("")}"
}

pub fn timeline(show: Show, events: [Event]) -> Text {
  names = show.desk_names()
  var rows: List<List<Text>> = [["time", "node", "event"]]
  for event in events {
    description = describe(show, event.what) else continue
    name: Text = match event.machine {
      :booth => booth_name
      :desk(index) => names[index]
    }

    rows.push([timestamp(event.at), name, description])
  }

  unicode.format_table(rows, [:right])
}

fn describe(show: Show, what: Happening) -> Text? {
  match what {
    :called(cue, is_sent) => {
      play_time = if show.standby > 0s { ", to play at {timestamp(cue.play_at)}" } else { "" }
      deadline = timestamp(cue.deadline)
      ending = if is_sent { "" } else { ", but crashes before sending it" }
      "calls cue {cue.number} for {cue.target.name}{play_time}, good until {deadline}{ending}"
    }
    :gave_go(numbers) => "gives GO for {cue_list(numbers)}"
    :fired(cue) => "FIRES cue {cue.number}: {cue.instruction}"
    :logged(number, outcome) => "logs cue {number} as {label(outcome)}"
    :waited_for(_) => none  // This is for the audit, and the other events already show a wait.
    :asked(numbers) => "asks for {cue_list(numbers)}"
    :resent(numbers) => "resends {cue_list(numbers)}"
    :lost_cues(numbers) => "misses {cue_list(numbers)}, lost on the network"
    :lost_request => "has its request lost on the network"
    :crashed => "crashes"
    :restarted => "restarts"
    :unplugged => "is unplugged"
    :plugged_in => "is plugged back in"
  }
}

fn cue_list(numbers: [CueNumber]) -> Text {
  noun = if numbers.size == 1 { "cue" } else { "cues" }
  list = numbers.map(number => "{number}").join(", ")
  "{noun} {list}"
}

fn timestamp(at: Moment) -> Text {
  ms = (at - curtain_up()).ms()
  "{ms / 1000}.{(ms % 1000).zero_pad(3)}s"
}
