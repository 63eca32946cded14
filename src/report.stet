// Describes a performance to the user.
import unicode
import ./audit { Violation }
import ./cluster { Show }
import ./desk { Desk }
import ./journal { Outcome }

// A desk's name counts the desks of its own department, as in "sound-2".
fn desk_names(show: Show) -> List<Text> {
  var counts = Map<Text, Int>()
  show.nodes.map(config => {
    department = config.department.name
    counts.increment(department)
    "{department}-{counts[department]}"
  })
}

table label(outcome: Outcome) -> Str {
  :fired           => "fired"
  :passed          => "passed"
  :skipped_late    => "skipped (late)"
  :skipped_missing => "skipped (missing)"
  :in_doubt        => "in doubt"
}

// The desks' saved logs, side by side.
pub fn logs(show: Show, desks: [Desk]) -> Text {
  heading: List<Text> = ["cue", "instruction"]
  var rows: List<List<Text>> = [heading + desk_names(show)]
  for index, call in show.calls {
    var row: List<Text> = ["{index + 1}", call.instruction]
    for each in desks {
      row.push(if each.journal.outcomes.get(index) is some(outcome) { label(outcome) } else { "?" })
    }

    rows.push(row)
  }

  unicode.format_table(rows, [:right])
}

pub fn totals(show: Show, desks: [Desk]) -> Text {
  var heading: List<Text> = ["node", "crashes"]
  for outcome in Outcome.all { heading.push(label(outcome)) }

  var rows: List<List<Text>> = [heading]
  for index, name in desk_names(show) {
    log = desks[index].journal.outcomes
    var row: List<Text> = [name, "{desks[index].crashes}"]
    for outcome in Outcome.all { row.push("{log.count(entry => entry == outcome)}") }
    rows.push(row)
  }

  unicode.format_table(rows, List.filled_by(rows[0].size, column => if column == 0 {
    unicode.Align.left
  } else {
    :right
  }))
}

pub fn verdict(show: Show, violations: [Violation]) -> Text {
  if violations.is_empty() {
    return "Audit passed: every cue is logged, and none fired twice, late or out of order.\n"
  }

  names = desk_names(show)
  lines =
    violations.map(each => "  {names[each.desk]}: cue {each.number} {each.offense.description}\n")
  "Audit FAILED:\n{lines.join("")}"
}
