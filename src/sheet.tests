import ./helpers { at }

test "a sheet has a cue on each line, and two may share a time" {
  expect parse("# Act 1\n\n1m30s  2s  sound  Distant thunder\r\n90s 0s both Flash") == [
    Line { play_at: at(90s), deadline: at(92s), target: :sound, instruction: "Distant thunder" },
    Line { play_at: at(90s), deadline: at(90s), target: :both, instruction: "Flash" },
  ]
  expect parse(each("", "\u{feff}# Only a comment")) == []
}

test "a sheet whose lines end with CR alone loses no cue" {
  expect parse("0s 1s both Dim\r1s 1s both Bell\r").map(line => line.instruction) == ["Dim", "Bell"]
  expect parse("# Act 1\r0s 1s both Dim\r").map(line => line.instruction) == ["Dim"]
}

// These are all the ways to end a line in Unicode.
table Ending          | chars: Str {
  line_feed           | "\n"
  windows             | "\r\n"
  carriage_return     | "\r"
  vertical_tab        | "\u{b}"
  form_feed           | "\u{c}"
  next_line           | "\u{85}"
  line_separator      | "\u{2028}"
  paragraph_separator | "\u{2029}"
}

// A cue has the pause before it and its lifetime, in milliseconds.
type Row = cue(u16, u16, Target) | comment | blank

test "every cue and mistake is read from its own line, however the lines end" (
  rows: List<(Row, Ending)>,
) {
  var text = "", lines = List<Line>(), elapsed = 0s
  for i, (row, ending) in rows {
    match row {
      :cue(pause, lifetime, target) => {
        elapsed += Int(pause) * 1ms
        deadline = at(elapsed + Int(lifetime) * 1ms)
        lines.push(Line { play_at: at(elapsed), deadline, target, instruction: "Déjà vu #{i}" })
        text.add("{elapsed.ms()}ms {lifetime}ms\t{target.name} Déjà vu #{i}")
      }
      :comment => text.add("# 0s 1s both Cut in rehearsal")
      :blank => text.add(" ")
    }

    text.add(ending.chars)
  }

  expect parse(text) == lines
  _ = parse("{text}Curtain") catch e {
    expect e == BadLine { line_number: rows.size + 1, problem: :too_short }
    return
  }

  panic("the mistake was accepted")
}

test "a time and a lifetime may each be a whole year" {
  expect parse("365d 365d both Go").map(line => line.deadline) == [at(730 * 24h)]
}

table Mistake        | line: Str            | problem: Problem {
  no_instruction     | "5s 1s sound"        | :too_short
  no_unit            | "5 1s sound Bell"    | :bad_time
  negative           | "5s -1s sound Bell"  | :bad_time
  far_future         | "366d 1s sound Bell" | :bad_time
  endless            | "5s 366d sound Bell" | :bad_time
  no_such_department | "5s 1s props Bell"   | :bad_target
  too_early          | "4s 1s sound Bell"   | :out_of_order
}

test "a mistake is reported with its line" {
  mistake = each(Mistake.all)
  _ = parse("5s 1s both Go\n\n{mistake.line}") catch e {
    expect e == BadLine { line_number: 3, problem: mistake.problem }
    return
  }

  panic("the sheet was accepted")
}

test "an improvised show is in order, and each cue has time to fire" (count: u8, seed: u64) {
  var rng = random.new(seed)
  lines = improvise(count, edit rng)
  expect lines.size == count
  expect lines.map(line => line.play_at).is_sorted()
  expect lines.all(line => line.deadline - line.play_at >= 300ms)
}
