// The cue sheet, which says what is to play, and when.
import random
import time
import ./protocol { Target }

// Arithmetic on times stops being exact after thousands of years, so input stays well short of it.
pub const year = 365 * 24h

pub type Span = Duration where 0s <= it <= year, "has to be from 0s to a year"

// One cue, as the sheet has it. It's called `--standby` ahead of `play_at`, and numbered then.
pub data Line { play_at: Moment, deadline: Moment, target: Target, instruction: Text }

pub fn curtain_up() -> Moment { Moment.epoch() }

pub table Problem | message: Str {
  too_short       | "expected a time, a lifetime, a department and an instruction"
  bad_time        | "a time or a lifetime looks like 1m30s or 250ms, and is from 0s to a year"
  bad_target      | "the department has to be lighting, sound or both"
  out_of_order    | "this cue is earlier than the one before it"
}

pub data BadLine { line_number: Int, problem: Problem }

// Reads lines such as "1m30s 2s sound Thunder". Blank lines and those that start with # are
// ignored.
pub fn parse(text: Str) -> List<Line> {
  var lines = List<Line>()
  for index, row in with_line_feeds(text.trim_prefix("\u{feff}")).lines() {
    if row.is_blank() or row.trim_start().starts_with("#") { continue }
    line_number = index + 1
    line = parse_line(row) catch problem { fail BadLine { line_number, problem } }
    if lines.last() is some(previous) and line.play_at < previous.play_at {
      fail BadLine { line_number, problem: :out_of_order }
    }

    lines.push(line)
  }

  lines
}

// `lines` only knows LF and CR LF. A line that ended in any other way would swallow the next cue.
fn with_line_feeds(text: Str) -> Text {
  var plain = text.replace("\r\n", "\n")
  for ending in ["\r", "\u{b}", "\u{c}", "\u{85}", "\u{2028}", "\u{2029}"] {
    plain = plain.replace(ending, "\n")
  }

  plain
}

fn parse_line(row: Str) -> Line {
  words = row.words().list()
  [elapsed, lifetime, target, _, ..] = words else fail Problem.too_short
  play_at = curtain_up() + parse_span(elapsed)
  Line {
    play_at,
    deadline: play_at + parse_span(lifetime),
    target: Target.from_name(target) else fail Problem.bad_target,
    instruction: words[3..].join(" "),
  }
}

pub fn parse_span(word: Str) -> Span {
  duration = time.parse_duration(word) else fail Problem.bad_time
  Span.of(duration) else fail Problem.bad_time
}

table Effect | target: Target | instruction: Str {
  dim        | :lighting      | "Dim the lights"
  spot       | :lighting      | "Spotlight downstage"
  dawn       | :lighting      | "Fade up to dawn"
  thunder    | :sound         | "Thunder"
  bell       | :sound         | "Church bell"
  storm      | :both          | "The storm breaks"
  blackout   | :both          | "Blackout and silence"
}

// Makes up a show, with about one cue a second.
pub fn improvise(cue_count: Size, edit rng: random.Rng) -> List<Line> {
  var lines = List<Line>(), play_at = curtain_up()
  for _ in 0..cue_count {
    play_at += rng.between(0, 20) * 100ms
    effect = Effect.all[rng.below(Effect.all.size)]
    deadline = play_at + rng.between(3, 30) * 100ms
    lines.push(Line { play_at, deadline, target: effect.target, instruction: effect.instruction })
  }

  lines
}
