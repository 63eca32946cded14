// The option --unplug, whose value names a node and a stretch of time, as in "sound-1:1.5s-3.5s".
import system { Setting }
import ./faults { Outage }
import ./sheet { Span, curtain_up }
import ./show { Show }

pub data Unplug { node: Text, from: Span, to: Span }

pub Unplug is Shown {
  fn text(self) -> Text { "{@node}:{@from}-{@to}" }
}

pub Unplug is FromText {
  misfit = "has to look like sound-1:1.5s-3.5s, with each time from 0s to a year"

  fn read(text: Str) -> Unplug? {
    // A duration may have spaces in it, but a time on the sheet is one word.
    if text.words().first() != text { return none }
    (node, some(stretch)) = text.cut(':') else return none
    (from, some(to)) = stretch.cut('-') else return none
    Unplug { node, from: sheet.parse_span(from), to: sheet.parse_span(to) } catch _ { none }
  }
}

// cli keeps only the last use of an option. A List would keep them all, but then --help would say
// that this one can be repeated. So this looks at the command line's own words.
pub fn is_repeated(words: [Setting]) -> Bool {
  operands_from = words.find_where(word => word == "--") else words.size
  words[..operands_from].count(word => word == "--unplug" or word.starts_with("--unplug=")) > 1
}

pub table Problem | message: Str {
  no_such_node    | "the show has no such node"
  no_stretch      | "TO has to be after FROM"
}

pub spec fn is_as_asked(option: Unplug?, pulled: Outage?, show: Show) -> Bool {
  asked = option else return pulled is none
  pulled is some(outage)
    and show.machine_named(asked.node) == outage.machine
    and outage.from - curtain_up() == asked.from
    and outage.to - curtain_up() == asked.to
}

pub fn Unplug.outage(self, show: Show) -> Outage {
  claim if succeeds { is_as_asked(self, result, show) }

  machine = show.machine_named(@node) else fail Problem.no_such_node
  if @to <= @from { fail Problem.no_stretch }
  Outage { machine, from: curtain_up() + @from, to: curtain_up() + @to }
}
