// The command, which runs one simulated show and reports on it.
import cli
import io
import ./audit { Audit }
import ./cluster
import ./command_line { Options, Rehearsal, is_as_asked }
import ./report
import ./sheet

fn main() -> u8 {
  // The simulation gets just the nodes, faults and times that the command line asks for.
  claim before cluster.perform(show, dice, _) {
    any cli.read<Options>(_, _, _, _, _) returned options {
      is_as_asked(options, show, dice.faults)
    }
  }

  // The audit judges all of the show that was performed, and the exit code is only 0 if it passes.
  claim before Audit.violations(finished) {
    any cluster.perform(show, dice, _) returned performance {
      finished.show == show
        and finished.max_clock_error == dice.faults.max_clock_error
        and finished.judged == performance.recording.events
    }
  }

  claim if result == 0 {
    after cluster.perform(_, _, _) returned _ { Audit.violations returned [] }
  }

  // No event is kept unless it's to be printed.
  claim before cluster.perform(_, _, keep) {
    any cli.read<Options>(_, _, _, _, _) returned options {
      keep is :nothing or (keep is :timeline and options.timeline)
    }
  }

  // No run makes up more cues, or has more nodes, than README.md allows.
  claim before sheet.improvise(cue_count, _) { cue_count <= 1_000_000 }
  claim before cluster.perform(show, _, _) { show.nodes.size <= 200_000 }

  rehearsal = command_line.read() catch refusal { return io.report(2, "cues: {refusal.reason}") }
  Rehearsal { show, dice, layout } = take rehearsal
  performance = cluster.perform(show, dice, layout.events_needed())
  violations = performance.recording.audit.violations()
  output = report.whole(show, performance, violations, layout)
  io.write_stdout(output) catch e { return io.report(3, "cues: output was lost: {e}") }

  if violations.is_empty() { 0 } else { 1 }
}
