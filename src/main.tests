// These helpers run the real main on a simulated machine. The tests that use them are in command/,
// with a file for each subject.
import server/scenarios { CommandResult, run_command, write_file }

pub fn with_tool(scene: fn()) {
  scenarios.run(
    main,
    autostart: false,
    files: [
      ("show", "1s 2s lighting Dim\n2s 0s sound Thunder\n3s 1s both Blackout\n"),
      ("bell", "1.05s 1s sound Bell\u{1b}[2J\n"),
      ("bad", "1s 2s props Sword\n"),
    ],
    scene,
  )
}

pub const no_faults = "--loss 0 --repeat 0 --crash 0 --delay 0s --write 0s --clock-error 0s"

// Runs a sheet, and expects just this output.
pub fn expect_output(cue_sheet: Str, arguments: Str, expected: Str, exit_code: u8 = 0) {
  with_tool(() => {
    write_file("show.cues", cue_sheet)
    expect run_command("show.cues {arguments}")
      == CommandResult { exit_code, stdout: "{expected}\n" }
  })
}

// Expects the command to print nothing but this message, and to exit with 2.
pub fn expect_refusal(arguments: Str, message: Str) {
  with_tool(() => {
    expect run_command(arguments) == CommandResult { exit_code: 2, stderr: "cues: {message}\n" }
  })
}

pub const tempest = """
  # time  lifetime  department  instruction
  0s      3s        lighting    House lights out
  1s      2s        sound       Wind rises
  2s      400ms     lighting    Lightning
  2.2s    800ms     sound       Thunder
  4s      2s        both        The ship splits
  """
