// These helpers run the real main on a simulated machine, for the tests in end_to_end/.
import server/scenarios { CommandResult, run_command, write_file }

const recordings = embed "../test/recordings/"
const reports = embed "../test/reports/"

pub fn recording_named(name: Str) -> Text { text_of(recordings, "{name}.txt") }

pub fn report_named(name: Str) -> Text { text_of(reports, "{name}.out") }

fn text_of(folder: [(Str, [u8])], name: Str) -> Text {
  (_, bytes) = folder.first_where(file => file.0 == name) else panic("test/ has no such file")
  bytes.utf8() else panic("expected UTF-8")
}

pub const messy_recording =
  "processes 9\nsample\n0-8 main;setup\nsample\n8,2 main ; b\n7,5,3 main;a\n"
    + "4 main;a\n0 main;b\nsample\nsample\n5-8,0-4 main\n"

pub const tidy_recording =
  "processes 9\nsample\n0,2,8 main;b\n3-5,7 main;a\nsample\nsample\n0-8 main\n"

// Each test opens a machine with this, and calls the helpers below inside it.
pub fn with_tool(scene: fn()) { scenarios.run(main, autostart: false, scene) }

// Returns the paragraphs that the command prints.
pub fn sections(arguments: Str) -> List<Text> {
  result = run_command(arguments)
  expect result.exit_code == 0 and result.stderr == ""
  result.stdout.split_text("\n\n").map(section => Text(section.trim_end()))
}

pub fn check_output(arguments: Str, expected: Str, input: [u8] = []) {
  expect run_command(arguments, input) == CommandResult { stdout: expected }
}

// Gives the command the recording both as a file and as standard input.
pub fn check_report(options: Str, recording: Str, expected: Str) {
  write_file("hang.txt", recording)
  for source in ["hang.txt", "-"] {
    check_output("--stacks {source} --delay 0ms {options}", expected, recording)
  }
}

// The same, for the recording and the report in test/ that have this name.
pub fn check_example(name: Str, options: Str = "") {
  check_report(options, recording_named(name), report_named(name))
}

pub fn check_refused(arguments: Str, input: [u8], complaint: Str) {
  result = run_command(arguments, input)
  expect result.exit_code == 2 and result.stdout == ""
  expect result.stderr.starts_with("stuck: ") and result.stderr.contains(complaint)
}
