// What --save writes, and reading it back.
import random
import server/scenarios { read_file, run_command, write_file }
import ../helpers { Lives, expand, numbers_where }
import ../layout { Layout }
import ../main { check_output, messy_recording, report_named, tidy_recording, with_tool }
import ../network { Percent }

test "a saved recording has a whole line for each group, lowest process first" with scenarios {
  arguments = "--stacks messy.txt --from 2 --fanout 2 --crashes 4 --groups 1 --ranges 1 --save -"
  with_tool(() => {
    write_file("messy.txt", messy_recording)
    check_output(arguments, tidy_recording)
  })
}

test "a made-up run can be saved, and looked at again" with scenarios {
  arguments = "--job deadlock -n 9 --loss 65 --seed 3 --save run.txt"
  with_tool(() => {
    write_file("run.txt", "an older file\n")
    check_output(arguments, report_named("whole_group"))
    check_output("--stacks run.txt --every-sample --delay 0ms", report_named("read_back"))
  })
}

test "missing processes aren't saved" with scenarios {
  given = "processes 5000\nsample\n0-4999 main\n"
  saved = "processes 5000\nsample\n"
  with_tool(() => check_output("--stacks - --silent 5000 --save -", saved, given))
}

test "the file that's being read is replaced whole, or not at all" with scenarios {
  arguments = "--stacks run.txt --from 2 --save run.txt"
  with_tool(() => {
    write_file("run.txt", messy_recording)
    if each(true, false) {
      scenarios.check_all_or_nothing(arguments)
    } else {
      expect run_command(arguments).exit_code == 0
      expect read_file("run.txt") == tidy_recording
    }
  })
}

test "a failure to save exits with 1" with scenarios {
  with_tool(() => {
    result = run_command("-n 4 --save absent/run.txt")
    expect result.exit_code == 1 and result.stdout == ""
    expect result.stderr.starts_with("stuck: can't save the recording")
  })
}

// Stacks that share calls, or that look like other parts of a recording.
table OddPlace | calls: Str {
  plain        | "main"
  deeper       | "main;solve"
  spaced       | "main;f(int,  char);é\u{a0}"
  comment      | "# 1;sample"
  numeric      | "0-5,7 main;processes 8"
}

// Gives each process its own line, in any order.
fn recording_of(lives: Lives<OddPlace>, seed: Int) -> Text {
  var rng = random.new(seed), text = "processes {lives.size}\n"
  for index in 0..3 {
    var order = numbers_where(lives.size, _ => true)
    rng.shuffle(edit order)
    text.add("sample\n")
    for p in order {
      if lives[p][index] is some(place) { text.add("{p} {place.calls}\n") }
    }
  }

  text
}

// Reads a tidy recording without the program's parser, into each sample's processes and stacks.
fn entries_in(recording: Str) -> List<List<(Int, Text)>> {
  var samples = List<List<(Int, Text)>>()
  for line in recording.lines()[1..] {
    (label, some(calls)) = line.cut(' ') else {
      samples.push([])
      continue
    }

    for p in expand(label) { samples[samples.size - 1].push((p, calls)) }
  }

  samples.map(entries => entries.sorted())
}

fn saved_from(recording: Str, arguments: Str) -> Text {
  result = run_command("--stacks - --save - {arguments}", recording)
  expect result.exit_code == 0 and result.stderr == ""
  result.stdout
}

fn with_crashes(lives: Lives<OddPlace>, wanted: u8, seed: Int) -> Text {
  count = Int(wanted) % (Layout.new(lives.size, 2).collector_count() + 1)
  "--fanout 2 --crashes {count} --seed={seed}"
}

test "with no loss and short delays, the samples have all that the recording lists" (
  lives: Lives<OddPlace>,
  crashes: u8,
  seed: Int,
) with scenarios {
  (first, delay) = each((1, "199ms"), (2, "10ms"), (3, "0ms"))
  given = recording_of(lives, seed)
  with_tool(() => {
    saved = saved_from(given, "--from {first} --delay {delay} {with_crashes(lives, crashes, seed)}")
    expect entries_in(saved) == entries_in(given)[first - 1..]
  })
}

test "whatever goes wrong, what's saved is true to the recording, and reads back" (
  lives: Lives<OddPlace>,
  crashes: u8,
  loss: Percent,
  delay: u8,
  seed: Int,
) with scenarios {
  trouble = "--loss {loss} --delay {3 * Int(delay)}ms --silent {each(0, 1)}"
  given = recording_of(lives, seed)
  with_tool(() => {
    saved = saved_from(given, "{trouble} {with_crashes(lives, crashes, seed)}")
    expect entries_in(saved).size == 3
    for index, entries in entries_in(saved) {
      expect Set.of(entries_in(given)[index]).has_all(Set.of(entries))
    }

    expect saved_from(saved, "") == saved
  })
}
