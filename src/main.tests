// These helpers run the real main on a simulated machine, for the tests in end_to_end/.
import random
import server/scenarios { CommandResult, run_command, write_file }
import ./helpers { expand, number, read_picture }

const recordings = embed "../test/recordings/"
const reports = embed "../test/reports/"

pub fn recording_named(name: Str) -> Text { text_of(recordings, "{name}.txt") }

pub fn report_named(name: Str) -> Text { text_of(reports, "{name}.out") }

fn text_of(folder: [(Str, [u8])], name: Str) -> Text {
  (_, bytes) = folder.first_where(file => file.0 == name) else panic("test/ has no such file")
  bytes.utf8() else panic("expected UTF-8")
}

pub const messy_recording =
  "processes 9\nsample\n0-8 main;setup\nsample\n8,2 main ; b\n7,5,3 main;a\n"
    + "4 main;a\n0 main;b\nsample\nsample\n5-8,0-4 main\n"

pub const tidy_recording =
  "processes 9\nsample\n0,2,8 main;b\n3-5,7 main;a\nsample\nsample\n0-8 main\n"

// Each test opens a machine with this, and calls the helpers below inside it.
pub fn with_tool(scene: fn()) { scenarios.run(main, autostart: false, scene) }

// Returns the paragraphs that the command prints.
pub fn sections(arguments: Str) -> List<Text> {
  result = run_command(arguments)
  expect result.exit_code == 0 and result.stderr == ""
  result.stdout.split_text("\n\n").map(section => Text(section.trim_end()))
}

pub fn check_output(arguments: Str, expected: Str, input: [u8] = []) {
  expect run_command(arguments, input) == CommandResult { stdout: expected }
}

// Gives the command the recording both as a file and as standard input.
pub fn check_report(options: Str, recording: Str, expected: Str) {
  write_file("hang.txt", recording)
  for source in ["hang.txt", "-"] {
    check_output("--stacks {source} --delay 0ms {options}", expected, recording)
  }
}

// The same, for the recording and the report in test/ that have this name.
pub fn check_example(name: Str, options: Str = "") {
  check_report(options, recording_named(name), report_named(name))
}

pub fn check_refused(arguments: Str, input: [u8], complaint: Str) {
  result = run_command(arguments, input)
  expect result.exit_code == 2 and result.stdout == ""
  expect result.stderr.starts_with("stuck: ") and result.stderr.contains(complaint)
}

test "a hung ring, from start to finish" with scenarios {
  with_tool(() => check_output("-n 64 --fanout 4 --groups 4", report_named("ring")))
}

// Returns the processes that a sample's section accounts for, with any repeats.
fn listed_in(section: Str) -> List<Int> {
  (heading, picture) = section.cut('\n')
  missing = if heading.cut('[').1 is some(label) { expand(label.trim_suffix("]")) } else { [] }
  reading = read_picture(picture else "")
  (missing + reading.shown.values().flat_map(group => group)).sorted()
}

test "each printed sample has every process once" with scenarios {
  kind = each(job.Kind.all)
  (count, trouble) = each((1, ""), (2, ""), (50, ""), (50, "--loss 60 --crashes 5 --silent 3"))
  with_tool(() => {
    printed = sections(
      "--job {kind.name} -n {count} --fanout 3 --groups 50 --ranges 50 --every-sample {trouble}"
    )
    samples = printed.filter(section => section.starts_with("Sample "))
    expect samples.size == 5
    for sample in samples {
      expect listed_in(sample) == List.filled_by(count, p => Int(p))
    }
  })
}

test "a shortened list of groups gives the sizes of the rest" with scenarios {
  with_tool(() => {
    expect sections("--job storage -n 256 --samples 2 --groups 1")[3].lines()[2..]
      == ["  … hidden: 1 group of 15"]
  })
}

test "nobody is called stuck in a healthy job, or after one sample" with scenarios {
  with_tool(() => {
    expect sections("--job healthy -n 64")[2..4] == [
      "Across the samples: 64 moved, 0 never moved.",
      "Unusual groups that never moved (of up to 8 processes): none",
    ]
    expect sections("-n 64 --samples 1")[2..] == [
      "Across the samples: 0 moved, 0 never moved, 64 not heard from twice.",
      "Unusual groups that never moved (of up to 1 process): none",
    ]
  })
}

test "crashes and lost messages don't change the findings" with scenarios {
  with_tool(() => {
    calm = sections("-n 64 --fanout 4")
    rough = sections("-n 64 --fanout 4 --loss 10 --crash 1 --crash 5 --crash 5")
    expect rough[1..] == calm[1..]
    expect rough[0].lines()[1].starts_with("The network lost ")
    expect rough[0].lines()[2]
      == "Adopted the children of 2 collectors that stopped answering  [1,5]"
  })
}

test "a job that never answers is all missing" with scenarios {
  trouble = each("--silent 20", "--loss 100", "--delay 9999999h --crashes 1")
  with_tool(() => {
    expect sections("-n 20 {trouble}")[1..] == [
      "Sample 5: 0 reported, 20 missing  [0-19]",
      "Across the samples: 0 moved, 0 never moved, 20 not heard from twice.",
      "Unusual groups that never moved (of up to 1 process): none",
      "Processes to debug:\n  0: missing from every sample (one of 20)",
    ]
  })
}

// One moving process is heard only in samples 1 and 6, at the same place. Word of its move gets
// to the top in a report that's too late for its sample.
test "a process isn't called stuck once a late report has said that it moved" with scenarios {
  with_tool(() => {
    printed = sections("-n 16 --fanout 2 --samples 6 --delay 400ms --seed 92")
    expect printed[2] == "Across the samples: 14 moved, 2 never moved."
    unusual = printed[3]
    expect unusual.lines().size == 3
    expect unusual.lines()[1..].all(line => line.contains("exchange_halo"))
  })
}

// Process 1 is at the same place in samples 1 and 6. Its stacks for the four between are all
// different, and all get to the top, but too late for their samples.
test "a process isn't called stuck once a late stack has shown that it moved" with scenarios {
  with_tool(() => {
    expect sections("-n 16 --samples 6 --delay 800ms")[2..5].flat_map(section => section.lines())
      == [
        "Across the samples: 14 moved, 2 never moved.",
        "Unusual groups that never moved (of up to 4 processes): none",
        "Possibly stuck, but missing from at least half of the samples:",
        "  1 process  [11]  main > time_step > exchange_halo > pack_buffer > pthread_mutex_lock",
        "  1 process  [12]  main > time_step > exchange_halo > MPI_Waitall > futex_wait",
      ]
  })
}

// The top gets process 11's stack for all five samples, but no more than one of them in time.
test "a stuck process isn't overlooked because its answers are late" with scenarios {
  with_tool(() => {
    expect sections("-n 16 --delay 800ms")[2..5].flat_map(section => section.lines()) == [
      "Across the samples: 14 moved, 2 never moved.",
      "Unusual groups that never moved (of up to 4 processes): none",
      "Possibly stuck, but missing from at least half of the samples:",
      "  1 process  [11]  main > time_step > exchange_halo > pack_buffer > pthread_mutex_lock",
      "  1 process  [12]  main > time_step > exchange_halo > MPI_Waitall > futex_wait",
    ]
  })
}

test "a process that's both stuck and missing from every sample is picked once" with scenarios {
  with_tool(() => {
    expect sections("-n 16 --job deadlock --delay 700ms --seed 133")[5].lines()[1..] == [
      "  0: stuck in MPI_Ssend > futex_wait (one of 2)",
      "  3: missing from every sample (one of 3)",
      "  2: missing from the last two samples (one of 2)",
      "  1: waiting in MPI_Allreduce > futex_wait (one of 14)",
    ]
    expect sections("-n 16 --job deadlock --delay 1500ms --seed 21")[6].lines()[1..] == [
      "  0: possibly stuck in MPI_Ssend > futex_wait (one of 2)",
      "  1: missing from every sample (one of 11)",
      "  6: missing from the last two samples (one of 2)",
      "  2: waiting in MPI_Allreduce > futex_wait (one of 14)",
    ]
  })
}

// The job is large enough that a comma in a process's number would show.
test "each printed range has the processes that the job put at that stack" with scenarios {
  kind = each(job.Kind.all)
  var rng = random.new(7)
  subject = Job.new(kind, 1100, edit rng)
  with_tool(() => {
    printed = sections(
      "--job {kind.name} -n 1100 --seed 7 --samples 2 --crashes 4 --groups 99 --ranges 999 --every-sample"
    )

    for sample in 1..=2 {
      var expected = Map<Text, List<Int>>()
      for process in 0..1100 {
        expected.get_or_insert(subject.stack_at(process, sample).join(" "), []).push(process)
      }

      (heading, picture) = printed[sample].cut('\n')
      expect heading == "Sample {sample}: 1,100 reported, 0 missing"
      expect read_picture(picture else "").shown == expected
    }
  })
}

test "every label is cut to --ranges, and counts the processes that it leaves out" with scenarios {
  with_tool(() => {
    options = "--job deadlock -n 200 --fanout 4 --crashes 20 --silent 9 --groups 99"
    whole = sections("{options} --ranges 999")
      .flat_map(section => section.lines().map(line => Text(line)))
    short =
      sections("{options} --ranges 2").flat_map(section => section.lines().map(line => Text(line)))
    expect short == whole.map(line => with_two_ranges(line))
    expect ["Adopted", "Sample", "processes  ["].all(
      kind => short.any(line => line.contains(kind) and line.contains(" more]"))
    )
  })
}

fn with_two_ranges(line: Str) -> Text {
  (before, some(rest)) = line.cut('[') else return line
  (label, some(after)) = rest.cut(']') else panic("expected the label's end")
  spans = label.split(',').list()
  if spans.size <= 2 { return line }
  "{before}[{spans[..2].join(",")} +{spans[2..].sum(span => expand(span).size)} more]{after}"
}

test "the overview counts lost messages, and names the collectors that crashed" with scenarios {
  with_tool(() => {
    // Every ask of the three processes is lost, and there are eight of them.
    expect sections("-n 3 --samples 1 --loss 100")[0].lines() == [
      "Took 1 sample of 3 processes through 0 collectors, in 400ms of simulated time.",
      "The network lost 24 of 24 messages.",
    ]

    [_, "network", "lost", lost, "of", sent, _] =
      sections("-n 64 --loss 10")[0].lines()[1].words().list() else panic("expected two counts")
    expect 7 * number(sent) < 100 * number(lost) < 13 * number(sent)

    // With no delay, a crash comes at the very start of its sample.
    crashing = each("--crashes 6", "--crash 6 --crashes 5")
    expect sections("-n 8 --fanout 2 --delay 0ms {crashing}")[0].lines()[1]
      == "Adopted the children of 6 collectors that stopped answering  [1-6]"
  })
}

test "a crowd isn't unusual just because few of it were heard from" with scenarios {
  with_tool(() => check_output("--job deadlock --loss 94", report_named("few_heard")))
}

test "the limit is 1 when nobody was heard from twice" with scenarios {
  with_tool(() => check_output("-n 16 --samples 1", report_named("one_sample")))
}

test "busy processes that were seldom heard from are only possibly stuck" with scenarios {
  with_tool(() => check_output("--samples 6 --loss 60", report_named("lossy_ring")))
}

test "missing two of four samples is doubtful, and missing one isn't" with scenarios {
  arguments = "-n 4 --samples 4 --loss 65 --seed 5 --every-sample"
  with_tool(() => check_output(arguments, report_named("half_missing")))
}

test "one process that's in most samples keeps its whole group unusual" with scenarios {
  arguments = "--job deadlock -n 9 --loss 65 --seed 3"
  with_tool(() => check_output(arguments, report_named("whole_group")))
}

test "doubtful groups have their own allowance, and a tree doesn't keep them first" with scenarios {
  arguments = "-n 64 --fanout 64 --samples 6 --loss 70 --seed 3 --groups 2"
  with_tool(() => check_output(arguments, report_named("doubtful_shortened")))
}

test "late stacks don't lift the doubt" with scenarios {
  with_tool(() => check_output("-n 2 --delay 1s", report_named("late_stacks")))
}

test "even one lost message is reported" with scenarios {
  with_tool(() => check_output("-n 4 --loss 3 --seed 2", report_named("one_lost")))
}

test "a recorded hang, from a file or standard input" with scenarios {
  with_tool(() => {
    write_file("hang.txt", recording_named("ocean"))
    check_output("--stacks hang.txt --delay 0ms", report_named("ocean"))
    check_output("--stacks - --delay 0ms", report_named("ocean"), recording_named("ocean"))
  })
}

test "skipped samples count for nothing, and the rest keep their numbers" with scenarios {
  with_tool(() => check_example("late_hang", "--from 3 --every-sample --fanout 3"))
}

test "a hung machine is picked, though it's too common to be unusual" with scenarios {
  with_tool(() => check_example("hung_machine"))
}

test "the last common group is picked even if its list hides it" with scenarios {
  with_tool(() => check_example("hidden_machine", "--groups 1 --fold MPI_"))
}

test "a process that moves and then vanishes is missing, and not still moving" with scenarios {
  with_tool(() => check_example("vanished"))
}

test "a process vanishes, moved or not, if it's in a sample that's taken" with scenarios {
  with_tool(() => check_example("vanished_from", "--from 2"))
}

test "the vanished come between the always missing and the last common group" with scenarios {
  with_tool(() => check_example("pick_order"))
}

test "each shortened tree keeps the first suspects that its sample has" with scenarios {
  with_tool(() => check_example("first_suspect", "--groups 2 --every-sample"))
}

test "a lone stuck process is drawn among ten stuck pairs" with scenarios {
  pairs = List.filled_by(10, n => "{2 * n}-{2 * n + 1} main;pair_{n}\n").join("")
  sample = "sample\n{pairs}20 main;lone\n21-99 main;MPI_Barrier\n"
  with_tool(() => {
    write_file("hang.txt", "processes 100\n{sample}{sample}")
    expect sections("--stacks hang.txt")[1].lines().last_items(2)
      == ["    1  ├─ lone  [20]  ← stuck", "   81  └─ … hidden: 1 group of 79, 1 group of 2"]
  })
}

test "a process is singled out by the last of its 1,000 calls" with scenarios {
  deep = "main" + ";rec".repeat(998)
  sample = "sample\n0-1336,1338-4095 {deep};poll\n1337 {deep};lock\n"
  given = "processes 4096\n{sample.repeat(3)}"
  with_tool(() => check_report("--fold rec", given, report_named("deep_fork")))
}
