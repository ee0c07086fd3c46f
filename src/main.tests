// These tests run the real main on a simulated machine.
import random
import server/scenarios { CommandResult, read_file, run_command, write_file }
import ./helpers { expand, number, numbers_where, read_picture }

const recordings = embed "../test/recordings/"
const reports = embed "../test/reports/"

fn recording_named(name: Str) -> Text { text_of(recordings, "{name}.txt") }

fn report_named(name: Str) -> Text { text_of(reports, "{name}.out") }

fn text_of(folder: [(Str, [u8])], name: Str) -> Text {
  (_, bytes) = folder.first_where(file => file.0 == name) else panic("test/ has no such file")
  bytes.utf8() else panic("expected UTF-8")
}

// Each test opens a machine with this, and calls the helpers below inside it.
fn with_tool(scene: fn()) { scenarios.run(main, autostart: false, scene) }

// Returns the paragraphs that the command prints.
fn sections(arguments: Str) -> List<Text> {
  result = run_command(arguments)
  expect result.exit_code == 0 and result.stderr == ""
  result.stdout.split_text("\n\n").map(section => Text(section.trim_end()))
}

fn check_output(arguments: Str, expected: Str, input: [u8] = []) {
  expect run_command(arguments, input) == CommandResult { stdout: expected }
}

// Gives the command the recording both as a file and as standard input.
fn check_report(options: Str, recording: Str, expected: Str) {
  write_file("hang.txt", recording)
  for source in ["hang.txt", "-"] {
    check_output("--stacks {source} --delay 0ms {options}", expected, recording)
  }
}

// The same, for the recording and the report in test/ that have this name.
fn check_example(name: Str, options: Str = "") {
  check_report(options, recording_named(name), report_named(name))
}

fn check_refused(arguments: Str, input: [u8], complaint: Str) {
  result = run_command(arguments, input)
  expect result.exit_code == 2 and result.stdout == ""
  expect result.stderr.starts_with("stuck: ") and result.stderr.contains(complaint)
}

test "a hung ring, from start to finish" with scenarios {
  with_tool(() => check_output("-n 64 --fanout 4 --groups 4", report_named("ring")))
}

// Returns the processes that a sample's section accounts for, with any repeats.
fn listed_in(section: Str) -> List<Int> {
  (heading, picture) = section.cut('\n')
  missing = if heading.cut('[').1 is some(label) { expand(label.trim_suffix("]")) } else { [] }
  reading = read_picture(picture else "")
  (missing + reading.shown.values().flat_map(group => group)).sorted()
}

test "each printed sample has every process once" with scenarios {
  kind = each(job.Kind.all)
  (count, trouble) = each((1, ""), (2, ""), (50, ""), (50, "--loss 60 --crashes 5 --silent 3"))
  with_tool(() => {
    printed = sections(
      "--job {kind.name} -n {count} --fanout 3 --groups 50 --ranges 50 --every-sample {trouble}"
    )
    samples = printed.filter(section => section.starts_with("Sample "))
    expect samples.size == 5
    for sample in samples {
      expect listed_in(sample) == List.filled_by(count, p => Int(p))
    }
  })
}

test "a shortened list of groups gives the sizes of the rest" with scenarios {
  with_tool(() => {
    expect sections("--job storage -n 256 --samples 2 --groups 1")[3].lines()[2..]
      == ["  … hidden: 1 group of 15"]
  })
}

test "nobody is called stuck in a healthy job, or after one sample" with scenarios {
  with_tool(() => {
    expect sections("--job healthy -n 64")[2..4] == [
      "Across the samples: 64 moved, 0 never moved.",
      "Unusual groups that never moved (of up to 8 processes): none",
    ]
    expect sections("-n 64 --samples 1")[2..] == [
      "Across the samples: 0 moved, 0 never moved, 64 not heard from twice.",
      "Unusual groups that never moved (of up to 1 process): none",
    ]
  })
}

test "options that make no sense are refused" with scenarios {
  arguments = each(
    "-n 0",
    "--fanout 1",
    "--samples 0",
    "--groups 0",
    "--ranges 0",
    "--job lunch",
    "--loss 101",
    "--delay=-1s",
    "--crash 0",
    "--crash 273",
    "--crashes 273",
    "--crash 1 --crashes 272",
    "--silent 4097",
  )
  with_tool(() => check_refused(arguments, "", ""))
}

test "crashes and lost messages don't change the findings" with scenarios {
  with_tool(() => {
    calm = sections("-n 64 --fanout 4")
    rough = sections("-n 64 --fanout 4 --loss 10 --crash 1 --crash 5 --crash 5")
    expect rough[1..] == calm[1..]
    expect rough[0].lines()[1].starts_with("The network lost ")
    expect rough[0].lines()[2]
      == "Adopted the children of 2 collectors that stopped answering  [1,5]"
  })
}

test "a job that never answers is all missing" with scenarios {
  trouble = each("--silent 20", "--loss 100", "--delay 9999999h --crashes 1")
  with_tool(() => {
    expect sections("-n 20 {trouble}")[1..] == [
      "Sample 5: 0 reported, 20 missing  [0-19]",
      "Across the samples: 0 moved, 0 never moved, 20 not heard from twice.",
      "Unusual groups that never moved (of up to 1 process): none",
      "Processes to debug:\n  0: missing from every sample (one of 20)",
    ]
  })
}

// One moving process is heard only in samples 1 and 6, at the same place. Word of its move gets
// to the top in a report that's too late for its sample.
test "a process isn't called stuck once a late report has said that it moved" with scenarios {
  with_tool(() => {
    printed = sections("-n 16 --fanout 2 --samples 6 --delay 400ms --seed 92")
    expect printed[2] == "Across the samples: 14 moved, 2 never moved."
    unusual = printed[3]
    expect unusual.lines().size == 3
    expect unusual.lines()[1..].all(line => line.contains("exchange_halo"))
  })
}

// Process 1 is at the same place in samples 1 and 6. Its stacks for the four between are all
// different, and all get to the top, but too late for their samples.
test "a process isn't called stuck once a late stack has shown that it moved" with scenarios {
  with_tool(() => {
    expect sections("-n 16 --samples 6 --delay 800ms")[2..5].flat_map(section => section.lines())
      == [
        "Across the samples: 14 moved, 2 never moved.",
        "Unusual groups that never moved (of up to 4 processes): none",
        "Possibly stuck, but missing from at least half of the samples:",
        "  1 process  [11]  main > time_step > exchange_halo > pack_buffer > pthread_mutex_lock",
        "  1 process  [12]  main > time_step > exchange_halo > MPI_Waitall > futex_wait",
      ]
  })
}

// The top gets process 11's stack for all five samples, but no more than one of them in time.
test "a stuck process isn't overlooked because its answers are late" with scenarios {
  with_tool(() => {
    expect sections("-n 16 --delay 800ms")[2..5].flat_map(section => section.lines()) == [
      "Across the samples: 14 moved, 2 never moved.",
      "Unusual groups that never moved (of up to 4 processes): none",
      "Possibly stuck, but missing from at least half of the samples:",
      "  1 process  [11]  main > time_step > exchange_halo > pack_buffer > pthread_mutex_lock",
      "  1 process  [12]  main > time_step > exchange_halo > MPI_Waitall > futex_wait",
    ]
  })
}

test "a process that's both stuck and missing from every sample is picked once" with scenarios {
  with_tool(() => {
    expect sections("-n 16 --job deadlock --delay 700ms --seed 133")[5].lines()[1..] == [
      "  0: stuck in MPI_Ssend > futex_wait (one of 2)",
      "  3: missing from every sample (one of 3)",
      "  2: missing from the last two samples (one of 2)",
      "  1: waiting in MPI_Allreduce > futex_wait (one of 14)",
    ]
    expect sections("-n 16 --job deadlock --delay 1500ms --seed 21")[6].lines()[1..] == [
      "  0: possibly stuck in MPI_Ssend > futex_wait (one of 2)",
      "  1: missing from every sample (one of 11)",
      "  6: missing from the last two samples (one of 2)",
      "  2: waiting in MPI_Allreduce > futex_wait (one of 14)",
    ]
  })
}

// The job is large enough that a comma in a process's number would show.
test "each printed range has the processes that the job put at that stack" with scenarios {
  kind = each(job.Kind.all)
  var rng = random.new(7)
  subject = Job.new(kind, 1100, edit rng)
  with_tool(() => {
    printed = sections(
      "--job {kind.name} -n 1100 --seed 7 --samples 2 --crashes 4 --groups 99 --ranges 999 --every-sample"
    )

    for sample in 1..=2 {
      var expected = Map<Text, List<Int>>()
      for process in 0..1100 {
        expected.get_or_insert(subject.stack_at(process, sample).join(" "), []).push(process)
      }

      (heading, picture) = printed[sample].cut('\n')
      expect heading == "Sample {sample}: 1,100 reported, 0 missing"
      expect read_picture(picture else "").shown == expected
    }
  })
}

test "every label is cut to --ranges, and counts the processes that it leaves out" with scenarios {
  with_tool(() => {
    options = "--job deadlock -n 200 --fanout 4 --crashes 20 --silent 9 --groups 99"
    whole = sections("{options} --ranges 999")
      .flat_map(section => section.lines().map(line => Text(line)))
    short =
      sections("{options} --ranges 2").flat_map(section => section.lines().map(line => Text(line)))
    expect short == whole.map(line => with_two_ranges(line))
    expect ["Adopted", "Sample", "processes  ["].all(
      kind => short.any(line => line.contains(kind) and line.contains(" more]"))
    )
  })
}

fn with_two_ranges(line: Str) -> Text {
  (before, some(rest)) = line.cut('[') else return line
  (label, some(after)) = rest.cut(']') else panic("expected the label's end")
  spans = label.split(',').list()
  if spans.size <= 2 { return line }
  "{before}[{spans[..2].join(",")} +{spans[2..].sum(span => expand(span).size)} more]{after}"
}

test "the overview counts lost messages, and names the collectors that crashed" with scenarios {
  with_tool(() => {
    // Every ask of the three processes is lost, and there are eight of them.
    expect sections("-n 3 --samples 1 --loss 100")[0].lines() == [
      "Took 1 sample of 3 processes through 0 collectors, in 400ms of simulated time.",
      "The network lost 24 of 24 messages.",
    ]

    [_, "network", "lost", lost, "of", sent, _] =
      sections("-n 64 --loss 10")[0].lines()[1].words().list() else panic("expected two counts")
    expect 7 * number(sent) < 100 * number(lost) < 13 * number(sent)

    // With no delay, a crash comes at the very start of its sample.
    crashing = each("--crashes 6", "--crash 6 --crashes 5")
    expect sections("-n 8 --fanout 2 --delay 0ms {crashing}")[0].lines()[1]
      == "Adopted the children of 6 collectors that stopped answering  [1-6]"
  })
}

test "a crowd isn't unusual just because few of it were heard from" with scenarios {
  with_tool(() => check_output("--job deadlock --loss 94", report_named("few_heard")))
}

test "the limit is 1 when nobody was heard from twice" with scenarios {
  with_tool(() => check_output("-n 16 --samples 1", report_named("one_sample")))
}

test "busy processes that were seldom heard from are only possibly stuck" with scenarios {
  with_tool(() => check_output("--samples 6 --loss 60", report_named("lossy_ring")))
}

test "missing two of four samples is doubtful, and missing one isn't" with scenarios {
  arguments = "-n 4 --samples 4 --loss 65 --seed 5 --every-sample"
  with_tool(() => check_output(arguments, report_named("half_missing")))
}

test "one process that's in most samples keeps its whole group unusual" with scenarios {
  arguments = "--job deadlock -n 9 --loss 65 --seed 3"
  with_tool(() => check_output(arguments, report_named("whole_group")))
}

test "doubtful groups have their own allowance, and a tree doesn't keep them first" with scenarios {
  arguments = "-n 64 --fanout 64 --samples 6 --loss 70 --seed 3 --groups 2"
  with_tool(() => check_output(arguments, report_named("doubtful_shortened")))
}

test "late stacks don't lift the doubt" with scenarios {
  with_tool(() => check_output("-n 2 --delay 1s", report_named("late_stacks")))
}

test "even one lost message is reported" with scenarios {
  with_tool(() => check_output("-n 4 --loss 3 --seed 2", report_named("one_lost")))
}

test "a recorded hang, from a file or standard input" with scenarios {
  with_tool(() => {
    write_file("hang.txt", recording_named("ocean"))
    check_output("--stacks hang.txt --delay 0ms", report_named("ocean"))
    check_output("--stacks - --delay 0ms", report_named("ocean"), recording_named("ocean"))
  })
}

const mixed_dumps = "# two dumps got mixed\nprocesses 8\n\nsample\n0-5 main;solve\n"
  + "7,5-6 main;solve\n8 main\nsample\n0-7 main\n"

test "a bad recording is refused, with what's wrong" with scenarios {
  with_tool(() => {
    write_file("bad.txt", mixed_dumps)
    check_refused("--stacks bad.txt", "", "line 6: process 5 is listed twice in one sample")
    check_refused("--stacks absent.txt", "", "absent.txt")
    check_refused("--stacks -", "processes 8\n", "no sample")
    check_refused("--stacks -", concat(["processes 8\nsample\n# ", [0xff]]), "UTF-8")
  })
}

test "a made-up job's options are refused with a recording, even at their defaults" with scenarios {
  option = each("-n 4096", "--processes 4096", "--job ring", "--samples 5")
  with_tool(() => {
    check_refused("--stacks - {option}", "processes 4096\nsample\n0-4095 main\n", "--stacks")
  })
}

test "faults go by the recording's size" with scenarios {
  (option, most) = each(("--silent", 8), ("--crash", 6), ("--crashes", 6))
  input = "processes 8\nsample\n0-7 main\n"
  with_tool(() => {
    expect run_command("--stacks - --fanout 2 {option} {most}", input).exit_code == 0
    check_refused("--stacks - --fanout 2 {option} {most + 1}", input, "has {most}")
  })
}

test "skipped samples count for nothing, and the rest keep their numbers" with scenarios {
  with_tool(() => check_example("late_hang", "--from 3 --every-sample --fanout 3"))
}

test "skipped samples are still checked" with scenarios {
  with_tool(() => {
    write_file("bad.txt", mixed_dumps)
    check_refused("--stacks bad.txt --from 2", "", "line 6")
  })
}

test "--from has to name one of a recording's samples" with scenarios {
  with_tool(() => {
    check_refused(
      each("--from 1", "--stacks - --from 0", "--stacks - --from 6"),
      recording_named("late_hang"),
      "--from",
    )
    last = run_command("--stacks - --from 5", recording_named("late_hang")).stdout
    expect last.starts_with("Took 1 sample of") and last.contains("\nSample 5: 8 reported")
  })
}

const messy_recording = "processes 9\nsample\n0-8 main;setup\nsample\n8,2 main ; b\n7,5,3 main;a\n"
  + "4 main;a\n0 main;b\nsample\nsample\n5-8,0-4 main\n"

const tidy_recording = "processes 9\nsample\n0,2,8 main;b\n3-5,7 main;a\nsample\nsample\n0-8 main\n"

test "a saved recording has a whole line for each group, lowest process first" with scenarios {
  arguments = "--stacks messy.txt --from 2 --fanout 2 --crashes 4 --groups 1 --ranges 1 --save -"
  with_tool(() => {
    write_file("messy.txt", messy_recording)
    check_output(arguments, tidy_recording)
  })
}

test "a made-up run can be saved, and looked at again" with scenarios {
  arguments = "--job deadlock -n 9 --loss 65 --seed 3 --save run.txt"
  with_tool(() => {
    write_file("run.txt", "an older file\n")
    check_output(arguments, report_named("whole_group"))
    check_output("--stacks run.txt --every-sample --delay 0ms", report_named("read_back"))
  })
}

test "missing processes aren't saved" with scenarios {
  given = "processes 5000\nsample\n0-4999 main\n"
  saved = "processes 5000\nsample\n"
  with_tool(() => check_output("--stacks - --silent 5000 --save -", saved, given))
}

test "the file that's being read is replaced whole, or not at all" with scenarios {
  arguments = "--stacks run.txt --from 2 --save run.txt"
  with_tool(() => {
    write_file("run.txt", messy_recording)
    if each(true, false) {
      scenarios.check_all_or_nothing(arguments)
    } else {
      expect run_command(arguments).exit_code == 0
      expect read_file("run.txt") == tidy_recording
    }
  })
}

test "a refused run saves nothing" with scenarios {
  arguments =
    each("--stacks -", "--stacks run.txt --from 5", "--stacks run.txt --silent 10", "--crashes 273")
  with_tool(() => {
    write_file("run.txt", messy_recording)
    check_refused("{arguments} --save run.txt", mixed_dumps, "")
    expect read_file("run.txt") == messy_recording
  })
}

test "a failure to save exits with 1" with scenarios {
  with_tool(() => {
    result = run_command("-n 4 --save absent/run.txt")
    expect result.exit_code == 1 and result.stdout == ""
    expect result.stderr.starts_with("stuck: can't save the recording")
  })
}

// Stacks that share calls, or that look like other parts of a recording.
table Trail | calls: Str {
  plain     | "main"
  deeper    | "main;solve"
  spaced    | "main;f(int,  char);é\u{a0}"
  comment   | "# 1;sample"
  numeric   | "0-5,7 main;processes 8"
}

// Where each process is in each of three samples.
type Trails = List<[Trail?; 3]> where 1 <= it.size <= 16

// Gives each process its own line, in any order.
fn recording_of(trails: Trails, seed: Int) -> Text {
  var rng = random.new(seed), text = "processes {trails.size}\n"
  for index in 0..3 {
    var order = numbers_where(trails.size, _ => true)
    rng.shuffle(edit order)
    text.add("sample\n")
    for p in order {
      if trails[p][index] is some(trail) { text.add("{p} {trail.calls}\n") }
    }
  }

  text
}

// Reads a tidy recording without the program's parser, into each sample's processes and stacks.
fn entries_in(recording: Str) -> List<List<(Int, Text)>> {
  var samples = List<List<(Int, Text)>>()
  for line in recording.lines()[1..] {
    (label, some(calls)) = line.cut(' ') else {
      samples.push([])
      continue
    }

    for p in expand(label) { samples[samples.size - 1].push((p, calls)) }
  }

  samples.map(entries => entries.sorted())
}

fn saved_from(recording: Str, arguments: Str) -> Text {
  result = run_command("--stacks - --save - {arguments}", recording)
  expect result.exit_code == 0 and result.stderr == ""
  result.stdout
}

fn with_crashes(trails: Trails, wanted: u8, seed: Int) -> Text {
  count = Int(wanted) % (Layout.new(trails.size, 2).collector_count() + 1)
  "--fanout 2 --crashes {count} --seed={seed}"
}

test "with no loss and short delays, the samples have all that the recording lists" (
  trails: Trails,
  crashes: u8,
  seed: Int,
) with scenarios {
  (first, delay) = each((1, "199ms"), (2, "10ms"), (3, "0ms"))
  given = recording_of(trails, seed)
  with_tool(() => {
    saved =
      saved_from(given, "--from {first} --delay {delay} {with_crashes(trails, crashes, seed)}")
    expect entries_in(saved) == entries_in(given)[first - 1..]
  })
}

test "whatever goes wrong, what's saved is true to the recording, and reads back" (
  trails: Trails,
  crashes: u8,
  loss: Percent,
  delay: u8,
  seed: Int,
) with scenarios {
  trouble = "--loss {loss} --delay {3 * Int(delay)}ms --silent {each(0, 1)}"
  given = recording_of(trails, seed)
  with_tool(() => {
    saved = saved_from(given, "{trouble} {with_crashes(trails, crashes, seed)}")
    expect entries_in(saved).size == 3
    for index, entries in entries_in(saved) {
      expect Set.of(entries_in(given)[index]).has_all(Set.of(entries))
    }

    expect saved_from(saved, "") == saved
  })
}

test "the tree, the lists and the picks stop at a folded call" with scenarios {
  with_tool(() => check_example("fold_libraries", "--fold pthread_ --fold MPI_"))
}

test "the outermost folded call counts, and a stack that ends there is whole" with scenarios {
  with_tool(() => check_example("fold_outermost", "--fold MPI_Barrier --fold MPI_ --fold MPI_"))
}

test "every sample's tree is folded, and so are doubtful groups" with scenarios {
  with_tool(() => check_example("fold_every_sample", "--from 2 --every-sample --fold MPI_"))
}

test "a pick has just one call if its stack's first is folded" with scenarios {
  with_tool(() => check_example("fold_first_call", "--fold start_thread"))
}

test "a made-up job is folded too" with scenarios {
  arguments = "-n 16 --delay 0ms --fold MPI_Wait --fold pack"
  with_tool(() => check_output(arguments, report_named("fold_made_up")))
}

test "no character of a prefix is a wildcard or a separator" with scenarios {
  with_tool(() => check_example("fold_exact", "--fold 'MPI_*' --fold M.I --fold 'Map<int, C'"))
}

test "folding leaves whole stacks and every range in what's saved" with scenarios {
  (even, odd) = (every_other(0), every_other(1))
  sending = "{even} main;halo;MPI_Send;progress;writev\n"
  receiving = "{odd} main;halo;MPI_Recv;progress;poll\n"
  given = "processes 120\nsample\n{receiving}{sending}"
  saved = "processes 120\nsample\n{sending}{receiving}"
  with_tool(() => {
    check_output("--stacks - --fold MPI_ --save -", saved, given)
    report = run_command("--stacks - --fold MPI_ --save run.txt", given).stdout
    expect report.contains("MPI_Send > …") and not report.contains("progress")
    expect read_file("run.txt") == saved
  })
}

fn every_other(first: Int) -> Text { List.filled_by(60, n => "{first + 2 * n}").join(",") }

test "an empty prefix is refused, and nothing is saved" with scenarios {
  saving = each("", "--save -", "--save run.txt")
  with_tool(() => {
    check_refused("-n 16 --fold pack --fold '' {saving}", "", "--fold")
    expect read_file("run.txt") is none
  })
}

test "a hung machine is picked, though it's too common to be unusual" with scenarios {
  with_tool(() => check_example("hung_machine"))
}

test "the last common group is picked even if its list hides it" with scenarios {
  with_tool(() => check_example("hidden_machine", "--groups 1 --fold MPI_"))
}

test "a process that moves and then vanishes is missing, and not still moving" with scenarios {
  with_tool(() => check_example("vanished"))
}

test "a process vanishes, moved or not, if it's in a sample that's taken" with scenarios {
  with_tool(() => check_example("vanished_from", "--from 2"))
}

test "the vanished come between the always missing and the last common group" with scenarios {
  with_tool(() => check_example("pick_order"))
}

test "each shortened tree keeps the first suspects that its sample has" with scenarios {
  with_tool(() => check_example("first_suspect", "--groups 2 --every-sample"))
}

test "a lone stuck process is drawn among ten stuck pairs" with scenarios {
  pairs = List.filled_by(10, n => "{2 * n}-{2 * n + 1} main;pair_{n}\n").join("")
  sample = "sample\n{pairs}20 main;lone\n21-99 main;MPI_Barrier\n"
  with_tool(() => {
    write_file("hang.txt", "processes 100\n{sample}{sample}")
    expect sections("--stacks hang.txt")[1].lines().last_items(2)
      == ["    1  ├─ lone  [20]  ← stuck", "   81  └─ … hidden: 1 group of 79, 1 group of 2"]
  })
}

test "a second recording to read, or file to save, is refused" with scenarios {
  with_tool(() => {
    for name in ["a.txt", "b.txt"] { write_file(name, "processes 2\nsample\n0-1 main;solve\n") }
    check_refused("--stacks a.txt --stacks b.txt", "", "--stacks")
    check_refused("-n 4 --save a --save b", "", "--save")
    expect read_file("a") is none and read_file("b") is none
  })
}

type FileOption = stacks | save
type Spelling = apart | joined | dash
type Mentions = List<(FileOption, Spelling)> where it.size <= 4

fn mention(option: FileOption, spelling: Spelling) -> Text {
  match spelling {
    :apart => "--{option.name} {option.name}_apart"
    :joined => "--{option.name}={option.name}_joined"
    :dash => "--{option.name} -"
  }
}

// Other options can still be repeated, and a value that looks like --stacks or --save isn't one.
test "each file that's named is used, or else the run is refused" (mentions: Mentions)
    with scenarios {
  named = mentions.map(((option, spelling)) => mention(option, spelling)).join(" ")
  arguments = "--seed 2 --seed 3 --fold=--stacks --fold=--save --fold save {named}"
  repeated = FileOption.all.filter(option => mentions.count(each => each.0 == option) > 1)
  with_tool(() => {
    for name in ["stacks_apart", "stacks_joined"] { write_file(name, tidy_recording) }
    small_job = if mentions.any(each => each.0 is :stacks) { "" } else { "-n 9" }
    result = run_command("{arguments} {small_job}", tidy_recording)
    if repeated.is_empty() {
      expect result.exit_code == 0 and result.stderr == ""
    } else {
      expect result.exit_code == 2 and result.stdout == ""
      expect repeated.any(option => result.stderr.contains("--{option.name}"))
    }

    for spelling in Spelling.all[..2] {
      expect (read_file("save_{spelling.name}") is not none)
        == (repeated.is_empty() and mentions.has((:save, spelling)))
    }
  })
}

test "a process is singled out by the last of its 1,000 calls" with scenarios {
  deep = "main" + ";rec".repeat(998)
  sample = "sample\n0-1336,1338-4095 {deep};poll\n1337 {deep};lock\n"
  given = "processes 4096\n{sample.repeat(3)}"
  with_tool(() => check_report("--fold rec", given, report_named("deep_fork")))
}
