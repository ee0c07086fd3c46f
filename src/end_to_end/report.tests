// Whole reports, and their overviews, trees and labels.
import random
import server/scenarios { write_file }
import ../drawn_tree { read_picture }
import ../helpers { expand, number }
import ../job { Job }
import ../main { check_example, check_output, recording_named, report_named, sections, with_tool }

test "a hung ring, from start to finish" with scenarios {
  with_tool(() => check_output("-n 64 --fanout 4 --groups 4", report_named("ring")))
}

test "a hung disk, in a shortened tree" with scenarios {
  arguments = "--job storage -n 256 --samples 3 --groups 3 --delay 0ms"
  with_tool(() => check_output(arguments, report_named("storage")))
}

test "a healthy job with two silent processes" with scenarios {
  arguments = "--job healthy -n 48 --silent 2 --groups 2 --delay 0ms"
  with_tool(() => check_output(arguments, report_named("silent_pair")))
}

test "a recorded hang, from a file or standard input" with scenarios {
  with_tool(() => {
    write_file("hang.txt", recording_named("ocean"))
    check_output("--stacks hang.txt --delay 0ms", report_named("ocean"))
    check_output("--stacks - --delay 0ms", report_named("ocean"), recording_named("ocean"))
  })
}

test "a recorded hang, where a collector and its child both crash" with scenarios {
  with_tool(() => check_example("two_crashes", "--fanout 2 --crash 1 --crash 3"))
}

// The recording has a byte-order mark and leading zeros, and the last --ranges is the one that
// counts.
test "a recorded job with two outermost calls" with scenarios {
  with_tool(() => check_example("two_outermost", "--ranges 9 --ranges 2"))
}

test "skipped samples count for nothing, and the rest keep their numbers" with scenarios {
  with_tool(() => check_example("late_hang", "--from 3 --every-sample --fanout 3"))
}

test "the overview counts lost messages, and names the collectors that crashed" with scenarios {
  with_tool(() => {
    // Every ask of the three processes is lost, and there are eight of them.
    expect sections("-n 3 --samples 1 --loss 100")[0].lines() == [
      "Took 1 sample of 3 processes through 0 collectors, in 400ms of simulated time.",
      "The network lost 24 of 24 messages.",
    ]

    [_, "network", "lost", lost, "of", sent, _] =
      sections("-n 64 --loss 10")[0].lines()[1].words().list() else panic("expected two counts")
    expect 7 * number(sent) < 100 * number(lost) < 13 * number(sent)

    // With no delay, a crash comes at the very start of its sample.
    crashing = each("--crashes 6", "--crash 6 --crashes 5")
    expect sections("-n 8 --fanout 2 --delay 0ms {crashing}")[0].lines()[1]
      == "Adopted the children of 6 collectors that stopped answering  [1-6]"
  })
}

test "even one lost message is reported" with scenarios {
  with_tool(() => check_output("-n 4 --loss 3 --seed 2", report_named("one_lost")))
}

// Returns the processes that a sample's section accounts for, with any repeats.
fn listed_in(section: Str) -> List<Int> {
  (heading, picture) = section.cut('\n')
  missing = if heading.cut('[').1 is some(label) { expand(label.trim_suffix("]")) } else { [] }
  reading = read_picture(picture else "")
  (missing + reading.shown.values().flat_map(group => group)).sorted()
}

test "each printed sample has every process once" with scenarios {
  kind = each(job.Kind.all)
  (count, trouble) = each((1, ""), (2, ""), (50, ""), (50, "--loss 60 --crashes 5 --silent 3"))
  with_tool(() => {
    printed = sections(
      "--job {kind.name} -n {count} --fanout 3 --groups 50 --ranges 50 --every-sample {trouble}"
    )
    samples = printed.filter(section => section.starts_with("Sample "))
    expect samples.size == 5
    for sample in samples {
      expect listed_in(sample) == List.filled_by(count, p => Int(p))
    }
  })
}

// The job is large enough that a comma in a process's number would show.
test "each printed range has the processes that the job put at that stack" with scenarios {
  kind = each(job.Kind.all)
  var rng = random.new(7)
  subject = Job.new(kind, 1100, edit rng)
  with_tool(() => {
    printed = sections(
      "--job {kind.name} -n 1100 --seed 7 --samples 2 --crashes 4 --groups 99 --ranges 999 --every-sample"
    )

    for sample in 1..=2 {
      var expected = Map<Text, List<Int>>()
      for process in 0..1100 {
        expected.get_or_insert(subject.stack_at(process, sample).join(" "), []).push(process)
      }

      (heading, picture) = printed[sample].cut('\n')
      expect heading == "Sample {sample}: 1,100 reported, 0 missing"
      expect read_picture(picture else "").shown == expected
    }
  })
}

fn with_two_ranges(line: Str) -> Text {
  (before, some(rest)) = line.cut('[') else return line
  (label, some(after)) = rest.cut(']') else panic("expected the label's end")
  spans = label.split(',').list()
  if spans.size <= 2 { return line }
  "{before}[{spans[..2].join(",")} +{spans[2..].sum(span => expand(span).size)} more]{after}"
}

test "every label is cut to --ranges, and counts the processes that it leaves out" with scenarios {
  with_tool(() => {
    options = "--job deadlock -n 200 --fanout 4 --crashes 20 --silent 9 --groups 99"
    whole = sections("{options} --ranges 999")
      .flat_map(section => section.lines().map(line => Text(line)))
    short =
      sections("{options} --ranges 2").flat_map(section => section.lines().map(line => Text(line)))
    expect short == whole.map(line => with_two_ranges(line))
    expect ["Adopted", "Sample", "processes  ["].all(
      kind => short.any(line => line.contains(kind) and line.contains(" more]"))
    )
  })
}

test "a shortened list of groups gives the sizes of the rest" with scenarios {
  with_tool(() => {
    expect sections("--job storage -n 256 --samples 2 --groups 1")[3].lines()[2..]
      == ["  … hidden: 1 group of 15"]
  })
}

test "each shortened tree keeps the first suspects that its sample has" with scenarios {
  with_tool(() => check_example("first_suspect", "--groups 2 --every-sample"))
}

test "a lone stuck process is drawn among ten stuck pairs" with scenarios {
  pairs = List.filled_by(10, n => "{2 * n}-{2 * n + 1} main;pair_{n}\n").join("")
  sample = "sample\n{pairs}20 main;lone\n21-99 main;MPI_Barrier\n"
  with_tool(() => {
    write_file("hang.txt", "processes 100\n{sample}{sample}")
    expect sections("--stacks hang.txt")[1].lines().last_items(2)
      == ["    1  ├─ lone  [20]  ← stuck", "   81  └─ … hidden: 1 group of 79, 1 group of 2"]
  })
}
