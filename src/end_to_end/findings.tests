// Who the report says moved, and which groups it calls unusual, doubtful or common.
import server/scenarios
import ../main { check_output, check_report, report_named, sections, with_tool }

test "nobody is called stuck in a healthy job, or after one sample" with scenarios {
  with_tool(() => {
    expect sections("--job healthy -n 64")[2..4] == [
      "Across the samples: 64 moved, 0 never moved.",
      "Unusual groups that never moved (of up to 8 processes): none",
    ]
    expect sections("-n 64 --samples 1")[2..] == [
      "Across the samples: 0 moved, 0 never moved, 64 not heard from twice.",
      "Unusual groups that never moved (of up to 1 process): none",
    ]
  })
}

test "the limit is 1 when nobody was heard from twice" with scenarios {
  with_tool(() => check_output("-n 16 --samples 1", report_named("one_sample")))
}

test "a crowd isn't unusual just because few of it were heard from" with scenarios {
  with_tool(() => check_output("--job deadlock --loss 94", report_named("few_heard")))
}

test "a process is singled out by the last of its 1,000 calls" with scenarios {
  deep = "main" + ";rec".repeat(998)
  sample = "sample\n0-1336,1338-4095 {deep};poll\n1337 {deep};lock\n"
  given = "processes 4096\n{sample.repeat(3)}"
  with_tool(() => check_report("--fold rec", given, report_named("deep_fork")))
}

test "crashes and lost messages don't change the findings" with scenarios {
  with_tool(() => {
    calm = sections("-n 64 --fanout 4")
    rough = sections("-n 64 --fanout 4 --loss 10 --crash 1 --crash 5 --crash 5")
    expect rough[1..] == calm[1..]
    expect rough[0].lines()[1].starts_with("The network lost ")
    expect rough[0].lines()[2]
      == "Adopted the children of 2 collectors that stopped answering  [1,5]"
  })
}

test "a job that never answers is all missing" with scenarios {
  trouble = each("--silent 20", "--loss 100", "--delay 9999999h --crashes 1")
  with_tool(() => {
    expect sections("-n 20 {trouble}")[1..] == [
      "Sample 5: 0 reported, 20 missing  [0-19]",
      "Across the samples: 0 moved, 0 never moved, 20 not heard from twice.",
      "Unusual groups that never moved (of up to 1 process): none",
      "Processes to debug:\n  0: missing from every sample (one of 20)",
    ]
  })
}

// One moving process is heard only in samples 1 and 6, at the same place. Word of its move gets
// to the top in a report that's too late for its sample.
test "a process isn't called stuck once a late report has said that it moved" with scenarios {
  with_tool(() => {
    printed = sections("-n 16 --fanout 2 --samples 6 --delay 400ms --seed 92")
    expect printed[2] == "Across the samples: 14 moved, 2 never moved."
    unusual = printed[3]
    expect unusual.lines().size == 3
    expect unusual.lines()[1..].all(line => line.contains("exchange_halo"))
  })
}

// Process 1 is at the same place in samples 1 and 6. Its stacks for the four between are all
// different, and all get to the top, but too late for their samples.
test "a process isn't called stuck once a late stack has shown that it moved" with scenarios {
  with_tool(() => {
    expect sections("-n 16 --samples 6 --delay 800ms")[2..5].flat_map(section => section.lines())
      == [
        "Across the samples: 14 moved, 2 never moved.",
        "Unusual groups that never moved (of up to 4 processes): none",
        "Possibly stuck, but missing from at least half of the samples:",
        "  1 process  [11]  main > time_step > exchange_halo > pack_buffer > pthread_mutex_lock",
        "  1 process  [12]  main > time_step > exchange_halo > MPI_Waitall > futex_wait",
      ]
  })
}

// The top gets process 11's stack for all five samples, but no more than one of them in time.
test "a stuck process isn't overlooked because its answers are late" with scenarios {
  with_tool(() => {
    expect sections("-n 16 --delay 800ms")[2..5].flat_map(section => section.lines()) == [
      "Across the samples: 14 moved, 2 never moved.",
      "Unusual groups that never moved (of up to 4 processes): none",
      "Possibly stuck, but missing from at least half of the samples:",
      "  1 process  [11]  main > time_step > exchange_halo > pack_buffer > pthread_mutex_lock",
      "  1 process  [12]  main > time_step > exchange_halo > MPI_Waitall > futex_wait",
    ]
  })
}

test "busy processes that were seldom heard from are only possibly stuck" with scenarios {
  with_tool(() => check_output("--samples 6 --loss 60", report_named("lossy_ring")))
}

test "missing two of four samples is doubtful, and missing one isn't" with scenarios {
  arguments = "-n 4 --samples 4 --loss 65 --seed 5 --every-sample"
  with_tool(() => check_output(arguments, report_named("half_missing")))
}

test "one process that's in most samples keeps its whole group unusual" with scenarios {
  arguments = "--job deadlock -n 9 --loss 65 --seed 3"
  with_tool(() => check_output(arguments, report_named("whole_group")))
}

test "doubtful groups have their own allowance, and a tree doesn't keep them first" with scenarios {
  arguments = "-n 64 --fanout 64 --samples 6 --loss 70 --seed 3 --groups 2"
  with_tool(() => check_output(arguments, report_named("doubtful_shortened")))
}

test "late stacks don't lift the doubt" with scenarios {
  with_tool(() => check_output("-n 2 --delay 1s", report_named("late_stacks")))
}
