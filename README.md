# Where Everyone Is Stuck

When a job hangs on four thousand processors, nobody can read every call stack. This command takes
several samples of the stacks, merges them into one call tree, and picks a few processes to debug.
It works on a job that it makes up, or on a recording of yours. A tree of collectors does the
merging over a simulated network, where messages can be lost and collectors can crash.

## Try it on a made-up job
`stet build` writes the program to tmp/main. Here two of the job's processes never answer:

```
$ tmp/main --silent 2 --groups 3 --ranges 2
Took 5 samples of 4,096 processes through 272 collectors, in 2.118s of simulated time.

Sample 5: 4,094 reported, 2 missing  [1603,2351]
  4094  main > time_step  [0-1602,1604-2350 +1744 more]
  4092  ├─ MPI_Barrier > progress_engine  [0-1602,1604-2350 +1742 more]
  1645  │  ├─ poll_network  [0-47,64-79 +1581 more]
   991  │  │  ├─ (no further call)  [0-15,32-47 +959 more]
   654  │  │  └─ … hidden: 1 group of 654
  2447  │  └─ … hidden: 1 group of 895, 1 group of 800, 1 group of 752
     2  └─ exchange_halo  [2879-2880]
     1     ├─ MPI_Waitall > futex_wait  [2880]  ← stuck
     1     └─ pack_buffer > pthread_mutex_lock  [2879]  ← stuck

Across the samples: 4,092 moved, 2 never moved, 2 not heard from twice.

Unusual groups that never moved (of up to 63 processes):
  1 process  [2879]  main > time_step > exchange_halo > pack_buffer > pthread_mutex_lock
  1 process  [2880]  main > time_step > exchange_halo > MPI_Waitall > futex_wait

Processes to debug:
  2879: stuck in pack_buffer > pthread_mutex_lock
  2880: stuck in MPI_Waitall > futex_wait
  1603: missing from every sample (one of 2)
  0: still moving (one of 4,092)
```

Each line of the tree gives a count of processes, the calls that they share, and their numbers.
`+N more` counts those that a label has no room for.

A process *never moved* if it answered for at least two samples, always with the same stack. A
*group* is the processes whose stacks end in the same place. The groups that never moved go in three
lists, by a *limit* on their size. That's the square root of how many processes moved or never
moved, rounded down, and at least 1.
- A group over the limit is *common*, and is taken to be waiting for the others.
- A smaller one is *doubtful*, or "possibly stuck", if each of its processes is missing from at
  least half of the samples.
- Any other is *unusual*, and is marked as stuck.

```
tmp/main --job deadlock                        # or ring, storage or healthy
tmp/main -n 64 --fanout 4 --crash 1 --crash 5  # a collector and its child both crash
tmp/main --loss 60 --every-sample              # watch processes go missing
tmp/main --help                                # list every option
```

The same options give the same run, and `--seed` gives another.

## Examine your own job
Write its stacks as a recording in UTF-8, and name the file with `--stacks`, or give `-` for
standard input. A process that moves and then hangs counts as moving, so skip the samples from
before the hang with `--from`.

```
$ cat > hang.txt <<'END'
processes 8
sample
0-7 main;setup
sample
0-5,7 main;solve;MPI_Allreduce
6 main;checkpoint;fsync
sample
0-5,7 main;solve;MPI_Allreduce
6 main;checkpoint;fsync
END
$ tmp/main --stacks hang.txt --from 2
Took 2 samples of 8 processes through 0 collectors, in 38ms of simulated time.

Sample 3: 8 reported, 0 missing
  8  main  [0-7]
  7  ├─ solve > MPI_Allreduce  [0-5,7]
  1  └─ checkpoint > fsync  [6]  ← stuck

Across the samples: 0 moved, 8 never moved.

Unusual groups that never moved (of up to 2 processes):
  1 process  [6]  main > checkpoint > fsync

Never moved, but too common to be unusual:
  7 processes  [0-5,7]  main > solve > MPI_Allreduce

Processes to debug:
  6: stuck in checkpoint > fsync
  0: waiting in solve > MPI_Allreduce (one of 7)
```

`processes N` comes first, and each `sample` begins the next sample, counting from 1. A stack's line
has process numbers and ranges, and then 1 to 1,000 calls, outermost first. A sample lists a process
at most once, and one that it leaves out is missing. Blank lines and lines that begin with `#` are
ignored. A bad recording exits with 2, and the message names its first bad line.

Two more options work on either kind of job:
- `--save FILE` replaces FILE with a recording of the samples, without their missing processes.
  `--save -` prints that in place of the report.
- `--fold PREFIX` *folds* each call whose name begins with PREFIX, so the report writes a stack only
  as far as its outermost folded call. With `--fold MPI_`, `main;MPI_Wait;progress;poll` is written
  as `main > MPI_Wait > …`. You can give several prefixes. Only the names change.

## Limits
The findings can be wrong:
- Only stacks are compared. A busy process that's caught in the same place each time looks stuck,
  and one that polls inside a folded call is "still moving".
- A stuck process can be doubtful if enough of its answers are lost or late, as with
  `-n 16 --delay 800ms`.
- Two picks are guesses. The smallest common group may be a hung machine or just bystanders. A
  process that's missing from the last two samples may only have had its messages lost or delayed.
- In a tiny job, the rare process may be the bystander, as in `--job deadlock -n 3`.

Large jobs, slow networks, long files and deep stacks that differ all cost time or memory. Each call
that's written in a file takes about 75 bytes, so 50 million of them need about 4 GB.

| Five samples of | Take about |
|-|-|
| 4,096 made-up processes | a tenth of a second or less |
| 100,000 made-up processes | 2 seconds |
| a million made-up processes | 30 seconds and 650 MB |
| a made-up job with `--delay 1s` | 20 to 30 times as long |
| 100,000 processes that mostly share one line of 1,000 calls | 3 seconds and 50 MB |
| the same, with `--delay 1s` | 50 seconds and 600 MB |
| 100,000 processes with a line each, of the same 22 calls | 3 seconds and 700 MB |
| the same, with stacks that all differ | 6 to 14 seconds and 1.3 GB |
| 30,000 processes with a line each, of 1,000 calls that differ (290 MB) | 13 seconds and 11 GB |

Deep stacks that part ways at hundreds of depths are slower still: two samples of 4,000 such stacks
take about 10 seconds.

## How it works
Each collector asks its children for a sample, and asks again every 50 ms. After eight asks in a row
with no reply, it leaves a process out of that sample, or adopts a collector's children. The
collector at the *top* is the command itself. [NOTES.md](NOTES.md) has the finer rules.

| In src/ | What it holds |
|-|-|
| main, command_line, sampling | the command, its options and the planning of a run |
| job, recording, stack_file | made-up jobs, recorded jobs and a recording's text |
| collector, messages, layout | the rules that each node follows, and the tree of collectors |
| simulation, network, faults | the simulated world |
| calls, chain, ranges, counts | call trees, runs of calls, sets of numbers and counts |
| sample, motion, diagnosis, picks | a sample, who moved, the three lists and whom to debug |
| summary, style, picture, outline, fold | the report, and how it's drawn, shortened and folded |
| end_to_end/ | tests of the whole command, whose recordings and reports are in test/ |

`stet prove` checks the proofs, and `stet test --scripts` runs the tests.

## What's proved
The proofs cover what a run works out, if it finishes. They don't cover reading the options or a
recording's text, or writing what's printed or saved.

**The samples are true,** whatever crashes or is lost or late.
- In each sample, every process is at exactly one stack ending or in the missing list. It's listed
  only under the stack that it really had then.
- Just a recording's samples from `--from` on are taken. Each range gives its stack to just its own
  processes, and is refused as a repeat exactly when the sample already has one of them.
- Merging drops no process, and a branch's ranges hold just those that end in it or below it.
- A saved sample has just the processes that reported, each once and under its own stack. Nothing is
  saved until the options and the recording are accepted, and the samples are taken.

**Each collector keeps its rules,** whatever messages reach it.
- It keeps asking every child. Within a sample, it gives up only on one that leaves too many asks in
  a row unanswered. If that's a collector, it adopts its children into the same sample.
- When it finishes a sample, it sends everyone who asked a report with every process whose answer
  came in time.
- It reports a process as moved exactly when it has had two different stacks of it, or was told that
  it moved. Any other process never moved if it answered for at least two samples, however late.

**The findings follow from the run's word** on who moved and who never did.
- Every process that never moved is in exactly one group of the three lists, under its own stack,
  and none that moved is in any. Each group is in the list that's defined for it above. Common
  groups come largest first, and the others smallest first.
- A group of two or more is common if it's over half of those that moved or never moved.
- At most five processes are picked, and none twice. One that's called stuck, possibly stuck or
  waiting is in an unusual, doubtful or common group, and one that's called missing is missing from
  those samples. One that's still moving has moved, and isn't missing from both of the last two.
- Unless all five picks are used, there's one in every unusual group, the first doubtful group, and
  the smallest and largest common groups. There's also one among any that have *vanished*, by being
  in some sample but neither of the last two.

**Shortening and folding keep what matters.**
- A shortened tree shows each group once or keeps its size. Before folding, each group or fork that
  it shows has its own stack and just its own processes.
- Given the unusual groups, even the shortest tree shows the first, if any of its processes is in
  that sample. That the report hands them over is only tested.
- Folding a stack keeps just its calls up to and including the outermost folded one, if there is
  one, and says whether any were left out.

Two rules are checked on every sample as it's taken: no stack comes from outside the job, and the
top's report is for the sample that was asked for.

## What's only tested
Most of these tests use generated jobs, crashes, losses and delays.
- Every sample ends, and every process has one place in the tree of collectors.
- The collectors together get the answers to the top, and its word on who moved matches the job's
  real stacks. With no loss, no `--silent` and delays under 200 ms, crashes cost no process, and a
  sample has all that the recording lists.
- A recording is read rightly, or its first bad line is named. A saved one reads back the same.
- The printed report matches a plain model of the job. That covers its ranges, counts, stuck marks
  and hidden sizes, which groups it keeps, and the order and choice of the picks.
- The report names no call inside a folded one. Folding changes nothing else that's printed or
  saved.
- Collectors keep to the 50 ms and the eight asks, and the report names those that fell silent.
- The options, the made-up jobs and the simulated network behave as described.
- Large jobs, large recordings and deep stacks finish in time. Memory is only measured by hand.
