# Where Everyone Is Stuck

A job hangs on four thousand processors. This command makes up such a job, or reads a recording of
yours, and has a tree of collectors merge its call stacks on the way up, over a simulated network.
The collectors compare successive samples, and adopt the children of any that crash. It prints the
merged call tree, the unusual groups that never moved, and a few processes to debug.

## Running it
`stet build` writes the program to tmp/main.

```
$ tmp/main --crashes 3 --loss 5 --silent 2 --groups 5
Took 5 samples of 4,096 processes through 272 collectors, in 2.356s of simulated time.
The network lost 2,608 of 51,810 messages.
Adopted the children of 3 collectors that stopped answering  [108,157,191]

Sample 5: 4,094 reported, 2 missing  [3820,3920]
  4094  main > time_step  [0-3819,3821-3919,3921-4095]
  4092  ├─ MPI_Barrier > progress_engine  [0-2878,2881-3819,3821-3919,3921-4095]
  1647  │  ├─ poll_network  [0-47,64-79,128-159,208-239 +1519 more]
   992  │  │  ├─ (no further call)  [0-15,32-47,144-159,224-239 +928 more]
   655  │  │  └─ … hidden: 1 group of 655
   894  │  ├─ sched_yield  [96-111,176-191,288-303,576-591 +830 more]
   799  │  ├─ poll_shared_memory  [112-127,160-175,192-207,272-287 +735 more]
   752  │  └─ … hidden: 1 group of 752
     2  └─ exchange_halo  [2879-2880]
     1     ├─ MPI_Waitall > futex_wait  [2880]  ← stuck
     1     └─ pack_buffer > pthread_mutex_lock  [2879]  ← stuck

Across the samples: 4,092 moved, 2 never moved, 2 not heard from twice.

Unusual groups that never moved (of up to 63 processes):
  1 process  [2879]  main > time_step > exchange_halo > pack_buffer > pthread_mutex_lock
  1 process  [2880]  main > time_step > exchange_halo > MPI_Waitall > futex_wait

Processes to debug:
  2879: stuck in pack_buffer > pthread_mutex_lock
  2880: stuck in MPI_Waitall > futex_wait
  3820: missing from every sample (one of 2)
  0: still moving (one of 4,092)
```

Each line of the tree has a count of processes, the calls that they share, and their numbers. A
*group* is the processes whose stacks end in the same place. `+928 more` counts the processes that
a label has no room for, and `(no further call)` is those whose stacks end at the line it hangs from.
A tree with more than `--groups` groups keeps the stuck ones, in the order of the unusual list, and
then the largest.

```
tmp/main --job deadlock                         # or ring, storage or healthy
tmp/main --job healthy --groups 99 --ranges 999 # leave nothing out
tmp/main -n 64 --fanout 4 --crash 1 --crash 5   # a collector and its child both crash
tmp/main --loss 60 --every-sample               # watch processes go missing
tmp/main --samples 6 --loss 60                  # some are only possibly stuck
tmp/main --help
```

The same options give the same run, and `--seed` gives another. 4,096 processes take under a tenth
of a second, 100,000 about 2 seconds, and a million about 30 seconds and 650 MB. A slow
network costs more, since every repeated answer is compared: `--delay 1s` takes 20 to 30 times as
long.

## Examining your own job
`--stacks FILE` reads a recording in UTF-8, and `--stacks -` reads standard input. A process that
moves and then hangs is "still moving", so skip the samples from before the hang with `--from`.

```
$ cat hang.txt
# a checkpoint that never finishes
processes 8
sample
0-7 main;setup
sample
0-5,7 main;solve;MPI_Allreduce
6 main;checkpoint;fsync
sample
0-5,7 main;solve;MPI_Allreduce
6 main;checkpoint;fsync
$ tmp/main --stacks hang.txt --from 2
Took 2 samples of 8 processes through 0 collectors, in 38ms of simulated time.

Sample 3: 8 reported, 0 missing
  8  main  [0-7]
  7  ├─ solve > MPI_Allreduce  [0-5,7]
  1  └─ checkpoint > fsync  [6]  ← stuck

Across the samples: 0 moved, 8 never moved.

Unusual groups that never moved (of up to 2 processes):
  1 process  [6]  main > checkpoint > fsync

Never moved, but too common to be unusual:
  7 processes  [0-5,7]  main > solve > MPI_Allreduce

Processes to debug:
  6: stuck in checkpoint > fsync
  0: waiting in solve > MPI_Allreduce (one of 7)
```

- `processes N` comes first, and each `sample` begins the next sample, counting from 1.
- A stack's line has numbers and ranges joined by commas, then spaces or tabs, then 1 to 1,000 calls
  joined by `;`, outermost first. A name can't be empty, or have an ASCII control character.
- A sample lists a process at most once. One that it leaves out doesn't answer for that sample.
- Blank lines, lines that begin with `#`, and spaces and tabs around a line or a name are ignored.

A bad recording exits with 2, and says what's wrong with its first bad line. The recording takes the
place of `--job`, `-n` and `--samples`, and the other options work as usual.

`--save FILE` keeps any run's samples as a recording, as they reached the top, so without the
processes that were missing. It replaces the file, and `--save -` prints the recording in place of
the report. Reading it back gives the same samples. The findings can differ if the first run had
faults, since it may have learned from stacks that were in no sample. Giving `--stacks` or `--save`
more than once exits with 2.

Deep stacks cost little when most processes share a line. The limits are very long files, deep stacks
that mostly differ, and slow networks. Each call that's written in the file takes about 75 bytes of
memory, so a file of over 50 million calls needs more than 4 GB. For five samples:

| The recording | Takes about |
|-|-|
| 100,000 processes on one line of 1,000 calls, or with a few elsewhere | 3 seconds and 50 MB |
| The same, with `--delay 1s` | 50 seconds and 600 MB |
| A line for each of 100,000 processes, with the same 22 calls | 3 seconds and 700 MB |
| The same, with stacks that all differ | 6 to 14 seconds and 1.3 GB |
| A line for each of 30,000 processes, with 1,000 calls that differ (290 MB) | 13 seconds and 11 GB |

Thousands of deep stacks that part ways at hundreds of depths are slower still: two samples of 4,000
such stacks take about 10 seconds.

## Leaving out the inside of library calls
`--fold PREFIX` *folds* each call whose name begins with PREFIX, in a made-up or a recorded job. The
report writes a stack only as far as its outermost folded call, and ` > …` stands for any more. With
`--fold MPI_ --fold pthread_`:

| The stack | Is written as |
|-|-|
| `main;halo;MPI_Wait;progress;poll` | `main > halo > MPI_Wait > …` |
| `main;halo;MPI_Wait` | `main > halo > MPI_Wait` |
| `main;dump;MPI_File_sync;pthread_join;futex_wait` | `main > dump > MPI_File_sync > …` |

Give as many prefixes as you like, in any order. Case matters, no character is a wildcard, and an
empty prefix exits with 2. A process to debug gets the last two calls that are still named, as in
`6: stuck in halo > MPI_Wait > …`.

Only the names change. `--save` still writes whole stacks, and whole stacks are still compared, so a
process that polls inside a folded call is "still moving". Groups that differ only inside one keep
their own lines, sizes and stuck marks, and in a tree they're named just `…`:

```
  8  main > halo > MPI_Wait > …  [0-7]
  7  ├─ …  [0-5,7]
  1  └─ …  [6]  ← stuck
```

## How it works
A collector that's asked for a sample asks its children, and asks again every 50 ms. A child
collector replies that it's working until it has its report. After eight asks in a row with no
reply, a process is left out of that sample, and a collector's children are adopted by the asker.

A group that never moved is *unusual* if its size is within the *limit*: the square root, rounded
down, of those that moved plus those that never moved, and at least 1. A larger one is *common*,
and is taken to be waiting for the others.

A group within the limit is *doubtful*, and not unusual, when each of its processes is in the
missing list of at least half of the samples: 2 of 4, or 3 of 5. A stack that came too late for its
sample doesn't help. Doubtful groups have their own list, headed "Possibly stuck", and a tree
doesn't mark them.

Up to five processes are picked to debug, and none twice. They come in this order: one from each
unusual group, one from the first doubtful group, one that's missing from every sample, one that
*vanished* (it's in some sample, but neither of the last two), one from the smallest common group,
one from the largest, and one that's still moving.

| In src/ | |
|-|-|
| collector, messages, layout | the rules that each node follows, and the shape of the tree |
| ranges, chain, calls, sample, motion | sets of numbers, runs of calls, merged stacks, and comparing samples |
| network, simulation, job, faults | the simulated world |
| diagnosis, outline, fold, picture, summary, main | the findings, and the command that prints them |

## Where it can be wrong
- Only stacks are compared, so a busy process that's caught in the same place each time looks stuck.
- A process that's really stuck can be doubtful, if enough of its answers are lost or late, as with
  `-n 16 --delay 800ms`.
- The pick from the smallest common group is a guess. A hung machine can be too large to be unusual,
  but that group may just as well be bystanders too.
- So is the pick that's missing from the last two samples, since lost or late messages can make a
  healthy process vanish.
- In a tiny job, the rare process may be the bystander. `--job deadlock -n 3` calls it stuck, and
  the deadlocked pair waiting.

## What's proved, and what's tested
The proofs cover what a run works out, if it finishes. They don't cover reading the options or a
recording's text, or writing the text that's printed or saved.

**Proved of the samples,** whatever crashes or is lost or late:
- In each sample, every process is at exactly one stack ending or in the missing list.
- A sample lists a process only under the stack that it really had in that sample. That it's listed
  at all, and not missing, is only tested.
- Just a recording's samples from `--from` on are taken, each with its own stacks.
- Each range that's read from a recording gives its stack to just its own processes. It's refused as
  a repeat exactly when the sample already has one of them.
- Merging the collectors' reports drops no process. A branch's ranges hold just the processes that
  end in it or below it.
- A saved sample has each process that reported, once and under its own stack, and no others.
- No file is written until the options and the recording are accepted, and the samples are taken.

**Proved of each collector by itself,** whatever messages reach it and in whatever order:
- It asks every child, and keeps asking. Within a sample, it gives up only on one that leaves too
  many asks in a row unanswered. If that's a collector, it adopts its children into the same sample.
- When it finishes a sample, it sends its report to everyone who asked. The report has every process
  in the answers that came in time.
- It reports a process as moved exactly when it has had two different stacks of it, or was told that
  it moved, however late the word came.
- It counts a process as never moved exactly when it has its stacks for at least two samples, in
  time or not, they're all the same, and it wasn't told that it moved.

**Proved of the findings.** These rules take the run's word for who moved and who never did. That
its word matches the job's real stacks is only tested.
- Every process that never moved is in exactly one group of the unusual, doubtful and common lists,
  under its own stack. None that moved is in any.
- A group is unusual exactly when it's within the limit and one of its processes is at a stack
  ending in more than half of the samples. The others within the limit are doubtful, and the rest
  are common. Common groups come largest first, and the other two lists smallest first.
- A group of two or more is common if it's over half of the processes that moved or never moved.
- At most five processes are picked to debug, and none twice. One that's called stuck is in an
  unusual group, possibly stuck in a doubtful one, and waiting in a common one. One that's called
  missing from every sample is in none, and one that's missing from the last two has vanished. One
  that's called still moving has moved, and isn't missing from both of the last two.
- Unless all five picks are used, there's one in every unusual group, the first doubtful group, and
  the smallest and largest common groups, and one among the vanished if there are any.

**Proved of shortening and folding:**
- A shortened tree shows each group or keeps its size. Before folding, each group or fork that it
  shows has its own stack and just its own processes. No process is in two of its groups.
- Given the unusual groups, even the shortest tree shows the first, if any of its processes is in
  that sample. That the report hands them over is only tested.
- Folding one stack keeps just its calls up to and including the outermost folded one, or all of
  them if none is folded, and says whether any were left out.

**Checked as it runs,** on every sample: no stack comes from outside the job, and the top
collector's report is for the sample that was asked for.

**Only tested,** mostly on generated jobs, crashes, losses and delays:
- Every sample ends, and every process has one place in the tree of collectors.
- The collectors together get the answers to the top, along with who moved, and the findings are the
  top collector's.
- With no loss, no `--silent` and delays under 200 ms, crashes cost no process, and a sample has all
  that the recording lists.
- A recording's text is read rightly, or its first bad line is named. A saved one reads back as the
  same samples.
- The printed text is right, including its ranges, its counts, its stuck marks, its hidden sizes and
  the shortening of its lists. Tests read it back, and compare it with a plain model of the job.
- The report names no call inside a folded one. Folding changes nothing else in the report, and
  nothing that's saved.
- The order of the picks, which process stands for its kind, and that the always missing and the
  moving get a pick.
- Which other groups a shortened tree keeps, and which fork a hidden size hangs from.
- The 50 ms and the eight asks in "How it works", and which collectors the report says stopped
  answering.
- Speed: adopting in a large job, and recordings of 100,000 different two-call stacks, 1,000
  different stacks of 1,000 calls, or 100,000 processes that mostly share one stack of 1,000 calls.
  Memory is only measured by hand.
- The simulated network's losses and delays, the made-up jobs and the options.
