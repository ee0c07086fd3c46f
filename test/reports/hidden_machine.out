Took 2 samples of 40 processes through 3 collectors, in 0s of simulated time.

Sample 2: 40 reported, 0 missing
  40  main  [0-39]
   1  ├─ log > write  [38]  ← stuck
  39  └─ … hidden: 1 group of 20, 2 groups of 9, 1 group of 1

Across the samples: 1 moved, 39 never moved.

Unusual groups that never moved (of up to 6 processes):
  1 process  [38]  main > log > write

Never moved, but too common to be unusual:
  20 processes  [0-19]  main > solve > MPI_Allreduce > …
  … hidden: 2 groups of 9

Processes to debug:
  38: stuck in log > write
  20: waiting in dump > MPI_File_sync > … (one of 9)
  0: waiting in solve > MPI_Allreduce > … (one of 20)
  39: still moving
