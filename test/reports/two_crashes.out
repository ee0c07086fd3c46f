Took 3 samples of 8 processes through 6 collectors, in 1.2s of simulated time.
Adopted the children of 2 collectors that stopped answering  [1,3]

Sample 3: 8 reported, 0 missing
  8  main  [0-7]
  7  ├─ solve > MPI_Allreduce  [0,2-7]
  1  └─ checkpoint > fsync  [1]  ← stuck

Across the samples: 0 moved, 8 never moved.

Unusual groups that never moved (of up to 2 processes):
  1 process  [1]  main > checkpoint > fsync

Never moved, but too common to be unusual:
  7 processes  [0,2-7]  main > solve > MPI_Allreduce

Processes to debug:
  1: stuck in checkpoint > fsync
  0: waiting in solve > MPI_Allreduce (one of 7)
