Took 4 samples of 24 processes through 2 collectors, in 1.6s of simulated time.

Sample 4: 21 reported, 3 missing  [19-21]
  21  main  [0-18,22-23]
  12  ├─ MPI_Barrier  [0-11]
   6  ├─ MPI_Wait  [12-17]
   2  ├─ halo  [22-23]
   1  └─ flock  [18]  ← stuck

Across the samples: 2 moved, 20 never moved, 2 not heard from twice.

Unusual groups that never moved (of up to 4 processes):
  1 process  [18]  main > flock

Possibly stuck, but missing from at least half of the samples:
  1 process  [19]  main > fsync

Never moved, but too common to be unusual:
  12 processes  [0-11]  main > MPI_Barrier
  6 processes  [12-17]  main > MPI_Wait

Processes to debug:
  18: stuck in main > flock
  19: possibly stuck in main > fsync
  20: missing from every sample
  21: missing from the last two samples (one of 2)
  12: waiting in main > MPI_Wait (one of 6)
