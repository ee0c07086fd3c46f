Took 5 samples of 4,096 processes through 272 collectors, in 0s of simulated time.

Sample 5: 4,096 reported, 0 missing
  4096  main  [0-4095]
  3968  ├─ MPI_Barrier  [0-3967]
   128  └─ fsync  [3968-4095]

Across the samples: 0 moved, 4,096 never moved.

Unusual groups that never moved (of up to 64 processes): none

Never moved, but too common to be unusual:
  3,968 processes  [0-3967]  main > MPI_Barrier
  128 processes  [3968-4095]  main > fsync

Processes to debug:
  3968: waiting in main > fsync (one of 128)
  0: waiting in main > MPI_Barrier (one of 3,968)
