Took 5 samples of 8 processes through 0 collectors, in 1.2s of simulated time.

Sample 5: 7 reported, 1 missing  [6]
  7  main > MPI_Barrier  [0-5,7]

Across the samples: 1 moved, 7 never moved.

Unusual groups that never moved (of up to 2 processes): none

Never moved, but too common to be unusual:
  7 processes  [0-5,7]  main > MPI_Barrier

Processes to debug:
  6: missing from the last two samples
  0: waiting in main > MPI_Barrier (one of 7)
