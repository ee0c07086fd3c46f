Took 4 samples of 9 processes through 0 collectors, in 1.6s of simulated time.

Sample 5: 5 reported, 4 missing  [5-8]
  5  main > MPI_Barrier  [0-4]

Across the samples: 2 moved, 5 never moved, 2 not heard from twice.

Unusual groups that never moved (of up to 2 processes): none

Never moved, but too common to be unusual:
  5 processes  [0-4]  main > MPI_Barrier

Processes to debug:
  8: missing from every sample
  5: missing from the last two samples (one of 2)
  0: waiting in main > MPI_Barrier (one of 5)
  7: still moving
