Took 2 samples of 8 processes through 0 collectors, in 0s of simulated time.

Sample 2: 8 reported, 0 missing
  8  main  [0-7]
  6  ├─ solve > MPI_Allreduce > …  [0-4,7]
  2  └─ halo  [5-6]
  1     ├─ MPI_Wait > …  [6]  ← stuck
  1     └─ pack > pthread_mutex_lock > …  [5]  ← stuck

Across the samples: 0 moved, 8 never moved.

Unusual groups that never moved (of up to 2 processes):
  1 process  [5]  main > halo > pack > pthread_mutex_lock > …
  1 process  [6]  main > halo > MPI_Wait > …

Never moved, but too common to be unusual:
  6 processes  [0-4,7]  main > solve > MPI_Allreduce > …

Processes to debug:
  5: stuck in pack > pthread_mutex_lock > …
  6: stuck in halo > MPI_Wait > …
  0: waiting in solve > MPI_Allreduce > … (one of 6)
