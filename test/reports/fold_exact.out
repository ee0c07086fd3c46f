Took 2 samples of 4 processes through 0 collectors, in 0s of simulated time.

Sample 2: 4 reported, 0 missing
  4  main  [0-3]
  2  ├─ solve > MPI_Allreduce > poll  [0-1]  ← stuck
  1  ├─ Map<int, Cell>::at > …  [2]  ← stuck
  1  └─ Map<int>::at > find  [3]  ← stuck

Across the samples: 0 moved, 4 never moved.

Unusual groups that never moved (of up to 2 processes):
  1 process  [2]  main > Map<int, Cell>::at > …
  1 process  [3]  main > Map<int>::at > find
  2 processes  [0-1]  main > solve > MPI_Allreduce > poll

Processes to debug:
  2: stuck in main > Map<int, Cell>::at > …
  3: stuck in Map<int>::at > find
  0: stuck in MPI_Allreduce > poll (one of 2)
