Took 3 samples of 9 processes through 3 collectors, in 1.2s of simulated time.

Sample 3: 8 reported, 1 missing  [7]
  8  (all)  [0-6,8]
  7  ├─ main  [0-6]
  6  │  ├─ MPI_Barrier > poll  [0-3,5-6]
  1  │  └─ write > fsync  [4]  ← stuck
  1  └─ ??  [8]  ← stuck

Sample 4: 7 reported, 2 missing  [7-8]
  7  main  [0-6]
  6  ├─ MPI_Barrier > yield  [0-3,5-6]
  1  └─ write > fsync  [4]  ← stuck

Sample 5: 8 reported, 1 missing  [7]
  8  (all)  [0-6,8]
  7  ├─ main  [0-6]
  6  │  ├─ MPI_Barrier > poll  [0-3,5-6]
  1  │  └─ write > fsync  [4]  ← stuck
  1  └─ ??  [8]  ← stuck

Across the samples: 6 moved, 2 never moved, 1 not heard from twice.

Unusual groups that never moved (of up to 2 processes):
  1 process  [4]  main > write > fsync
  1 process  [8]  ??

Processes to debug:
  4: stuck in write > fsync
  8: stuck in ??
  7: missing from every sample
  0: still moving (one of 6)
