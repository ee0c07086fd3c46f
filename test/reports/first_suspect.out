Took 3 samples of 16 processes through 0 collectors, in 400ms of simulated time.

Sample 1: 16 reported, 0 missing
  16  main  [0-15]
   1  ├─ read  [6]  ← stuck
   1  ├─ write  [5]  ← stuck
  14  └─ … hidden: 1 group of 9, 1 group of 3, 1 group of 2

Sample 2: 15 reported, 1 missing  [5]
  15  main  [0-4,6-15]
   2  ├─ send  [3-4]  ← stuck
   1  ├─ read  [6]  ← stuck
  12  └─ … hidden: 1 group of 9, 1 group of 3

Sample 3: 16 reported, 0 missing
  16  main  [0-15]
   1  ├─ read  [6]  ← stuck
   1  ├─ write  [5]  ← stuck
  14  └─ … hidden: 1 group of 9, 1 group of 3, 1 group of 2

Across the samples: 0 moved, 16 never moved.

Unusual groups that never moved (of up to 4 processes):
  1 process  [5]  main > write
  1 process  [6]  main > read
  … hidden: 1 group of 3, 1 group of 2

Never moved, but too common to be unusual:
  9 processes  [7-15]  main > MPI_Barrier

Processes to debug:
  5: stuck in main > write
  6: stuck in main > read
  3: stuck in main > send (one of 2)
  0: stuck in main > flock (one of 3)
  7: waiting in main > MPI_Barrier (one of 9)
