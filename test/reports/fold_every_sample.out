Took 4 samples of 9 processes through 0 collectors, in 1.6s of simulated time.

Sample 2: 8 reported, 1 missing  [8]
  8  main  [0-7]
  6  ├─ solve > MPI_Allreduce > …  [0-5]
  1  ├─ dump > MPI_File_write > …  [6]
  1  └─ halo > MPI_Send > …  [7]

Sample 3: 8 reported, 1 missing  [8]
  8  main  [0-7]
  6  ├─ solve > MPI_Allreduce > …  [0-5]
  1  ├─ dump > MPI_File_write > …  [6]
  1  └─ halo > MPI_Recv > …  [7]

Sample 4: 7 reported, 2 missing  [6,8]
  7  main  [0-5,7]
  6  ├─ solve > MPI_Allreduce > …  [0-5]
  1  └─ halo  [7]

Sample 5: 7 reported, 2 missing  [6,8]
  7  main  [0-5,7]
  6  ├─ solve > MPI_Allreduce > …  [0-5]
  1  └─ halo > MPI_Send > …  [7]

Across the samples: 1 moved, 7 never moved, 1 not heard from twice.

Unusual groups that never moved (of up to 2 processes): none

Possibly stuck, but missing from at least half of the samples:
  1 process  [6]  main > dump > MPI_File_write > …

Never moved, but too common to be unusual:
  6 processes  [0-5]  main > solve > MPI_Allreduce > …

Processes to debug:
  6: possibly stuck in dump > MPI_File_write > …
  8: missing from every sample
  0: waiting in solve > MPI_Allreduce > … (one of 6)
  7: still moving
