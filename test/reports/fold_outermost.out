Took 2 samples of 9 processes through 0 collectors, in 0s of simulated time.

Sample 2: 9 reported, 0 missing
  9  main  [0-8]
  6  ├─ halo > MPI_Wait  [0-5]
  1  ├─ dump > MPI_File_sync > …  [6]  ← stuck
  1  ├─ log > mpi_log > write  [7]  ← stuck
  1  └─ trace > PMPI_Send > poll  [8]  ← stuck

Across the samples: 0 moved, 9 never moved.

Unusual groups that never moved (of up to 3 processes):
  1 process  [6]  main > dump > MPI_File_sync > …
  1 process  [7]  main > log > mpi_log > write
  1 process  [8]  main > trace > PMPI_Send > poll

Never moved, but too common to be unusual:
  6 processes  [0-5]  main > halo > MPI_Wait

Processes to debug:
  6: stuck in dump > MPI_File_sync > …
  7: stuck in mpi_log > write
  8: stuck in PMPI_Send > poll
  0: waiting in halo > MPI_Wait (one of 6)
