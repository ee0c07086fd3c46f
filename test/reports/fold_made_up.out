Took 5 samples of 16 processes through 0 collectors, in 0s of simulated time.

Sample 5: 16 reported, 0 missing
  16  main > time_step  [0-15]
  14  ├─ MPI_Barrier > progress_engine > poll_network  [0-10,13-15]
   2  └─ exchange_halo  [11-12]
   1     ├─ MPI_Waitall > …  [12]  ← stuck
   1     └─ pack_buffer > …  [11]  ← stuck

Across the samples: 14 moved, 2 never moved.

Unusual groups that never moved (of up to 4 processes):
  1 process  [11]  main > time_step > exchange_halo > pack_buffer > …
  1 process  [12]  main > time_step > exchange_halo > MPI_Waitall > …

Processes to debug:
  11: stuck in exchange_halo > pack_buffer > …
  12: stuck in exchange_halo > MPI_Waitall > …
  0: still moving (one of 14)
