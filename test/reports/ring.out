Took 5 samples of 64 processes through 20 collectors, in 222ms of simulated time.

Sample 5: 64 reported, 0 missing
  64  main > time_step  [0-63]
  62  ├─ MPI_Barrier > progress_engine  [0-43,46-63]
  46  │  ├─ poll_network  [0-43,46-47]
  30  │  │  ├─ (no further call)  [0-15,32-43,46-47]
  16  │  │  └─ … hidden: 1 group of 16
  16  │  └─ (no further call)  [48-63]
   2  └─ exchange_halo  [44-45]
   1     ├─ MPI_Waitall > futex_wait  [45]  ← stuck
   1     └─ pack_buffer > pthread_mutex_lock  [44]  ← stuck

Across the samples: 62 moved, 2 never moved.

Unusual groups that never moved (of up to 8 processes):
  1 process  [44]  main > time_step > exchange_halo > pack_buffer > pthread_mutex_lock
  1 process  [45]  main > time_step > exchange_halo > MPI_Waitall > futex_wait

Processes to debug:
  44: stuck in pack_buffer > pthread_mutex_lock
  45: stuck in MPI_Waitall > futex_wait
  0: still moving (one of 62)
