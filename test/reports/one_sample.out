Took 1 sample of 16 processes through 0 collectors, in 20ms of simulated time.

Sample 1: 16 reported, 0 missing
  16  main > time_step  [0-15]
  14  ├─ MPI_Barrier > progress_engine > sched_yield  [0-10,13-15]
   2  └─ exchange_halo  [11-12]
   1     ├─ MPI_Waitall > futex_wait  [12]
   1     └─ pack_buffer > pthread_mutex_lock  [11]

Across the samples: 0 moved, 0 never moved, 16 not heard from twice.

Unusual groups that never moved (of up to 1 process): none
