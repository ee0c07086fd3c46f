Took 6 samples of 64 processes through 0 collectors, in 2.4s of simulated time.
The network lost 2,016 of 2,919 messages.

Sample 6: 41 reported, 23 missing  [0,3,6-7,9-11 +16 more]
  41  main > time_step  [1-2,4-5,8,12-19 +28 more]
  39  ├─ MPI_Barrier > progress_engine  [1-2,4-5,8,12-19 +26 more]
  19  │  ├─ (no further call)  [32,34,36-38,41 +13 more]
  20  │  └─ … hidden: 1 group of 11, 1 group of 9
   2  └─ exchange_halo  [44-45]
   1     ├─ MPI_Waitall > futex_wait  [45]  ← stuck
   1     └─ … hidden: 1 group of 1

Across the samples: 58 moved, 4 never moved, 2 not heard from twice.

Unusual groups that never moved (of up to 7 processes):
  1 process  [45]  main > time_step > exchange_halo > MPI_Waitall > futex_wait

Possibly stuck, but missing from at least half of the samples:
  1 process  [18]  main > time_step > MPI_Barrier > progress_engine > sched_yield
  1 process  [44]  main > time_step > exchange_halo > pack_buffer > pthread_mutex_lock
  … hidden: 1 group of 1

Processes to debug:
  45: stuck in MPI_Waitall > futex_wait
  18: possibly stuck in progress_engine > sched_yield
  24: missing from every sample
  11: missing from the last two samples (one of 11)
  1: still moving (one of 48)
