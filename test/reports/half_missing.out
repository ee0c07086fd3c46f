Took 4 samples of 4 processes through 0 collectors, in 1.6s of simulated time.
The network lost 76 of 114 messages.

Sample 1: 3 reported, 1 missing  [3]
  3  main > time_step  [0-2]
  2  ├─ exchange_halo  [1-2]
  1  │  ├─ MPI_Waitall > futex_wait  [2]  ← stuck
  1  │  └─ pack_buffer > pthread_mutex_lock  [1]
  1  └─ MPI_Barrier > progress_engine  [0]

Sample 2: 2 reported, 2 missing  [0,2]
  2  main > time_step  [1,3]
  1  ├─ MPI_Barrier > progress_engine > poll_network  [3]
  1  └─ exchange_halo > pack_buffer > pthread_mutex_lock  [1]

Sample 3: 2 reported, 2 missing  [0-1]
  2  main > time_step  [2-3]
  1  ├─ MPI_Barrier > progress_engine > sched_yield  [3]
  1  └─ exchange_halo > MPI_Waitall > futex_wait  [2]  ← stuck

Sample 4: 2 reported, 2 missing  [0-1]
  2  main > time_step  [2-3]
  1  ├─ MPI_Barrier > progress_engine > poll_network > read_queue  [3]
  1  └─ exchange_halo > MPI_Waitall > futex_wait  [2]  ← stuck

Across the samples: 1 moved, 2 never moved, 1 not heard from twice.

Unusual groups that never moved (of up to 1 process):
  1 process  [2]  main > time_step > exchange_halo > MPI_Waitall > futex_wait

Possibly stuck, but missing from at least half of the samples:
  1 process  [1]  main > time_step > exchange_halo > pack_buffer > pthread_mutex_lock

Processes to debug:
  2: stuck in MPI_Waitall > futex_wait
  1: possibly stuck in pack_buffer > pthread_mutex_lock
  0: missing from the last two samples (one of 2)
  3: still moving
