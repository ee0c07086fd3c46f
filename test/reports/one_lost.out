Took 5 samples of 4 processes through 0 collectors, in 114ms of simulated time.
The network lost 1 of 41 messages.

Sample 5: 4 reported, 0 missing
  4  main > time_step  [0-3]
  2  ├─ MPI_Barrier > progress_engine  [2-3]
  2  └─ exchange_halo  [0-1]
  1     ├─ MPI_Waitall > futex_wait  [1]  ← stuck
  1     └─ pack_buffer > pthread_mutex_lock  [0]  ← stuck

Across the samples: 2 moved, 2 never moved.

Unusual groups that never moved (of up to 2 processes):
  1 process  [0]  main > time_step > exchange_halo > pack_buffer > pthread_mutex_lock
  1 process  [1]  main > time_step > exchange_halo > MPI_Waitall > futex_wait

Processes to debug:
  0: stuck in pack_buffer > pthread_mutex_lock
  1: stuck in MPI_Waitall > futex_wait
  2: still moving (one of 2)
