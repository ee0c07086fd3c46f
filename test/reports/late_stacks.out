Took 5 samples of 2 processes through 0 collectors, in 2s of simulated time.

Sample 5: 1 reported, 1 missing  [0]
  1  main > time_step > exchange_halo > pack_buffer > pthread_mutex_lock  [1]

Across the samples: 0 moved, 2 never moved.

Unusual groups that never moved (of up to 1 process): none

Possibly stuck, but missing from at least half of the samples:
  1 process  [0]  main > time_step > exchange_halo > MPI_Waitall > futex_wait
  1 process  [1]  main > time_step > exchange_halo > pack_buffer > pthread_mutex_lock

Processes to debug:
  0: possibly stuck in MPI_Waitall > futex_wait
