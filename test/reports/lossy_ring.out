Took 6 samples of 4,096 processes through 272 collectors, in 10.35s of simulated time.
The network lost 129,133 of 215,463 messages.
Adopted the children of 259 collectors that stopped answering  [1-35,37,39-40,42-52 +210 more]

Sample 6: 3,096 reported, 1,000 missing  [1,3-5,8,11 +994 more]
  3096  main > time_step  [0,2,6-7,9-10 +3090 more]
  3094  ├─ MPI_Barrier > progress_engine  [0,2,6-7,9-10 +3088 more]
  1257  │  ├─ poll_network  [49-53,55-62,80-84,86-93 +1231 more]
   692  │  │  ├─ read_queue  [97-100,102,104,106-111 +680 more]
   565  │  │  └─ (no further call)  [49-53,55-62,80-84,86-93 +539 more]
   761  │  ├─ sched_yield  [0,2,6-7,9-10 +755 more]
   591  │  ├─ (no further call)  [112-113,117,120-121,123 +585 more]
   485  │  └─ poll_shared_memory  [16-17,23-25,27-28,30-31 +476 more]
     2  └─ exchange_halo  [2879-2880]
     1     ├─ MPI_Waitall > futex_wait  [2880]  ← stuck
     1     └─ pack_buffer > pthread_mutex_lock  [2879]  ← stuck

Across the samples: 4,073 moved, 11 never moved, 12 not heard from twice.

Unusual groups that never moved (of up to 63 processes):
  1 process  [2879]  main > time_step > exchange_halo > pack_buffer > pthread_mutex_lock
  1 process  [2880]  main > time_step > exchange_halo > MPI_Waitall > futex_wait

Possibly stuck, but missing from at least half of the samples:
  1 process  [3019]  main > time_step > MPI_Barrier > progress_engine > sched_yield
  1 process  [3280]  main > time_step > MPI_Barrier > progress_engine > poll_network > read_queue
  2 processes  [140,448]  main > time_step > MPI_Barrier > progress_engine > poll_shared_memory
  2 processes  [2324,2976]  main > time_step > MPI_Barrier > progress_engine > poll_network
  3 processes  [2631,3225,3440]  main > time_step > MPI_Barrier > progress_engine

Processes to debug:
  2879: stuck in pack_buffer > pthread_mutex_lock
  2880: stuck in MPI_Waitall > futex_wait
  3019: possibly stuck in progress_engine > sched_yield
  1: missing from the last two samples (one of 250)
  0: still moving (one of 3,832)
