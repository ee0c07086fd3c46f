Took 5 samples of 9 processes through 0 collectors, in 2s of simulated time.

Sample 1: 5 reported, 4 missing  [1-2,4-5]
  5  main > time_step  [0,3,6-8]
  4  ├─ solve > MPI_Allreduce  [0,3,7-8]
  3  │  ├─ futex_wait  [3,7-8]
  1  │  └─ progress_engine > poll_network > read_queue  [0]
  1  └─ rebalance > MPI_Ssend > futex_wait  [6]  ← stuck

Sample 2: 5 reported, 4 missing  [4,6-8]
  5  main > time_step  [0-3,5]
  4  ├─ solve > MPI_Allreduce  [0,2-3,5]
  3  │  ├─ futex_wait  [2-3,5]
  1  │  └─ progress_engine > poll_shared_memory  [0]
  1  └─ rebalance > MPI_Ssend > futex_wait  [1]  ← stuck

Sample 3: 6 reported, 3 missing  [3-4,7]
  6  main > time_step  [0-2,5-6,8]
  4  ├─ solve > MPI_Allreduce  [0,2,5,8]
  3  │  ├─ futex_wait  [2,5,8]
  1  │  └─ progress_engine  [0]
  2  └─ rebalance > MPI_Ssend > futex_wait  [1,6]  ← stuck

Sample 4: 4 reported, 5 missing  [1,3-4,6,8]
  4  main > time_step > solve > MPI_Allreduce  [0,2,5,7]
  3  ├─ futex_wait  [2,5,7]
  1  └─ progress_engine > poll_network  [0]

Sample 5: 6 reported, 3 missing  [4,6-7]
  6  main > time_step  [0-3,5,8]
  5  ├─ solve > MPI_Allreduce  [0,2-3,5,8]
  4  │  ├─ futex_wait  [2-3,5,8]
  1  │  └─ progress_engine > sched_yield  [0]
  1  └─ rebalance > MPI_Ssend > futex_wait  [1]  ← stuck

Across the samples: 1 moved, 7 never moved, 1 not heard from twice.

Unusual groups that never moved (of up to 2 processes):
  2 processes  [1,6]  main > time_step > rebalance > MPI_Ssend > futex_wait

Never moved, but too common to be unusual:
  5 processes  [2-3,5,7-8]  main > time_step > solve > MPI_Allreduce > futex_wait

Processes to debug:
  1: stuck in MPI_Ssend > futex_wait (one of 2)
  4: missing from every sample
  6: missing from the last two samples
  2: waiting in MPI_Allreduce > futex_wait (one of 5)
  0: still moving
