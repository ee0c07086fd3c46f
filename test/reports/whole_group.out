Took 5 samples of 9 processes through 0 collectors, in 2s of simulated time.
The network lost 216 of 310 messages.

Sample 5: 6 reported, 3 missing  [4,6-7]
  6  main > time_step  [0-3,5,8]
  5  ├─ solve > MPI_Allreduce  [0,2-3,5,8]
  4  │  ├─ futex_wait  [2-3,5,8]
  1  │  └─ progress_engine > sched_yield  [0]
  1  └─ rebalance > MPI_Ssend > futex_wait  [1]  ← stuck

Across the samples: 1 moved, 7 never moved, 1 not heard from twice.

Unusual groups that never moved (of up to 2 processes):
  2 processes  [1,6]  main > time_step > rebalance > MPI_Ssend > futex_wait

Never moved, but too common to be unusual:
  5 processes  [2-3,5,7-8]  main > time_step > solve > MPI_Allreduce > futex_wait

Processes to debug:
  1: stuck in MPI_Ssend > futex_wait (one of 2)
  4: missing from every sample
  6: missing from the last two samples
  2: waiting in MPI_Allreduce > futex_wait (one of 5)
  0: still moving
