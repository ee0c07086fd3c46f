Took 5 samples of 4,096 processes through 272 collectors, in 3.55s of simulated time.
The network lost 196,355 of 208,870 messages.
Adopted the children of 272 collectors that stopped answering  [1-272]

Sample 5: 121 reported, 3,975 missing  [0-64,66-164,166-179,181-207 +3770 more]
  121  main > time_step > solve > MPI_Allreduce  [65,165,180,208 +117 more]
  115  ├─ futex_wait  [65,165,180,225 +111 more]
    6  └─ progress_engine  [208,304,1104,1696 +2 more]
    2     ├─ (no further call)  [1104,3088]
    2     ├─ poll_network > read_queue  [208,1696]
    2     └─ poll_shared_memory  [304,3648]

Across the samples: 1 moved, 22 never moved, 4,073 not heard from twice.

Unusual groups that never moved (of up to 4 processes): none

Never moved, but too common to be unusual:
  22 processes  [117,180,394,695 +18 more]  main > time_step > solve > MPI_Allreduce > futex_wait

Processes to debug:
  0: missing from every sample (one of 3,526)
  22: missing from the last two samples (one of 327)
  180: waiting in MPI_Allreduce > futex_wait (one of 22)
  3088: still moving
