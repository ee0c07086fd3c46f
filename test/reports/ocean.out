Took 2 samples of 20 processes through 2 collectors, in 0s of simulated time.

Sample 2: 20 reported, 0 missing
  20  main > Ocean::step()  [0-19]
  18  ├─ MPI_Allreduce  [0-5,7-12,14-19]
  14  │  ├─ poll  [4-5,7-12,14-19]
   4  │  └─ (no further call)  [0-3]
   1  ├─ std::vector<std::pair<int, int> >::resize(unsigned long) > __lll_lock_wait  [6]  ← stuck
   1  └─ {lambda()#1}  [13]

Across the samples: 5 moved, 15 never moved.

Unusual groups that never moved (of up to 4 processes):
  1 process  [6]  main > Ocean::step() > std::vector<std::pair<int, int> >::resize(unsigned long) > __lll_lock_wait

Never moved, but too common to be unusual:
  14 processes  [4-5,7-12,14-19]  main > Ocean::step() > MPI_Allreduce > poll

Processes to debug:
  6: stuck in std::vector<std::pair<int, int> >::resize(unsigned long) > __lll_lock_wait
  4: waiting in MPI_Allreduce > poll (one of 14)
  0: still moving (one of 5)
