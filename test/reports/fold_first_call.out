Took 2 samples of 4 processes through 0 collectors, in 0s of simulated time.

Sample 2: 4 reported, 0 missing
  4  (all)  [0-3]
  3  ├─ main > solve > smooth  [0-2]
  1  └─ start_thread > …  [3]  ← stuck

Across the samples: 0 moved, 4 never moved.

Unusual groups that never moved (of up to 2 processes):
  1 process  [3]  start_thread > …

Never moved, but too common to be unusual:
  3 processes  [0-2]  main > solve > smooth

Processes to debug:
  3: stuck in start_thread > …
  0: waiting in solve > smooth (one of 3)
