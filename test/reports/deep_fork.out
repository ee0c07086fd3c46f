Took 3 samples of 4,096 processes through 272 collectors, in 0s of simulated time.

Sample 3: 4,096 reported, 0 missing
  4096  main > rec > …  [0-4095]
  4095  ├─ …  [0-1336,1338-4095]
     1  └─ …  [1337]  ← stuck

Across the samples: 0 moved, 4,096 never moved.

Unusual groups that never moved (of up to 64 processes):
  1 process  [1337]  main > rec > …

Never moved, but too common to be unusual:
  4,095 processes  [0-1336,1338-4095]  main > rec > …

Processes to debug:
  1337: stuck in main > rec > …
  0: waiting in main > rec > … (one of 4,095)
