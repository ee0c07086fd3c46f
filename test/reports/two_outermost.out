Took 2 samples of 12 processes through 0 collectors, in 0s of simulated time.

Sample 2: 12 reported, 0 missing
  12  (all)  [0-11]
  10  ├─ main > solve  [0-9]
   7  │  ├─ smooth  [1,3 +5 more]
   3  │  └─ (no further call)  [0,2 +1 more]  ← 1 stuck
   2  └─ helper > idle  [10-11]  ← stuck

Across the samples: 9 moved, 3 never moved.

Unusual groups that never moved (of up to 3 processes):
  1 process  [0]  main > solve
  2 processes  [10-11]  helper > idle

Processes to debug:
  0: stuck in main > solve
  10: stuck in helper > idle (one of 2)
  1: still moving (one of 9)
