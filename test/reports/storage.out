Took 3 samples of 256 processes through 16 collectors, in 0s of simulated time.

Sample 3: 256 reported, 0 missing
  256  main > time_step > checkpoint  [0-255]
  240  ├─ MPI_Barrier > progress_engine  [0-175,192-255]
  112  │  ├─ poll_network  [16-31,48-95,128-143,208-223 +16 more]
   64  │  │  ├─ (no further call)  [16-31,64-79,128-143,208-223]
   48  │  │  └─ … hidden: 1 group of 48
  128  │  └─ … hidden: 1 group of 64, 1 group of 48, 1 group of 16
   16  └─ write_block  [176-191]
   15     ├─ flock  [176-178,180-191]  ← stuck
    1     └─ fsync  [179]  ← stuck

Across the samples: 240 moved, 16 never moved.

Unusual groups that never moved (of up to 16 processes):
  1 process  [179]  main > time_step > checkpoint > write_block > fsync
  15 processes  [176-178,180-191]  main > time_step > checkpoint > write_block > flock

Processes to debug:
  179: stuck in write_block > fsync
  176: stuck in write_block > flock (one of 15)
  0: still moving (one of 240)
