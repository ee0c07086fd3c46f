Took 5 samples of 48 processes through 3 collectors, in 2s of simulated time.

Sample 5: 46 reported, 2 missing  [19,27]
  46  main > time_step  [0-18,20-26,28-47]
  32  ├─ exchange_halo  [0-15,32-47]
  16  │  ├─ MPI_Waitall  [32-47]
  16  │  └─ pack_buffer  [0-15]
  14  └─ … hidden: 1 group of 14

Across the samples: 46 moved, 0 never moved, 2 not heard from twice.

Unusual groups that never moved (of up to 6 processes): none

Processes to debug:
  19: missing from every sample (one of 2)
  0: still moving (one of 46)
