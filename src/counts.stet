// A count of processes, collectors, samples, groups or ranges, or a number that counts from 1. It
// fits in 32 bits, as MPI's process numbers do.
pub type Positive = Int where 1 <= it <= 2_147_483_647
