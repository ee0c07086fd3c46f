import ./helpers { numbers_where }

// Returns the processes of a 64-process job that are in the same place in two samples in a row.
fn unmoved(kind: Kind, culprit: Size) -> List<Int> {
  job = Job { kind, process_count: 64, culprit, seed: 7 }
  numbers_where(64, p => job.stack_at(p, 1) == job.stack_at(p, 2))
}

test "each job stops the processes that it says it does" {
  expect unmoved(:ring, 20) == [20, 21]
  expect unmoved(:ring, 63) == [0, 63]
  expect unmoved(:storage, 20) == List.filled_by(16, i => 16 + i)
  expect unmoved(:deadlock, 20).size == 60
  expect unmoved(:healthy, 20).is_empty()
}

test "the two sides of a deadlock have one stack" {
  job = Job { kind: :deadlock, process_count: 64, culprit: 40, seed: 7 }
  expect job.stack_at(40, 1).join(" ") == "main time_step rebalance MPI_Ssend futex_wait"
  expect job.stack_at(8, 1) == job.stack_at(40, 1)
}
