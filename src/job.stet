// The made-up jobs: where each process is in each sample.
import random
import ./calls { Stack }
import ./counts { Positive }

pub type Kind =
  | ring      // one process hangs on a lock, and the next waits for its message
  | deadlock  // two processes send to each other, and neither receives
  | storage   // one machine's disk stops in the middle of a checkpoint
  | healthy   // nothing is stuck

const processes_per_machine = 16

// Where a process goes round and round while it waits for the rest.
const polling: List<Text> = [
  "progress_engine poll_network read_queue",
  "progress_engine poll_shared_memory",
  "progress_engine",
  "progress_engine poll_network",
  "progress_engine sched_yield",
]

// Where a healthy process goes in each time step.
const working: List<Text> = [
  "exchange_halo pack_buffer",
  "exchange_halo MPI_Waitall",
  "compute_forces build_neighbor_list",
  "compute_forces pair_potential",
  "compute_forces pair_potential exp",
  "compute_forces long_range fft",
  "compute_forces long_range MPI_Alltoall",
  "solve apply_matrix",
  "solve precondition smooth",
  "solve precondition precondition smooth",
  "solve dot_product MPI_Allreduce",
  "move_particles",
  "checkpoint write_block",
]

pub type Job { kind: Kind, process_count: Positive, culprit: Size, seed: u64 }

pub fn Job.new(kind: Kind, process_count: Positive, edit rng: random.Rng) -> Job {
  Job { kind, process_count, culprit: rng.below(process_count), seed: rng.next() }
}

// A process gives the same stack however often it's asked for one sample.
pub fn Job.stack_at(self, process: Size, sample: Size) -> Stack {
  "main time_step {@place(process, sample)}".words().map(frame => Text(frame))
}

fn Job.place(self, process: Size, sample: Size) -> Text {
  match @kind {
    :ring => if process == @culprit {
      "exchange_halo pack_buffer pthread_mutex_lock"
    } else if process == (@culprit + 1) % @process_count {
      "exchange_halo MPI_Waitall futex_wait"
    } else {
      "MPI_Barrier {@cycle(polling, process, sample)}"
    }
    :deadlock => if process == @culprit
        or process == (@culprit + @process_count / 2) % @process_count {
      "rebalance MPI_Ssend futex_wait"
    } else if process % processes_per_machine == 0 {
      // One process on each machine polls, and the others sleep.
      "solve MPI_Allreduce {@cycle(polling, process, sample)}"
    } else {
      "solve MPI_Allreduce futex_wait"
    }
    :storage => if process / processes_per_machine == @culprit / processes_per_machine {
      if process == @culprit {
        "checkpoint write_block fsync"
      } else {
        "checkpoint write_block flock"
      }
    } else {
      "checkpoint MPI_Barrier {@cycle(polling, process, sample)}"
    }
    :healthy => @cycle(working, process, sample)
  }
}

// A machine's processes keep in step with each other, and move on by one place in each sample.
fn Job.cycle(self, places: [Text], process: Size, sample: Size) -> Text {
  var rng = random.stream(@seed, process / processes_per_machine)
  places[(rng.below(places.size) + sample) % places.size]
}
