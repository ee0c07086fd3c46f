// Compares successive samples, to tell the processes that move from those that don't.
import ./calls { CallTree }
import ./ranges { Ranges }

pub type History {
  pub readonly latest: CallTree = calls.empty(),  // each process's most recent stack
  pub readonly moved: Ranges = ranges.empty(),
  pub readonly repeated: Ranges = ranges.empty(),  // those that answered at least twice
  pub readonly samples: ProofOnly<List<CallTree>> = proof_only([]),
}
  claim every p: Int { @latest.processes.holds(p) == (answers(@samples, p) >= 1) }
  claim every p: Int { @repeated.holds(p) == (answers(@samples, p) >= 2) }
  // A process that isn't marked as moved has only ever given one stack.
  claim every sample in @samples {
    every stack: [Text], p: Int {
      if sample.ends_at(stack, p) and not @moved.holds(p) { @latest.ends_at(stack, p) }
    }
  }

pub spec fn answers(samples: [CallTree], p: Int) -> Int {
  samples.count(sample => sample.processes.holds(p))
}

// Whether process `p` is in both trees, with different stacks.
pub spec fn differs(before: CallTree, after: CallTree, p: Int) -> Bool {
  opaque

  before.processes.holds(p)
    and after.processes.holds(p)
    and not after.ends_at(before.stack_of(p), p)
}

// Whether, for all that these stacks and moves show, process `p` may always have been at `stack`.
pub spec fn allows(tree: CallTree, moved: Ranges, stack: [Text], p: Int) -> Bool {
  not moved.holds(p) and (tree.ends_at(stack, p) or not tree.processes.holds(p))
}

pub spec fn History.allows(self, stack: [Text], p: Int) -> Bool {
  allows(@latest, @moved, stack, p)
}

pub fn History.new() -> History {
  claim result.samples.size == 0
  claim every p: Int { not result.moved.holds(p) }

  History {}
}

// Adds a sample. `moved_below` is what the collectors further down have seen move, which they may
// know from a sample that never got this far.
pub fn History.record(edit self, sample: CallTree, moved_below: Ranges) {
  claim @samples == old @samples + [sample]

  // A process is marked for giving a stack other than its last, here or further down, and only
  // then.
  claim every p: Int {
    @moved.holds(p)
      == ((old @moved).holds(p) or moved_below.holds(p) or differs(old @latest, sample, p))
  }

  claim every p: Int {
    if (old @moved).holds(p) or moved_below.holds(p) {
      @moved.holds(p)
    } else if not (old @latest).processes.holds(p) {
      not @moved.holds(p)
    }
  }

  claim every stack: [Text], p: Int {
    if (old @latest).ends_at(stack, p) and not (old @moved).holds(p) and not moved_below.holds(p) {
      @moved.holds(p) == (sample.processes.holds(p) and not sample.ends_at(stack, p))
    }
  }

  claim every stack: [Text], p: Int {
    @latest.ends_at(stack, p)
      == if sample.processes.holds(p) {
        sample.ends_at(stack, p)
      } else {
        (old @latest).ends_at(stack, p)
      }
  }

  seen_again = @latest.processes.intersection(sample.processes)
  changed = seen_again.minus(@latest.agreeing(sample))
  @moved = @moved.union(moved_below).union(changed)
  @repeated = @repeated.union(seen_again)
  @latest = sample.merge(@latest)
  @samples = proof_only(@samples + [sample])
}

// Adds moves that were seen further down, and that came with no sample to record.
pub fn History.note_moves(edit self, moved_below: Ranges) {
  claim every p: Int {
    @moved.holds(p) == ((old @moved).holds(p) or moved_below.holds(p))
  }

  claim identical(@samples, old @samples) and identical(@latest, old @latest)

  @moved = @moved.union(moved_below)
}

// The stacks of the processes that answered at least twice, and never moved.
pub fn History.still(self) -> CallTree {
  claim every p: Int {
    result.processes.holds(p) == (answers(@samples, p) >= 2 and not @moved.holds(p))
  }

  // Whatever stack such a process gave in any sample is the one that it's listed under.
  claim every sample in @samples {
    every stack: [Text], p: Int {
      if result.processes.holds(p) and sample.ends_at(stack, p) { result.ends_at(stack, p) }
    }
  }

  @latest.without(@latest.processes.minus(@repeated).union(@moved))
}
