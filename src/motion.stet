// Compares successive samples, to tell the processes that move from those that don't.
import ./calls { CallTree }
import ./ranges { Ranges }

pub type History {
  pub readonly stacks: CallTree = calls.empty(),  // a stack of each process that has given any
  pub readonly moved: Ranges = ranges.empty(),
  answered: Ranges = ranges.empty(),  // those that are in a sample
  repeated: Ranges = ranges.empty(),  // those that are in at least two
  pub readonly samples: ProofOnly<List<CallTree>> = proof_only([]),
}
  claim every p: Int { @answered.holds(p) == (answers(@samples, p) >= 1) }
  claim every p: Int { @repeated.holds(p) == (answers(@samples, p) >= 2) }
  claim every p: Int {
    if @answered.holds(p) { @stacks.processes.holds(p) }
  }
  // A process that isn't marked as moved has only ever given one stack.
  claim every sample in @samples {
    every stack: [Text], p: Int {
      if sample.ends_at(stack, p) and not @moved.holds(p) { @stacks.ends_at(stack, p) }
    }
  }

pub spec fn answers(samples: [CallTree], p: Int) -> Int {
  samples.count(sample => sample.processes.holds(p))
}

// Whether, for all that these stacks and moves show, process `p` may always have been at `stack`.
pub spec fn allows(tree: CallTree, moved: Ranges, stack: [Text], p: Int) -> Bool {
  not moved.holds(p) and (tree.ends_at(stack, p) or not tree.processes.holds(p))
}

pub spec fn History.allows(self, stack: [Text], p: Int) -> Bool {
  allows(@stacks, @moved, stack, p)
}

pub fn History.new() -> History {
  claim result.samples.size == 0
  claim every stack: [Text], p: Int { result.allows(stack, p) }

  History {}
}

// Looks for moves in stacks that needn't belong to any finished sample. `moved_below` is what the
// collectors further down have seen move, which they may know from stacks that never got this far.
pub fn History.compare(edit self, tree: CallTree, moved_below: Ranges) {
  claim identical(@samples, old @samples)
  claim every stack: [Text], p: Int {
    @allows(stack, p) == ((old self).allows(stack, p) and allows(tree, moved_below, stack, p))
  }

  claim every p: Int {
    if tree.processes.holds(p) { @stacks.processes.holds(p) }
  }

  @moved = @moved.union(moved_below).union(@stacks.differing(tree))
  @stacks = tree.merge(@stacks)
}

// Compares a finished sample, and counts it as an answer from each of its processes.
pub fn History.record(edit self, sample: CallTree, moved_below: Ranges) {
  claim @samples == old @samples + [sample]
  claim every stack: [Text], p: Int {
    @allows(stack, p) == ((old self).allows(stack, p) and allows(sample, moved_below, stack, p))
  }

  @compare(sample, moved_below)
  @repeated = @repeated.union(@answered.intersection(sample.processes))
  @answered = @answered.union(sample.processes)
  @samples = proof_only(@samples + [sample])
}

// The stacks of the processes that answered at least twice, and never moved.
pub fn History.still(self) -> CallTree {
  claim every p: Int {
    result.processes.holds(p) == (answers(@samples, p) >= 2 and not @moved.holds(p))
  }

  claim every stack: [Text], p: Int {
    result.ends_at(stack, p) == (answers(@samples, p) >= 2 and @allows(stack, p))
  }

  // Whatever stack such a process gave in any sample is the one that it's listed under.
  claim every sample in @samples {
    every stack: [Text], p: Int {
      if result.processes.holds(p) and sample.ends_at(stack, p) { result.ends_at(stack, p) }
    }
  }

  @stacks.without(@stacks.processes.minus(@repeated).union(@moved))
}
