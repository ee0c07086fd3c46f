// Compares successive samples, to tell the processes that move from those that don't.
import ./calls { CallTree }
import ./ranges { Ranges }

pub type History {
  pub readonly stacks: CallTree = calls.empty(),  // a stack of each process that has given any
  pub readonly moved: Ranges = ranges.empty(),
  newcomers: Map<Size, Ranges> = Map(),  // for each sample, those whose first answer was for it
  repeated: Ranges = ranges.empty(),     // those that have answered for another sample too
}
  claim every p: Int {
    @stacks.processes.holds(p) == any _, set in @newcomers { set.holds(p) }
  }
  claim every a, first in @newcomers {
    every b, second in @newcomers {
      every p: Int {
        if first.holds(p) and second.holds(p) { a == b }
      }
    }
  }
  claim every p: Int {
    if @repeated.holds(p) { @stacks.processes.holds(p) }
  }

// Whether, for all that these stacks and moves show, process `p` may always have been at `stack`.
pub spec fn allows(tree: CallTree, moved: Ranges, stack: [Text], p: Int) -> Bool {
  not moved.holds(p) and (tree.ends_at(stack, p) or not tree.processes.holds(p))
}

pub spec fn History.allows(self, stack: [Text], p: Int) -> Bool {
  allows(@stacks, @moved, stack, p)
}

// Whether process `p` has answered for some sample other than this one.
pub spec fn History.heard_besides(self, sample: Size, p: Int) -> Bool {
  @repeated.holds(p)
    or (@stacks.processes.holds(p) and not (@newcomers.get(sample) is some(set) and set.holds(p)))
}

pub fn History.new() -> History {
  claim every stack: [Text], p: Int { result.allows(stack, p) }
  claim every sample: Size, p: Int { not result.heard_besides(sample, p) }

  History {}
}

// Adds stacks from a sample. They may come in any order, in parts, or more than once.
// `moved_below` is what the collectors further down have seen move, which they may know from stacks
// that never got this far.
pub fn History.record(edit self, sample: Size, tree: CallTree, moved_below: Ranges) {
  claim every stack: [Text], p: Int {
    @allows(stack, p) == ((old self).allows(stack, p) and allows(tree, moved_below, stack, p))
  }

  claim every other: Size, p: Int {
    @heard_besides(other, p)
      == ((old self).heard_besides(other, p) or (sample != other and tree.processes.holds(p)))
  }

  earlier = @newcomers.get(sample) else ranges.empty()
  fresh = tree.processes.minus(@stacks.processes)
  @repeated = @repeated.union(tree.processes.minus(fresh).minus(earlier))
  @moved = @moved.union(moved_below).union(@stacks.differing(tree))
  @stacks = tree.merge(@stacks)
  if not fresh.is_empty() { @newcomers[sample] = earlier.union(fresh) }
}

// The stacks of the processes that answered for at least two samples, and never moved.
pub fn History.still(self) -> CallTree {
  claim every p: Int {
    if result.processes.holds(p) { not @moved.holds(p) }
  }

  // It takes answers for two samples to have one besides any that you name.
  claim every stack: [Text], p: Int {
    result.ends_at(stack, p)
      == (@allows(stack, p) and every sample: Size { @heard_besides(sample, p) })
  }

  @stacks.without(@stacks.processes.minus(@repeated).union(@moved))
}
