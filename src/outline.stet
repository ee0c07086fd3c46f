// Shortens a call tree for display. Runs of calls become one line, and the groups that there's no
// room for leave their sizes behind.
import ./calls { CallTree, Stack }
import ./counts { Positive }
import ./ranges { Ranges }

// `frames` are the calls that lead to a part from the fork above it.
pub type Outline =
  | group(frames: Stack, Ranges)
  | fork(frames: Stack, Ranges, parts: List<Outline>)
  | hidden(sizes: List<Int>)

// How many of the tree's groups have `size` processes.
pub spec fn groups_in(tree: CallTree, size: Int) -> Int {
  one_if_sized(tree.ending, size) + tree.branches.sum(branch => groups_in(branch.tree, size))
}

pub spec fn one_if_sized(processes: Ranges, size: Int) -> Int {
  if processes.exact_count() == size { 1 } else { 0 }
}

// How many groups of `size` processes a reader can tell there are.
pub spec fn Outline.accounts_for(self, size: Int) -> Int {
  match self {
    :group(_, processes) => one_if_sized(processes, size)
    :fork(_, _, parts) => parts.sum(part => part.accounts_for(size))
    :hidden(sizes) => sizes.count_of(size)
  }
}

// Whether each line lists just the processes that the tree has at the calls which lead to that
// line. `tree` is the subtree that this part hangs from.
pub spec fn Outline.is_true_to(self, tree: CallTree) -> Bool {
  match self {
    :group(frames, processes) => every p: Int { processes.holds(p) == tree.ends_at(frames, p) }
    :fork(frames, processes, parts) => tree.subtree_at(frames) is some(subtree)
      and identical(processes, subtree.processes)
      and every part in parts { part.is_true_to(subtree) }
    :hidden(_) => true
  }
}

// How many of the shown groups list process `p`.
pub spec fn Outline.times_listed(self, p: Int) -> Int {
  match self {
    :group(_, processes) => if processes.holds(p) { 1 } else { 0 }
    :fork(_, _, parts) => parts.sum(part => part.times_listed(p))
    :hidden(_) => 0
  }
}

// Shows up to `max_groups` groups: first those with suspects in them, in the order of `suspects`,
// and then the largest. Each set of suspects never moved, so it's all within one group.
pub fn shorten(tree: CallTree, suspects: [Ranges], max_groups: Positive) -> Outline {
  // Every group is either shown, or hidden with its size given.
  claim every size: Int {
    if size > 0 { result.accounts_for(size) == groups_in(tree, size) }
  }

  // A group that's shown has its own stack and its own processes, and isn't shown twice.
  claim result.is_true_to(tree)
  claim every p: Int { result.times_listed(p) <= 1 }

  // However short the outline is, it shows each of the first suspects that the tree has.
  claim every p: Int {
    if suspects.first() is some(first) and first.holds(p) and tree.processes.holds(p) {
      result.times_listed(p) == 1
    }
  }

  present = suspects.filter(group => not group.intersection(tree.processes).is_empty())
  kept = present.first_items(max_groups)
  stuck = ranges.union_of(kept)
  others = tree.groups().filter(group => group.processes.intersection(stuck).is_empty())
  ranked = others.sorted_by(group => (-group.processes.count(), group.stack))
  largest = ranked.first_items(max_groups - kept.size).map(group => group.processes)
  outline_of(tree, [], stuck.union(ranges.union_of(largest)))
}

fn outline_of(tree: CallTree, take frames: Stack, shown: Ranges) -> Outline {
  claim every size: Int {
    if size > 0 { result.accounts_for(size) == groups_in(tree, size) }
  }

  claim every above: CallTree {
    if identical(above.subtree_at(old frames), some(tree)) { result.is_true_to(above) }
  }

  claim every p: Int {
    result.times_listed(p) <= if tree.processes.holds(p) { 1 } else { 0 }
  }

  claim every p: Int {
    if shown.holds(p) and tree.processes.holds(p) { result.times_listed(p) == 1 }
  }

  claim every p: Int { result.times_listed(p) >= 0 }

  if tree.branches.is_empty() {
    prove every above: CallTree, p: Int {
      if identical(above.subtree_at(frames), some(tree)) {
        above.ends_at(frames, p) == tree.ending.holds(p)
      }
    } by {
      calls.subtree_continues(above, frames, [], p)
    }

    return :group(frames, tree.ending)
  }

  if tree.ending.is_empty() and tree.branches is [only] {
    prove every above: CallTree {
      if identical(above.subtree_at(frames), some(tree)) {
        identical(above.subtree_at(frames + only.frames()), some(only.tree))
      }
    } by {
      calls.subtree_of_subtree(above, frames, only.frames())
    }

    return outline_of(only.tree, frames + only.frames(), shown)
  }

  var parts = List<Outline>(), hidden = List<Int>()
  if not tree.ending.intersection(shown).is_empty() {
    parts.push(:group([], tree.ending))
  } else if not tree.ending.is_empty() {
    hidden.push(tree.ending.count())
  }

  for at, branch in tree.branches {
    invariant every size: Int {
      if size > 0 {
        parts.sum(part => part.accounts_for(size)) + hidden.count_of(size)
          == one_if_sized(tree.ending, size)
            + tree.branches[..at].sum(done => groups_in(done.tree, size))
      }
    }

    invariant every part in parts { part.is_true_to(tree) }
    invariant every p: Int {
      parts.sum(part => part.times_listed(p))
        <= if tree.ending.holds(p) or calls.reaches(tree.branches[..at], p) { 1 } else { 0 }
    }

    invariant every p: Int {
      parts.sum(part => part.times_listed(p))
        >= if shown.holds(p) and (tree.ending.holds(p) or calls.reaches(tree.branches[..at], p)) {
          1
        } else {
          0
        }
    }

    if branch.tree.processes.intersection(shown).is_empty() {
      hidden.append(group_sizes(branch.tree))
    } else {
      parts.push(outline_of(branch.tree, branch.frames(), shown))
    }
  }

  parts.sort_by(part => part.position())
  if not hidden.is_empty() { parts.push(:hidden(hidden)) }
  :fork(frames, tree.processes, parts)
}

fn group_sizes(tree: CallTree) -> List<Int> {
  claim every size: Int {
    if size > 0 { result.count_of(size) == groups_in(tree, size) }
  }

  var sizes = List<Int>()
  if not tree.ending.is_empty() { sizes.push(tree.ending.count()) }
  for at, branch in tree.branches {
    invariant every size: Int {
      if size > 0 {
        sizes.count_of(size)
          == one_if_sized(tree.ending, size)
            + tree.branches[..at].sum(done => groups_in(done.tree, size))
      }
    }

    sizes.append(group_sizes(branch.tree))
  }

  sizes
}

pub fn Outline.process_count(self) -> Int {
  match self {
    :group(_, processes) | :fork(_, processes, _) => processes.count()
    :hidden(sizes) => sizes.sum()
  }
}

// Larger parts come first. Ties go by name, so the order that messages arrived in doesn't show.
fn Outline.position(self) -> (Int, Stack) {
  match self {
    :group(frames, _) | :fork(frames, _, _) => (-@process_count(), frames)
    :hidden(_) => (0, [])
  }
}
