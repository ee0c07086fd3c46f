// The merged call tree: many processes' stacks, with the calls that they share stored once.
import ./chain { Chain }
import ./ranges { Ranges }

// A process's active calls, outermost first.
pub type Stack = List<Text>

// A run of calls that all of its processes make, and the tree below them. So a tree's size goes by
// its forks and not by its depth. Trees share their branches, so a merge or a report doesn't copy
// what it leaves alone.
pub data Branch { chain: Chain, tree: Frozen<CallTree> }

pub fn Branch.frames(self) -> [Text] { @chain.frames() }

// The first of those calls, which tells it from its neighbors.
fn Branch.first_frame(self) -> read Text { @frames()[0] }

pub type CallTree {
  pub readonly processes: Ranges,  // all whose stacks reach this tree
  pub readonly ending: Ranges,     // those whose stacks end here
  pub readonly branches: List<Branch>,
}
  // A tree is labeled with just the processes that end in it or below it.
  claim every p: Int {
    @processes.holds(p) == (@ending.holds(p) or reaches(@branches, p))
  }
  // No process both ends here and goes on.
  claim every p: Int { not (@ending.holds(p) and reaches(@branches, p)) }
  claim are_apart(@branches)

pub spec fn reaches(branches: [Branch], p: Int) -> Bool {
  any branch in branches { branch.tree.processes.holds(p) }
}

// The branches are in order of their first calls, and no two share that call or a process.
pub spec fn are_apart(branches: [Branch]) -> Bool {
  every i in 0..branches.size {
    every j in 0..i {
      branches[j].first_frame() < branches[i].first_frame() and every p: Int {
        not (branches[i].tree.processes.holds(p) and branches[j].tree.processes.holds(p))
      }
    }
  }
}

spec fn begins_with(stack: [Text], frames: [Text]) -> Bool {
  frames.size <= stack.size and stack[..frames.size] == frames
}

spec fn Branch.leads_to(self, stack: [Text], p: Int) -> Bool {
  begins_with(stack, @frames()) and @tree.ends_at(stack[@frames().size..], p)
}

spec fn leads_to(branches: [Branch], stack: [Text], p: Int) -> Bool {
  any branch in branches { branch.leads_to(stack, p) }
}

// Whether following `stack` down the tree leads to an ending that lists process `p`.
pub spec fn CallTree.ends_at(self, stack: [Text], p: Int) -> Bool {
  claim if result { @processes.holds(p) }

  if stack.size == 0 { return @ending.holds(p) }
  leads_to(@branches, stack, p)
}

// A process is never at two stack endings.
pub proof fn has_one_stack(tree: CallTree, a: [Text], b: [Text], p: Int) {
  claim if tree.ends_at(a, p) and tree.ends_at(b, p) { a == b }

  if tree.branches.first_where(branch => branch.tree.processes.holds(p)) is some(branch) {
    depth = branch.frames().size
    if depth <= a.size and depth <= b.size { has_one_stack(branch.tree, a[depth..], b[depth..], p) }
  }
}

// The stack of a process that's in the tree, which shows that each has an ending.
pub spec fn CallTree.stack_of(self, p: Int) -> [Text] {
  claim if @processes.holds(p) { @ends_at(result, p) }

  branch = @branches.first_where(each => each.tree.processes.holds(p)) else return []
  branch.frames() + branch.tree.stack_of(p)
}

// The subtree that `stack` leads to.
pub spec fn CallTree.subtree_at(self, stack: [Text]) -> CallTree? {
  if stack.size == 0 { return self }
  branch = try @branches.first_where(each => each.first_frame() == stack[0])
  if begins_with(stack, branch.frames()) {
    branch.tree.subtree_at(stack[branch.frames().size..])
  } else {
    none
  }
}

// The stacks in a subtree are the whole tree's stacks that start with the way to it.
pub proof fn subtree_continues(tree: CallTree, stack: [Text], rest: [Text], p: Int) {
  claim if tree.subtree_at(stack) is some(subtree) {
    tree.ends_at(stack + rest, p) == subtree.ends_at(rest, p)
  }

  if stack.size > 0
      and tree.branches.first_where(each => each.first_frame() == stack[0]) is some(branch) {
    if begins_with(stack, branch.frames()) {
      subtree_continues(branch.tree, stack[branch.frames().size..], rest, p)
    }
  }
}

pub proof fn subtree_of_subtree(tree: CallTree, stack: [Text], rest: [Text]) {
  claim if tree.subtree_at(stack) is some(subtree) {
    identical(tree.subtree_at(stack + rest), subtree.subtree_at(rest))
  }

  if stack.size > 0
      and tree.branches.first_where(each => each.first_frame() == stack[0]) is some(branch) {
    if begins_with(stack, branch.frames()) {
      subtree_of_subtree(branch.tree, stack[branch.frames().size..], rest)
    }
  }
}

pub fn empty() -> CallTree {
  claim every p: Int { not result.processes.holds(p) }

  CallTree { processes: ranges.empty(), ending: ranges.empty(), branches: [] }
}

// The tree of one process's stack.
pub fn of_stack(process: Size, stack: Frozen<Stack>) -> CallTree {
  claim every p: Int { result.processes.holds(p) == (p == process) }
  claim every other: [Text], p: Int {
    result.ends_at(other, p) == (p == process and other == stack.value)
  }

  processes = ranges.single(process)
  tip = CallTree { processes, ending: processes, branches: [] }
  whole = chain.of_stack(stack) else return tip
  of_branch(Branch { chain: whole, tree: Frozen.of(tip) })
}

fn of_branch(take branch: Branch) -> CallTree {
  CallTree { processes: branch.tree.processes, ending: ranges.empty(), branches: [branch] }
}

// The tree below the first `depth` calls of the chain.
fn Branch.below(self, depth: Size) -> Frozen<CallTree> {
  require depth <= @frames().size
  claim identical(result.processes, @tree.processes)
  claim every stack: [Text], p: Int {
    @leads_to(stack, p)
      == (begins_with(stack, @frames()[..depth]) and result.ends_at(stack[depth..], p))
  }

  if depth == @frames().size { return @tree }
  Frozen.of(of_branch(Branch { chain: @chain.part(depth, @frames().size), tree: @tree }))
}

pub fn CallTree.without(self, gone: Ranges) -> CallTree {
  claim every p: Int {
    result.processes.holds(p) == (@processes.holds(p) and not gone.holds(p))
  }

  claim every stack: [Text], p: Int {
    result.ends_at(stack, p) == (@ends_at(stack, p) and not gone.holds(p))
  }

  gone_here = @processes.intersection(gone)
  if gone_here.is_empty() { return self }

  var branches = List<Branch>()
  for at, branch in @branches {
    invariant every kept in branches {
      any k in 0..at { @branches[k].first_frame() == kept.first_frame() }
    }

    invariant every p: Int {
      reaches(branches, p) == (reaches(@branches[..at], p) and not gone_here.holds(p))
    }

    invariant every stack: [Text], p: Int {
      leads_to(branches, stack, p)
        == (leads_to(@branches[..at], stack, p) and not gone_here.holds(p))
    }

    tree = branch.tree.without(gone_here)
    if not tree.processes.is_empty() {
      branches.push(Branch { chain: branch.chain, tree: Frozen.of(tree) })
    }
  }

  CallTree { processes: @processes.minus(gone_here), ending: @ending.minus(gone_here), branches }
}

// Merges two trees that have no process in common.
fn join(a: CallTree, b: CallTree) -> CallTree {
  proved require every p: Int { not (a.processes.holds(p) and b.processes.holds(p)) }
  claim every p: Int {
    result.processes.holds(p) == (a.processes.holds(p) or b.processes.holds(p))
  }

  claim every stack: [Text], p: Int {
    result.ends_at(stack, p) == (a.ends_at(stack, p) or b.ends_at(stack, p))
  }

  branches = join_branches(a.branches, b.branches)
  CallTree { processes: a.processes.union(b.processes), ending: a.ending.union(b.ending), branches }
}

// Goes through both lists once, since every process of a recorded job may have its own branch.
fn join_branches(a: [Branch], b: [Branch]) -> List<Branch> {
  proved require are_apart(a) and are_apart(b)
  proved require every p: Int { not (reaches(a, p) and reaches(b, p)) }
  claim are_apart(result)
  claim every p: Int { reaches(result, p) == (reaches(a, p) or reaches(b, p)) }
  claim every stack: [Text], p: Int {
    leads_to(result, stack, p) == (leads_to(a, stack, p) or leads_to(b, stack, p))
  }

  var branches = List<Branch>(), i = 0, j = 0
  while i < a.size or j < b.size {
    invariant every branch in branches {
      (i == a.size or branch.first_frame() < a[i].first_frame())
        and (j == b.size or branch.first_frame() < b[j].first_frame())
    }

    invariant every p: Int {
      reaches(branches, p) == (reaches(a[..i], p) or reaches(b[..j], p))
    }

    invariant every stack: [Text], p: Int {
      leads_to(branches, stack, p) == (leads_to(a[..i], stack, p) or leads_to(b[..j], stack, p))
    }

    if j == b.size or (i < a.size and a[i].first_frame() < b[j].first_frame()) {
      branches.push(a[i])
      i += 1
    } else if i == a.size or b[j].first_frame() < a[i].first_frame() {
      branches.push(b[j])
      j += 1
    } else {
      branches.push(join_twins(a[i], b[j]))
      i += 1
      j += 1
    }
  }

  branches
}

// Merges two branches that start alike, and forks where their chains part ways.
fn join_twins(a: Branch, b: Branch) -> Branch {
  proved require a.first_frame() == b.first_frame()
  proved require every p: Int {
    not (a.tree.processes.holds(p) and b.tree.processes.holds(p))
  }

  claim result.first_frame() == a.first_frame()
  claim every p: Int {
    result.tree.processes.holds(p) == (a.tree.processes.holds(p) or b.tree.processes.holds(p))
  }

  claim every stack: [Text], p: Int {
    result.leads_to(stack, p) == (a.leads_to(stack, p) or b.leads_to(stack, p))
  }

  depth = a.frames().common_prefix(b.frames()).size
  Branch { chain: a.chain.part(0, depth), tree: Frozen.of(join(a.below(depth), b.below(depth))) }
}

// Merges two trees. A process that's in both keeps its stack from this one.
pub fn CallTree.merge(self, other: CallTree) -> CallTree {
  claim every p: Int {
    result.processes.holds(p) == (@processes.holds(p) or other.processes.holds(p))
  }

  claim every stack: [Text], p: Int {
    result.ends_at(stack, p)
      == if @processes.holds(p) { @ends_at(stack, p) } else { other.ends_at(stack, p) }
  }

  join(self, other.without(@processes))
}

// The processes whose stacks end in the same place.
pub data Group { stack: Stack, processes: Ranges }

pub fn CallTree.groups(self) -> List<Group> {
  claim every group in result {
    every p: Int { group.processes.holds(p) == @ends_at(group.stack, p) }
  }

  claim every p: Int { @processes.holds(p) == is_grouped(result, p) }
  claim every p: Int { times_grouped(result, p) <= 1 }

  var groups = List<Group>()
  if not @ending.is_empty() { groups.push(Group { stack: [], processes: @ending }) }
  for at, branch in @branches {
    invariant every p: Int {
      is_grouped(groups, p) == (@ending.holds(p) or reaches(@branches[..at], p))
    }

    invariant every p: Int { times_grouped(groups, p) <= 1 }

    groups.append(branch.groups())
  }

  groups
}

fn Branch.groups(self) -> List<Group> {
  claim every group in result {
    group.stack.size > 0
      and group.stack[0] == @first_frame()
      and every p: Int { group.processes.holds(p) == @leads_to(group.stack, p) }
  }

  claim every p: Int { @tree.processes.holds(p) == is_grouped(result, p) }
  claim every p: Int { times_grouped(result, p) <= 1 }

  var groups = @tree.groups()
  for edit group in groups { group.stack = @frames() + group.stack }
  groups
}

pub spec fn is_grouped(groups: [Group], p: Int) -> Bool {
  any group in groups { group.processes.holds(p) }
}

pub spec fn times_grouped(groups: [Group], p: Int) -> Int {
  groups.count(group => group.processes.holds(p))
}

// The processes that are in both trees, with different stacks.
pub fn CallTree.differing(self, other: CallTree) -> Ranges {
  claim every p: Int {
    if result.holds(p) { @processes.holds(p) and other.processes.holds(p) }
  }

  claim every stack: [Text], p: Int {
    if @ends_at(stack, p) and other.processes.holds(p) {
      result.holds(p) != other.ends_at(stack, p)
    }
  }

  claim every stack: [Text], p: Int {
    if other.ends_at(stack, p) and @processes.holds(p) { result.holds(p) != @ends_at(stack, p) }
  }

  both = @processes.intersection(other.processes)
  if both.is_empty() { both } else { both.minus(@agreeing(other)) }
}

// The processes that have the same stack in both trees.
fn CallTree.agreeing(self, other: CallTree) -> Ranges {
  claim every stack: [Text], p: Int {
    if @ends_at(stack, p) { result.holds(p) == other.ends_at(stack, p) }
  }

  claim every stack: [Text], p: Int {
    if other.ends_at(stack, p) { result.holds(p) == @ends_at(stack, p) }
  }

  claim every p: Int {
    if result.holds(p) { @processes.holds(p) and other.processes.holds(p) }
  }

  var same: List<Ranges> = [@ending.intersection(other.ending)]
  for at, branch in @branches {
    invariant every p: Int {
      if ranges.any_holds(same, p) {
        other.processes.holds(p) and (@ending.holds(p) or reaches(@branches[..at], p))
      }
    }

    invariant every p: Int {
      if @ending.holds(p) { ranges.any_holds(same, p) == other.ending.holds(p) }
    }

    invariant every stack: [Text], p: Int {
      if leads_to(@branches[..at], stack, p) {
        ranges.any_holds(same, p) == other.ends_at(stack, p)
      }
    }

    invariant every stack: [Text], p: Int {
      if other.ends_at(stack, p) and reaches(@branches[..at], p) {
        ranges.any_holds(same, p) == leads_to(@branches[..at], stack, p)
      }
    }

    if other.branch_starting_with(branch.first_frame()) is some(twin) {
      same.push(branch.agreeing(twin))
    }
  }

  ranges.union_of(same)
}

fn Branch.agreeing(self, twin: Branch) -> Ranges {
  proved require @first_frame() == twin.first_frame()
  claim every p: Int {
    if result.holds(p) { @tree.processes.holds(p) and twin.tree.processes.holds(p) }
  }

  claim every stack: [Text], p: Int {
    if twin.leads_to(stack, p) { result.holds(p) == @leads_to(stack, p) }
  }

  claim every stack: [Text], p: Int {
    if @leads_to(stack, p) { result.holds(p) == twin.leads_to(stack, p) }
  }

  depth = @frames().common_prefix(twin.frames()).size
  @below(depth).agreeing(twin.below(depth))
}

fn CallTree.branch_starting_with(self, frame: Str) -> read Branch? {
  branch = try @branches.get(@branches.partition_point(each => each.first_frame() < frame))
  if branch.first_frame() == frame { branch } else { none }
}
