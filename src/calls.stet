// The merged call tree: many processes' stacks, with the calls that they share stored once.
import ./chain { Chain }
import ./ranges { Ranges }

// A process's active calls, outermost first.
pub type Stack = List<Text>

// A call, along with any more that all of its processes go on to make, so a tree's size goes by its
// forks and not by its depth. Trees share their branches, so a merge or a report doesn't copy what
// it leaves alone.
pub data Call { chain: Chain, tree: Frozen<CallTree> }

pub fn Call.frames(self) -> [Text] { @chain.frames() }

// The first of those calls, which tells it from its neighbors.
fn Call.frame(self) -> read Text { @frames()[0] }

pub type CallTree {
  pub readonly processes: Ranges,  // all whose stacks reach this branch
  pub readonly ending: Ranges,     // those whose stacks end here
  pub readonly calls: List<Call>,
}
  // A branch is labeled with just the processes that end in it or below it.
  claim every p: Int {
    @processes.holds(p) == (@ending.holds(p) or reaches(@calls, p))
  }
  // No process both ends here and goes on.
  claim every p: Int { not (@ending.holds(p) and reaches(@calls, p)) }
  claim are_apart(@calls)

pub spec fn reaches(calls: [Call], p: Int) -> Bool {
  any call in calls { call.tree.processes.holds(p) }
}

// The calls are in order of their frames, and no two have the same frame, or a process in common.
pub spec fn are_apart(calls: [Call]) -> Bool {
  every i in 0..calls.size {
    every j in 0..i {
      calls[j].frame() < calls[i].frame() and every p: Int {
        not (calls[i].tree.processes.holds(p) and calls[j].tree.processes.holds(p))
      }
    }
  }
}

spec fn begins_with(stack: [Text], frames: [Text]) -> Bool {
  frames.size <= stack.size and stack[..frames.size] == frames
}

spec fn Call.leads_to(self, stack: [Text], p: Int) -> Bool {
  begins_with(stack, @frames()) and @tree.ends_at(stack[@frames().size..], p)
}

spec fn leads_to(calls: [Call], stack: [Text], p: Int) -> Bool {
  any call in calls { call.leads_to(stack, p) }
}

// Whether following `stack` down the tree leads to an ending that lists process `p`.
pub spec fn CallTree.ends_at(self, stack: [Text], p: Int) -> Bool {
  claim if result { @processes.holds(p) }

  if stack.size == 0 { return @ending.holds(p) }
  any call in @calls {
    begins_with(stack, call.frames()) and call.tree.ends_at(stack[call.frames().size..], p)
  }
}

// A process is never at two stack endings.
pub proof fn has_one_stack(tree: CallTree, a: [Text], b: [Text], p: Int) {
  claim if tree.ends_at(a, p) and tree.ends_at(b, p) { a == b }

  if tree.calls.first_where(call => call.tree.processes.holds(p)) is some(call) {
    depth = call.frames().size
    if depth <= a.size and depth <= b.size { has_one_stack(call.tree, a[depth..], b[depth..], p) }
  }
}

// The stack of a process that's in the tree, which shows that each has an ending.
pub spec fn CallTree.stack_of(self, p: Int) -> [Text] {
  claim if @processes.holds(p) { @ends_at(result, p) }

  call = @calls.first_where(each => each.tree.processes.holds(p)) else return []
  call.frames() + call.tree.stack_of(p)
}

// The branch that `stack` leads to.
pub spec fn CallTree.branch_at(self, stack: [Text]) -> CallTree? {
  if stack.size == 0 { return self }
  call = try @calls.first_where(each => each.frame() == stack[0])
  if begins_with(stack, call.frames()) {
    call.tree.branch_at(stack[call.frames().size..])
  } else {
    none
  }
}

// The stacks in a branch are the whole tree's stacks that start with the way to it.
pub proof fn branch_continues(tree: CallTree, stack: [Text], rest: [Text], p: Int) {
  claim if tree.branch_at(stack) is some(branch) {
    tree.ends_at(stack + rest, p) == branch.ends_at(rest, p)
  }

  if stack.size > 0 and tree.calls.first_where(each => each.frame() == stack[0]) is some(call) {
    if begins_with(stack, call.frames()) {
      branch_continues(call.tree, stack[call.frames().size..], rest, p)
    }
  }
}

pub proof fn branch_of_branch(tree: CallTree, stack: [Text], rest: [Text]) {
  claim if tree.branch_at(stack) is some(branch) {
    identical(tree.branch_at(stack + rest), branch.branch_at(rest))
  }

  if stack.size > 0 and tree.calls.first_where(each => each.frame() == stack[0]) is some(call) {
    if begins_with(stack, call.frames()) {
      branch_of_branch(call.tree, stack[call.frames().size..], rest)
    }
  }
}

pub fn empty() -> CallTree {
  claim every p: Int { not result.processes.holds(p) }

  CallTree { processes: ranges.empty(), ending: ranges.empty(), calls: [] }
}

// The tree of one process's stack.
pub fn of_stack(process: Size, stack: Frozen<Stack>) -> CallTree {
  claim every p: Int { result.processes.holds(p) == (p == process) }
  claim every other: [Text], p: Int {
    result.ends_at(other, p) == (p == process and other == stack.value)
  }

  processes = ranges.single(process)
  tip = CallTree { processes, ending: processes, calls: [] }
  whole = chain.of_stack(stack) else return tip
  of_call(Call { chain: whole, tree: Frozen.of(tip) })
}

fn of_call(take call: Call) -> CallTree {
  CallTree { processes: call.tree.processes, ending: ranges.empty(), calls: [call] }
}

// The tree below the first `depth` calls of the chain.
fn Call.below(self, depth: Size) -> Frozen<CallTree> {
  require depth <= @frames().size
  claim identical(result.processes, @tree.processes)
  claim every stack: [Text], p: Int {
    @leads_to(stack, p)
      == (begins_with(stack, @frames()[..depth]) and result.ends_at(stack[depth..], p))
  }

  if depth == @frames().size { return @tree }
  Frozen.of(of_call(Call { chain: @chain.part(depth, @frames().size), tree: @tree }))
}

pub fn CallTree.without(self, gone: Ranges) -> CallTree {
  claim every p: Int {
    result.processes.holds(p) == (@processes.holds(p) and not gone.holds(p))
  }

  claim every stack: [Text], p: Int {
    result.ends_at(stack, p) == (@ends_at(stack, p) and not gone.holds(p))
  }

  gone_here = @processes.intersection(gone)
  if gone_here.is_empty() { return self }

  var calls = List<Call>()
  for at, call in @calls {
    invariant every kept in calls {
      any k in 0..at { @calls[k].frame() == kept.frame() }
    }

    invariant every p: Int {
      reaches(calls, p) == (reaches(@calls[..at], p) and not gone_here.holds(p))
    }

    invariant every stack: [Text], p: Int {
      leads_to(calls, stack, p) == (leads_to(@calls[..at], stack, p) and not gone_here.holds(p))
    }

    tree = call.tree.without(gone_here)
    if not tree.processes.is_empty() {
      calls.push(Call { chain: call.chain, tree: Frozen.of(tree) })
    }
  }

  CallTree { processes: @processes.minus(gone_here), ending: @ending.minus(gone_here), calls }
}

// Merges two trees that have no process in common.
fn join(a: CallTree, b: CallTree) -> CallTree {
  proved require every p: Int { not (a.processes.holds(p) and b.processes.holds(p)) }
  claim every p: Int {
    result.processes.holds(p) == (a.processes.holds(p) or b.processes.holds(p))
  }

  claim every stack: [Text], p: Int {
    result.ends_at(stack, p) == (a.ends_at(stack, p) or b.ends_at(stack, p))
  }

  calls = join_calls(a.calls, b.calls)
  CallTree { processes: a.processes.union(b.processes), ending: a.ending.union(b.ending), calls }
}

// Goes through both lists once, since every process of a recorded job may have its own call.
fn join_calls(a: [Call], b: [Call]) -> List<Call> {
  proved require are_apart(a) and are_apart(b)
  proved require every p: Int { not (reaches(a, p) and reaches(b, p)) }
  claim are_apart(result)
  claim every p: Int { reaches(result, p) == (reaches(a, p) or reaches(b, p)) }
  claim every stack: [Text], p: Int {
    leads_to(result, stack, p) == (leads_to(a, stack, p) or leads_to(b, stack, p))
  }

  var calls = List<Call>(), i = 0, j = 0
  while i < a.size or j < b.size {
    invariant every call in calls {
      (i == a.size or call.frame() < a[i].frame()) and (j == b.size or call.frame() < b[j].frame())
    }

    invariant every p: Int {
      reaches(calls, p) == (reaches(a[..i], p) or reaches(b[..j], p))
    }

    invariant every stack: [Text], p: Int {
      leads_to(calls, stack, p) == (leads_to(a[..i], stack, p) or leads_to(b[..j], stack, p))
    }

    if j == b.size or (i < a.size and a[i].frame() < b[j].frame()) {
      calls.push(a[i])
      i += 1
    } else if i == a.size or b[j].frame() < a[i].frame() {
      calls.push(b[j])
      j += 1
    } else {
      calls.push(join_twins(a[i], b[j]))
      i += 1
      j += 1
    }
  }

  calls
}

// Merges two calls that start alike, and forks where their chains part ways.
fn join_twins(a: Call, b: Call) -> Call {
  proved require a.frame() == b.frame()
  proved require every p: Int {
    not (a.tree.processes.holds(p) and b.tree.processes.holds(p))
  }

  claim result.frame() == a.frame()
  claim every p: Int {
    result.tree.processes.holds(p) == (a.tree.processes.holds(p) or b.tree.processes.holds(p))
  }

  claim every stack: [Text], p: Int {
    result.leads_to(stack, p) == (a.leads_to(stack, p) or b.leads_to(stack, p))
  }

  depth = a.frames().common_prefix(b.frames()).size
  Call { chain: a.chain.part(0, depth), tree: Frozen.of(join(a.below(depth), b.below(depth))) }
}

// Merges two trees. A process that's in both keeps its stack from this one.
pub fn CallTree.merge(self, other: CallTree) -> CallTree {
  claim every p: Int {
    result.processes.holds(p) == (@processes.holds(p) or other.processes.holds(p))
  }

  claim every stack: [Text], p: Int {
    result.ends_at(stack, p)
      == if @processes.holds(p) { @ends_at(stack, p) } else { other.ends_at(stack, p) }
  }

  join(self, other.without(@processes))
}

// The processes whose stacks end in the same place.
pub data Group { stack: Stack, processes: Ranges }

pub fn CallTree.groups(self) -> List<Group> {
  claim every group in result {
    every p: Int { group.processes.holds(p) == @ends_at(group.stack, p) }
  }

  claim every p: Int { @processes.holds(p) == is_grouped(result, p) }
  claim every p: Int { times_grouped(result, p) <= 1 }

  var groups = List<Group>()
  if not @ending.is_empty() { groups.push(Group { stack: [], processes: @ending }) }
  for at, call in @calls {
    invariant every p: Int {
      is_grouped(groups, p) == (@ending.holds(p) or reaches(@calls[..at], p))
    }

    invariant every p: Int { times_grouped(groups, p) <= 1 }

    groups.append(call.groups())
  }

  groups
}

fn Call.groups(self) -> List<Group> {
  claim every group in result {
    group.stack.size > 0
      and group.stack[0] == @frame()
      and every p: Int { group.processes.holds(p) == @leads_to(group.stack, p) }
  }

  claim every p: Int { @tree.processes.holds(p) == is_grouped(result, p) }
  claim every p: Int { times_grouped(result, p) <= 1 }

  var groups = @tree.groups()
  for edit group in groups { group.stack = @frames() + group.stack }
  groups
}

pub spec fn is_grouped(groups: [Group], p: Int) -> Bool {
  any group in groups { group.processes.holds(p) }
}

pub spec fn times_grouped(groups: [Group], p: Int) -> Int {
  groups.count(group => group.processes.holds(p))
}

// The processes that are in both trees, with different stacks.
pub fn CallTree.differing(self, other: CallTree) -> Ranges {
  claim every p: Int {
    if result.holds(p) { @processes.holds(p) and other.processes.holds(p) }
  }

  claim every stack: [Text], p: Int {
    if @ends_at(stack, p) and other.processes.holds(p) {
      result.holds(p) != other.ends_at(stack, p)
    }
  }

  claim every stack: [Text], p: Int {
    if other.ends_at(stack, p) and @processes.holds(p) { result.holds(p) != @ends_at(stack, p) }
  }

  both = @processes.intersection(other.processes)
  if both.is_empty() { both } else { both.minus(@agreeing(other)) }
}

// The processes that have the same stack in both trees.
pub fn CallTree.agreeing(self, other: CallTree) -> Ranges {
  claim every stack: [Text], p: Int {
    if @ends_at(stack, p) { result.holds(p) == other.ends_at(stack, p) }
  }

  claim every stack: [Text], p: Int {
    if other.ends_at(stack, p) { result.holds(p) == @ends_at(stack, p) }
  }

  claim every p: Int {
    if result.holds(p) { @processes.holds(p) and other.processes.holds(p) }
  }

  var same: List<Ranges> = [@ending.intersection(other.ending)]
  for at, call in @calls {
    invariant every p: Int {
      if ranges.any_holds(same, p) {
        other.processes.holds(p) and (@ending.holds(p) or reaches(@calls[..at], p))
      }
    }

    invariant every p: Int {
      if @ending.holds(p) { ranges.any_holds(same, p) == other.ending.holds(p) }
    }

    invariant every stack: [Text], p: Int {
      if leads_to(@calls[..at], stack, p) { ranges.any_holds(same, p) == other.ends_at(stack, p) }
    }

    invariant every stack: [Text], p: Int {
      if other.ends_at(stack, p) and reaches(@calls[..at], p) {
        ranges.any_holds(same, p) == leads_to(@calls[..at], stack, p)
      }
    }

    if other.call_named(call.frame()) is some(twin) { same.push(call.agreeing(twin)) }
  }

  ranges.union_of(same)
}

fn Call.agreeing(self, twin: Call) -> Ranges {
  proved require @frame() == twin.frame()
  claim every p: Int {
    if result.holds(p) { @tree.processes.holds(p) and twin.tree.processes.holds(p) }
  }

  claim every stack: [Text], p: Int {
    if twin.leads_to(stack, p) { result.holds(p) == @leads_to(stack, p) }
  }

  claim every stack: [Text], p: Int {
    if @leads_to(stack, p) { result.holds(p) == twin.leads_to(stack, p) }
  }

  depth = @frames().common_prefix(twin.frames()).size
  @below(depth).agreeing(twin.below(depth))
}

fn CallTree.call_named(self, frame: Str) -> read Call? {
  call = try @calls.get(@calls.partition_point(each => each.frame() < frame))
  if call.frame() == frame { call } else { none }
}
