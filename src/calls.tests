import ./helpers { Place, members, set_of, stacks_of, tree_of }

fn place_of(places: [Place?], process: Int) -> Place? { try places.get(process) }

fn listed(place: Place?) -> List<Text> {
  if place is some(known) { [known.frames] } else { [] }
}

test "shared calls are stored once, with the ranges of all that pass through" {
  tree = tree_of([:barrier, :barrier, :solve, :exit, none, :barrier])
  [main] = tree.branches else panic("expected one outermost call")
  expect main.tree.processes.label(9) == "0-3,5"
  expect main.tree.branches.map(branch => "{branch.first_frame()} {branch.tree.processes.label(9)}")
    == ["barrier 3", "solve 0-2,5"]
  expect tree.groups().map(group => "{group.stack.join(" ")}: {group.processes.label(9)}")
    == ["main barrier: 3", "main solve: 2", "main solve barrier: 0-1,5"]
}

test "a merge lists each process once, with its stack from the first tree that has it" (
  a: List<Place?>,
  b: List<Place?>,
) {
  merged = tree_of(a).merge(tree_of(b))
  for process in 0..=max(a.size, b.size) {
    expect stacks_of(merged, process) == listed(place_of(a, process) else place_of(b, process))
  }
}

fn branch_count(tree: CallTree) -> Int {
  tree.branches.sum(branch => 1 + branch_count(branch.tree))
}

// Every collector keeps trees, so a large job can't afford a branch for each call of a deep stack.
test "a tree's size goes by how many stacks it has, and not by their depth" (places: List<Place?>) {
  tree = tree_of(places)
  expect branch_count(tree) <= 2 * tree.groups().size
}

// Each call in the tree, with the processes that make it.
fn labeled_calls(tree: CallTree) -> List<Text> {
  tree.branches.flat_map(branch => {
    label = branch.tree.processes.label(9)
    branch.frames().map(frame => "{frame} {label}") + labeled_calls(branch.tree)
  })
}

test "taking processes out leaves no empty branch" {
  tree = tree_of([:barrier, :exit, :helper]).without(set_of([0, 2]))
  expect labeled_calls(tree) == ["main 1", "barrier 1"]
  expect tree.groups() == tree_of([none, :exit]).groups()
  expect members(tree.processes) == [1]
}
