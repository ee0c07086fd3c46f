import ./drawn_tree { check_picture, read_picture, read_sizes }
import ./helpers { Place, UpToEight, plain_style, set_of, tree_of }
import ./messages { Report }

test "a drawn branch lists just its processes, and every other group's size is given" (
  places: List<Place?>,
  groups: UpToEight,
  suspected: List<UpToEight>,
) {
  // As in a run, the suspects at one stack are one group.
  var by_place = Map<Place?, List<Int>>()
  for process in suspected {
    by_place.get_or_insert(places.get(process) else none, []).push(process)
  }

  suspects = by_place.values()
  style = plain_style(groups, places.size + 1)
  picture = draw(tree_of(places), suspects.map(group => set_of(group)), style)
  check_picture(picture, places, suspects, groups)
}

test "a picture with every kind of line" {
  tree = tree_of([
    :solve,
    :barrier,
    :solve,
    :barrier,
    :barrier,
    :exit,
    :recursion,
    :helper,
    :barrier,
    :main,
    :helper,
  ])
  expect draw(tree, [set_of([0]), set_of([6])], plain_style(groups: 3, ranges: 2)).lines() == [
    "  11  (all)  [0-10]",
    "   9  ├─ main  [0-6,8-9]",
    "   7  │  ├─ solve  [0-4,6 +1 more]",
    "   4  │  │  ├─ barrier  [1,3-4 +1 more]",
    "   2  │  │  ├─ (no further call)  [0,2]  ← 1 stuck",
    "   1  │  │  └─ solve  [6]  ← stuck",
    "   2  │  └─ … hidden: 2 groups of 1",
    "   2  └─ … hidden: 1 group of 2",
  ]
}

test "groups that part ways inside a folded call keep their lines, marks and hidden sizes" {
  tree = tree_of([:solve, :barrier, :solve, :barrier, :barrier, :exit, :recursion, :main, :main])
  style = Style { ..plain_style(groups: 4, ranges: 2), folds: ["main"] }
  expect draw(tree, [set_of([0]), set_of([6])], style).lines() == [
    "  9  main  [0-8]",
    "  6  ├─ …  [0-4,6]",
    "  3  │  ├─ …  [1,3-4]",
    "  2  │  ├─ …  [0,2]  ← 1 stuck",
    "  1  │  └─ …  [6]  ← stuck",
    "  2  ├─ (no further call)  [7-8]",
    "  1  └─ … hidden: 1 group of 1",
  ]
}

test "the line for hidden groups gives every size, however many there are" (
  runs: List<(u16, UpToEight)>,
) {
  var sizes = List<Int>.filled(1200, 1)
  for (size, count) in runs { sizes.grow_by(count, Int(size) + 1) }
  expect read_sizes(hidden_groups(sizes)) == sizes.sorted().reversed()
}

test "hundreds of groups with deep stacks are each shown whole, or counted" {
  stack_of = List.filled_by(300, p => List.filled_by(40, depth => "f{p % 150 / (40 - depth)}"))
  reports = List.filled_by(300, p => Report { tree: calls.of_stack(p, Frozen.of(stack_of[p])) })
  tree = messages.combine(reports).tree

  groups = each(1, 150)
  reading = read_picture(draw(tree, [], plain_style(groups, ranges: 300)))
  expect reading.shown.size == groups
  expect reading.hidden.map(each => each.1) == List.filled(150 - groups, 2)
  for frames, processes in reading.shown {
    expect processes == [processes[0], processes[0] + 150]
    expect frames == stack_of[processes[0]].join(" ")
  }
}
