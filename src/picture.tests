import ./helpers { Place, check_picture, set_of, tree_of }

type Few = Int where 1 <= it <= 8

test "a drawn branch lists just its processes, and every other group's size is given" (
  places: List<Place?>,
  groups: Few,
  suspected: List<Few>,
) {
  suspects = suspected.map(process => Int(process))
  picture = draw(tree_of(places), set_of(suspects), Room { groups, ranges: places.size + 1 })
  check_picture(picture, places, suspects, groups)
}

test "a picture with every kind of line" {
  tree = tree_of([
    :solve,
    :barrier,
    :solve,
    :barrier,
    :barrier,
    :exit,
    :recursion,
    :helper,
    :barrier,
    :main,
    :helper,
  ])
  expect draw(tree, set_of([0, 6]), Room { groups: 3, ranges: 2 }).lines() == [
    "  11  (all)  [0-10]",
    "   9  ├─ main  [0-6,8-9]",
    "   7  │  ├─ solve  [0-4,6 +1 more]",
    "   4  │  │  ├─ barrier  [1,3-4 +1 more]",
    "   2  │  │  ├─ (no further call)  [0,2]  ← 1 stuck",
    "   1  │  │  └─ solve  [6]  ← stuck",
    "   2  │  └─ … hidden: 2 groups of 1",
    "   2  └─ … hidden: 1 group of 2",
  ]
}
