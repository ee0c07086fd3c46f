import ./helpers { Place, read_picture, set_of, tree_of }

type Few = Int where 1 <= it <= 8

test "a drawn group lists just its processes, and every other group's size is given" (
  places: List<Place?>,
  groups: Few,
  suspect: Few,
) {
  room = Room { groups, ranges: places.size + 1 }
  reading = read_picture(draw(tree_of(places), set_of([suspect]), room))

  var shown = Map<Text, List<Int>>(), hidden_sizes = List<Int>()
  for place in Place.all {
    there = List.filled_by(places.size, p => Int(p)).filter(p => places[p] == place)
    if there.is_empty() { continue }
    if reading.shown.has(place.frames) or there.has(suspect) {
      shown[place.frames] = there
    } else {
      hidden_sizes.push(there.size)
    }
  }

  expect reading.shown == shown
  expect reading.hidden_sizes.sorted() == hidden_sizes.sorted()
  expect shown.size == min(groups, shown.size + hidden_sizes.size)
}

test "a picture with every kind of line" {
  tree = tree_of([
    :solve,
    :barrier,
    :solve,
    :barrier,
    :barrier,
    :exit,
    :recursion,
    :helper,
    :barrier,
    :main,
    :helper,
  ])
  expect draw(tree, set_of([0, 6]), Room { groups: 3, ranges: 2 }).lines() == [
    "  11  (all)  [0-10]",
    "   9  ├─ main  [0-6,8-9]",
    "   7  │  ├─ solve  [0-4,6 +1 more]",
    "   4  │  │  ├─ barrier  [1,3-4 +1 more]",
    "   2  │  │  ├─ (no further call)  [0,2]  ← 1 stuck",
    "   1  │  │  └─ solve  [6]  ← stuck",
    "   2  │  └─ … hidden: 2 groups of 1",
    "   2  └─ … hidden: 1 group of 2",
  ]
}
