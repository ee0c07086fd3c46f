import ./helpers { Place, members, set_of, stacks_of, tree_of }

fn history_of(samples: [List<Place?>]) -> History {
  var history = History.new()
  for index, sample in samples { history.record(index + 1, tree_of(sample), ranges.empty()) }
  history
}

test "a process is still if it answered at least twice, and always the same" (
  samples: List<List<Place?>>,
) {
  still = history_of(samples).still()
  for process in 0..=(samples.map(sample => sample.size).max() else 0) {
    places = samples.filter_map(sample => try sample.get(process))
    is_still = places.size >= 2 and places.all(place => place == places[0])
    expected: List<Text> = if is_still { [places[0].frames] } else { [] }
    expect stacks_of(still, process) == expected
  }
}

test "a process that comes back to where it was has still moved" {
  history = history_of([[:solve, :solve], [:barrier, :solve], [:solve, :solve]])
  expect members(history.still().processes) == [1]
}

test "samples are compared across one that a process missed" {
  history = history_of([[:solve, :solve, :solve], [none, none, none], [:solve, :main, none]])
  expect members(history.still().processes) == [0]
  expect members(history.moved) == [1]
}

test "a move that only a lower collector saw still counts" {
  var history = history_of([[:solve, :solve]])
  history.record(2, tree_of([:solve, :solve]), set_of([0]))
  expect members(history.still().processes) == [1]
}

test "an answer that's recorded twice is still only one answer" {
  var history = history_of([[:solve, none]])
  history.record(2, tree_of([none, :solve]), ranges.empty())
  history.record(1, tree_of([:solve, :solve]), ranges.empty())
  expect members(history.still().processes) == [1]
}
