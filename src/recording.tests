import ./helpers { Place, frozen, stack }

type Small = Int where 0 <= it < 24
type Width = Int where 1 <= it <= 6

test "a roster agrees with a plain list of each process's stack" (
  additions: List<(Small, Width, Place)>,
) {
  var roster = Roster.new(), expected = List<Stack?>.filled(30, none)
  for (from, width, place) in additions {
    span = Span { from, to: from + width }
    if expected[span.from..span.to].find_where(each => each is not none) is some(offset) {
      expect roster.add(span, frozen(place.frames)) fails ListedTwice { process: from + offset }
    } else {
      roster.add(span, frozen(place.frames))
      for process in span.from..span.to { expected[process] = stack(place.frames) }
    }

    expect List.filled_by(30, process => roster.stack_of(process)?.value) == expected
  }
}

test "a recording's samples are numbered from 1" {
  var first = Roster.new()
  first.add(Span { from: 0, to: 2_147_483_647 }, frozen("main"))
  recording = Recording { process_count: 2_147_483_647, samples: [first, Roster.new()] }
  expect recording.stack_at(2_147_483_646, 1)?.value == stack("main")
  expect recording.stack_at(2_147_483_646, 2) is none
}
