import ./helpers { expand, members, numbers_where, set_of }

type Small = Int where 0 <= it < 24

test "sets agree with plain lists" (some_numbers: List<Small>, others: List<Small>) {
  a = some_numbers.map(n => Int(n))
  b = others.map(n => Int(n))
  expect members(set_of(a).union(set_of(b))) == numbers_where(24, n => a.has(n) or b.has(n))
  expect members(set_of(a).minus(set_of(b))) == numbers_where(24, n => a.has(n) and not b.has(n))
  expect members(set_of(a).intersection(set_of(b))) == numbers_where(24, n => a.has(n) and b.has(n))
  expect numbers_where(25, n => set_of(a).has(n)) == numbers_where(25, n => a.has(n))
  expect set_of(a).count() == Set.of(a).size
  expect set_of(a).lowest() == a.min()
}

test "neighbors join into one range, in whatever order they come" {
  expect set_of([3, 1, 7, 2]).spans == [Span { from: 1, to: 4 }, Span { from: 7, to: 8 }]
}

test "a label expands to the set's numbers" (numbers: List<Small>) {
  set = set_of(numbers.map(n => Int(n)))
  expect expand(set.label(24)) == numbers_where(24, n => numbers.any(each => each == n))
}

test "a shortened label counts the numbers that it leaves out" {
  set = set_of([0, 1, 2, 5, 8, 9, 11])
  expect set.label(4) == "0-2,5,8-9,11"
  expect set.label(2) == "0-2,5 +3 more"
}

test "large numbers are written in full" {
  expect set_of([999, 1000, 1001, 4095, 2_147_483_646]).label(3) == "999-1001,4095,2147483646"
}

test "a union of many sets has the numbers of them all" (lists: List<List<Small>>) {
  numbers = lists.map(list => list.map(n => Int(n)))
  expect members(union_of(numbers.map(list => set_of(list))))
    == numbers_where(24, n => numbers.any(list => list.has(n)))
}
