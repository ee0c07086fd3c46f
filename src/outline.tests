import ./helpers { Place, set_of, stack, tree_of }

const job: List<Place?> = [:barrier, :barrier, :barrier, :solve, :solve, :exit, :recursion]

test "a run of calls becomes one line, and larger branches come first" {
  expect shorten(tree_of([:barrier, :recursion, :recursion, :solve]), [], 9)
    == :fork(stack("main solve"), set_of([0, 1, 2, 3]), [
      :group(stack("solve"), set_of([1, 2])),
      :group([], set_of([3])),
      :group(stack("barrier"), set_of([0])),
    ])
}

test "the largest groups are kept, and the others leave their sizes where they were" {
  expect shorten(tree_of(job), [], 1) == :fork(stack("main"), set_of([0, 1, 2, 3, 4, 5, 6]), [
    :fork(stack("solve"), set_of([0, 1, 2, 3, 4, 6]), [
      :group(stack("barrier"), set_of([0, 1, 2])),
      :hidden([2, 1]),
    ]),
    :hidden([1]),
  ])
}

test "a suspect's group is kept before a larger one" {
  expect shorten(tree_of(job), [set_of([5])], 1)
    == :fork(stack("main"), set_of([0, 1, 2, 3, 4, 5, 6]), [
      :group(stack("barrier"), set_of([5])),
      :hidden([2, 3, 1]),
    ])
}
