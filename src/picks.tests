import ./diagnosis { all_apart, diagnose, outcome_of, three_crowds, two_small_groups }
import ./helpers { frozen }

fn picked(outcome: Outcome) -> List<Int> {
  choose(diagnose(outcome), outcome).map(each => Int(each.process))
}

test "unusual groups are picked before the rest" {
  expect picked(two_small_groups()) == [9, 5, 10, 0, 11]
}

test "a process that still answers stands for its group" {
  outcome = outcome_of((process, sample) => if process == 0 and sample == 3 {
    none
  } else {
    frozen("barrier")
  })

  expect picked(outcome) == [1]
}

test "only a few are picked, however many groups are unusual" {
  expect picked(all_apart()).size == 5
}

test "the smallest common group is picked before the largest" {
  expect picked(three_crowds()) == [19, 8]
}
