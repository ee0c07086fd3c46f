import random
import ./helpers { frozen }
import ./layout { Layout }
import ./simulation { Plan, StackAt }

// Takes three samples of 25 processes, where a group of up to five is unusual if all answer.
pub fn outcome_of(stack_at: StackAt) -> Outcome {
  simulation.run(Plan { layout: Layout.new(25, 4), sample_count: 3 }, random.new(1), stack_at)
}

// One process is silent, so the limit is four.
pub fn two_small_groups() -> Outcome {
  outcome_of((process, sample) => match process {
    0..=4 => frozen("barrier")
    5..=8 => frozen("read")
    9 => frozen("lock")
    10 => none
    else => frozen("step_{sample}")
  })
}

pub fn all_apart() -> Outcome { outcome_of((process, _) => frozen("place_{process}")) }

pub fn three_crowds() -> Outcome {
  outcome_of((process, _) => match process {
    0..=7 => frozen("read")
    8..=18 => frozen("barrier")
    else => frozen("write")
  })
}

fn labels(groups: [Group]) -> List<Text> { groups.map(group => group.processes.label(9)) }

test "small groups are unusual" {
  found = diagnose(two_small_groups())
  expect labels(found.unusual) == ["9", "5-8"]
  expect labels(found.common) == ["0-4"]
  expect found.suspects().map(set => set.label(9)) == ["9", "5-8"]
}

test "a stuck process is singled out even where others pass through" {
  outcome = outcome_of((process, sample) => frozen("step_{if process == 9 { 3 } else { sample }}"))
  expect labels(diagnose(outcome).unusual) == ["9"]
}

test "any number of groups can be unusual" { expect diagnose(all_apart()).unusual.size == 25 }

test "common groups come largest first" {
  expect labels(diagnose(three_crowds()).common) == ["8-18", "0-7", "19-24"]
}
