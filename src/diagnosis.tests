import random
import ./helpers { frozen }
import ./layout { Layout }
import ./simulation { Plan, StackAt }

// Diagnoses three samples of 25 processes, where a group of up to five is unusual if all answer.
fn diagnose_job(stack_at: StackAt) -> Diagnosis {
  diagnose(
    simulation.run(Plan { layout: Layout.new(25, 4), sample_count: 3 }, random.new(1), stack_at)
  )
}

fn labels(groups: [Group]) -> List<Text> { groups.map(group => group.processes.label(9)) }

fn picked(diagnosis: Diagnosis) -> List<Int> { diagnosis.picks.map(each => Int(each.process)) }

test "small groups are unusual, and are picked before the rest" {
  // One process is silent, so the limit is four.
  diagnosis = diagnose_job((process, sample) => match process {
    0..=4 => frozen("barrier")
    5..=8 => frozen("read")
    9 => frozen("lock")
    10 => none
    else => frozen("step_{sample}")
  })

  expect labels(diagnosis.unusual) == ["9", "5-8"]
  expect labels(diagnosis.common) == ["0-4"]
  expect diagnosis.suspects().map(set => set.label(9)) == ["9", "5-8"]
  expect picked(diagnosis) == [9, 5, 10, 0, 11]
}

test "a stuck process is singled out even where others pass through" {
  diagnosis =
    diagnose_job((process, sample) => frozen("step_{if process == 9 { 3 } else { sample }}"))
  expect labels(diagnosis.unusual) == ["9"]
}

test "a process that still answers stands for its group" {
  diagnosis = diagnose_job((process, sample) => if process == 0 and sample == 3 {
    none
  } else {
    frozen("barrier")
  })

  expect picked(diagnosis) == [1]
}

test "only a few are picked, however many groups are unusual" {
  diagnosis = diagnose_job((process, _) => frozen("place_{process}"))
  expect diagnosis.unusual.size == 25 and diagnosis.picks.size == 5
}

test "common groups come largest first, and the smallest is picked before the largest" {
  diagnosis = diagnose_job((process, _) => match process {
    0..=7 => frozen("read")
    8..=18 => frozen("barrier")
    else => frozen("write")
  })

  expect labels(diagnosis.common) == ["8-18", "0-7", "19-24"]
  expect picked(diagnosis) == [19, 8]
}
