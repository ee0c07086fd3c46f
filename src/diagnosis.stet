// Decides which of the groups that never moved are unusual, and which processes to debug.
import ./calls { Group }
import ./ranges { Ranges }
import ./simulation { Outcome }

const max_picks = 5

pub type Reason = stuck(Group) | always_missing(Ranges) | waiting(Group) | moving(Ranges)

pub data Pick { process: Size, reason: Reason }

pub data Diagnosis {
  unusual: List<Group>,  // smallest first, since the fewer share a fate the likelier they caused it
  common: List<Group>,   // the other groups that never moved, largest first
  picks: List<Pick>,
}

// The size of the largest group that's unusual. A share of the job would be either less than one
// process of a small job, or a crowd in a large one.
pub fn unusual_limit(process_count: Size) -> Int { process_count.isqrt() }

pub fn diagnose(outcome: Outcome) -> Diagnosis {
  last = outcome.samples.last() else panic("a run has at least one sample")
  limit = unusual_limit(last.process_count)
  groups = outcome.still.groups().sorted_by(group => {
    lowest = group.processes.lowest() else panic("a group is never empty")
    (group.processes.count(), lowest)
  })

  unusual = groups.filter(group => group.processes.count() <= limit)
  common = groups.filter(group => group.processes.count() > limit).reversed()

  var always_missing = last.missing
  for sample in outcome.samples { always_missing = always_missing.intersection(sample.missing) }

  // The suspects come first, and then ordinary processes to compare them with.
  var reasons = unusual.map(group => Reason.stuck(group))
  reasons.push(:always_missing(always_missing))
  if common.first() is some(largest) { reasons.push(:waiting(largest)) }
  reasons.push(:moving(outcome.moved.minus(always_missing)))

  var picks = reasons.filter_map(reason => pick(reason, last.missing))
  picks.truncate(max_picks)
  Diagnosis { unusual, common, picks }
}

pub fn Reason.processes(self) -> Ranges {
  match self {
    :stuck(group) | :waiting(group) => group.processes
    :always_missing(processes) | :moving(processes) => processes
  }
}

// Prefers a process that answered in the last sample, since a debugger can probably reach it.
fn pick(reason: Reason, missing: Ranges) -> Pick? {
  claim if result is some(chosen) { reason.processes().holds(chosen.process) }

  processes = reason.processes()
  process = try (processes.minus(missing).lowest() else processes.lowest())
  Pick { process, reason }
}

// Every process in an unusual group.
pub fn Diagnosis.suspects(self) -> Ranges {
  var suspects = ranges.empty()
  for group in @unusual { suspects = suspects.union(group.processes) }
  suspects
}
