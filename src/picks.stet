// Chooses a few processes to debug.
import ./calls { Group }
import ./diagnosis { Diagnosis }
import ./ranges { Ranges }
import ./sample { Sample }
import ./simulation { Outcome }

const max_picks = 5

pub type Reason =
  | stuck(Group)
  | possibly_stuck(Group)
  | always_missing(Ranges)
  | vanished(Ranges)
  | waiting(Group)
  | moving(Ranges)

pub data Pick { process: Size, reason: Reason }

pub spec fn misses_last_two(samples: [Sample], p: Int) -> Bool {
  samples.size >= 2
    and samples[samples.size - 2].missing.holds(p)
    and samples[samples.size - 1].missing.holds(p)
}

pub spec fn has_vanished(samples: [Sample], p: Int) -> Bool {
  misses_last_two(samples, p) and any sample in samples { not sample.missing.holds(p) }
}

// Whether the reason that's given for a pick is true of its process.
pub spec fn Pick.is_fair(self, found: Diagnosis, outcome: Outcome) -> Bool {
  match @reason {
    :stuck(group) => group.processes.holds(@process)
      and any each in found.unusual { identical(each, group) }
    :possibly_stuck(group) => group.processes.holds(@process)
      and found.doubtful.size > 0
      and identical(found.doubtful[0], group)
    :waiting(group) => group.processes.holds(@process)
      and found.common.size > 0
      and (identical(found.common[0], group)
        or identical(found.common[found.common.size - 1], group))
    :always_missing(_) => every sample in outcome.samples { sample.missing.holds(@process) }
    :vanished(_) => has_vanished(outcome.samples, @process)
    // Nobody who misses the last two samples is called still moving, or counted among those who
    // are.
    :moving(movers) => movers.holds(@process)
      and outcome.moved.holds(@process)
      and (any sample in outcome.samples { not sample.missing.holds(@process) })
      and every p: Int {
        not (movers.holds(p) and misses_last_two(outcome.samples, p))
      }
  }
}

pub spec fn are_distinct(picks: [Pick]) -> Bool {
  every i in 0..picks.size {
    every j in 0..i { picks[j].process != picks[i].process }
  }
}

// Whether a process of this kind is picked, if there are any and the five picks aren't used up.
pub spec fn represents(picks: [Pick], is_of_kind: fn(Int) -> Bool) -> Bool {
  picks.size == 5
    or (every p: Int { not is_of_kind(p) })
    or any chosen in picks { is_of_kind(chosen.process) }
}

pub fn choose(found: Diagnosis, outcome: Outcome) -> List<Pick> {
  proved require found.lists_once(outcome.still) and found.is_fair(outcome) and found.is_in_order()
  claim result.size <= 5 and are_distinct(result)
  claim every chosen in result { chosen.is_fair(found, outcome) }

  // Nobody is sent to debug a process as stuck or waiting when it's known to have moved.
  claim every chosen in result {
    if chosen.reason is :stuck(_) | :possibly_stuck(_) | :waiting(_) {
      not outcome.moved.holds(chosen.process)
    }
  }

  // The likeliest causes of a hang aren't passed over, whichever list has them.
  claim represents(result, p => has_vanished(outcome.samples, p))
  claim every group in found.unusual { represents(result, p => group.processes.holds(p)) }
  claim if found.doubtful.first() is some(smallest) {
    represents(result, p => smallest.processes.holds(p))
  }

  claim if found.common.last() is some(smallest) {
    represents(result, p => smallest.processes.holds(p))
  }

  // Nor is the crowd to compare them with.
  claim if found.common.first() is some(largest) {
    represents(result, p => largest.processes.holds(p))
  }

  last = outcome.samples.last() else panic("a run has at least one sample")
  reasons = reasons_in_order(found, outcome)

  // A process that never moved can also have vanished, or be in no sample if its answers were late.
  var picks = List<Pick>(), taken = ranges.empty()
  for at, reason in reasons {
    invariant every p: Int {
      taken.holds(p) == any each in picks { each.process == p }
    }

    invariant every done in reasons[..at] { represents(picks, p => done.processes().holds(p)) }

    if picks.size == max_picks { break }
    chosen = pick(reason, taken, last.missing) else continue
    taken = taken.union(ranges.single(chosen.process))
    picks.push(chosen)
  }

  picks
}

// The suspects come first, and then ordinary processes to compare them with.
fn reasons_in_order(found: Diagnosis, outcome: Outcome) -> List<Reason> {
  always_missing = missing_from_all(outcome.samples)
  missing_last_two = missing_from_all(outcome.samples.last_items(2))

  var reasons = found.unusual.map(group => Reason.stuck(group))
  if found.doubtful.first() is some(smallest) { reasons.push(:possibly_stuck(smallest)) }
  reasons.push(:always_missing(always_missing))
  reasons.push(:vanished(missing_last_two.minus(always_missing)))
  if found.common is [_, .., smallest] { reasons.push(:waiting(smallest)) }
  if found.common.first() is some(largest) { reasons.push(:waiting(largest)) }
  reasons.push(:moving(outcome.moved.minus(missing_last_two)))
  reasons
}

fn missing_from_all(samples: [Sample]) -> Ranges {
  require not samples.is_empty()
  claim every p: Int {
    result.holds(p) == every sample in samples { sample.missing.holds(p) }
  }

  var missing = samples[0].missing
  for sample in samples { missing = missing.intersection(sample.missing) }

  missing
}

pub fn Reason.processes(self) -> Ranges {
  match self {
    :stuck(group) | :possibly_stuck(group) | :waiting(group) => group.processes
    :always_missing(processes) | :vanished(processes) | :moving(processes) => processes
  }
}

// Prefers a process that answered in the last sample, since a debugger can probably reach it.
fn pick(reason: Reason, taken: Ranges, missing: Ranges) -> Pick? {
  claim if result is some(chosen) {
    reason.processes().holds(chosen.process)
      and not taken.holds(chosen.process)
      and identical(chosen.reason, reason)
  }

  claim if result is none {
    every p: Int { taken.holds(p) or not reason.processes().holds(p) }
  }

  processes = reason.processes().minus(taken)
  process = try (processes.minus(missing).lowest() else processes.lowest())
  Pick { process, reason }
}
