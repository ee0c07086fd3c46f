// Decides which groups that never moved are unusual or doubtful, and which processes to debug.
import ./calls { CallTree, Group, is_grouped, times_grouped }
import ./ranges { Ranges }
import ./sample { Sample }
import ./simulation { Outcome }

const max_picks = 5

pub type Reason =
  | stuck(Group)
  | possibly_stuck(Group)
  | always_missing(Ranges)
  | vanished(Ranges)
  | waiting(Group)
  | moving(Ranges)

pub data Pick { process: Size, reason: Reason }

pub data Diagnosis {
  unusual: List<Group>,  // smallest first, since the fewer share a fate the likelier they caused it
  doubtful: List<Group>,  // as small, and in the same order, but too often missing to be sure of
  common: List<Group>,  // the other groups that never moved, largest first
  picks: List<Pick>,
}

// The size of the largest group that's unusual. A share of the job would be either less than one
// process of a small job, or a crowd in a large one. Those that weren't heard from twice can't be
// in any group, so they don't count.
pub fn unusual_limit(outcome: Outcome) -> Int {
  claim result >= 1
  claim result * result <= max(compared_count(outcome), 1) < (result + 1) * (result + 1)
  claim every group: Group { is_rare(group, outcome) == (size_of(group) <= result) }

  compared = outcome.moved.count() + outcome.still.processes.count()
  max(compared.isqrt(), 1)
}

pub spec fn size_of(group: Group) -> Int { group.processes.exact_count() }

// How many processes are known either to have moved or never to have moved.
pub spec fn compared_count(outcome: Outcome) -> Int {
  outcome.moved.exact_count() + outcome.still.processes.exact_count()
}

pub spec fn is_rare(group: Group, outcome: Outcome) -> Bool {
  opaque

  size_of(group) <= 1 or size_of(group) * size_of(group) <= compared_count(outcome)
}

// Whether one of the group's processes is at a stack ending in more than half of the samples.
pub spec fn is_well_heard(group: Group, samples: [Sample]) -> Bool {
  any p: Int {
    group.processes.holds(p)
      and 2 * samples.count(sample => sample.tree.processes.holds(p)) > samples.size
  }
}

// Whether each group has just the processes that end at its stack in the tree.
pub spec fn are_true_to(groups: [Group], tree: CallTree) -> Bool {
  every group in groups {
    every p: Int { group.processes.holds(p) == tree.ends_at(group.stack, p) }
  }
}

pub spec fn is_smallest_first(groups: [Group]) -> Bool {
  every i in 0..groups.size {
    every j in 0..i { size_of(groups[j]) <= size_of(groups[i]) }
  }
}

pub spec fn is_largest_first(groups: [Group]) -> Bool {
  every i in 0..groups.size {
    every j in 0..i { size_of(groups[j]) >= size_of(groups[i]) }
  }
}

pub spec fn misses_last_two(samples: [Sample], p: Int) -> Bool {
  samples.size >= 2
    and samples[samples.size - 2].missing.holds(p)
    and samples[samples.size - 1].missing.holds(p)
}

pub spec fn has_vanished(samples: [Sample], p: Int) -> Bool {
  misses_last_two(samples, p) and any sample in samples { not sample.missing.holds(p) }
}

// Whether the reason that's given for a pick is true of its process.
pub spec fn Pick.is_fair(
  self,
  unusual: [Group],
  doubtful: [Group],
  common: [Group],
  outcome: Outcome,
) -> Bool {
  match @reason {
    :stuck(group) => group.processes.holds(@process)
      and any each in unusual { identical(each, group) }
    :possibly_stuck(group) =>
      group.processes.holds(@process) and doubtful.size > 0 and identical(doubtful[0], group)
    :waiting(group) => group.processes.holds(@process)
      and common.size > 0
      and (identical(common[0], group) or identical(common[common.size - 1], group))
    :always_missing(_) => every sample in outcome.samples { sample.missing.holds(@process) }
    :vanished(_) => has_vanished(outcome.samples, @process)
    :moving(_) => outcome.moved.holds(@process)
      and any sample in outcome.samples { not sample.missing.holds(@process) }
  }
}

pub spec fn are_distinct(picks: [Pick]) -> Bool {
  every i in 0..picks.size {
    every j in 0..i { picks[j].process != picks[i].process }
  }
}

// Whether one of these processes is picked, if there are any and the five picks aren't used up.
pub spec fn represents(picks: [Pick], processes: Ranges) -> Bool {
  opaque

  picks.size == 5
    or (every p: Int { not processes.holds(p) })
    or any chosen in picks { processes.holds(chosen.process) }
}

pub spec fn represents_vanished(picks: [Pick], samples: [Sample]) -> Bool {
  opaque

  picks.size == 5
    or (every p: Int { not has_vanished(samples, p) })
    or any chosen in picks { has_vanished(samples, chosen.process) }
}

pub spec fn leaves_absent_out_of_moving(picks: [Pick], samples: [Sample]) -> Bool {
  opaque

  every chosen in picks {
    if chosen.reason is :moving(movers) {
      movers.holds(chosen.process)
        and every p: Int { not (movers.holds(p) and misses_last_two(samples, p)) }
    }
  }
}

pub fn diagnose(outcome: Outcome) -> Diagnosis {
  // Everyone who never moved is listed, under their own stack.
  claim every p: Int {
    outcome.still.processes.holds(p)
      == (is_grouped(result.unusual, p)
        or is_grouped(result.doubtful, p)
        or is_grouped(result.common, p))
  }

  // Nobody is in two lists, or twice in one.
  claim every p: Int {
    times_grouped(result.unusual, p)
        + times_grouped(result.doubtful, p)
        + times_grouped(result.common, p)
      <= 1
  }

  claim are_true_to(result.unusual, outcome.still)
    and are_true_to(result.doubtful, outcome.still)
    and are_true_to(result.common, outcome.still)

  claim every group in result.unusual {
    is_rare(group, outcome) and is_well_heard(group, outcome.samples)
  }

  claim every group in result.doubtful {
    is_rare(group, outcome) and not is_well_heard(group, outcome.samples)
  }

  claim every group in result.common { not is_rare(group, outcome) }

  // However many answers are lost, a crowd that's most of those who were compared isn't blamed.
  claim every group in result.unusual + result.doubtful {
    size_of(group) <= 1 or 2 * size_of(group) <= compared_count(outcome)
  }

  claim is_smallest_first(result.unusual) and is_smallest_first(result.doubtful)
  claim is_largest_first(result.common)
  claim result.picks.size <= 5 and are_distinct(result.picks)
  claim every chosen in result.picks {
    chosen.is_fair(result.unusual, result.doubtful, result.common, outcome)
  }

  // Nobody is sent to debug a process as stuck or waiting when it's known to have moved.
  claim every chosen in result.picks {
    if chosen.reason is :stuck(_) | :possibly_stuck(_) | :waiting(_) {
      not outcome.moved.holds(chosen.process)
    }
  }

  // Nobody who has stopped answering is said to be still moving, or counted among those who are.
  claim leaves_absent_out_of_moving(result.picks, outcome.samples)

  // If any have vanished, one of them is picked, unless the five picks are used up.
  claim represents_vanished(result.picks, outcome.samples)

  // The groups that are likeliest to have caused a hang aren't passed over, whichever list has
  // them.
  claim every group in result.unusual { represents(result.picks, group.processes) }
  claim if result.doubtful.first() is some(smallest) {
    represents(result.picks, smallest.processes)
  }

  claim if result.common.last() is some(smallest) { represents(result.picks, smallest.processes) }

  // Nor is the crowd to compare them with.
  claim if result.common.first() is some(largest) { represents(result.picks, largest.processes) }

  last = outcome.samples.last() else panic("a run has at least one sample")
  (small, common) = split_by_size(groups_by_size(outcome.still), unusual_limit(outcome))
  unusual = small.filter(group => not is_doubtful(group, outcome.samples))
  doubtful = small.filter(group => is_doubtful(group, outcome.samples))
  picks = choose_picks(unusual, doubtful, common, outcome, last)
  Diagnosis { unusual, doubtful, common, picks }
}

// A busy process that's seldom heard from is easily caught in the same place each time. This goes
// by the samples alone, so a stack that came too late for its sample doesn't count.
fn is_doubtful(group: Group, samples: [Sample]) -> Bool {
  claim result == not is_well_heard(group, samples)

  for span in group.processes.spans {
    for process in span.from..span.to {
      answers = samples.count(sample => sample.tree.processes.has(process))
      if 2 * answers > samples.size { return false }
    }
  }

  true
}

fn groups_by_size(tree: CallTree) -> List<Group> {
  claim every p: Int { tree.processes.holds(p) == is_grouped(result, p) }
  claim every p: Int { times_grouped(result, p) <= 1 }
  claim are_true_to(result, tree) and is_smallest_first(result)

  tree.groups().sorted_by(group => {
    lowest = group.processes.lowest() else panic("a group is never empty")
    (group.processes.count(), lowest)
  })
}

// Returns the groups of up to `limit` processes, and then the others in the opposite order.
fn split_by_size(groups: [Group], limit: Int) -> (List<Group>, List<Group>) {
  proved require is_smallest_first(groups)
  claim every p: Int {
    is_grouped(groups, p) == (is_grouped(result.0, p) or is_grouped(result.1, p))
  }

  claim every p: Int {
    times_grouped(groups, p) == times_grouped(result.0, p) + times_grouped(result.1, p)
  }

  claim every tree: CallTree {
    if are_true_to(groups, tree) { are_true_to(result.0, tree) and are_true_to(result.1, tree) }
  }

  claim is_smallest_first(result.0) and every group in result.0 { size_of(group) <= limit }
  claim is_largest_first(result.1) and every group in result.1 { size_of(group) > limit }

  first_large = groups.find_where(group => group.processes.count() > limit) else groups.size
  (copy groups[..first_large], groups[first_large..].reversed())
}

fn choose_picks(
  unusual: [Group],
  doubtful: [Group],
  common: [Group],
  outcome: Outcome,
  last: Sample,
) -> List<Pick> {
  claim result.size <= max_picks and are_distinct(result)
  claim every chosen in result { chosen.is_fair(unusual, doubtful, common, outcome) }
  claim leaves_absent_out_of_moving(result, outcome.samples)
  claim represents_vanished(result, outcome.samples)
  claim every group in unusual { represents(result, group.processes) }
  claim if doubtful.first() is some(smallest) { represents(result, smallest.processes) }
  claim if common.last() is some(smallest) { represents(result, smallest.processes) }
  claim if common.first() is some(largest) { represents(result, largest.processes) }

  always_missing = missing_from_all(outcome.samples)
  gone = missing_from_all(outcome.samples.last_items(2))

  // The suspects come first, and then ordinary processes to compare them with.
  var reasons = unusual.map(group => Reason.stuck(group))
  if doubtful.first() is some(smallest) { reasons.push(:possibly_stuck(smallest)) }
  reasons.push(:always_missing(always_missing))
  reasons.push(:vanished(gone.minus(always_missing)))
  if common is [_, .., smallest] { reasons.push(:waiting(smallest)) }
  if common.first() is some(largest) { reasons.push(:waiting(largest)) }
  reasons.push(:moving(outcome.moved.minus(gone)))

  // A process that never moved can also have vanished, or be in no sample if its answers were late.
  var picks = List<Pick>(), taken = ranges.empty()
  for at, reason in reasons {
    invariant every p: Int {
      taken.holds(p) == any each in picks { each.process == p }
    }

    invariant every done in reasons[..at] { represents(picks, done.processes()) }

    if picks.size == max_picks { break }
    chosen = pick(reason, taken, last.missing) else continue
    taken = taken.union(ranges.single(chosen.process))
    picks.push(chosen)
  }

  picks
}

fn missing_from_all(samples: [Sample]) -> Ranges {
  require not samples.is_empty()
  claim every p: Int {
    result.holds(p) == every sample in samples { sample.missing.holds(p) }
  }

  var missing = samples[0].missing
  for sample in samples { missing = missing.intersection(sample.missing) }

  missing
}

pub fn Reason.processes(self) -> Ranges {
  match self {
    :stuck(group) | :possibly_stuck(group) | :waiting(group) => group.processes
    :always_missing(processes) | :vanished(processes) | :moving(processes) => processes
  }
}

// Prefers a process that answered in the last sample, since a debugger can probably reach it.
fn pick(reason: Reason, taken: Ranges, missing: Ranges) -> Pick? {
  claim if result is some(chosen) {
    reason.processes().holds(chosen.process)
      and not taken.holds(chosen.process)
      and identical(chosen.reason, reason)
  }

  claim if result is none {
    every p: Int { taken.holds(p) or not reason.processes().holds(p) }
  }

  processes = reason.processes().minus(taken)
  process = try (processes.minus(missing).lowest() else processes.lowest())
  Pick { process, reason }
}

// The processes of each unusual group, in the list's order.
pub fn Diagnosis.suspects(self) -> List<Ranges> {
  claim result.size == @unusual.size
  claim every at, group in @unusual { identical(result[at], group.processes) }

  @unusual.map(group => group.processes)
}
