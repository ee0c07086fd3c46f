// Sorts the groups that never moved into the unusual, the doubtful and the common.
import ./calls { CallTree, Group, is_grouped, times_grouped }
import ./ranges { Ranges }
import ./sample { Sample }
import ./simulation { Outcome }

pub data Diagnosis {
  unusual: List<Group>,  // smallest first, since the fewer share a fate the likelier they caused it
  doubtful: List<Group>,  // as small, and in the same order, but too often missing to be sure of
  common: List<Group>,  // the other groups that never moved, largest first
}

// The size of the largest group that's unusual. A share of the job would be either less than one
// process of a small job, or a crowd in a large one. Those that weren't heard from twice can't be
// in any group, so they don't count.
pub fn unusual_limit(outcome: Outcome) -> Int {
  claim result >= 1
  claim result * result <= max(compared_count(outcome), 1) < (result + 1) * (result + 1)
  claim every group: Group { is_rare(group, outcome) == (size_of(group) <= result) }

  compared = outcome.moved.count() + outcome.still.processes.count()
  max(compared.isqrt(), 1)
}

pub spec fn size_of(group: Group) -> Int { group.processes.exact_count() }

// How many processes are known either to have moved or never to have moved.
pub spec fn compared_count(outcome: Outcome) -> Int {
  outcome.moved.exact_count() + outcome.still.processes.exact_count()
}

pub spec fn is_rare(group: Group, outcome: Outcome) -> Bool {
  size_of(group) <= 1 or size_of(group) * size_of(group) <= compared_count(outcome)
}

// Whether one of the group's processes is at a stack ending in more than half of the samples.
pub spec fn is_well_heard(group: Group, samples: [Sample]) -> Bool {
  any p: Int {
    group.processes.holds(p)
      and 2 * samples.count(sample => sample.tree.processes.holds(p)) > samples.size
  }
}

// Whether each group has just the processes that end at its stack in the tree.
pub spec fn are_true_to(groups: [Group], tree: CallTree) -> Bool {
  every group in groups {
    every p: Int { group.processes.holds(p) == tree.ends_at(group.stack, p) }
  }
}

pub spec fn is_smallest_first(groups: [Group]) -> Bool {
  every i in 0..groups.size {
    every j in 0..i { size_of(groups[j]) <= size_of(groups[i]) }
  }
}

pub spec fn is_largest_first(groups: [Group]) -> Bool {
  every i in 0..groups.size {
    every j in 0..i { size_of(groups[j]) >= size_of(groups[i]) }
  }
}

// Whether the lists have just the tree's processes, each once and under its own stack.
pub spec fn Diagnosis.lists_once(self, tree: CallTree) -> Bool {
  (every p: Int {
    tree.processes.holds(p)
      == (is_grouped(@unusual, p) or is_grouped(@doubtful, p) or is_grouped(@common, p))
  })
    and (every p: Int {
      times_grouped(@unusual, p) + times_grouped(@doubtful, p) + times_grouped(@common, p) <= 1
    })
    and are_true_to(@unusual, tree)
    and are_true_to(@doubtful, tree)
    and are_true_to(@common, tree)
}

// Whether each group is in the list that it belongs in.
pub spec fn Diagnosis.is_fair(self, outcome: Outcome) -> Bool {
  (every group in @unusual {
    is_rare(group, outcome) and is_well_heard(group, outcome.samples)
  })
    and (every group in @doubtful {
      is_rare(group, outcome) and not is_well_heard(group, outcome.samples)
    })
    and every group in @common { not is_rare(group, outcome) }
}

pub spec fn Diagnosis.is_in_order(self) -> Bool {
  is_smallest_first(@unusual) and is_smallest_first(@doubtful) and is_largest_first(@common)
}

pub fn diagnose(outcome: Outcome) -> Diagnosis {
  claim result.lists_once(outcome.still)
  claim result.is_fair(outcome) and result.is_in_order()

  // However many answers are lost, a crowd that's most of those who were compared isn't blamed.
  claim every group in result.unusual + result.doubtful {
    size_of(group) <= 1 or 2 * size_of(group) <= compared_count(outcome)
  }

  (small, common) = split_by_size(groups_by_size(outcome.still), unusual_limit(outcome))
  unusual = small.filter(group => not is_doubtful(group, outcome.samples))
  doubtful = small.filter(group => is_doubtful(group, outcome.samples))
  Diagnosis { unusual, doubtful, common }
}

// A busy process that's seldom heard from is easily caught in the same place each time. This goes
// by the samples alone, so a stack that came too late for its sample doesn't count.
fn is_doubtful(group: Group, samples: [Sample]) -> Bool {
  claim result == not is_well_heard(group, samples)

  for span in group.processes.spans {
    for process in span.from..span.to {
      answers = samples.count(sample => sample.tree.processes.has(process))
      if 2 * answers > samples.size { return false }
    }
  }

  true
}

fn groups_by_size(tree: CallTree) -> List<Group> {
  claim every p: Int { tree.processes.holds(p) == is_grouped(result, p) }
  claim every p: Int { times_grouped(result, p) <= 1 }
  claim are_true_to(result, tree) and is_smallest_first(result)

  tree.groups().sorted_by(group => {
    lowest = group.processes.lowest() else panic("a group is never empty")
    (group.processes.count(), lowest)
  })
}

// Returns the groups of up to `limit` processes, and then the others in the opposite order.
fn split_by_size(groups: [Group], limit: Int) -> (List<Group>, List<Group>) {
  proved require is_smallest_first(groups)
  claim every p: Int {
    is_grouped(groups, p) == (is_grouped(result.0, p) or is_grouped(result.1, p))
  }

  claim every p: Int {
    times_grouped(groups, p) == times_grouped(result.0, p) + times_grouped(result.1, p)
  }

  claim every tree: CallTree {
    if are_true_to(groups, tree) { are_true_to(result.0, tree) and are_true_to(result.1, tree) }
  }

  claim is_smallest_first(result.0) and every group in result.0 { size_of(group) <= limit }
  claim is_largest_first(result.1) and every group in result.1 { size_of(group) > limit }

  first_large = groups.find_where(group => group.processes.count() > limit) else groups.size
  (copy groups[..first_large], groups[first_large..].reversed())
}

// The processes of each unusual group, in the list's order.
pub fn Diagnosis.suspects(self) -> List<Ranges> {
  claim result.size == @unusual.size
  claim every at, group in @unusual { identical(result[at], group.processes) }

  @unusual.map(group => group.processes)
}
