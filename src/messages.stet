// What the nodes say to each other. Any message may be lost, late or out of order.
import ./calls { CallTree, Stack }
import ./motion
import ./ranges { Ranges }

// Each message starts with the number of the sample that it's about. They count from 1.
pub type Message =
  | ask(Size)  // from a parent, again and again until it has the answer
  | working(Size)  // from a collector that's alive, but is waiting for its own children
  | stack(Size, Frozen<Stack>)  // a process's answer
  | report(Size, Report)  // a collector's answer

pub data Report {
  tree: CallTree = calls.empty(),
  moved: Ranges = ranges.empty(),  // the processes that were seen to move, in any sample so far
  lost: Ranges = ranges.empty(),   // the collectors whose children have been adopted
}

// Whether, for all that the reports show, process `p` may always have been at `stack`.
pub spec fn all_allow(reports: [Report], stack: [Text], p: Int) -> Bool {
  every report in reports { motion.allows(report.tree, report.moved, stack, p) }
}

pub spec fn any_lists(reports: [Report], p: Int) -> Bool {
  any report in reports { report.tree.processes.holds(p) }
}

// Merges by halves, so that a collector with thousands of children doesn't take quadratic time.
pub fn combine(reports: [Report]) -> Report {
  // No process is dropped, and none gets a stack that it wasn't reported with.
  claim every p: Int {
    result.tree.processes.holds(p) == any report in reports { report.tree.processes.holds(p) }
  }

  claim every stack: [Text], p: Int {
    if result.tree.ends_at(stack, p) {
      any report in reports { report.tree.ends_at(stack, p) }
    }
  }

  // A process has moved just when a report says so, or two of them give it different stacks.
  claim every stack: [Text], p: Int {
    motion.allows(result.tree, result.moved, stack, p) == all_allow(reports, stack, p)
  }

  if reports.is_empty() { return Report {} }
  if reports.size == 1 { return reports[0] }

  a = combine(reports[..reports.size / 2])
  b = combine(reports[reports.size / 2..])
  moved = a.moved.union(b.moved).union(a.tree.differing(b.tree))
  Report { tree: a.tree.merge(b.tree), moved, lost: a.lost.union(b.lost) }
}
