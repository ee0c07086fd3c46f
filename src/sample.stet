// One finished sample of the whole job.
import ./calls { CallTree }
import ./counts { Positive }
import ./ranges { Ranges, Span }

pub type Sample {
  pub readonly process_count: Positive,
  pub readonly tree: CallTree,
  pub readonly missing: Ranges,
}
  // Each of the job's processes is in the tree or missing, and not both. Nothing else is in either.
  claim every p: Int {
    (0 <= p < @process_count) == (@tree.processes.holds(p) or @missing.holds(p))
  }
  claim every p: Int { not (@tree.processes.holds(p) and @missing.holds(p)) }

// Whoever didn't get a stack to the top is missing, so no collector has to report a loss.
pub fn Sample.new(process_count: Positive, take tree: CallTree) -> Sample {
  claim result.process_count == process_count and identical(result.tree, old tree)

  everyone = ranges.of_span(Span { from: 0, to: process_count })
  if not tree.processes.minus(everyone).is_empty() { panic("a stack came from outside the job") }
  Sample { process_count, missing: everyone.minus(tree.processes), tree }
}

// Every process is at exactly one stack ending, or else is missing and at none.
pub proof fn appears_once(sample: Sample, p: Int, other: [Text]) {
  require 0 <= p < sample.process_count
  claim sample.tree.ends_at(other, p)
    == (not sample.missing.holds(p) and other == sample.tree.stack_of(p))

  calls.has_one_stack(sample.tree, other, sample.tree.stack_of(p), p)
}

// To be at a stack ending in no more than half of the samples is to be missing from at least half.
pub proof fn heard_or_missing(samples: [Sample], p: Int) {
  require every sample in samples { 0 <= p < sample.process_count }
  claim samples.count(sample => sample.tree.processes.holds(p))
      + samples.count(sample => sample.missing.holds(p))
    == samples.size
}
