// Chooses which collectors crash and when, and which processes never answer.
import random
import ./counts { Positive }
import ./layout { Layout }
import ./simulation { Crash, Plan }

// Plans a crash for each of the `named` collectors, and for `extra` others that are chosen at
// random. Each comes while a sample is likely to be on its way down or up the tree.
pub fn crashes(plan: Plan, named: Set<Positive>, extra: Size, edit rng: random.Rng) -> List<Crash> {
  require named.size + extra <= plan.layout.collector_count()

  collectors = List.filled_by(plan.layout.collector_count(), i => Positive(i + 1))
  others = rng.sample(collectors.filter(number => not named.has(number)), extra)
  round_trip = plan.conditions.max_delay * (2 * plan.layout.depth())
  (named.keys() + others).map(collector => Crash {
    collector,
    sample: rng.between(1, plan.sample_count),
    after: round_trip / 100 * rng.below(100),
  })
}

pub fn silent_processes(layout: Layout, count: Size, edit rng: random.Rng) -> Set<Size> {
  require count <= layout.process_count

  Set.of(rng.sample(List.filled_by(layout.process_count, process => Size(process)), count))
}
