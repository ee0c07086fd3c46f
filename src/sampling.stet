// Takes the samples of a made-up or recorded job, with the faults that the options ask for.
import random
import ./command_line { Options, refusal }
import ./counts { Positive }
import ./faults
import ./job { Job }
import ./layout { Layout }
import ./network { Conditions }
import ./recording { Recording }
import ./simulation { Outcome, Plan, StackAt }

pub data Run { plan: Plan, outcome: Outcome }

// Samples the recording, or a made-up job if there's none.
pub fn take_samples(options: Options, take recorded: Recording?) -> Run {
  // The job, the crashes, the silent processes and the network draw from this in that order. So
  // adding a fault doesn't change who's stuck, and another order would change every seed's run.
  var rng = random.new(options.seed)
  match take recorded {
    none => sample_made_up_job(options, edit rng)
    some(whole) => sample_recording(options, whole, edit rng)
  }
}

fn sample_made_up_job(options: Options, edit rng: random.Rng) -> Run {
  count = options.processes else 4096
  subject = Job.new(options.job else :ring, count, edit rng)
  simulate_with_faults(options, count, options.samples else 5, edit rng, (process, sample) => {
    Frozen.of(subject.stack_at(process, sample))
  })
}

fn sample_recording(options: Options, take whole: Recording, edit rng: random.Rng) -> Run {
  // Just the samples from `--from` on are taken, and each lists a process only under the stack that
  // the recording gives it under that sample's number.
  claim if succeeds {
    options.first_sample() + result.outcome.samples.size == (old whole).samples.size + 1
  }

  claim if succeeds {
    every index, sample in result.outcome.samples {
      every stack: [Text], p: Int {
        if sample.tree.ends_at(stack, p) {
          (old whole).gives(options.first_sample() + index, stack, p)
        }
      }
    }
  }

  last = whole.samples.size
  recorded = whole.starting_at(options.first_sample())
    else fail refusal("--from names a sample that isn't there: the recording has {last}")

  count = recorded.process_count
  simulate_with_faults(options, count, recorded.samples.size, edit rng, (process, sample) => {
    recorded.stack_at(process, sample)
  })
}

// Chooses the crashes and the silent processes, and runs the collectors on a job of either kind.
fn simulate_with_faults(
  options: Options,
  process_count: Positive,
  sample_count: Positive,
  edit rng: random.Rng,
  stack_at: StackAt,
) -> Run {
  layout = Layout.new(process_count, options.fanout)
  check_faults(options, layout)

  conditions = Conditions { loss: options.loss, max_delay: options.delay }
  var plan = Plan { layout, sample_count, conditions }
  plan.crashes = faults.crashes(plan, Set.of(options.crash), options.crashes, edit rng)
  silent = faults.silent_processes(plan.layout, options.silent, edit rng)
  outcome = simulation.run(plan, rng, (process, sample) => {
    if silent.has(process) { none } else { stack_at(process, sample) }
  })

  Run { plan, outcome }
}

// Refuses faults that need more processes or collectors than there are.
fn check_faults(options: Options, layout: Layout) {
  if options.silent > layout.process_count {
    if options.stacks is none { fail refusal("--silent is more than --processes") }
    fail refusal("--silent is more than the recording's processes: it has {layout.process_count}")
  }

  count = layout.collector_count()
  named = Set.of(options.crash)
  if named.any(number => number > count) {
    fail refusal("--crash names a collector that isn't there: this tree has {count}")
  }

  if named.size + options.crashes > count {
    fail refusal("there are more crashes than collectors: this tree has {count}")
  }
}
