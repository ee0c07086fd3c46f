// The command: it makes up a job, samples it through the collectors and prints what they found.
import cli
import io
import random
import ./faults
import ./job { Job }
import ./layout { Fanout, Layout, Positive }
import ./network { Conditions, Percent }
import ./picture { Room }
import ./simulation { Plan }
import ./summary

// Merges the call stacks of a simulated job, and shows which processes are stuck.
data Options {
  job: job.Kind = :ring,       // what goes wrong in the job
  processes: Positive = 4096,  // how many processes it has
  fanout: Fanout = 16,         // how many children a collector starts with
  samples: Positive = 5,       // how many times to collect the stacks
  seed: Int = 1,               // the same seed repeats the same run
  loss: Percent = 0,           // the percentage of messages that are lost
  delay: Duration = 10ms,      // the longest that a message takes
  crash: List<Positive>,       // crash this collector during the run
  crashes: Size = 0,           // crash this many others, chosen at random
  silent: Size = 0,            // how many processes never answer
  groups: Positive = 10,       // how many groups to show in a tree or a list
  ranges: Positive = 4,        // how many ranges to show in a label
  every_sample: Bool,          // draw each sample's tree, and not just the last
} where silent <= processes, "--silent is more than --processes"

Options is cli.Cli {
  job as "--job", processes as "-n --processes", crash as "--crash NUMBER"
}

fn plan_run(options: Options, edit rng: random.Rng) -> Plan {
  layout = Layout.new(options.processes, options.fanout)
  count = layout.collector_count()
  named = Set.of(options.crash)
  if named.any(number => number > count) {
    fail cli.invalid("stuck", "--crash names a collector that isn't there: this tree has {count}")
  }

  if named.size + options.crashes > count {
    fail cli.invalid("stuck", "there are more crashes than collectors: this tree has {count}")
  }

  conditions = Conditions { loss: options.loss, max_delay: options.delay }
  var plan = Plan { layout, sample_count: options.samples, conditions }
  plan.crashes = faults.crashes(plan, named, options.crashes, edit rng)
  plan
}

fn examine(options: Options) -> Text {
  var rng = random.new(options.seed)

  // The job comes first, so that adding a fault doesn't change who's stuck.
  subject = Job.new(options.job, options.processes, edit rng)
  plan = plan_run(options, edit rng)
  silent = faults.silent_processes(plan.layout, options.silent, edit rng)
  outcome = simulation.run(plan, rng, (process, sample) => {
    if silent.has(process) { none } else { subject.stack_at(process, sample) }
  })

  room = Room { groups: options.groups, ranges: options.ranges }
  summary.write(plan, outcome, room, options.every_sample)
}

fn main() -> u8 {
  options = cli.read<Options>("stuck") catch e { return cli.report(e) }
  text = examine(options) catch e { return cli.report(e) }
  io.with_stdout(add => add(text)) catch e {
    return io.report(1, "stuck: the output is incomplete: {e}")
  }

  0
}
