// The command: it makes up a job, samples it through the collectors and prints what they found.
import cli
import io
import random
import ./job { Job }
import ./layout { Fanout, Layout, Positive }
import ./picture { Room }
import ./simulation { Plan }
import ./summary

// Merges the call stacks of a simulated job, and shows which processes are stuck.
data Options {
  job: job.Kind = :ring,       // what goes wrong in the job
  processes: Positive = 4096,  // how many processes it has
  fanout: Fanout = 16,         // how many children a collector starts with
  samples: Positive = 5,       // how many times to collect the stacks
  seed: Int = 1,               // the same seed repeats the same run
  groups: Positive = 10,       // how many groups to show in a tree or a list
  ranges: Positive = 4,        // how many ranges to show in a label
  every_sample: Bool,          // draw each sample's tree, and not just the last
}

Options is cli.Cli { job as "--job", processes as "-n --processes" }

fn examine(options: Options) -> Text {
  var rng = random.new(options.seed)
  subject = Job.new(options.job, options.processes, edit rng)
  plan = Plan {
    layout: Layout.new(options.processes, options.fanout),
    sample_count: options.samples,
  }

  outcome = simulation.run(plan, rng, (process, sample) => subject.stack_at(process, sample))
  summary.write(
    plan,
    outcome,
    Room { groups: options.groups, ranges: options.ranges },
    options.every_sample,
  )
}

fn main() -> u8 {
  options = cli.read<Options>("stuck") catch e { return cli.report(e) }
  text = examine(options)
  io.with_stdout(add => add(text)) catch e {
    return io.report(1, "stuck: the output is incomplete: {e}")
  }

  0
}
