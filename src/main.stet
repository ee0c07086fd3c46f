// The command: it samples a made-up or recorded job through the collectors, and prints what they
// found.
import cli
import io
import random
import ./command_line { Options, complain, read_options, refusal }
import ./counts { Positive }
import ./faults
import ./job { Job }
import ./layout { Layout }
import ./network { Conditions }
import ./recording { Recording }
import ./simulation { Outcome, Plan, StackAt }
import ./stack_file
import ./summary

data Run { plan: Plan, outcome: Outcome }

fn plan_run(
  options: Options,
  process_count: Positive,
  sample_count: Positive,
  edit rng: random.Rng,
) -> Plan {
  layout = Layout.new(process_count, options.fanout)
  count = layout.collector_count()
  named = Set.of(options.crash)
  if named.any(number => number > count) {
    fail refusal("--crash names a collector that isn't there: this tree has {count}")
  }

  if named.size + options.crashes > count {
    fail refusal("there are more crashes than collectors: this tree has {count}")
  }

  conditions = Conditions { loss: options.loss, max_delay: options.delay }
  var plan = Plan { layout, sample_count, conditions }
  plan.crashes = faults.crashes(plan, named, options.crashes, edit rng)
  plan
}

fn examine(
  options: Options,
  process_count: Positive,
  sample_count: Positive,
  edit rng: random.Rng,
  stack_at: StackAt,
) -> Run {
  plan = plan_run(options, process_count, sample_count, edit rng)
  silent = faults.silent_processes(plan.layout, options.silent, edit rng)
  outcome = simulation.run(plan, rng, (process, sample) => {
    if silent.has(process) { none } else { stack_at(process, sample) }
  })

  Run { plan, outcome }
}

fn examine_made_up_job(options: Options) -> Run {
  count = options.processes else 4096
  if options.silent > count { fail refusal("--silent is more than --processes") }

  var rng = random.new(options.seed)

  // The job comes first, so that adding a fault doesn't change who's stuck.
  subject = Job.new(options.job else :ring, count, edit rng)
  examine(options, count, options.samples else 5, edit rng, (process, sample) => {
    Frozen.of(subject.stack_at(process, sample))
  })
}

fn examine_recording(options: Options, take whole: Recording) -> Run {
  // Just the samples from `--from` on are taken, and each lists a process only under the stack that
  // the recording gives it under that sample's number.
  claim if succeeds {
    options.first_sample() + result.outcome.samples.size == (old whole).samples.size + 1
  }

  claim if succeeds {
    every index, sample in result.outcome.samples {
      every stack: [Text], p: Int {
        if sample.tree.ends_at(stack, p) {
          (old whole).gives(options.first_sample() + index, stack, p)
        }
      }
    }
  }

  last = whole.samples.size
  recorded = whole.starting_at(options.first_sample())
    else fail refusal("--from names a sample that isn't there: the recording has {last}")

  count = recorded.process_count
  if options.silent > count {
    fail refusal("--silent is more than the recording's processes: it has {count}")
  }

  var rng = random.new(options.seed)
  examine(options, count, recorded.samples.size, edit rng, (process, sample) => {
    recorded.stack_at(process, sample)
  })
}

fn read_recording(path: Path?) -> Recording {
  bytes = io.reader_or_stdin(path).read_all()
  stack_file.parse(bytes.utf8() else fail stack_file.BadFile.not_utf8)
}

fn take_samples(options: Options) -> Run {
  file = options.stacks else return examine_made_up_job(options)
  examine_recording(options, read_recording(file.path()))
}

fn main() -> u8 {
  // A run that's refused saves nothing.
  claim before io.save_or_print(_, _) { read_options returned _ and take_samples returned _ }
  claim never uses files except [files.read, io.save_or_print]

  options = read_options() catch e { return cli.report(e) }
  run = take_samples(options) catch e {
    return match e {
      cli.Error(reason) => cli.report(reason)
      io.Error(reason) => complain(2, "can't read the recording: {reason}")
      stack_file.BadFile(reason) => complain(2, "{reason}")
    }
  }

  // Saving comes first, so that a reader who stops early, as `| head` does, can't prevent it.
  if options.save is some(file) {
    saved = stack_file.write(run.plan.layout.process_count, run.outcome.samples)
    io.save_or_print(file.path(), add => add(saved)) catch e {
      return complain(1, "can't save the recording: {e}")
    }

    if file.path() is none { return 0 }
  }

  text = summary.write(run.plan, run.outcome, options.style())
  io.with_stdout(add => add(text)) catch e { return complain(1, "the output is incomplete: {e}") }

  0
}
