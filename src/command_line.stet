// The command's options, and how it words a refusal or a failure.
import cli
import io
import ./counts { Positive }
import ./fold { Prefix }
import ./job
import ./layout { Fanout }
import ./network { Percent }
import ./style { Style }

const program: Literal = "stuck"

// Merges the call stacks of a made-up or recorded job, and shows which processes are stuck.
pub data Options {
  stacks: cli.FileOrDash?,  // examine this recording, and not a made-up job
  from: Positive?,          // skip the recording's samples before this one
  job: job.Kind?,           // what goes wrong in the made-up job (ring by default)
  processes: Positive?,     // how many processes it has (4096 by default)
  fanout: Fanout = 16,      // how many children a collector starts with
  samples: Positive?,       // how many times to collect the stacks (5 by default)
  seed: Int = 1,            // the same seed repeats the same run
  loss: Percent = 0,        // the percentage of messages that are lost
  delay: Duration = 10ms,   // the longest that a message takes
  crash: List<Positive>,    // crash this collector during the run
  crashes: Size = 0,        // crash this many others, chosen at random
  silent: Size = 0,         // how many processes never answer
  groups: Positive = 10,    // how many groups to show in a tree or a list
  ranges: Positive = 4,     // how many ranges to show in a label
  fold: List<Prefix>,       // leave out the inside of calls whose names begin with this
  every_sample: Bool,       // draw each sample's tree, and not just the last
  save: cli.FileOrDash?,    // save the samples as a recording, or with -, print just that
}
  where stacks is none or (job is none and processes is none and samples is none),
    "--job, -n and --samples can't be used with --stacks",
    from is none or stacks is not none, "--from needs --stacks"

Options is cli.Cli {
  job as "--job", processes as "-n --processes", crash as "--crash NUMBER", fold as "--fold PREFIX"
}

pub fn Options.first_sample(self) -> Positive { @from else 1 }

pub fn Options.style(self) -> Style {
  Style {
    groups: @groups,
    ranges: @ranges,
    folds: @fold,
    draws_every_sample: @every_sample,
    first_sample: @first_sample(),
  }
}

// `cli.read` keeps a repeated option's last value, which would silently ignore a file. It takes no
// value that looks like an option unless it's joined to its own, so counting the names is exact.
pub fn read_options() -> Options {
  for name in ["--stacks", "--save"] {
    if Env.args().count(argument => argument.cut('=').0 == name) > 1 {
      fail refusal("{name} can't be given more than once")
    }
  }

  cli.read<Options>(program)
}

// The failure for options that can't be used, which exits with 2.
pub fn refusal(reason: LogLine) -> cli.Error { cli.invalid(program, reason) }

// Prints the reason to standard error, and returns the exit code.
pub fn complain(exit_code: u8, reason: LogLine) -> u8 {
  io.report(exit_code, "{program}: {reason}")
}
