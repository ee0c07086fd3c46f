// The command: it reads any recording, has the samples taken, and saves or prints what was found.
import cli
import io
import ./command_line { Options, complain, read_options }
import ./recording { Recording }
import ./sampling { take_samples }
import ./stack_file
import ./summary

// Returns none if the options name no recording.
fn read_recording(options: Options) -> Recording? {
  file = try options.stacks
  bytes = io.reader_or_stdin(file.path()).read_all()
  stack_file.parse(bytes.utf8() else fail stack_file.BadFile.not_utf8)
}

fn main() -> u8 {
  // A run that's refused saves nothing.
  claim before io.save_or_print(_, _) {
    read_options returned _ and read_recording returned _ and take_samples returned _
  }

  claim never uses files except [files.read, io.save_or_print]

  options = read_options() catch e { return cli.report(e) }
  run = take_samples(options, read_recording(options)) catch e {
    return match e {
      cli.Error(reason) => cli.report(reason)
      io.Error(reason) => complain(2, "can't read the recording: {reason}")
      stack_file.BadFile(reason) => complain(2, "{reason}")
    }
  }

  // Saving comes first, so that a reader who stops early, as `| head` does, can't prevent it.
  if options.save is some(file) {
    saved = stack_file.write(run.plan.layout.process_count, run.outcome.samples)
    io.save_or_print(file.path(), add => add(saved)) catch e {
      return complain(1, "can't save the recording: {e}")
    }

    if file.path() is none { return 0 }
  }

  text = summary.write(run.plan, run.outcome, options.style())
  io.with_stdout(add => add(text)) catch e { return complain(1, "the output is incomplete: {e}") }

  0
}
