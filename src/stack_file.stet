// The text that a recording is kept in.
import ./calls { Group, Stack }
import ./counts { Positive }
import ./ranges { Span }
import ./recording { Recording, Roster }
import ./sample { Sample }

const max_calls = 1000
const blanks = ascii_set(" \t")
const controls = ascii_set_where(c => c < ' ' or c == 0x7f)

pub type Mistake =
  | no_count
  | bad_count
  | second_count
  | unknown_line
  | stack_before_sample
  | bad_numbers
  | outside_job
  | backward_range
  | listed_twice(process: Size)
  | empty_name
  | control_character
  | too_many_calls

fn Mistake.message(self) -> LogLine {
  match self {
    :no_count => "a recording has to begin with \"processes N\""
    :bad_count => "the number of processes has to be from 1 to 2147483647"
    :second_count => "the number of processes is given twice"
    :unknown_line => "expected \"sample\", or process numbers and a stack"
    :stack_before_sample => "there's a stack before the first \"sample\""
    :bad_numbers => "expected numbers and ranges joined by commas, as in 0-5,7"
    :outside_job => "a process is outside the job, which is numbered from 0"
    :backward_range => "a range runs backward"
    :listed_twice(process) => "process {process} is listed twice in one sample"
    :empty_name => "a call's name is missing"
    :control_character => "a call's name has a control character"
    :too_many_calls => "a stack has more than {max_calls} calls"
  }
}

pub type BadFile = bad_line(number: Int, Mistake) | no_sample | not_utf8

pub BadFile is Shown {
  fn text(self) -> LogLine {
    match self {
      :bad_line(number, mistake) => "line {number}: {mistake.message()}"
      :no_sample => "the recording has no sample"
      :not_utf8 => "the recording isn't UTF-8"
    }
  }
}

pub fn parse(text: Str) -> Recording {
  var so_far: Recording? = none
  for index, padded in text.lines() {
    line = padded.trim_chars(blanks)
    if line.is_empty() or line.starts_with("#") { continue }
    {
      if edit so_far is some(begun) { add_line(edit begun, line) } else { so_far = begin(line) }
    } catch mistake {
      fail BadFile.bad_line(index + 1, mistake)
    }
  }

  if take so_far is some(whole) and not whole.samples.is_empty() { return whole }
  fail BadFile.no_sample
}

fn cut_first_word(line: Str) -> (Str, Str) {
  end = line.find_in(blanks) else line.size
  (line[..end], line[end..].trim_chars(blanks))
}

fn begin(line: Str) -> Recording {
  ("processes", digits) = cut_first_word(line) else fail Mistake.no_count
  count = digits.parse_digits(10) else fail Mistake.bad_count
  process_count = Positive.of(count) else fail Mistake.bad_count
  Recording { process_count, samples: [] }
}

fn add_line(edit so_far: Recording, line: Str) {
  match cut_first_word(line) {
    ("sample", "") => so_far.samples.push(Roster.new())
    ("processes", _) => fail Mistake.second_count
    (numbers, names) if line[0].is_digit() => {
      edit roster = so_far.samples.last() else fail Mistake.stack_before_sample
      spans = numbers.split(',').map(range => parse_span(range, so_far.process_count))
      stack = Frozen.of(parse_stack(names))
      for span in spans {
        roster.add(span, stack) catch repeat { fail Mistake.listed_twice(repeat.process) }
      }
    }
    else => fail Mistake.unknown_line
  }
}

fn parse_span(range: Str, process_count: Positive) -> Span {
  (before, after) = range.cut('-')
  first = parse_process(before, process_count)
  last = parse_process(after else before, process_count)
  if last < first { fail Mistake.backward_range }
  Span { from: first, to: last + 1 }
}

fn parse_process(digits: Str, process_count: Positive) -> Size {
  // A number that's too long to hold is outside any job.
  process = digits.parse_size_clamped() else fail Mistake.bad_numbers
  if process >= process_count { fail Mistake.outside_job }
  process
}

fn parse_stack(names: Str) -> Stack {
  var stack = List<Text>()
  for padded in names.split(';') {
    name = padded.trim_chars(blanks)
    if name.is_empty() { fail Mistake.empty_name }
    if name.find_in(controls) is not none { fail Mistake.control_character }
    if stack.size == max_calls { fail Mistake.too_many_calls }
    stack.push(name)
  }

  stack
}

// Writes the samples in full, so that `parse` gives them back.
pub fn write(process_count: Positive, samples: [Sample]) -> Text {
  var text = "processes {process_count}\n"
  for sample in samples {
    text.add("sample\n")
    for group in saved_groups(sample) {
      label = group.processes.label(group.processes.spans.size)
      text.add("{label} {group.stack.join(";")}\n")
    }
  }

  text
}

fn saved_groups(sample: Sample) -> List<Group> {
  // Each process that reported is saved once, under its own stack, and no other process is.
  claim every p: Int {
    sample.tree.processes.holds(p) == calls.is_grouped(result, p)
  }

  claim every p: Int { calls.times_grouped(result, p) <= 1 }
  claim every group in result {
    every p: Int {
      group.processes.holds(p) == sample.tree.ends_at(group.stack, p)
    }
  }

  var groups = sample.tree.groups()
  groups.sort_by(group => group.processes.lowest() else panic("a group is never empty"))
  groups
}
