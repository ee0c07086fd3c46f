import ./helpers { stack }

// Each process's stack in each sample.
fn stacks_in(text: Str) -> List<List<Stack?>> {
  parsed = parse(text)
  parsed.samples.map(roster => List.filled_by(parsed.process_count, p => roster.stack_of(p)?.value))
}

test "comments, blanks and line endings make no difference" {
  lines: List<Text> = [
    "# a hang", "processes \t04", "", "sample", "#0 main", "3,0-01\t a ;\tb", "sample", "sample",
    "2-2 c",
  ]
  (padding, ending) = (each("", " \t "), each("\n", "\r\n"))
  body = lines.map(line => "{padding}{line}{padding}").join(ending)
  expect stacks_in("{each("", "\u{feff}")}{body}{each("", ending)}") == [
    [stack("a b"), stack("a b"), none, stack("a b")],
    [none, none, none, none],
    [none, none, stack("c"), none],
  ]
}

test "a name is kept exactly" {
  name =
    each("f(int,  char)", "#1", "sample", "0-5,7", "a > b", "\u{a0}é\u{85}\u{2028}", "\u{feff}")
  expect parse("processes 1\nsample\n0 {name} ; {name}").stack_at(0, 1)?.value
    == [Text(name), Text(name)]
}

test "a recording begins with its number of processes" {
  (line, mistake) = each(
    ("sample", Mistake.no_count),
    ("0 main", :no_count),
    ("processes8", :no_count),
    ("processes", :bad_count),
    ("processes 0", :bad_count),
    ("processes +8", :bad_count),
    ("processes 8 # all", :bad_count),
    ("processes 2147483648", :bad_count),
    ("processes 99999999999999999999", :bad_count),
  )
  expect parse("# a hang\n{line}\nprocesses 8\nsample") fails BadFile.bad_line(2, mistake)
}

test "the first bad line is named, counting every line" {
  (line, mistake) = each(
    ("processes 8", Mistake.second_count),
    ("sample 2", :unknown_line),
    ("-1 main", :unknown_line),
    ("\u{c}", :unknown_line),
    ("0, 1 main", :bad_numbers),
    ("0,+1 main", :bad_numbers),
    ("0- main", :bad_numbers),
    ("0-1-2 main", :bad_numbers),
    ("0main", :bad_numbers),
    ("8 main", :outside_job),
    ("7-8 main", :outside_job),
    ("18446744073709551616 main", :outside_job),
    ("1-0 main", :backward_range),
    ("1,0-2 main", :listed_twice(1)),
    ("5 main", :listed_twice(5)),
    ("0-7 other", :listed_twice(4)),
    ("0", :empty_name),
    ("0 main;", :empty_name),
    ("0 main; \t;solve", :empty_name),
    ("0 main\tsolve", :control_character),
    ("0 main\r;solve", :control_character),
    ("0 main\r\r", :control_character),
    ("0 main\u{b}", :control_character),
    ("0 \u{0}", :control_character),
    ("0 \u{1f}", :control_character),
    ("0 \u{7f}", :control_character),
  )
  text = "processes 8\r\n\nsample\n# a hang\n4-5 main\n{line}\n4 main\nnonsense\n"
  expect parse(text) fails BadFile.bad_line(6, mistake)
}

test "stacks need a sample, and so does a recording" {
  expect parse("processes 8\n0 main\nsample") fails BadFile.bad_line(2, :stack_before_sample)
  expect parse(each("", "# a hang\n", "processes 8\n")) fails BadFile.no_sample
}

test "a stack has up to 1,000 calls" {
  deepest = "processes 1\nsample\n0 main{";f".repeat(999)}"
  expect parse(deepest).stack_at(0, 1)?.size == 1000
  expect parse("{deepest};f") fails BadFile.bad_line(3, :too_many_calls)
}

test "the largest job is checked without going through its processes" {
  text = "processes 2147483647\nsample\n0-2147483646 main\n2147483646 main"
  expect parse(text) fails BadFile.bad_line(4, :listed_twice(2_147_483_646))
}

test "any stack that can be read is the same after it's saved and read again" (names: List<Text>) {
  given = parse_stack(names.join(";")) catch _ { return }
  saved = write(2, [Sample.new(2, calls.of_stack(1, Frozen.of(given)))])
  expect stacks_in(saved) == [[none, given]]
}
