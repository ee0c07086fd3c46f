// Plain ways to build and read ranges and call trees, for the tests of several modules.
import ./calls { CallTree, Stack }
import ./ranges { Ranges }

pub fn set_of(numbers: [Int]) -> Ranges {
  var set = ranges.empty()
  for n in numbers { set = set.union(ranges.single(Size(n))) }
  set
}

pub fn members(set: Ranges) -> List<Int> {
  var numbers = List<Int>()
  for span in set.spans {
    for n in span.from..span.to { numbers.push(n) }
  }

  numbers
}

// Reads a label such as "0-3,7", as a user would.
pub fn expand(label: Str) -> List<Int> {
  var numbers = List<Int>()
  if label.is_empty() { return numbers }
  for part in label.split(',') {
    (first, last) = part.cut('-')
    for n in number(first)..=number(last else first) { numbers.push(n) }
  }

  numbers
}

pub fn number(text: Str) -> Int {
  text.replace(",", "").to_int() else panic("expected a number")
}

// Reads a stack such as "main solve".
pub fn stack(frames: Str) -> Stack { frames.words().map(frame => Text(frame)) }

// With only a few stacks, generated ones often share calls, or end where another goes on.
pub table Place | frames: Str {
  nowhere       | ""
  main          | "main"
  solve         | "main solve"
  recursion     | "main solve solve"
  barrier       | "main solve barrier"
  exit          | "main barrier"
  helper        | "helper solve"
}

// Process number n is at `places[n]`, or has no stack if that's none.
pub fn tree_of(places: [Place?]) -> CallTree {
  var tree = calls.empty()
  for process, place in places {
    if place is some(known) {
      tree = tree.merge(calls.of_stack(process, stack(known.frames)))
    }
  }

  tree
}

// Returns every stack that the tree lists the process under.
pub fn stacks_of(tree: CallTree, process: Int) -> List<Text> {
  groups = tree.groups().filter(group => members(group.processes).has(process))
  groups.map(group => group.stack.join(" "))
}

// What a reader can learn from a drawn tree.
pub data Reading {
  shown: Map<Text, List<Int>> = Map(),  // the processes that are listed at each stack's end
  hidden_sizes: List<Int> = [],
}

fn depth_of(line: Str) -> Int { line.char_list().find_where(c => c is '├' | '└') else 0 }

// Reads a drawn tree whose labels are whole, and checks that each line's count is right.
pub fn read_picture(picture: Str) -> Reading {
  var reading = Reading {}, above = List<(Int, Text)>()
  lines = picture.lines()
  for at, line in lines {
    (count, some(rest)) = line.trim_start().cut(' ') else panic("expected a count")
    body = rest.cut_text("─ ").1 else rest.trim_start()
    if body.starts_with("…") {
      sizes = read_sizes(body)
      expect sizes.sum() == number(count)
      reading.hidden_sizes.append(sizes)
      continue
    }

    (name, some(label)) = body.cut_text("  [") else panic("expected a label")
    processes = expand(label.cut(']').0)
    expect processes.size == number(count)

    above.retain(branch => branch.0 < depth_of(line))
    above.push((depth_of(line), if name.starts_with("(") { "" } else { name.replace(" > ", " ") }))
    if at + 1 == lines.size or depth_of(lines[at + 1]) <= depth_of(line) {
      frames = above.map(branch => branch.1).filter(each => not each.is_empty()).join(" ")
      expect not reading.shown.has(frames)
      reading.shown[frames] = processes
    }
  }

  reading
}

fn read_sizes(line: Str) -> List<Int> {
  var sizes = List<Int>()
  listed = line.cut_text("hidden: ").1 else panic("expected sizes")
  for run in listed.split_text(", ") {
    [groups, _, "of", size] = run.words().list() else panic("expected a count and a size")
    sizes.grow_by(Size(number(groups)), number(size))
  }

  sizes
}
