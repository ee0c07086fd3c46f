// Plain ways to build and read ranges and call trees, for the tests of several modules.
import ./calls { CallTree, Stack }
import ./ranges { Ranges }

pub fn set_of(numbers: [Int]) -> Ranges {
  var set = ranges.empty()
  for n in numbers { set = set.union(ranges.single(Size(n))) }
  set
}

pub fn members(set: Ranges) -> List<Int> {
  var numbers = List<Int>()
  for span in set.spans {
    for n in span.from..span.to { numbers.push(n) }
  }

  numbers
}

// Reads a label such as "0-3,7", as a user would.
pub fn expand(label: Str) -> List<Int> {
  var numbers = List<Int>()
  if label.is_empty() { return numbers }
  for part in label.split(',') {
    (first, last) = part.cut('-')
    for n in number(first)..=number(last else first) { numbers.push(n) }
  }

  numbers
}

pub fn number(text: Str) -> Int {
  text.replace(",", "").to_int() else panic("expected a number")
}

// Reads a stack such as "main solve".
pub fn stack(frames: Str) -> Stack { frames.words().map(frame => Text(frame)) }

// The same, as a process gives it.
pub fn frozen(frames: Str) -> Frozen<Stack> { Frozen.of(stack(frames)) }

// With only a few stacks, generated ones often share calls, or end where another goes on.
pub table Place | frames: Str {
  nowhere       | ""
  main          | "main"
  solve         | "main solve"
  recursion     | "main solve solve"
  barrier       | "main solve barrier"
  exit          | "main barrier"
  helper        | "helper solve"
}

// Process number n is at `places[n]`, or has no stack if that's none.
pub fn tree_of(places: [Place?]) -> CallTree {
  var tree = calls.empty()
  for process, place in places {
    if place is some(known) {
      tree = tree.merge(calls.of_stack(process, frozen(known.frames)))
    }
  }

  tree
}

// Returns every stack that the tree lists the process under.
pub fn stacks_of(tree: CallTree, process: Int) -> List<Text> {
  groups = tree.groups().filter(group => members(group.processes).has(process))
  groups.map(group => group.stack.join(" "))
}

// What a reader can learn from a drawn tree.
pub data Reading {
  shown: Map<Text, List<Int>> = Map(),  // the processes that are listed at each stack's end
  stuck: Map<Text, Int> = Map(),        // how many of those are marked as stuck
  forks: Map<Text, List<Int>> = Map(),  // the processes on each line that others hang from
  hidden: List<(Text, Int)> = [],       // each hidden group's fork, and its size
}

fn depth_of(line: Str) -> Int { line.char_list().find_where(c => c is '├' | '└') else 0 }

// Reads a drawn tree whose labels are whole, and checks that each line's count is right.
pub fn read_picture(picture: Str) -> Reading {
  var reading = Reading {}, above = List<(Int, Text)>()
  lines = picture.lines()
  for at, line in lines {
    (count, some(rest)) = line.trim_start().cut(' ') else panic("expected a count")
    body = rest.cut_text("─ ").1 else rest.trim_start()
    above.retain(branch => branch.0 < depth_of(line))
    if body.starts_with("…") {
      sizes = read_sizes(body)
      expect sizes.sum() == number(count)
      for size in sizes { reading.hidden.push((frames_of(above), size)) }
      continue
    }

    (name, some(label)) = body.cut_text("  [") else panic("expected a label")
    processes = expand(label.cut(']').0)
    expect processes.size == number(count)

    above.push((depth_of(line), if name.starts_with("(") { "" } else { name.replace(" > ", " ") }))
    frames = frames_of(above)
    if at + 1 == lines.size or depth_of(lines[at + 1]) <= depth_of(line) {
      expect not reading.shown.has(frames)
      reading.shown[frames] = processes
      reading.stuck[frames] = match label.cut_text("  ← ").1 {
        none => 0
        some(mark) => if mark == "stuck" {
          processes.size
        } else {
          number(mark.trim_suffix(" stuck"))
        }
      }
    } else {
      expect not reading.forks.has(frames)
      reading.forks[frames] = processes
    }
  }

  reading
}

fn frames_of(branches: [(Int, Text)]) -> Text {
  branches.map(branch => branch.1).filter(each => not each.is_empty()).join(" ")
}

// The numbers below `count` that pass the test.
pub fn numbers_where(count: Size, is_wanted: fn(Int) -> Bool) -> List<Int> {
  List.filled_by(count, n => Int(n)).filter(n => is_wanted(n))
}

fn passes_through(place: Place, frames: Str) -> Bool {
  calls = stack(frames)
  stack(place.frames).first_items(calls.size) == calls
}

// Checks a drawn tree against where its processes really are. The groups that it shows have to be
// those with suspects in them, in the suspects' order, and then the largest, while there's room.
pub fn check_picture(picture: Str, places: [Place?], suspects: [List<Int>], max_groups: Int) {
  reading = read_picture(picture)
  for frames, processes in reading.forks {
    expect processes
      == numbers_where(places.size, p => places[p] is some(place) and passes_through(place, frames))
  }

  var shown = List<(Int, Int)>(), left_out = List<(Int, Int)>(), hidden = List<(Text, Int)>()
  for place in Place.all {
    there = numbers_where(places.size, p => places[p] == place)
    if there.is_empty() { continue }
    stuck = there.count(p => suspects.any(group => group.has(p)))
    turn = suspects.find_where(group => group.any(p => there.has(p))) else suspects.size
    if reading.shown.get(place.frames) is some(listed) {
      expect listed == there and reading.stuck[place.frames] == stuck
      shown.push((turn, -there.size))
    } else {
      forks = reading.forks.keys().filter(frames => passes_through(place, frames))
      nearest = forks.max_by(frames => frames.size) else panic("a group is left out with no trace")
      hidden.push((nearest, there.size))
      left_out.push((turn, -there.size))
    }
  }

  expect reading.hidden.sorted() == hidden.sorted()
  expect reading.shown.size == shown.size
  expect shown.size == min(max_groups, shown.size + hidden.size)
  expect shown.all(kept => left_out.all(other => kept <= other))
}

// Reads a line such as "… hidden: 1 group of 90, 3 groups of 16".
pub fn read_sizes(line: Str) -> List<Int> {
  var sizes = List<Int>()
  listed = line.cut_text("hidden: ").1 else panic("expected sizes")
  for run in listed.split_text(", ") {
    [groups, _, "of", size] = run.words().list() else panic("expected a count and a size")
    sizes.grow_by(Size(number(groups)), number(size))
  }

  sizes
}

// Where a process is in each sample, or none if it doesn't answer.
pub type Life = List<Place?>

// Random places are seldom the same every time, so a generated job asks for stuck crowds by name.
pub type Habit =
  | stays(Place)
  | stays_but_misses(Place, SampleIndex)
  | stays_and_answers(Place, [Bool; max_samples])
  | follows([Place?; max_samples])
  | is_silent

pub const max_samples = 6
pub type SampleIndex = Int where 0 <= it < max_samples
pub type CrowdSize = Int where 1 <= it <= 7
pub data Crowd { habit: Habit, size: CrowdSize }
pub type Crowds = List<Crowd> where 1 <= it.size <= 8

fn Habit.place_at(self, index: Int) -> Place? {
  match self {
    :stays(place) => place
    :stays_but_misses(place, missed) => if index == missed { none } else { place }
    :stays_and_answers(place, answers) => if answers[index] { place } else { none }
    :follows(places) => places[index]
    :is_silent => none
  }
}

pub fn lives_of(crowds: [Crowd], sample_count: Size) -> List<Life> {
  var lives = List<Life>()
  for crowd in crowds {
    lives.grow_by(crowd.size, List.filled_by(sample_count, index => crowd.habit.place_at(index)))
  }

  lives
}
