// Plain ways to build and read ranges, call trees and jobs, for the tests of several modules.
import ./calls { CallTree, Stack }
import ./counts { Positive }
import ./ranges { Ranges }
import ./style { Style }

pub type UpToFour = Int where 1 <= it <= 4
pub type UpToEight = Int where 1 <= it <= 8

pub fn set_of(numbers: [Int]) -> Ranges {
  var set = ranges.empty()
  for n in numbers { set = set.union(ranges.single(Size(n))) }
  set
}

pub fn members(set: Ranges) -> List<Int> {
  var numbers = List<Int>()
  for span in set.spans {
    for n in span.from..span.to { numbers.push(n) }
  }

  numbers
}

// Reads a label such as "0-3,7", as a user would.
pub fn expand(label: Str) -> List<Int> {
  var numbers = List<Int>()
  if label.is_empty() { return numbers }
  for part in label.split(',') {
    (first, last) = part.cut('-')
    for n in number(first)..=number(last else first) { numbers.push(n) }
  }

  numbers
}

pub fn number(text: Str) -> Int {
  text.replace(",", "").to_int() else panic("expected a number")
}

// Reads a stack such as "main solve".
pub fn stack(frames: Str) -> Stack { frames.words().map(frame => Text(frame)) }

// The same, as a process gives it.
pub fn frozen(frames: Str) -> Frozen<Stack> { Frozen.of(stack(frames)) }

// With only a few stacks, generated ones often share calls, or end where another goes on.
pub table Place | frames: Str {
  nowhere       | ""
  main          | "main"
  solve         | "main solve"
  recursion     | "main solve solve"
  barrier       | "main solve barrier"
  exit          | "main barrier"
  helper        | "helper solve"
}

// Process number n is at `places[n]`, or has no stack if that's none.
pub fn tree_of(places: [Place?]) -> CallTree {
  var tree = calls.empty()
  for process, place in places {
    if place is some(known) {
      tree = tree.merge(calls.of_stack(process, frozen(known.frames)))
    }
  }

  tree
}

// Returns every stack that the tree lists the process under.
pub fn stacks_of(tree: CallTree, process: Int) -> List<Text> {
  groups = tree.groups().filter(group => members(group.processes).has(process))
  groups.map(group => group.stack.join(" "))
}

// Folds nothing, and draws just the last sample.
pub fn plain_style(groups: Positive, ranges: Positive) -> Style {
  Style { groups, ranges, folds: [], draws_every_sample: false, first_sample: 1 }
}

// The numbers below `count` that pass the test.
pub fn numbers_where(count: Size, is_wanted: fn(Int) -> Bool) -> List<Int> {
  List.filled_by(count, n => Int(n)).filter(n => is_wanted(n))
}

// Where a process is in each sample, or none if it doesn't answer. P is a table of stacks, as Place
// is.
pub type Life<P> = List<P?>

pub type ShortLife<P> = Life<P> where it.size == 3

// A generated job of three samples, with a life for each process.
pub type Lives<P> = List<ShortLife<P>> where 1 <= it.size <= 24
