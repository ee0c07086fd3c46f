// Plain lists of numbers, to and from ranges, for the tests of several modules.
import ./ranges { Ranges }

pub fn set_of(numbers: [Int]) -> Ranges {
  var set = ranges.empty()
  for n in numbers { set = set.union(ranges.single(Size(n))) }
  set
}

pub fn members(set: Ranges) -> List<Int> {
  var numbers = List<Int>()
  for span in set.spans {
    for n in span.from..span.to { numbers.push(n) }
  }

  numbers
}

// Reads a label such as "0-3,7", as a user would.
pub fn expand(label: Str) -> List<Int> {
  var numbers = List<Int>()
  if label.is_empty() { return numbers }
  for part in label.split(',') {
    (first, last) = part.cut('-')
    for n in number(first)..=number(last else first) { numbers.push(n) }
  }

  numbers
}

pub fn number(text: Str) -> Int {
  text.replace(",", "").to_int() else panic("expected a number")
}
