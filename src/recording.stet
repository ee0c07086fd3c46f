// A recorded job: where each process was in each sample.
import sorted { SortedMap }
import ./calls { Stack }
import ./layout { Positive }
import ./ranges { Span }

pub data Recording { process_count: Positive, samples: List<Roster> }

// Samples are numbered from 1. A process that one doesn't list has no stack in it.
pub fn Recording.stack_at(self, process: Size, sample: Size) -> Stack? {
  (try @samples.get(sample - 1)).stack_of(process)
}

// Drops the samples before `first`, which becomes sample 1. Returns none if there's no such sample.
pub fn Recording.starting_at(take self, first: Positive) -> Recording? {
  if first > @samples.size { return none }
  @samples.remove_range(0, first - 1)
  self
}

// A line with many ranges makes many listings, which share its stack.
type Listing { span: Span, stack: Frozen<Stack> }

// The stacks of one sample. Ranges stay whole, so a short file takes little memory to read,
// however large a job it names.
pub type Roster { by_end: SortedMap<Int, Listing> }

pub data ListedTwice { process: Size }

pub fn Roster.new() -> Roster { Roster { by_end: SortedMap.new() } }

pub fn Roster.add(edit self, span: Span, stack: Frozen<Stack>) {
  if @next_listing(span.from) is some(next) and next.span.from < span.to {
    fail ListedTwice { process: max(span.from, next.span.from) }
  }

  _ = @by_end.put(span.to, Listing { span, stack })
}

pub fn Roster.stack_of(self, process: Size) -> Stack? {
  next = try @next_listing(process)
  if next.span.from <= process { next.stack.value } else { none }
}

// The listing that has this process, or else the first one after it.
fn Roster.next_listing(self, process: Size) -> read Listing? {
  var later = @by_end.iter().greater_than(process)
  (try later.next()).value
}
