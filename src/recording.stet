// A recorded job: where each process was in each sample.
import sorted { SortedMap }
import ./calls { Stack }
import ./counts { Positive }
import ./ranges { Span }

pub data Recording { process_count: Positive, samples: List<Roster> }

// Whether the recording lists process `p` under `stack` in this sample. They're numbered from 1.
pub spec fn Recording.gives(self, sample: Int, stack: [Text], p: Int) -> Bool {
  1 <= sample <= @samples.size and @samples[sample - 1].gives(stack, p)
}

pub fn Recording.stack_at(self, process: Size, sample: Size) -> Frozen<Stack>? {
  claim every stack: [Text] {
    (result is some(found) and found.value == stack) == @gives(sample, stack, process)
  }

  (try @samples.get(sample - 1)).stack_of(process)
}

// Drops the samples before `first`, which becomes sample 1. Returns none if there's no such sample.
pub fn Recording.starting_at(take self, first: Positive) -> Recording? {
  if first > @samples.size { return none }
  @samples.remove_range(0, first - 1)
  self
}

// A line with many ranges makes many listings, which share its stack.
type Listing { span: Span, stack: Frozen<Stack> }

// The stacks of one sample. Ranges stay whole, so a short file takes little memory to read,
// however large a job it names.
pub type Roster { by_end: SortedMap<Int, Listing> }
  claim @by_end.is_valid()
  claim every entry in @by_end.entries() { entry.key == entry.value.span.to }
  // No process is listed twice.
  claim every a in @by_end.entries() {
    every b in @by_end.entries() {
      if a.key < b.key { a.key <= b.value.span.from }
    }
  }

spec fn Listing.gives(self, stack: [Text], p: Int) -> Bool {
  @span.from <= p < @span.to and @stack.value == stack
}

pub spec fn Roster.gives(self, stack: [Text], p: Int) -> Bool {
  any entry in @by_end.entries() { entry.value.gives(stack, p) }
}

pub spec fn Roster.lists_any_of(self, span: Span) -> Bool {
  any entry in @by_end.entries() {
    entry.value.span.from < span.to and span.from < entry.value.span.to
  }
}

pub data ListedTwice { process: Size }

pub fn Roster.new() -> Roster { Roster { by_end: SortedMap.new() } }

pub fn Roster.add(edit self, span: Span, stack: Frozen<Stack>) {
  claim fails == (old self).lists_any_of(span)
  claim every other: [Text], p: Int {
    @gives(other, p)
      == ((old self).gives(other, p)
        or (succeeds and span.from <= p < span.to and stack.value == other))
  }

  if @next_listing(span.from) is some(next) and next.span.from < span.to {
    fail ListedTwice { process: max(span.from, next.span.from) }
  }

  _ = @by_end.put(span.to, Listing { span, stack })
}

pub fn Roster.stack_of(self, process: Size) -> Frozen<Stack>? {
  claim every stack: [Text] {
    (result is some(found) and found.value == stack) == @gives(stack, process)
  }

  next = try @next_listing(process)
  if next.span.from <= process { next.stack } else { none }
}

// The listing that has this process, or else the first one after it.
fn Roster.next_listing(self, process: Size) -> read Listing? {
  var later = @by_end.iter().greater_than(process)
  (try later.next()).value
}
