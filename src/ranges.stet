// Sets of numbers, kept as ranges, so that "0-4095" costs no more than "7".

// The numbers from `from` up to `to`, which is left out.
pub data Span { from: Size, to: Size } where from < to

// The spans are in order and never touch, so each set has just one form.
pub type Ranges { pub readonly spans: List<Span> = [] }
  claim every i in 0..@spans.size {
    every j in 0..i { @spans[j].to < @spans[i].from }
  }

pub spec fn covers(spans: [Span], n: Int) -> Bool {
  any span in spans { span.from <= n < span.to }
}

// This is opaque so that proofs elsewhere go by the claims below, and don't search through spans.
// Without that, the proof of shortening a tree runs out of time.
pub spec fn Ranges.holds(self, n: Int) -> Bool {
  opaque

  covers(@spans, n)
}

pub fn empty() -> Ranges {
  claim every n: Int { not result.holds(n) }

  Ranges {}
}

pub fn of_span(span: Span) -> Ranges {
  claim every n: Int { result.holds(n) == (span.from <= n < span.to) }

  Ranges { spans: [span] }
}

pub fn single(number: Size) -> Ranges {
  claim every n: Int { result.holds(n) == (n == number) }

  of_span(Span { from: number, to: number + 1 })
}

// Unites by halves, since adding the numbers one by one would take quadratic time.
pub fn of_numbers(numbers: [Size]) -> Ranges {
  claim every n: Int {
    result.holds(n) == any number in numbers { number == n }
  }

  if numbers.is_empty() { return empty() }
  if numbers.size == 1 { return single(numbers[0]) }
  of_numbers(numbers[..numbers.size / 2]).union(of_numbers(numbers[numbers.size / 2..]))
}

pub spec fn any_holds(sets: [Ranges], n: Int) -> Bool {
  any set in sets { set.holds(n) }
}

// This goes by halves too.
pub fn union_of(sets: [Ranges]) -> Ranges {
  claim every n: Int { result.holds(n) == any_holds(sets, n) }

  if sets.is_empty() { return empty() }
  if sets.size == 1 { return sets[0] }
  union_of(sets[..sets.size / 2]).union(union_of(sets[sets.size / 2..]))
}

pub fn Ranges.is_empty(self) -> Bool {
  claim result == every n: Int { not @holds(n) }

  claim if result { @exact_count() == 0 }

  prove if @spans.size > 0 { @holds(@spans[0].from) }
  @spans.is_empty()
}

pub fn Ranges.has(self, n: Int) -> Bool {
  claim result == @holds(n)

  at = @spans.partition_point(span => span.to <= n)
  at < @spans.size and @spans[at].from <= n
}

pub spec fn Ranges.exact_count(self) -> Int { @spans.sum(span => span.to - span.from) }

// How many numbers the set has.
pub fn Ranges.count(self) -> Int {
  claim result == @exact_count()

  @spans.sum(span => span.to - span.from)
}

// The count is what you'd get by testing each number in turn.
pub proof fn counts_members(set: Ranges, limit: Size) {
  require every span in set.spans { span.to <= limit }
  claim set.exact_count() == range_list(0, limit).count(n => set.holds(n))

  counts_covered(set.spans, limit)
}

proof fn counts_covered(spans: [Span], limit: Int) {
  require limit >= 0, every span in spans { span.to <= limit }
  require every i in 0..spans.size {
    every j in 0..i { spans[j].to < spans[i].from }
  }

  claim spans.sum(span => span.to - span.from) == range_list(0, limit).count(n => covers(spans, n))

  if spans.last() is some(last) {
    earlier = spans[..spans.size - 1]
    counts_covered(earlier, last.from)
    prove range_list(last.from, last.to).count(n => covers(spans, n)) == last.to - last.from
    prove range_list(last.to, limit).count(n => covers(spans, n)) == 0
  }
}

pub fn Ranges.lowest(self) -> Size? {
  claim if result is some(low) { @holds(low) }
  claim every n: Int {
    if @holds(n) { result is some(low) and low <= n }
  }

  @spans.first()?.from
}

// Adds a span that starts no earlier than the last one does.
fn Ranges.extend(edit self, span: Span) {
  proved require every earlier in @spans { earlier.from <= span.from }
  claim every n: Int {
    @holds(n) == ((old self).holds(n) or span.from <= n < span.to)
  }

  claim every each in @spans { each.from <= span.from }

  if @spans.last() is some(last) and span.from <= last.to {
    @spans[@spans.size - 1] = Span { from: last.from, to: max(last.to, span.to) }
  } else {
    @spans.push(span)
  }
}

pub fn Ranges.union(self, other: Ranges) -> Ranges {
  claim every n: Int { result.holds(n) == (@holds(n) or other.holds(n)) }

  var both = Ranges {}, i = 0, j = 0
  while i < @spans.size or j < other.spans.size {
    invariant every n: Int {
      both.holds(n) == (covers(@spans[..i], n) or covers(other.spans[..j], n))
    }

    // The spans are taken in order of their starts, as `extend` needs.
    invariant every span in both.spans {
      (i == @spans.size or span.from <= @spans[i].from)
        and (j == other.spans.size or span.from <= other.spans[j].from)
    }

    if j == other.spans.size or (i < @spans.size and @spans[i].from <= other.spans[j].from) {
      both.extend(@spans[i])
      i += 1
    } else {
      both.extend(other.spans[j])
      j += 1
    }
  }

  both
}

pub fn Ranges.minus(self, other: Ranges) -> Ranges {
  claim every n: Int { result.holds(n) == (@holds(n) and not other.holds(n)) }

  // Every number below `done` has been decided, and the spans before i and j end by then.
  var left = Ranges {}, i = 0, j = 0, done: Size = 0
  while i < @spans.size {
    invariant every n: Int {
      left.holds(n) == (n < done and @holds(n) and not other.holds(n))
    }

    invariant every k in 0..i { @spans[k].to <= done }
    invariant every k in 0..j { other.spans[k].to <= done }

    span = @spans[i]
    from = max(span.from, done)
    if span.to <= from {
      i += 1
    } else if j == other.spans.size or span.to <= other.spans[j].from {
      left.extend(Span { from, to: span.to })
      done = span.to
    } else if other.spans[j].to <= from {
      // Searching keeps a small set from paying for each span of a large one.
      j = other.spans.partition_point(hole => hole.to <= from)
      done = from
    } else {
      hole = other.spans[j]
      if from < hole.from { left.extend(Span { from, to: hole.from }) }
      done = max(from, hole.to)
      j += 1
    }
  }

  left
}

pub fn Ranges.intersection(self, other: Ranges) -> Ranges {
  claim every n: Int { result.holds(n) == (@holds(n) and other.holds(n)) }

  @minus(@minus(other))
}

// Writes the set as in "0-3,7". Past `max_spans` ranges, it says how many numbers it left out.
pub fn Ranges.label(self, max_spans: Size) -> Text {
  require max_spans >= 1

  shown = Ranges { spans: @spans.first_items(max_spans) }
  listed = shown.spans.map(span => span.label()).join(",")
  left_out = @count() - shown.count()
  if left_out == 0 { listed } else { "{listed} +{left_out} more" }
}

fn Span.label(self) -> Text {
  if @to == @from + 1 { "{@from}" } else { "{@from}-{@to - 1}" }
}
