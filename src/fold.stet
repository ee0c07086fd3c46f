// Leaves the inside of library calls out of the stacks that the report writes.

// A call is folded if its name begins with one of these.
pub type Prefix = Text where not it.is_empty(), "can't be empty"

// The calls that are written of a stack, and whether it goes on past them.
pub type Excerpt { named: [Text], goes_on: Bool }

pub spec fn is_folded(frame: Text, prefixes: [Prefix]) -> Bool {
  any prefix in prefixes {
    prefix.size <= frame.size and frame.bytes[..prefix.size] == prefix.bytes
  }
}

// The stack as far as its outermost folded call.
pub fn excerpt(stack: [Text], prefixes: [Prefix]) -> Excerpt {
  claim result.named.size <= stack.size and result.named == stack[..result.named.size]
  claim result.goes_on == (result.named.size < stack.size)

  // Nothing inside a folded call is named.
  claim every at, frame in stack {
    if is_folded(frame, prefixes) { result.named.size <= at + 1 }
  }

  // No other call is left out, so a stack with no folded call is whole.
  claim if result.goes_on {
    result.named.last() is some(last) and is_folded(last, prefixes)
  }

  outermost = stack.find_where(frame => prefixes.any(prefix => frame.starts_with(prefix)))
  end = if outermost is some(at) { at + 1 } else { stack.size }
  Excerpt { named: stack[..end], goes_on: end < stack.size }
}

// Whatever a library does inside a folded call, it makes no difference to what's written.
pub proof fn inside_is_ignored(a: [Text], b: [Text], prefixes: [Prefix], at: Size) {
  require at + 1 < a.size and at + 1 < b.size
  require a[..at + 1] == b[..at + 1] and is_folded(a[at], prefixes)
  claim excerpt(a, prefixes) == excerpt(b, prefixes)
}

// What's left below the first `depth` calls. Inside a folded call, that names nothing.
pub fn Excerpt.below(self, depth: Size) -> Excerpt {
  Excerpt { ..self, named: @named[min(depth, @named.size)..] }
}

pub fn Excerpt.last_calls(self, count: Size) -> Excerpt {
  Excerpt { ..self, named: @named.last_items(count) }
}

pub fn Excerpt.is_empty(self) -> Bool { @named.is_empty() and not @goes_on }

pub fn Excerpt.text(self) -> Text {
  path = @named.join(" > ")
  if not @goes_on { path } else if @named.is_empty() { "…" } else { "{path} > …" }
}
