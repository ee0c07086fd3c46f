// Leaves the inside of library calls out of the stacks that the report writes.

// A call is folded if its name begins with one of these.
pub type Prefix = Text where not it.is_empty(), "can't be empty"

// The calls that are written of a stack, and whether it goes on past them.
pub type Excerpt { named: [Text], goes_on: Bool }

// The stack as far as its outermost folded call.
pub fn excerpt(stack: [Text], prefixes: [Prefix]) -> Excerpt {
  outermost = stack.find_where(frame => prefixes.any(prefix => frame.starts_with(prefix)))
  end = if outermost is some(at) { at + 1 } else { stack.size }
  Excerpt { named: stack[..end], goes_on: end < stack.size }
}

// What's left below the first `depth` calls. Inside a folded call, that names nothing.
pub fn Excerpt.below(self, depth: Size) -> Excerpt {
  Excerpt { ..self, named: @named[min(depth, @named.size)..] }
}

pub fn Excerpt.last_calls(self, count: Size) -> Excerpt {
  Excerpt { ..self, named: @named.last_items(count) }
}

pub fn Excerpt.is_empty(self) -> Bool { @named.is_empty() and not @goes_on }

pub fn Excerpt.text(self) -> Text {
  path = @named.join(" > ")
  if not @goes_on { path } else if @named.is_empty() { "…" } else { "{path} > …" }
}
