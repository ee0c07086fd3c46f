// Leaves the inside of library calls out of the stacks that the report writes.

// A call is folded if its name begins with one of these.
pub type Prefix = Text where not it.is_empty(), "can't be empty"

// The calls that are written of a stack, and whether it goes on past them.
pub type Excerpt { named: [Text], goes_on: Bool }

// The stack as far as its outermost folded call.
pub fn excerpt(stack: [Text], prefixes: [Prefix]) -> Excerpt {
  outermost = stack.find_where(frame => prefixes.any(prefix => frame.starts_with(prefix)))
  end = if outermost is some(at) { at + 1 } else { stack.size }
  Excerpt { named: stack[..end], goes_on: end < stack.size }
}

pub fn Excerpt.text(self) -> Text {
  path = @named.join(" > ")
  if @goes_on { "{path} > …" } else { path }
}
