// Some calls in a row. They stay in the stack that they came from, so a chain is as cheap to keep,
// cut or pass on as one call is.

pub type Chain { stack: Frozen<List<Text>>, from: Size, to: Size } where from < to <= stack.size

// Returns none for a stack with no calls.
pub fn of_stack(stack: Frozen<List<Text>>) -> Chain? {
  claim if result is some(chain) { chain.frames() == stack.value } else { stack.size == 0 }

  if stack.is_empty() { none } else { Chain { stack, from: 0, to: stack.size } }
}

// The calls' names, outermost first.
pub fn Chain.frames(self) -> [Text] {
  claim result.size > 0

  @stack.value[@from..@to]
}

pub fn Chain.part(self, from: Size, to: Size) -> Chain {
  require from < to <= @frames().size
  claim result.frames() == @frames()[from..to]

  Chain { stack: @stack, from: @from + from, to: @from + to }
}
