import ./helpers { members, stack, stacks_of, tree_of }

const parent = Node.collector(0)

// A collector of processes 0 and 1, which has just been asked for the first sample.
fn asked_collector() -> Collector {
  var collector = Collector.new([:process(0), :process(1)])
  _ = collector.on_message(parent, :ask(1))
  collector
}

fn report_in(actions: [Action]) -> Report {
  [:send(_, :report(_, report))] = actions else panic("expected one report")
  report
}

test "a collector passes an ask down, and reports once all its children have answered" {
  var collector = Collector.new([:process(0), :process(1)])
  expect collector.on_message(parent, :ask(1)) == [
    :set_timer(1),
    :send(:process(0), :ask(1)),
    :send(:process(1), :ask(1)),
    :send(parent, :working(1)),
  ]
  expect collector.on_message(:process(0), :stack(1, stack("main"))).is_empty()

  done = collector.on_message(:process(1), :stack(1, stack("main solve")))
  expect done == [:send(parent, :report(1, Report { tree: tree_of([:main, :solve]) }))]

  // The report may be lost, so another ask gets it again.
  expect collector.on_message(parent, :ask(1)) == done
  expect collector.on_timer(1).is_empty()
}

test "a silent process is asked again, and then left out of this sample only" {
  var collector = asked_collector()
  _ = collector.on_message(:process(0), :stack(1, stack("main")))
  for _ in 1..patience {
    expect collector.on_timer(1) == [:set_timer(1), :send(:process(1), :ask(1))]
  }

  expect members(report_in(collector.on_timer(1)).tree.processes) == [0]
  expect collector.on_message(parent, :ask(2)).has(:send(:process(1), :ask(2)))
}

test "repeats, strangers and leftovers from an earlier sample are ignored" {
  var collector = asked_collector()
  _ = collector.on_message(:process(0), :stack(1, stack("old")))
  _ = collector.on_message(parent, :ask(2))
  expect collector.on_message(parent, :ask(1)).is_empty()
  expect collector.on_timer(1).is_empty()
  _ = collector.on_message(:process(1), :stack(1, stack("old")))
  _ = collector.on_message(:process(7), :stack(2, stack("stranger")))
  _ = collector.on_message(:process(0), :stack(2, stack("main")))
  _ = collector.on_message(:process(0), :stack(2, stack("repeat")))
  expect report_in(collector.on_message(:process(1), :stack(2, stack("main")))).tree
    == tree_of([:main, :main])
}

test "a collector compares its samples, and reports who moved" {
  var collector = asked_collector()
  _ = collector.on_message(:process(0), :stack(1, stack("main")))
  _ = collector.on_message(:process(1), :stack(1, stack("main")))
  _ = collector.on_message(parent, :ask(2))
  _ = collector.on_message(:process(0), :stack(2, stack("main")))
  report = report_in(collector.on_message(:process(1), :stack(2, stack("main solve"))))
  expect members(report.moved) == [1]
  expect stacks_of(report.tree, 1) == ["main solve"]
}

test "a child that says it's working is waited for" {
  var collector = Collector.new([:collector(1)])
  _ = collector.on_message(:operator, :ask(1))
  for _ in 0..3 * patience {
    _ = collector.on_message(:collector(1), :working(1))
    expect collector.on_timer(1) == [:set_timer(1), :send(:collector(1), :ask(1))]
  }
}
