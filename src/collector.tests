import ./helpers { members, stack, stacks_of, tree_of }

const parent = Node.collector(0)

// The front end has collectors 1 and 2, they have 3 to 6, and those have two processes each.
const eight_processes = Layout.new(8, 2)

// A collector of processes 0 and 1, which has just been asked for the first sample.
fn asked_collector() -> Collector {
  var collector = Collector.new([:process(0), :process(1)])
  _ = collector.on_message(parent, :ask(1))
  collector
}

fn report_in(actions: [Action]) -> Report {
  [:send(_, :report(_, report))] = actions else panic("expected one report")
  report
}

test "a collector passes an ask down, and reports once all its children have answered" {
  var collector = Collector.new([:process(0), :process(1)])
  expect collector.on_message(parent, :ask(1)) == [
    :set_timer(1),
    :send(:process(0), :ask(1)),
    :send(:process(1), :ask(1)),
    :send(parent, :working(1)),
  ]
  expect collector.on_message(:process(0), :stack(1, stack("main"))).is_empty()

  done = collector.on_message(:process(1), :stack(1, stack("main solve")))
  expect done == [:send(parent, :report(1, Report { tree: tree_of([:main, :solve]) }))]

  // The report may be lost, so another ask gets it again.
  expect collector.on_message(parent, :ask(1)) == done
  expect collector.on_timer(1, eight_processes).is_empty()
}

test "a silent process is asked again, and then left out of this sample only" {
  var collector = asked_collector()
  _ = collector.on_message(:process(0), :stack(1, stack("main")))
  for _ in 1..patience {
    expect collector.on_timer(1, eight_processes) == [:set_timer(1), :send(:process(1), :ask(1))]
  }

  expect members(report_in(collector.on_timer(1, eight_processes)).tree.processes) == [0]
  expect collector.on_message(parent, :ask(2)).has(:send(:process(1), :ask(2)))
}

test "repeats, strangers and leftovers from an earlier sample are ignored" {
  var collector = asked_collector()
  _ = collector.on_message(:process(0), :stack(1, stack("old")))
  _ = collector.on_message(parent, :ask(2))
  expect collector.on_message(parent, :ask(1)).is_empty()
  expect collector.on_timer(1, eight_processes).is_empty()
  _ = collector.on_message(:process(1), :stack(1, stack("old")))
  _ = collector.on_message(:process(7), :stack(2, stack("stranger")))
  _ = collector.on_message(:process(0), :stack(2, stack("main")))
  _ = collector.on_message(:process(0), :stack(2, stack("repeat")))
  expect report_in(collector.on_message(:process(1), :stack(2, stack("main")))).tree
    == tree_of([:main, :main])
}

test "a collector compares its samples, and reports who moved" {
  var collector = asked_collector()
  _ = collector.on_message(:process(0), :stack(1, stack("main")))
  _ = collector.on_message(:process(1), :stack(1, stack("main")))
  _ = collector.on_message(parent, :ask(2))
  _ = collector.on_message(:process(0), :stack(2, stack("main")))
  report = report_in(collector.on_message(:process(1), :stack(2, stack("main solve"))))
  expect members(report.moved) == [1]
  expect stacks_of(report.tree, 1) == ["main solve"]
}

test "a child that says it's working is waited for" {
  var collector = Collector.new([:collector(1)])
  _ = collector.on_message(:operator, :ask(1))
  for _ in 0..3 * patience {
    _ = collector.on_message(:collector(1), :working(1))
    expect collector.on_timer(1, eight_processes) == [:set_timer(1), :send(:collector(1), :ask(1))]
  }
}

// Lets the timer run until the collector gives up on its silent children, and returns who it asks.
fn asked_after_giving_up(edit collector: Collector) -> Set<Node> {
  for _ in 1..patience { _ = collector.on_timer(1, eight_processes) }
  var asked = Set<Node>()
  for action in collector.on_timer(1, eight_processes) {
    if action is :send(node, :ask(1)) { asked.add(node) }
  }

  asked
}

test "a silent collector's children are adopted, and theirs if they're silent too" {
  var top = Collector.new(eight_processes.children(0))
  _ = top.on_message(:operator, :ask(1))
  _ = top.on_message(:collector(2), :report(1, Report {}))
  expect asked_after_giving_up(edit top) == Set.of([Node.collector(3), :collector(4)])

  // Collector 1 was only slow, but its processes now come by another way.
  expect top.on_message(:collector(1), :report(1, Report { tree: tree_of([:exit]) })).is_empty()
  _ = top.on_message(:collector(4), :report(1, Report {}))
  expect asked_after_giving_up(edit top) == Set.of([Node.process(0), :process(1)])

  _ = top.on_message(:process(0), :stack(1, stack("main")))
  report = report_in(top.on_message(:process(1), :stack(1, stack("main"))))
  expect report.tree == tree_of([:main, :main])
  expect members(report.lost) == [1, 3]

  // The next sample doesn't wait for them again.
  next = top.on_message(:operator, :ask(2))
  expect next.has(:send(:process(0), :ask(2))) and not next.has(:send(:collector(1), :ask(2)))
}

test "a collector reports to both its parent and its adopter" {
  var collector = asked_collector()
  _ = collector.on_message(:collector(9), :ask(1))
  _ = collector.on_message(:process(0), :stack(1, stack("main")))
  report = Message.report(1, Report { tree: tree_of([:main, :main]) })
  expect collector.on_message(:process(1), :stack(1, stack("main")))
    == [:send(parent, report), :send(:collector(9), report)]
}
