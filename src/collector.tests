import ./helpers { Place, frozen, members, set_of, stacks_of, tree_of }

const parent = Node.collector(0)

// The top has collectors 1 and 2, they have 3 to 6, and those have two processes each.
const eight_processes = Layout.new(8, 2)

// A collector of processes 0 and 1, which has just been asked for the first sample.
fn asked_collector() -> Collector {
  var collector = Collector.new([:process(0), :process(1)])
  _ = collector.on_message(parent, :ask(1))
  collector
}

fn report_in(actions: [Action]) -> Report {
  [:send(_, :report(_, report))] = actions else panic("expected one report")
  report
}

test "a collector passes an ask down, and reports once all its children have answered" {
  var collector = Collector.new([:process(0), :process(1)])
  expect collector.on_message(parent, :ask(1)) == [
    :set_timer(1),
    :send(:process(0), :ask(1)),
    :send(:process(1), :ask(1)),
    :send(parent, :working(1)),
  ]
  expect collector.on_message(:process(0), :stack(1, frozen("main"))).is_empty()

  done = collector.on_message(:process(1), :stack(1, frozen("main solve")))
  expect done == [:send(parent, :report(1, Report { tree: tree_of([:main, :solve]) }))]

  // The report may be lost, so another ask gets it again.
  expect collector.on_message(parent, :ask(1)) == done
  expect collector.on_timer(1, eight_processes).is_empty()
}

test "a silent process is asked again, and then left out of this sample only" {
  var collector = asked_collector()
  _ = collector.on_message(:process(0), :stack(1, frozen("main")))
  for _ in 1..patience {
    expect collector.on_timer(1, eight_processes) == [:set_timer(1), :send(:process(1), :ask(1))]
  }

  expect members(report_in(collector.on_timer(1, eight_processes)).tree.processes) == [0]
  expect collector.on_message(parent, :ask(2)).has(:send(:process(1), :ask(2)))
}

test "repeats, strangers and leftovers from an earlier sample are left out of a sample" {
  var collector = asked_collector()
  _ = collector.on_message(:process(0), :stack(1, frozen("old")))
  _ = collector.on_message(parent, :ask(2))
  expect collector.on_message(parent, :ask(1)).is_empty()
  expect collector.on_timer(1, eight_processes).is_empty()
  _ = collector.on_message(:process(1), :stack(1, frozen("old")))
  _ = collector.on_message(:process(7), :stack(2, frozen("stranger")))
  _ = collector.on_message(:process(0), :stack(2, frozen("main")))
  _ = collector.on_message(:process(0), :stack(2, frozen("repeat")))
  expect report_in(collector.on_message(:process(1), :stack(2, frozen("main")))).tree
    == tree_of([:main, :main])
}

test "a collector compares its samples, and reports who moved" {
  var collector = asked_collector()
  _ = collector.on_message(:process(0), :stack(1, frozen("main")))
  _ = collector.on_message(:process(1), :stack(1, frozen("main")))
  _ = collector.on_message(parent, :ask(2))
  _ = collector.on_message(:process(0), :stack(2, frozen("main")))
  report = report_in(collector.on_message(:process(1), :stack(2, frozen("main solve"))))
  expect members(report.moved) == [1]
  expect stacks_of(report.tree, 1) == ["main solve"]
}

test "a child that says it's working is waited for" {
  var collector = Collector.new([:collector(1)])
  _ = collector.on_message(:operator, :ask(1))
  for _ in 0..3 * patience {
    _ = collector.on_message(:collector(1), :working(1))
    expect collector.on_timer(1, eight_processes) == [:set_timer(1), :send(:collector(1), :ask(1))]
  }
}

// Lets the timer run until the collector gives up on its silent children, and returns who it asks.
fn asked_after_giving_up(edit collector: Collector) -> Set<Node> {
  for _ in 1..patience { _ = collector.on_timer(1, eight_processes) }
  var asked = Set<Node>()
  for action in collector.on_timer(1, eight_processes) {
    if action is :send(node, :ask(1)) { asked.add(node) }
  }

  asked
}

test "a silent collector's children are adopted, and theirs if they're silent too" {
  var top = Collector.new(eight_processes.children(0))
  _ = top.on_message(:operator, :ask(1))
  _ = top.on_message(:collector(2), :report(1, Report {}))
  expect asked_after_giving_up(edit top) == Set.of([Node.collector(3), :collector(4)])

  // Collector 1 was only slow, but its processes now come by another way.
  expect top.on_message(:collector(1), :report(1, Report { tree: tree_of([:exit]) })).is_empty()
  _ = top.on_message(:collector(4), :report(1, Report {}))
  expect asked_after_giving_up(edit top) == Set.of([Node.process(0), :process(1)])

  _ = top.on_message(:process(0), :stack(1, frozen("main")))
  report = report_in(top.on_message(:process(1), :stack(1, frozen("main"))))
  expect report.tree == tree_of([:main, :main])
  expect members(report.lost) == [1, 3]

  // The next sample doesn't wait for them again.
  next = top.on_message(:operator, :ask(2))
  expect next.has(:send(:process(0), :ask(2))) and not next.has(:send(:collector(1), :ask(2)))
}

test "a collector reports to both its parent and its adopter" {
  var collector = asked_collector()
  _ = collector.on_message(:collector(9), :ask(1))
  _ = collector.on_message(:process(0), :stack(1, frozen("main")))
  report = Message.report(1, Report { tree: tree_of([:main, :main]) })
  expect collector.on_message(:process(1), :stack(1, frozen("main")))
    == [:send(parent, report), :send(:collector(9), report)]
}

// A collector above 1 and 2, which has heard process 0 at main in the first sample.
fn upper_collector() -> Collector {
  var collector = Collector.new(eight_processes.children(0))
  _ = collector.on_message(:operator, :ask(1))
  _ = collector.on_message(:collector(1), :report(1, Report { tree: tree_of([:main]) }))
  _ = collector.on_message(:collector(2), :report(1, Report {}))
  _ = collector.on_message(:operator, :ask(2))
  collector
}

// Process 0 is at main again in this sample, and yet has to be reported as having moved.
fn expect_move_reported(edit collector: Collector, sample: Size) {
  _ = collector.on_message(:collector(1), :report(sample, Report { tree: tree_of([:main]) }))
  report = report_in(collector.on_message(:collector(2), :report(sample, Report {})))
  expect report.tree == tree_of([:main]) and members(report.moved) == [0]
  expect collector.findings().still().processes.is_empty()
}

test "a move that only a lower collector saw is passed on" {
  var collector = upper_collector()
  from_below = Report { tree: tree_of([:main]), moved: set_of([0]) }
  _ = collector.on_message(:collector(1), :report(2, from_below))
  expect_move_reported(edit collector, 2)
}

test "a move counts even if the report of it is too late, or is from a collector that was given up on" {
  var collector = upper_collector()
  (sender, sample) = each((1, 1), (3, 2))
  unwanted = Report { tree: tree_of([:exit]), moved: set_of([0]) }
  expect collector.on_message(:collector(sender), :report(sample, unwanted)).is_empty()
  expect_move_reported(edit collector, 2)
}

test "a move counts even if the sample that it came in is never finished" {
  var collector = upper_collector()
  _ = collector.on_message(:collector(1), :report(2, Report { moved: set_of([0]) }))
  _ = collector.on_message(:operator, :ask(3))
  expect_move_reported(edit collector, 3)
}

test "a stack that comes after the last report still counts in the findings" {
  var collector = asked_collector()
  for sample in 1..=2 {
    _ = collector.on_message(parent, :ask(sample))
    for process in 0..2 {
      _ = collector.on_message(:process(process), :stack(sample, frozen("main")))
    }
  }

  _ = collector.on_message(:process(1), :stack(1, frozen("main solve")))
  expect members(collector.findings().still().processes) == [0]
}

type Pair = Int where 0 <= it <= 1
type Early = Int where 1 <= it <= 3

// What may happen to a collector of process 0 and collector 3. Process 1 is a stranger to it,
// until it adopts that collector's children.
type Happening =
  | asked(Early)
  | stack_from(process: Pair, sample: Early, Place)
  | report_of(process: Pair, sample: Early, Place, says_it_moved: Bool)
  | ticks(Early)

test "who moved and who never did follows from all that arrived, whenever it did" (
  happenings: List<Happening>,
) {
  var collector = Collector.new([:process(0), :collector(3)])
  var heard_at = List.filled(2, Set<Place>()), said_to_move = Set<Int>()
  var heard_for = List.filled(2, Set<Early>())
  for happening in happenings {
    match happening {
      :asked(sample) => _ = collector.on_message(parent, :ask(sample))
      :stack_from(process, sample, place) => {
        heard_at[process].add(place)
        heard_for[process].add(sample)
        _ = collector.on_message(:process(process), :stack(sample, frozen(place.frames)))
      }
      :report_of(process, sample, place, says_it_moved) => {
        heard_at[process].add(place)
        heard_for[process].add(sample)
        if says_it_moved { said_to_move.add(process) }
        tree = calls.of_stack(process, frozen(place.frames))
        named = if says_it_moved { ranges.single(process) } else { ranges.empty() }
        _ = collector.on_message(:collector(3), :report(sample, Report { tree, moved: named }))
      }
      :ticks(count) => for _ in 0..3 * count {
        _ = collector.on_timer(collector.sample, eight_processes)
      }
    }
  }

  moved = helpers.numbers_where(2, p => heard_at[p].size > 1 or said_to_move.has(p))
  findings = collector.findings()
  expect members(findings.moved) == moved
  for process in 0..2 {
    is_still = heard_for[process].size >= 2 and not moved.has(process)
    expect stacks_of(findings.still(), process)
      == if is_still { heard_at[process].map(place => Text(place.frames)) } else { [] }
  }

  // The next report has the moves too, though nobody answers in that sample.
  _ = collector.on_message(parent, :ask(4))
  var actions = List<Action>()
  while actions is not [:send(_, :report(_, _))] {
    actions = collector.on_timer(4, eight_processes)
  }

  expect members(report_in(actions).moved) == moved
}

// Runs the timer until the collector reports, and counts the asks that each node got on the way.
fn asks_until_report(
  edit collector: Collector,
  take actions: List<Action>,
  noise: [(Node, Message)],
) -> Map<Node, Int> {
  var counts = Map<Node, Int>()
  for _ in 0..100 {
    for action in actions {
      if action is :send(_, :report(_, _)) { return counts }
      if action is :send(node, :ask(_)) { counts.increment(node) }
    }

    for (from, message) in noise { _ = collector.on_message(from, message) }
    actions = collector.on_timer(collector.sample, eight_processes)
  }

  panic("the sample never ended")
}

test "each silent node is asked eight times, whatever strangers and old messages say" {
  var collector = Collector.new([:collector(3)])
  started = collector.on_message(parent, :ask(2))
  noise: List<(Node, Message)> = [(:collector(3), :working(1)), (:collector(4), :working(2))]
  expect asks_until_report(edit collector, started, noise)
    == Map.of_pairs([(Node.collector(3), 8), (:process(0), 8), (:process(1), 8)])
}

test "a report goes once to each of this sample's askers, and not to an earlier sample's" {
  var collector = asked_collector()
  for _ in 0..2 { _ = collector.on_message(:collector(9), :ask(2)) }
  _ = collector.on_message(:process(0), :stack(2, frozen("main")))
  expect collector.on_message(:process(1), :stack(2, frozen("main")))
    == [:send(:collector(9), :report(2, Report { tree: tree_of([:main, :main]) }))]
}
