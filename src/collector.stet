// The rules that each collector follows, the top included. A collector sees only its own
// messages and its timer, and answers each with a list of things to do.
import ./calls
import ./layout { Layout, Node }
import ./messages { Message, Report }
import ./motion { History }
import ./ranges { Ranges }

// A collector asks again at this interval, and gives up on a child after this many asks in a row
// that get no reply.
pub const retry_interval = 50ms
pub const patience = 8

pub type Action =
  | send(to: Node, Message)
  | set_timer(sample: Size)  // call `on_timer` after `retry_interval`

pub type Collector {
  children: List<Node>,           // including those that it has adopted
  lost: Ranges = ranges.empty(),  // the collectors that it, or one below it, has given up on
  history: History = History.new(),
  pub readonly sample: Size = 0,    // the newest that anyone has asked for
  waiting: Map<Node, Int> = Map(),  // the children yet to answer, and the asks that each ignored
  askers: List<Node> = [],
  answers: List<Report> = [],
  // for each sample, the answers that it didn't take, until they go into the history
  leftovers: Map<Size, List<Report>> = Map(),
  report: Report = Report {},  // the merged answers, once nobody is left to wait for
}

pub fn Collector.new(take children: List<Node>) -> Collector {
  require not children.is_empty()
  claim every stack: [Text], p: Int { result.allows(stack, p) }
  claim every sample: Size, p: Int { not result.heard_besides(sample, p) }

  Collector { children }
}

// Whether the collector holds `stack` as the one of process `p` in its current sample.
pub spec fn Collector.knows(self, stack: [Text], p: Int) -> Bool {
  @report.tree.ends_at(stack, p) or any answer in @answers { answer.tree.ends_at(stack, p) }
}

// Whether the message gives `stack` as the one of process `p` in this sample.
pub spec fn tells(from: Node, message: Message, sample: Int, stack: [Text], p: Int) -> Bool {
  match message {
    :stack(about, frames) =>
      about == sample and frames.value == stack and from is :process(n) and n == p
    :report(about, report) => about == sample and report.tree.ends_at(stack, p)
    :ask(_) | :working(_) => false
  }
}

// Whether the only report among the actions is the collector's own, under its sample's number.
pub spec fn Collector.vouches_for(self, actions: [Action]) -> Bool {
  every action in actions {
    if action is :send(_, :report(sample, report)) {
      sample == @sample and identical(report, @report)
    }
  }
}

// Whether the collector has some stack of process `p`, in its report or waiting to be merged.
pub spec fn Collector.has_heard(self, p: Int) -> Bool {
  if @waiting.is_empty() { return @report.tree.processes.holds(p) }
  any answer in @answers { answer.tree.processes.holds(p) }
}

// Whether, for all that the collector has heard, process `p` may always have been at `stack`.
pub spec fn Collector.allows(self, stack: [Text], p: Int) -> Bool {
  @history.allows(stack, p)
    and messages.all_allow(@answers, stack, p)
    and every _, batch in @leftovers { messages.all_allow(batch, stack, p) }
}

// The same for one message, whichever sample it's about.
pub spec fn allows(from: Node, message: Message, stack: [Text], p: Int) -> Bool {
  match message {
    :stack(_, frames) => frames.value == stack or not (from is :process(n) and n == p)
    :report(_, report) => motion.allows(report.tree, report.moved, stack, p)
    :ask(_) | :working(_) => true
  }
}

// Whether the collector has had an answer from process `p` for some sample other than this one.
pub spec fn Collector.heard_besides(self, sample: Size, p: Int) -> Bool {
  @history.heard_besides(sample, p)
    or (@sample != sample and messages.any_lists(@answers, p))
    or any other, batch in @leftovers { other != sample and messages.any_lists(batch, p) }
}

// Whether the message is such an answer.
pub spec fn answers_besides(from: Node, message: Message, sample: Size, p: Int) -> Bool {
  match message {
    :stack(about, _) => about != sample and from is :process(n) and n == p
    :report(about, report) => about != sample and report.tree.processes.holds(p)
    :ask(_) | :working(_) => false
  }
}

pub spec fn Collector.has_same_evidence_as(self, before: Collector) -> Bool {
  (every stack: [Text], p: Int { @allows(stack, p) == before.allows(stack, p) })
    and every sample: Size, p: Int { @heard_besides(sample, p) == before.heard_besides(sample, p) }
}

pub spec fn Collector.has_finished_since(self, before: Collector) -> Bool {
  @sample == before.sample and @waiting.is_empty() and not before.waiting.is_empty()
}

// Whether `moved` has just the processes that can't have stayed at any one stack.
pub spec fn Collector.is_right_about(self, moved: Ranges) -> Bool {
  (every p: Int { moved.holds(p) or @allows(@history.stacks.stack_of(p), p) })
    and every stack: [Text], p: Int { not (moved.holds(p) and @allows(stack, p)) }
}

pub spec fn asks(actions: [Action], child: Node, sample: Int) -> Bool {
  any action in actions {
    action is :send(to, :ask(about)) and to == child and about == sample
  }
}

pub spec fn sets_timer(actions: [Action], sample: Int) -> Bool {
  any action in actions { action is :set_timer(about) and about == sample }
}

pub spec fn reports_to(actions: [Action], asker: Node) -> Bool {
  any action in actions { action is :send(to, :report(_, _)) and to == asker }
}

// Whether the actions ask every child that's yet to answer, and see that the collector wakes again.
pub spec fn Collector.chases(self, actions: [Action]) -> Bool {
  sets_timer(actions, @sample) and every child, _ in @waiting { asks(actions, child, @sample) }
}

// Whether the actions send the report to everyone who has asked for it.
pub spec fn Collector.delivers(self, actions: [Action]) -> Bool {
  every asker in @askers { reports_to(actions, asker) }
}

pub spec fn Collector.has_silent_collector(self) -> Bool {
  any child, ignored in @waiting { child is :collector(_) and ignored >= patience }
}

pub spec fn is_answer(message: Message, sample: Int) -> Bool {
  (message is :stack(about, _) and about == sample)
    or (message is :report(about, _) and about == sample)
}

pub fn Collector.on_message(edit self, from: Node, take message: Message) -> List<Action> {
  // A stack is never made up, given to the wrong process or carried into another sample.
  claim every stack: [Text], p: Int {
    if @knows(stack, p) {
      (@sample == old @sample and (old self).knows(stack, p))
        or tells(from, old message, @sample, stack, p)
    }
  }

  claim @vouches_for(result)

  // No answer that the collector was waiting for is left out of its sample.
  claim every p: Int {
    if @sample == old @sample and (old self).has_heard(p) { @has_heard(p) }
  }

  claim every stack: [Text], p: Int {
    if (old @waiting).has(from) and tells(from, old message, old @sample, stack, p) {
      @has_heard(p)
    }
  }

  // A process can be stuck at a stack just as long as no message has said otherwise, whoever it
  // was from and however late it was.
  claim every stack: [Text], p: Int {
    @allows(stack, p) == ((old self).allows(stack, p) and allows(from, old message, stack, p))
  }

  // Every answer counts too, for the sample that it's about.
  claim every sample: Size, p: Int {
    @heard_besides(sample, p)
      == ((old self).heard_besides(sample, p) or answers_besides(from, old message, sample, p))
  }

  claim if @has_finished_since(old self) { @is_right_about(@report.moved) }

  // A new sample is asked of every child, and a child is waited for until it answers.
  claim identical(@children, old @children)
  claim @sample == if old message is :ask(asked) { max(asked, old @sample) } else { old @sample }
  claim if @sample > old @sample {
    @chases(result) and every child in @children { @waiting.get(child) == 1 }
  }

  claim every child, _ in old @waiting {
    @waiting.has(child)
      or @sample > old @sample
      or (child == from and is_answer(old message, @sample))
  }

  // No message counts against a child, and only its own word that it's working clears its count.
  claim if @sample == old @sample {
    every child, ignored in @waiting {
      if child == from and old message is :working(about) and about == @sample {
        ignored == 0
      } else {
        (old @waiting).get(child) == ignored
      }
    }
  }

  // Whoever asks gets the report: at once if it's ready, or else as soon as it is.
  claim if old message is :ask(asked) and asked == @sample {
    @askers.has(from) and reports_to(result, from) == @waiting.is_empty()
  }

  claim if @sample == old @sample {
    every asker in old @askers { @askers.has(asker) }
  }

  claim if @has_finished_since(old self) { @delivers(result) }

  match take message {
    :ask(sample) => return @answer_ask(from, sample)
    :working(sample) => if @awaits(from, sample) { @waiting[from] = 0 }
    :stack(sample, stack) => if from is :process(process) {
      return @receive(from, sample, Report { tree: calls.of_stack(process, stack) })
    }
    :report(sample, report) => return @receive(from, sample, report)
  }

  []
}

pub fn Collector.on_timer(edit self, sample: Size, layout: Layout) -> List<Action> {
  claim @sample == old @sample
  claim every stack: [Text], p: Int {
    if @knows(stack, p) { (old self).knows(stack, p) }
  }

  claim @vouches_for(result)
  claim every p: Int { @has_heard(p) == (old self).has_heard(p) }
  claim @has_same_evidence_as(old self)
  claim if @has_finished_since(old self) { @is_right_about(@report.moved) }

  // While a sample is unfinished, each tick either finishes it or asks again and sets the timer.
  claim if sample == @sample and not (old @waiting).is_empty() {
    if @waiting.is_empty() { @delivers(result) } else { @chases(result) }
  }

  claim identical(@askers, old @askers)

  // A child is only given up on once it has ignored `patience` asks, and a tick adds at most one.
  claim every child, ignored in old @waiting {
    if ignored < patience {
      @waiting.get(child) is some(now) and now <= max(ignored, 0) + 1
    }
  }

  // Each tick counts against every child. Only an adoption can start a count again.
  claim if sample == @sample and not (old self).has_silent_collector() {
    every child, ignored in old @waiting {
      if ignored < patience { @waiting.get(child) == ignored + 1 } else { not @waiting.has(child) }
    }
  }

  // Giving up on a collector adopts all its children, for this sample and those that follow.
  claim every child, _ in old @waiting {
    if not @waiting.has(child) and child is :collector(number) {
      every orphan in layout.children(number) { @waiting.has(orphan) and @children.has(orphan) }
    }
  }

  claim every child in old @children {
    @children.has(child)
      or (child is :collector(_) and (old @waiting).has(child) and not @waiting.has(child))
  }

  if sample != @sample or @waiting.is_empty() { return [] }

  @drop_silent_collectors()
  awaited = @waiting.keys()
  for at, child in awaited {
    invariant identical(@history, old @history) and identical(@answers, old @answers)
    invariant identical(@leftovers, old @leftovers)
    invariant every each in awaited[at..] { @waiting.has(each) }
    invariant every each, ignored in old @waiting {
      if ignored < patience { @waiting.get(each) is some(now) and now <= max(ignored, 0) }
    }

    invariant if not (old self).has_silent_collector() {
      every each, ignored in old @waiting {
        if ignored >= patience and awaited[..at].has(each) {
          not @waiting.has(each)
        } else {
          @waiting.get(each) == ignored
        }
      }
    }

    invariant every each, _ in old @waiting {
      if not @waiting.has(each) and each is :collector(number) {
        every orphan in layout.children(number) {
          @waiting.get(orphan) == 0 and @children.has(orphan)
        }
      }
    }

    invariant every each in old @children {
      @children.has(each)
        or (each is :collector(_)
          and (old @waiting).has(each)
          and if awaited[..at].has(each) {
            not @waiting.has(each)
          } else {
            @waiting[each] >= patience
          })
    }

    if @waiting[child] < patience { continue }
    _ = @waiting.swap_remove(child)
    if child is :collector(number) { @adopt_children_of(number, layout) }
  }

  if @waiting.is_empty() { @finish() } else { @ask_children() }
}

// The history of all that the collector has heard.
pub fn Collector.findings(self) -> History {
  claim every stack: [Text], p: Int { result.allows(stack, p) == @allows(stack, p) }
  claim every sample: Size, p: Int { result.heard_besides(sample, p) == @heard_besides(sample, p) }

  var settled = copy self
  settled.abandon_answers()
  settled.record_leftovers()
  settled.history
}

// The child's number, if it's a collector that has ignored too many asks.
fn silent_collector(child: Node, waiting: Map<Node, Int>) -> Size? {
  :collector(number) = child else return none
  if (try waiting.get(child)) >= patience { number } else { none }
}

// Thousands of collectors may fall silent in one tick, so they all go in one pass.
fn Collector.drop_silent_collectors(edit self) {
  claim identical(self, Collector { ..old self, lost: @lost, children: @children })
  claim every child: Node {
    @children.has(child)
      == ((old @children).has(child) and silent_collector(child, @waiting) is none)
  }

  silent = @waiting.keys().filter_map(child => silent_collector(child, @waiting))
  if silent.is_empty() { return }
  @lost = @lost.union(ranges.of_numbers(silent))
  @children.retain(child => silent_collector(child, @waiting) is none)
}

// The silent collector may only be slow. That's safe, since no more of its stacks go into a sample,
// and its children answer anyone who asks. If some of them have crashed too, they're adopted in
// turn.
fn Collector.adopt_children_of(edit self, silent: Size, layout: Layout) {
  claim identical(self, Collector { ..old self, children: @children, waiting: @waiting })

  claim every node: Node {
    if layout.children(silent).has(node) {
      @children.has(node) and @waiting.get(node) == 0
    } else {
      @children.has(node) == (old @children).has(node)
        and @waiting.get(node) == (old @waiting).get(node)
    }
  }

  orphans = layout.children(silent)
  for at, orphan in orphans {
    invariant every node: Node {
      @waiting.get(node) == if orphans[..at].has(node) { some(0) } else { (old @waiting).get(node) }
    }

    @children.push(orphan)
    @waiting[orphan] = 0
  }
}

fn Collector.awaits(self, child: Node, sample: Size) -> Bool {
  sample == @sample and @waiting.has(child)
}

fn Collector.answer_ask(edit self, asker: Node, sample: Size) -> List<Action> {
  if sample < @sample { return [] }

  var actions = List<Action>()
  if sample > @sample {
    @abandon_answers()
    @sample = sample
    @waiting = Map.of(@children, child => (child, 0))
    @askers = []
    @report = Report {}
    actions = @ask_children()
  }

  @askers.push_unique(asker)
  reply: Message = if @waiting.is_empty() { :report(sample, @report) } else { :working(sample) }
  actions + [:send(asker, reply)]
}

fn Collector.ask_children(edit self) -> List<Action> {
  claim identical(self, Collector { ..old self, waiting: @waiting })
  claim @waiting.is_empty() == (old @waiting).is_empty()
  claim every child: Node { @waiting.has(child) == (old @waiting).has(child) }
  claim every child, ignored in old @waiting {
    if ignored < patience { @waiting.get(child) == ignored + 1 }
  }

  claim @chases(result)
  claim every action in result { action is :set_timer(_) | :send(_, :ask(_)) }

  var actions: List<Action> = [:set_timer(@sample)]
  awaited = @waiting.keys()
  for at, child in awaited {
    invariant every each, ignored in old @waiting {
      if ignored < patience {
        @waiting.get(each) == if awaited[..at].has(each) { ignored + 1 } else { ignored }
      }
    }

    invariant every each: Node { @waiting.has(each) == (old @waiting).has(each) }
    invariant every each in awaited[..at] { asks(actions, each, @sample) }

    @waiting.increment(child)
    actions.push(:send(child, :ask(@sample)))
  }

  actions
}

fn Collector.receive(edit self, from: Node, sample: Size, take answer: Report) -> List<Action> {
  if @awaits(from, sample) {
    _ = @waiting.swap_remove(from)
    @answers.push(answer)
    if @waiting.is_empty() { return @finish() }
  } else {
    // No sample wants it, but it still shows whether a process moved. Recording goes through the
    // whole history, so it waits until there are as many of these as a sample has answers.
    edit batch = @leftovers.get_or_insert(sample, [])
    batch.push(answer)
    if batch.size >= @children.size { @record_leftovers() }
  }

  []
}

fn Collector.record_leftovers(edit self) {
  claim identical(self, Collector { ..old self, history: @history, leftovers: @leftovers })
  claim @leftovers.is_empty() and @has_same_evidence_as(old self)

  for sample, batch in @leftovers {
    invariant every stack: [Text], p: Int {
      @history.allows(stack, p)
        == ((old @history).allows(stack, p) and every done, reports in @leftovers {
          _rest.has(done) or messages.all_allow(reports, stack, p)
        })
    }

    invariant every other: Size, p: Int {
      @history.heard_besides(other, p)
        == ((old @history).heard_besides(other, p) or any done, reports in @leftovers {
          not _rest.has(done) and done != other and messages.any_lists(reports, p)
        })
    }

    merged = messages.combine(batch)
    @history.record(sample, merged.tree, merged.moved)
  }

  @leftovers = Map()
}

// The answers to a sample that won't be finished still go into the history.
fn Collector.abandon_answers(edit self) {
  claim identical(self, Collector { ..old self, history: @history, answers: @answers })
  claim @answers.is_empty() and @has_same_evidence_as(old self)

  if @answers.is_empty() { return }
  merged = messages.combine(@answers)
  @answers = []
  @history.record(@sample, merged.tree, merged.moved)
}

fn Collector.finish(edit self) -> List<Action> {
  @record_leftovers()
  merged = messages.combine(@answers)
  @answers = []
  @history.record(@sample, merged.tree, merged.moved)
  @lost = @lost.union(merged.lost)
  @report = Report { tree: merged.tree, moved: @history.moved, lost: @lost }
  @askers.map(asker => Action.send(asker, :report(@sample, @report)))
}
