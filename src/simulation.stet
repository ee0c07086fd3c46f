// Runs the collectors and the processes on the simulated network, and crashes collectors on cue.
import random
import ./calls { CallTree, Stack }
import ./collector { Action, Collector, retry_interval }
import ./counts { Positive }
import ./layout { Layout, Node, top }
import ./messages { Message, Report }
import ./network { Conditions, Network }
import ./ranges { Ranges }
import ./sample { Sample }

// Gives a process's stack in a sample, or none if it doesn't answer. Samples count from 1.
pub type StackAt = fn(process: Size, sample: Size) -> Frozen<Stack>?

// The collector stops for good, this long after the sample begins.
pub data Crash { collector: Positive, sample: Positive, after: Duration }

pub data Plan {
  layout: Layout,
  sample_count: Positive,
  conditions: Conditions = Conditions {},
  crashes: List<Crash> = [],
}

pub type Outcome {
  pub readonly samples: List<Sample>,
  pub readonly still: CallTree,  // the processes that never moved
  pub readonly moved: Ranges,
  pub readonly lost: Ranges,  // the collectors whose children were adopted
  pub readonly elapsed: Duration,
  pub readonly sent: Int,
  pub readonly dropped: Int,
}
  claim every p: Int { not (@still.processes.holds(p) and @moved.holds(p)) }

type Event =
  | delivery(from: Node, to: Node, Message)
  | timer(collector: Size, sample: Size)
  | crash(collector: Size)

type World {
  layout: Layout,
  network: Network<Event>,
  collectors: List<Collector?>,  // by number, with none for one that has crashed
  // the top's answer, until the operator takes it
  report: (Size, Report)? = none,
}

// Whether process `p` really had this stack in this sample.
pub spec fn is_real(stack_at: StackAt, sample: Int, stack: [Text], p: Int) -> Bool {
  Size.of(p) is some(process)
    and Size.of(sample) is some(number)
    and stack_at(process, number) is some(real)
    and real.value == stack
}

pub spec fn is_real_tree(stack_at: StackAt, sample: Int, tree: CallTree) -> Bool {
  every stack: [Text], p: Int {
    if tree.ends_at(stack, p) { is_real(stack_at, sample, stack, p) }
  }
}

spec fn is_honest(stack_at: StackAt, from: Node, message: Message) -> Bool {
  every sample: Int, stack: [Text], p: Int {
    if collector.tells(from, message, sample, stack, p) { is_real(stack_at, sample, stack, p) }
  }
}

// Whether every stack that's held or on its way anywhere is a real one.
spec fn World.is_honest(self, stack_at: StackAt) -> Bool {
  (every event: Event {
    if @network.carries(event) and event is :delivery(from, _, message) {
      is_honest(stack_at, from, message)
    }
  })
    and (every slot in @collectors {
      if slot is some(live) {
        every stack: [Text], p: Int {
          if live.knows(stack, p) { is_real(stack_at, live.sample, stack, p) }
        }
      }
    })
    and if @report is some((sample, report)) { is_real_tree(stack_at, sample, report.tree) }
}

pub fn run(plan: Plan, rng: random.Rng, stack_at: StackAt) -> Outcome {
  // Whatever crashes or is lost, each sample lists a process only under the stack that it had then.
  claim result.samples.size == plan.sample_count
  claim every index, sample in result.samples {
    sample.process_count == plan.layout.process_count
      and is_real_tree(stack_at, index + 1, sample.tree)
  }

  var world = World.new(plan, rng), samples = List<Sample>(), lost = ranges.empty()
  for number in 1..=plan.sample_count {
    invariant world.is_honest(stack_at)

    for crash in plan.crashes {
      if crash.sample == number { world.network.schedule(crash.after, :crash(crash.collector)) }
    }

    report = world.take_sample(number, stack_at)
    samples.push(Sample.new(plan.layout.process_count, report.tree))
    lost = report.lost
  }

  top_collector = world.collectors[top] else panic("the top never crashes")
  findings = top_collector.findings()
  Outcome {
    samples,
    still: findings.still(),
    moved: findings.moved,
    lost,
    elapsed: world.network.now,
    sent: world.network.sent,
    dropped: world.network.dropped,
  }
}

fn World.new(plan: Plan, rng: random.Rng) -> World {
  count = plan.layout.collector_count() + 1
  World {
    layout: plan.layout,
    network: network.new<Event>(plan.conditions, rng),
    collectors: List.filled_by(count, number => some(Collector.new(plan.layout.children(number)))),
  }
}

// Messages that are still on their way when this returns arrive during the next sample.
fn World.take_sample(edit self, number: Size, stack_at: StackAt) -> Report {
  proved require @is_honest(stack_at)
  claim @is_honest(stack_at) and is_real_tree(stack_at, number, result.tree)

  @deliver(:operator, :collector(top), :ask(number), stack_at)
  loop {
    invariant @is_honest(stack_at)

    if @report.take() is some((sample, report)) {
      if sample != number { panic("the top reports each sample once") }
      return report
    }

    event = @network.next() else panic("the top keeps a timer until it has reported")
    match take event {
      :delivery(from, to, message) => @deliver(from, to, message, stack_at)
      :timer(collector, sample) => @fire_timer(collector, sample)
      :crash(collector) => @collectors[collector] = none
    }
  }
}

fn World.deliver(edit self, from: Node, to: Node, take message: Message, stack_at: StackAt) {
  proved require @is_honest(stack_at) and is_honest(stack_at, from, message)
  claim @is_honest(stack_at)

  match to {
    :operator => if take message is :report(sample, report) { @report = (sample, report) }
    // A process has just one rule: it tells its stack to whoever asks.
    :process(process) => if message is :ask(sample) and stack_at(process, sample) is some(stack) {
      @send(to, from, :stack(sample, stack))
    }
    :collector(number) => {
      edit collector = @collectors[number] else return
      @perform(number, collector.on_message(from, message))
    }
  }
}

fn World.fire_timer(edit self, number: Size, sample: Size) {
  edit collector = @collectors[number] else return
  @perform(number, collector.on_timer(sample, @layout))
}

fn World.perform(edit self, collector: Size, take actions: List<Action>) {
  for action in take actions {
    match take action {
      :send(to, message) => @send(:collector(collector), to, message)
      :set_timer(sample) => @network.schedule(retry_interval, :timer(collector, sample))
    }
  }
}

fn World.send(edit self, from: Node, to: Node, take message: Message) {
  // The top is part of the command, so its answers don't cross the network.
  if to is :operator {
    @network.schedule(0ms, :delivery(from, to, message))
  } else {
    @network.send(:delivery(from, to, message))
  }
}
