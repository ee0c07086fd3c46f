import ./helpers { Lives, Place, ShortLife, expand, frozen, members, stacks_of }
import ./network { Percent }

type SmallFanout = Int where 2 <= it <= 4

// A message and its reply then take less than the 400ms that eight asks do.
type ShortDelay = Int where 0 <= it < 200

data Mishap { victim: u8, sample: u8, after_ms: u8 }

fn run_lives(
  lives: Lives<Place>,
  fanout: SmallFanout,
  conditions: Conditions,
  mishaps: [Mishap],
  seed: Int,
) -> Outcome {
  layout = Layout.new(lives.size, fanout)
  var plan = Plan { layout, sample_count: 3, conditions }
  for mishap in mishaps {
    if layout.collector_count() == 0 { break }
    plan.crashes.push(Crash {
      collector: 1 + Int(mishap.victim) % layout.collector_count(),
      sample: 1 + Int(mishap.sample) % 3,
      after: Duration.from_ms(mishap.after_ms),
    })
  }

  run(plan, random.new(seed), (process, sample) => frozen((try lives[process][sample - 1]).frames))
}

fn is_still(places: [Place]) -> Bool {
  places.size >= 2 and places.all(place => place == places[0])
}

fn has_moved(places: [Place]) -> Bool { places.any(place => place != places[0]) }

test "crashes cost no process, and the stuck ones are all found" (
  lives: Lives<Place>,
  fanout: SmallFanout,
  mishaps: List<Mishap>,
  delay: ShortDelay,
  seed: Int,
) {
  max_delay = each(10ms, Duration.from_ms(delay))
  outcome = run_lives(lives, fanout, Conditions { max_delay }, mishaps, seed)
  if mishaps.is_empty() { expect outcome.lost.is_empty() }
  expect outcome.samples.size == 3
  for process, places in lives {
    for index, sample in outcome.samples {
      expected: List<Text> = if places[index] is some(place) { [place.frames] } else { [] }
      expect stacks_of(sample.tree, process) == expected
      expect members(sample.missing).has(process) == expected.is_empty()
    }

    answered = places.filter_map(place => place)
    expect members(outcome.still.processes).has(process) == is_still(answered)
    expect members(outcome.moved).has(process) == has_moved(answered)
  }
}

// Delays of up to 765ms outlast a collector's patience, so live ones get given up on too.
test "whatever is lost or late, each process is at its own stack or missing" (
  lives: Lives<Place>,
  fanout: SmallFanout,
  mishaps: List<Mishap>,
  loss: Percent,
  delay: u8,
  seed: Int,
) {
  conditions = Conditions { loss, max_delay: Duration.from_ms(3 * Int(delay)) }
  outcome = run_lives(lives, fanout, conditions, mishaps, seed)
  for process, places in lives {
    var arrived = List<Place>()
    for index, sample in outcome.samples {
      if members(sample.missing).has(process) {
        expect stacks_of(sample.tree, process).is_empty()
      } else {
        place = places[index] else panic("a silent process isn't missing")
        expect stacks_of(sample.tree, process) == [place.frames]
        arrived.push(place)
      }
    }

    answered = places.filter_map(place => place)
    is_called_still = members(outcome.still.processes).has(process)
    if is_called_still {
      // Its two answers may have been too late for their samples.
      [listed] = stacks_of(outcome.still, process) else panic("expected one stack")
      expect answered.count(place => place.frames == listed) >= 2
      expect arrived.all(place => place.frames == listed)
    }

    if is_still(answered) and is_still(arrived) { expect is_called_still }
    if members(outcome.moved).has(process) { expect answered.size >= 2 and not is_still(answered) }
    if has_moved(arrived) { expect members(outcome.moved).has(process) }
  }
}

fn run_in_main(plan: Plan) -> Outcome { run(plan, random.new(1), (_, _) => frozen("main")) }

test "any two collectors can crash at any moment of a sample" {
  for first in 1..=6 {
    for second in first..=6 {
      for ms in 0..=45 by 3 {
        crashes: List<Crash> = [
          Crash { collector: first, sample: 1, after: Duration.from_ms(ms) },
          Crash { collector: second, sample: 1, after: Duration.from_ms(45 - ms) },
        ]
        outcome = run_in_main(Plan { layout: Layout.new(8, 2), sample_count: 3, crashes })
        expect outcome.samples.all(sample => sample.missing.is_empty())
        expect members(outcome.lost) == Set.of([first, second]).keys()
      }
    }
  }
}

test "the top adopts every process if all the collectors crash" {
  crashes = List.filled_by(14, i => Crash { collector: i + 1, sample: 1, after: 0ms })
  outcome = run_in_main(Plan { layout: Layout.new(16, 2), sample_count: 2, crashes })
  expect outcome.samples.all(sample => sample.tree.processes.label(9) == "0-15")
  expect outcome.lost.label(9) == "1-14"
}

test "retries make up for lost messages" {
  conditions = Conditions { loss: 10 }
  outcome = run_in_main(Plan { layout: Layout.new(200, 4), sample_count: 2, conditions })
  expect outcome.dropped > 100 and outcome.lost.is_empty()
  expect outcome.samples.all(sample => sample.missing.is_empty())
}

test "a sample ends even if no message arrives" {
  conditions = Conditions { loss: 100 }
  outcome = run_in_main(Plan { layout: Layout.new(16, 2), sample_count: 2, conditions })
  expect outcome.samples.all(sample => sample.missing.label(9) == "0-15")
  expect outcome.still.processes.is_empty()
}

test "a move still counts when the stacks that show it never get to the top" {
  // Process 0 is at main in the first and third samples, and elsewhere in the second.
  var lives = List<ShortLife<Place>>.filled(8, [:main, :main, :main])
  lives[0][1] = :solve
  conditions = each(Conditions { max_delay: 500ms }, Conditions { loss: 60 })
  var seen_only_below = 0
  for seed in 0..300 {
    outcome = run_lives(lives, 2, conditions, [], seed)
    expect members(outcome.moved).all(process => process == 0)
    answers = outcome.samples.count(sample => not members(sample.missing).has(0))
    if answers < 2 and not outcome.moved.is_empty() { seen_only_below += 1 }
  }

  expect seen_only_below > 0
}

// The tests of crashes would say little if the crashes all came at the start.
test "a crash comes in its own sample, at its own moment" {
  (sample, after, is_noticed) =
    each((1, 0ms, true), (1, 1h, false), (2, 0ms, true), (3, 0ms, false))
  crashes: List<Crash> = [Crash { collector: 1, sample: Positive(sample), after }]
  outcome = run_in_main(Plan { layout: Layout.new(8, 2), sample_count: 2, crashes })
  expect members(outcome.lost) == if is_noticed { [1] } else { [] }
}

test "messages are counted as they're sent and lost" {
  layout = Layout.new(3, 4)
  calm = run_in_main(Plan { layout, sample_count: 2 })
  expect (calm.sent, calm.dropped) == (2 * 3 * 2, 0)
  deaf = run_in_main(Plan { layout, sample_count: 2, conditions: Conditions { loss: 100 } })
  expect (deaf.sent, deaf.dropped, deaf.elapsed) == (2 * 3 * 8, 2 * 3 * 8, 800ms)
}
