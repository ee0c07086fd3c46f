fn arrivals(conditions: Conditions, seed: Int) -> List<Int> {
  var network = new<Int>(conditions, random.new(seed)), arrived = List<Int>()
  for n in 0..200 { network.send(n) }
  while network.next() is some(n) { arrived.push(n) }
  expect network.now <= conditions.max_delay
  expect network.sent == 200 and network.dropped == 200 - arrived.size
  arrived
}

test "with no loss, every message arrives once, in time but out of order" (seed: Int) {
  arrived = arrivals(Conditions {}, seed)
  expect arrived.sorted() == List.filled_by(200, n => Int(n))
  expect not arrived.is_sorted()
}

test "messages are lost at about the given rate, and a seed repeats which" {
  expect 120 < arrivals(Conditions { loss: 25 }, 1).size < 180
  expect arrivals(Conditions { loss: 25 }, 1) == arrivals(Conditions { loss: 25 }, 1)
  expect arrivals(Conditions { loss: 100 }, 1).is_empty()
}

test "timers are never lost, and ties keep their order" {
  var network = new<Int>(Conditions { loss: 100 }, random.new(1))
  network.schedule(9ms, 3)
  network.schedule(5ms, 1)
  network.schedule(5ms, 2)
  expect network.next() == 1 and network.next() == 2 and network.now == 5ms
  expect network.next() == 3 and network.next() is none and network.now == 9ms
}
