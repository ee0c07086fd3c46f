// A simulated network and clock. The same seed gives the same losses and delays.
import random

pub type Percent = Int where 0 <= it <= 100

pub data Conditions { loss: Percent = 0, max_delay: Duration = 10ms }

type Pending<T> { due: Duration, order: Int, event: T }

pub type Network<T> {
  conditions: Conditions,
  rng: random.Rng,
  pending: Heap<Pending<T>>,
  scheduled: Int = 0,
  pub readonly now: Duration = 0ms,
  pub readonly sent: Int = 0,
  pub readonly dropped: Int = 0,
}

// Whether the event is on its way.
pub spec fn Network.carries(self, event: T) -> Bool {
  any each in @pending.items() { identical(each.event, event) }
}

pub fn new<T>(conditions: Conditions, rng: random.Rng) -> Network<T> {
  claim every event: T { not result.carries(event) }

  Network { conditions, rng, pending: Heap<Pending<T>>() }
}

fn is_earlier<T>(a: Pending<T>, b: Pending<T>) -> Bool { (a.due, a.order) < (b.due, b.order) }

// Loses the event, or delivers it after a random delay, so it may overtake an earlier one.
pub fn Network.send(edit self, take event: T) {
  claim every each: T {
    if @carries(each) { (old self).carries(each) or identical(each, old event) }
  }

  @sent += 1
  if @rng.below(100) < @conditions.loss {
    @dropped += 1
  } else {
    @schedule(Duration.from_ms(@rng.between(0, @conditions.max_delay.ms())), event)
  }
}

// For timers and other events that don't cross the network, and are never lost.
pub fn Network.schedule(edit self, delay: Duration, take event: T) {
  claim every each: T {
    if @carries(each) { (old self).carries(each) or identical(each, old event) }
  }

  @pending.push(Pending { due: @now + delay, order: @scheduled, event }, is_earlier)
  @scheduled += 1
}

// Moves the clock on to the next event, and returns it.
pub fn Network.next(edit self) -> T? {
  // Nothing arrives that wasn't sent.
  claim if result is some(event) { (old self).carries(event) }
  claim every each: T {
    if @carries(each) { (old self).carries(each) }
  }

  Pending { due, event, .. } = try @pending.pop(is_earlier)
  @now = due
  event
}
