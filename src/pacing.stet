// Keeps a `serve` that always has more to record from shutting out the other writers. They only try
// the lock now and then, so after each turn it's left free for a tenth as long as it was held.
import tasks

// By then every writer that's waiting has had time to try.
const longest_rest = 100ms

pub type Pace { rests_until: MonotonicTime = MonotonicTime.distant_past() }

pub fn Pace.new() -> Pace { Pace {} }

// Waits until the last turn's rest is over.
pub fn Pace.rest(self) {
  left = @rests_until - Clock.monotonic()
  if left > 0s { _ = tasks.sleep(left) }
}

pub fn Pace.end_turn(edit self, began: MonotonicTime) {
  ended = Clock.monotonic()
  @rests_until = ended + min((ended - began) / 10, longest_rest)
}
