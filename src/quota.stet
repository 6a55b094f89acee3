// Limits the work that one player can ask for, so that they can't make everyone else late.
import rate_limit { Bucket, BucketLimit }
import ./keyboard { Keyboard }
import ./timeline { Instant }
import ./wire { Command }

const limit = BucketLimit { n: 200, per: 1s, burst: 400 }

pub type Quota { bucket: Bucket }

// Answers to the relay are free, since the player doesn't choose how many are needed. A note is
// paid for when it first arrives, so that nothing can hold back its ending.
fn cost(command: Command, keyboard: Keyboard) -> Int {
  match command {
    :pong(_, _) | :ack_on(_) | :ack_off(_, _) | :bye => 0
    :on(number, _) | :off(number, _, _) => if keyboard.is_new(number) { 1 } else { 0 }
    :join(_, _) | :tempo(_) | :cancel(_) | :canon(_, _) => 1
    :score(_) => 50
  }
}

// A bucket only subtracts one time from another, so any origin will do.
fn monotonic(now: Instant) -> MonotonicTime { MonotonicTime.distant_past() + now * 1us }

pub fn Quota.new(now: Instant) -> Quota { Quota { bucket: Bucket.full(limit, monotonic(now)) } }

// Returns false, and spends nothing, if the player can't afford the command yet.
pub fn Quota.spend(edit self, command: Command, keyboard: Keyboard, now: Instant) -> Bool {
  amount = cost(command, keyboard)
  if amount == 0 { return true }
  decision = @bucket.try_take_many(limit, monotonic(now), amount) catch _ {
    panic("no command costs more than a full bucket")
  }

  decision is :allowed
}
