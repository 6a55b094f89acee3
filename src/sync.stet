// Estimates a player's clock offset and travel time from pings, much as NTP does.
import clock
import ./timeline { Instant, Micros, last_instant }

const ping_interval: Micros = 250_000
const min_samples = 4
const max_samples = 32

// A client may read a ping's number as a double, which holds these exactly.
const ping_number_limit = 1 << 53

// This allows for a clock that drifts, or has coarse steps.
const clock_tolerance: Micros = 20_000

// A player who answers no ping for this long has disappeared.
const timeout: Micros = 5_000_000

// A reading of a player's clock. The range is what a double holds exactly, and has room for Unix
// time.
pub type Reading = Int where 0 <= it <= 1 << 53

// A player's clock minus the relay's.
type Offset = Micros where -(1 << 53) <= it <= 1 << 53

type RoundTrip = Micros where 0 <= it < timeout

// A travel time is one way. Whatever a player's pongs say, it can't be longer than this, so they
// can't keep the relay searching for an enormous delay.
pub const max_travel: Micros = 3 * timeout

type Travel = Micros where 0 <= it <= max_travel

pub data Estimate { offset: Offset, best_travel: Travel, worst_travel: Travel }

type Sample { round_trip: RoundTrip, offset: Offset }

pub type Sync {
  last_answer: Instant,
  next_ping_at: Micros,
  unanswered: Map<Int, Instant> = Map(),  // when each ping was sent, by its number
  samples: List<Sample> = [],
  pub readonly estimate: Estimate? = none,
}
  claim @next_ping_at <= last_instant + ping_interval

  // Only a pong makes a clock known or puts off the timeout, and only a ping is there to answer.
  claim every method except [record_pong] {
    @estimate == old @estimate and @last_answer == old @last_answer
  }

  claim every method except [next_ping] {
    every number, _ in @unanswered { (old @unanswered).has(number) }
  }

pub fn Sync.new(now: Instant) -> Sync { Sync { last_answer: now, next_ping_at: now } }

pub fn Sync.has_timed_out(self, now: Instant) -> Bool { now - @last_answer >= timeout }

// Whether the next ping, and what's sent with it, may not have reached the player by `time`.
pub fn Sync.may_hear_after(self, time: Micros, now: Instant) -> Bool {
  @estimate is some(estimate) and max(@next_ping_at, now) + estimate.worst_travel > time
}

// Returns the number of the ping to send now, if one is due.
pub fn Sync.next_ping(edit self, now: Instant) -> Int? {
  // The number is drawn afresh, so only someone who reads the ping can know it.
  claim if result is some(number) {
    last clock.random_id(1 << 53) returned drawn and drawn == number
  }

  claim every number, _ in @unanswered { (old @unanswered).has(number) or result == number }

  if now < @next_ping_at { return none }
  @next_ping_at = now + ping_interval
  @unanswered.retain((_, sent) => now - sent < timeout)
  number = clock.random_id(ping_number_limit)
  @unanswered[number] = now
  number
}

// `reading` is what the player's clock said when the ping arrived. Only a ping's first answer
// counts, and only if it comes before the timeout.
pub fn Sync.record_pong(edit self, number: Int, reading: Reading, now: Instant) {
  // A clock that's known stays known.
  claim old @estimate is none or @estimate is not none

  // A pong with a wrong number changes nothing, and a right one can't be used again.
  claim (old @unanswered).has(number) or identical(self, old self)
  claim not @unanswered.has(number)

  sent = @unanswered.swap_remove(number) else return
  round_trip = RoundTrip.of(now - sent) else return
  @last_answer = now
  sample = Sample { round_trip, offset: reading - (sent + round_trip / 2) }
  @samples.retain(earlier => earlier.agrees_with(sample))
  if @samples.size == max_samples { @samples.remove(0) }
  @samples.push(sample)
  if @samples.size >= min_samples or @estimate is not none { @estimate = estimate_from(@samples) }
}

// A sample's offset is wrong by at most half its round trip. If two differ by more than that
// explains, the player's clock was reset between them.
fn Sample.agrees_with(self, other: Sample) -> Bool {
  (@offset - other.offset).abs() <= (@round_trip + other.round_trip) / 2 + clock_tolerance
}

// Returns the longer half of the round trip, given the true offset.
fn Sample.slower_leg(self, offset: Offset) -> Micros {
  down = @round_trip / 2 + (@offset - offset)
  max(down, @round_trip - down)
}

// The quickest round trip waited least in queues, so its offset is the most accurate.
fn estimate_from(samples: [Sample]) -> Estimate? {
  proved require every one in samples, other in samples {
    one.offset - other.offset <= 2 * (timeout + clock_tolerance)
  }

  claim (result is none) == samples.is_empty()

  Sample { round_trip, offset } = try samples.min_by(sample => sample.round_trip)
  worst_travel = try samples.map(sample => sample.slower_leg(offset)).max()
  Estimate { offset, best_travel: round_trip / 2, worst_travel }
}
