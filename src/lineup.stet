// The parts of a canon, with their delays for one phrase.
import ./delay {
  Delay, Lag, Phrasing, is_smallest, max_delay, max_lag_delay, max_step, smallest_delay,
}
import ./timeline { Beat, Timeline, last_beat }
import ./wire { Name, Part, Parts }

// The lags to one listener, from the players whose clocks are known.
pub type Lags = Map<Name, Lag>

pub type Lineup { pub readonly parts: Parts, delays: List<Delay> }
  claim have_different_names(@parts)

  // Each part comes at least its gap after the one before.
  claim @delays.size == @parts.size
    and every at, part in @parts { @delays[at] >= (@delays.get(at - 1) else 0) + part.gap }

pub spec fn have_different_names(parts: [Part]) -> Bool {
  every later in 0..parts.size, earlier in 0..later { parts[earlier].name != parts[later].name }
}

// Whether it has these parts, and none comes later than it has to in the phrase at `start`.
pub spec fn Lineup.is_tightest(
  self,
  parts: [Part],
  phrasing: Phrasing,
  lags: Lags,
  timeline: Timeline,
  start: Int,
) -> Bool {
  opaque

  @parts == parts and every at, part in @parts {
    least = (@delays.get(at - 1) else 0) + part.gap
    is_smallest(@delays[at], phrasing, lags.get(part.name) else 0, timeline, start, least)
  }
}

// Returns the lineup for the listener's phrase that begins at `start`.
pub fn Lineup.new(
  parts: Parts,
  phrasing: Phrasing,
  lags: Lags,
  timeline: Timeline,
  start: Beat,
) -> Lineup {
  proved require start <= last_beat and have_different_names(parts)
  claim result.parts == parts and result.is_tightest(parts, phrasing, lags, timeline, start)

  var delays = List<Delay>()
  for at, part in parts {
    invariant (delays.last() else 0) <= max_lag_delay + at * max_step

    least = (delays.last() else 0) + part.gap
    delays.push(smallest_delay(phrasing, lags.get(part.name) else 0, timeline, start, least))
  }

  Lineup { parts, delays }
}

pub fn Lineup.delay_of(self, name: Name) -> Delay? {
  claim (result is none) == every part in @parts { part.name != name }
  claim every at, part in @parts { part.name != name or result == @delays[at] }

  @delays[try @parts.find_where(part => part.name == name)]
}

// Returns the last part's delay, or 0 if there are no parts.
pub fn Lineup.longest(self) -> Int {
  claim 0 <= result <= max_delay
  claim every name: Name { (@delay_of(name) else 0) <= result }

  @delays.max() else 0
}
