// The lines that players and the relay send each other.
import ./delay { Delay, DelayUnit, Gap, PhraseLength, Phrasing, max_parts }
import ./sync { Estimate, Reading }
import ./timeline { Beat, Change, Micros, Stamp, Tempo, Tick, max_beat }

const name_characters = ascii_set_where(c => c is 'a'..='z' | '0'..='9' | '_' | '-')

pub type Name = Text where 1 <= it.size <= 32 and it.bytes.all(c => name_characters.has(c))

// These two are as in MIDI.
pub type Pitch = Int where 0 <= it <= 127
pub type Velocity = Int where 1 <= it <= 127

// A player chooses a note's number. Listeners know it by an id, which the relay chooses.
pub type NoteNumber = Int where 0 <= it
pub type NoteId = Int

pub data Note { pitch: Pitch, velocity: Velocity, start: Stamp }

// A place in the piece, and its time by the listener's clock.
pub data Cue { stamp: Stamp, time: Micros }

// When a beat begins by a player's clock, and the length of it and those that follow.
pub data Anchor { beat: Beat, time: Micros, length: Micros }

// A note as one listener hears it.
pub data Echo { id: NoteId, player: Name, pitch: Pitch, velocity: Velocity, start: Cue }

// What became of the notes from one player to one listener.
pub data Tally {
  forwarded: Int = 0,
  dropped: Int = 0,  // too late when they reached the relay
  missed: Int = 0,   // forwarded, but too late when they reached the listener
}

// A player's place in a canon, at least `gap` beats after the part before.
pub data Part { name: Name, gap: Gap }

// These are in their order of entry.
pub type Parts = List<Part> where it.size <= max_parts

// A listener numbers their canons in rising order, so that a late one can't undo a newer one.
pub type CanonNumber = Int where 0 <= it <= 1 << 53

// A cancel may have numbers that no change could have.
type CancelNumber = Int where 0 <= it <= 1 << 53

// What a listener did with a note.
pub type Outcome = heard | missed

// In both directions, an `off` repeats its whole note, so it may overtake the `on` or replace it.
pub type Command =
  | join(Name, Phrasing)
  | pong(number: Int, reading: Reading)
  | on(NoteNumber, Note)
  | off(number: NoteNumber, note: Note, end: Stamp)
  | ack_on(NoteId)
  | ack_off(NoteId, Outcome)
  | tempo(Tempo)
  | cancel(Change)
  | canon(CanonNumber, Parts)
  | score(first: Beat?)
  | bye

pub type Refusal =
  | malformed
  | not_joined
  | already_joined
  | expired
  | name_taken
  | full
  | not_synced
  | early
  | stale
  | too_many_held
  | tempo_pending
  | too_fast
  | bad_part
  | too_long
  | no_change
  | too_late

// Why a visit ended.
pub type Farewell = left | timeout | backlog | shutdown

pub type Message =
  | token(Text)
  | ok(line: Text)
  | refused(reason: Refusal, line: Text)
  | ping(number: Int)
  | clock(Estimate)
  | beat(Anchor)
  | tempo(Anchor)
  | canceled(Change)
  | canon(number: CanonNumber, begins: Beat)
  | voice(name: Name, lag: Micros, delay: Delay, tally: Tally)
  | heard(listener: Name, delay: Delay)
  | gone(name: Name, tally: Tally)
  | on(Echo)
  | off(echo: Echo, end: Cue)
  | dropped(number: NoteNumber, listener: Name)
  | score(row: Int, row_count: Int, text: Text)
  | bye(Farewell)

pub fn parse(line: Str) -> Command? {
  words = line.words().list()
  match words {
    ["join", name, length, unit] => :join(try Name.of(name), Phrasing {
      length: try PhraseLength.of(try whole_number(length)),
      unit: try DelayUnit.from_name(unit),
    })
    ["pong", number, reading] =>
      :pong(try whole_number(number), try Reading.of(try whole_number(reading)))
    ["on", number, pitch, velocity, start] =>
      :on(try NoteNumber.of(try whole_number(number)), try parse_note(pitch, velocity, start))
    ["off", number, pitch, velocity, start, end] => :off(
      try NoteNumber.of(try whole_number(number)),
      try parse_note(pitch, velocity, start),
      try parse_stamp(end),
    )
    ["ack", "on", id] => :ack_on(try whole_number(id))
    ["ack", "off", id, outcome] => :ack_off(try whole_number(id), try Outcome.from_name(outcome))
    ["tempo", tempo] => :tempo(try Tempo.of(try whole_number(tempo)))
    ["cancel", beat, length] => :cancel(Change {
      beat: try CancelNumber.of(try whole_number(beat)),
      length: try CancelNumber.of(try whole_number(length)),
    })
    ["canon", number, ..] =>
      :canon(try CanonNumber.of(try whole_number(number)), try parse_parts(words[2..]))
    ["score"] => :score(none)
    ["score", first] => :score(try parse_beat(first))
    ["bye"] => :bye
    else => none
  }
}

fn whole_number(word: Str) -> Int? { word.parse_digits(10) }

// A beat beyond `max_beat` is refused as early, just as that one is.
fn parse_beat(word: Str) -> Beat? { Beat.of(min(try whole_number(word), max_beat)) }

fn parse_stamp(word: Str) -> Stamp? {
  (beat, tick) = word.cut(':')
  Stamp { beat: try parse_beat(beat), tick: try Tick.of(try whole_number(try tick)) }
}

fn parse_note(pitch: Str, velocity: Str, start: Str) -> Note? {
  Note {
    pitch: try Pitch.of(try whole_number(pitch)),
    velocity: try Velocity.of(try whole_number(velocity)),
    start: try parse_stamp(start),
  }
}

fn parse_parts(words: [Str]) -> Parts? {
  var parts = List<Part>()
  for pair in words.chunks(2) {
    [name, gap] = pair else return none
    parts.push(Part { name: try Name.of(name), gap: try Gap.of(try whole_number(gap)) })
  }

  Parts.of(parts)
}

fn Cue.words(self) -> Text { "{@stamp} {@time}" }

fn Anchor.words(self) -> Text { "{@beat} {@time} {@length}" }

fn Echo.words(self) -> Text { "{@id} {@player} {@pitch} {@velocity} {@start.words()}" }

fn Tally.words(self) -> Text { "{@forwarded} {@dropped} {@missed}" }

pub fn Message.line(self) -> Text {
  match self {
    :token(token) => "token {token}"
    :ok(line) => "ok {line}"
    :refused(reason, line) => "refused {reason.name} {line}"
    :ping(number) => "ping {number}"
    :clock(Estimate { offset, best_travel, worst_travel }) =>
      "clock {offset} {best_travel} {worst_travel}"
    :beat(anchor) => "beat {anchor.words()}"
    :tempo(anchor) => "tempo {anchor.words()}"
    :canceled(change) => "canceled {change.beat} {change.length}"
    :canon(number, begins) => "canon {number} {begins}"
    :voice(name, lag, delay, tally) => "voice {name} {lag} {delay} {tally.words()}"
    :heard(listener, delay) => "heard {listener} {delay}"
    :gone(name, tally) => "gone {name} {tally.words()}"
    :on(echo) => "on {echo.words()}"
    :off(echo, end) => "off {echo.words()} {end.words()}"
    :dropped(number, listener) => "dropped {number} {listener}"
    :score(row, row_count, text) => "score {row} {row_count} {text}"
    :bye(reason) => "bye {reason.name}"
  }
}
