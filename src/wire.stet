// The lines that players and the relay send each other.
import ./delay { Delay, DelayUnit, PhraseLength, Phrasing }
import ./sync { Estimate, Reading }
import ./timeline { Beat, Micros, Stamp }

const name_characters = ascii_set_where(c => c is 'a'..='z' | '0'..='9' | '_' | '-')

pub type Name = Text where 1 <= it.size <= 32 and it.bytes.all(c => name_characters.has(c))

// A place in the piece, and its time by the listener's clock.
pub data Cue { stamp: Stamp, time: Micros }

pub type Command = join(Name, Phrasing) | pong(number: Int, reading: Reading) | bye

pub type Refusal = malformed | not_joined | already_joined | name_taken | full

// Why a visit ended.
pub type Farewell = left | timeout | shutdown

pub type Message =
  | token(Text)
  | ok(line: Text)
  | refused(reason: Refusal, line: Text)
  | ping(number: Int)
  | clock(Estimate)
  | beat(number: Beat, time: Micros, length: Micros)
  | voice(name: Name, lag: Micros, delay: Delay)
  | gone(name: Name)
  | bye(Farewell)

pub fn parse(line: Str) -> Command? {
  match line.words().list() {
    ["join", name, length, unit] => :join(try Name.of(name), Phrasing {
      length: try PhraseLength.of(try whole_number(length)),
      unit: try DelayUnit.from_name(unit),
    })
    ["pong", number, reading] =>
      :pong(try whole_number(number), try Reading.of(try whole_number(reading)))
    ["bye"] => :bye
    else => none
  }
}

fn whole_number(word: Str) -> Int? { word.parse_digits(10) }

pub fn Message.line(self) -> Text {
  match self {
    :token(token) => "token {token}"
    :ok(line) => "ok {line}"
    :refused(reason, line) => "refused {reason.name} {line}"
    :ping(number) => "ping {number}"
    :clock(Estimate { offset, best_travel, worst_travel }) =>
      "clock {offset} {best_travel} {worst_travel}"
    :beat(number, time, length) => "beat {number} {time} {length}"
    :voice(name, lag, delay) => "voice {name} {lag} {delay}"
    :gone(name) => "gone {name}"
    :bye(reason) => "bye {reason.name}"
  }
}
