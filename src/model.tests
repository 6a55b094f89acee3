// A slow, plain relay for the concerts to compare the real one with. It shares none of its code,
// and says which lines are due. It leaves out repeats, scores and the limits on a player.
import ./delay { Phrasing }

const second = 1_000_000

type Section { beat: Int, time: Int, beat_length: Int }

// A ping's two legs, each timed from one clock to the other.
type Trip { down: Int, up: Int }

type Request { number: Int, parts: List<(Text, Int)>, first_phrase: Int }

type Visit {
  name: Text,
  phrasing: Phrasing,
  last_answer: Int,
  last_ping_at: Int? = none,
  pings: Map<Int, Int> = Map(),  // when each unanswered one was sent, by its number
  trips: List<Trip> = [],
  is_known: Bool = false,
  note_ids: Map<Text, Int> = Map(),  // by note number
  latest_place_sent: Int = 0,
  last_cancel: (Int, Int)? = none,
  canon: Request? = none,
  kept: List<Map<Text, Int>> = [],  // the parts' delays by name, for each phrase that's fixed
}

// `delays` has one for each of the listener's phrases, from the start of the piece.
type Pair { delays: List<Int> = [], forwarded: Int = 0, dropped: Int = 0, missed: Int = 0 }

// A fixed delay, and what it was chosen from. It matters while the players in `visits` all stay.
type Choice { visits: List<Int>, phrasing: Phrasing, phrase: Int, lag: Int, least: Int, delay: Int }

// Places in the piece are counted in ticks.
type Echo { from: Int, words: Text, start: Int, time: Int, delay: Int, is_ended: Bool = false }

pub type Model {
  pub now: Int = 0,
  earlier: Section = Section { beat: 0, time: 0, beat_length: 500_000 },
  latest: Section = Section { beat: 0, time: 0, beat_length: 500_000 },
  canceled: Section? = none,
  choices: List<Choice> = [],
  visits: Map<Int, Visit> = Map(),
  pairs: Map<(Int, Int), Pair> = Map(),   // by player and listener
  echoes: Map<(Int, Int), Echo> = Map(),  // by note id and listener
  note_count: Int = 0,
  due: List<(Int, Text)> = [],
}

pub fn Model.new() -> Model { Model {} }

pub fn number(word: Str) -> Int { word.to_int() else panic("not a number") }

pub fn place(stamp: Str) -> Int {
  [beat, tick] = stamp.split(':').list()[..] else panic("not a stamp")
  number(beat) * 960 + number(tick)
}

pub fn stamp_of(ticks: Int) -> Text { "{ticks / 960}:{ticks % 960}" }

fn Trip.total(self) -> Int { @down + @up }

fn Trip.offset(self) -> Int { @down - @total() / 2 }

fn Visit.quickest(self) -> Trip {
  @trips.min_by(trip => trip.total()) else panic("no pong yet")
}

fn Visit.offset(self) -> Int { @quickest().offset() }

fn Visit.best(self) -> Int { @quickest().total() / 2 }

fn Visit.worst(self) -> Int {
  offset = @offset()
  @trips.map(trip => max(trip.down - offset, trip.up + offset)).max() else panic("no pong yet")
}

fn Pair.counts(self) -> Text { "{@forwarded} {@dropped} {@missed}" }

fn Model.place_at(self, time: Int) -> Int {
  section = if time < @latest.time { @earlier } else { @latest }
  section.beat * 960 + (time - section.time) * 960 / section.beat_length
}

fn Model.time_of(self, ticks: Int) -> Int {
  section = if ticks < @latest.beat * 960 { @earlier } else { @latest }
  section.time + ((ticks - section.beat * 960) * section.beat_length).floor_div(960)
}

fn Model.horizon(self) -> Int { @place_at(@now + second) }

fn Model.listeners(self, from: Int) -> List<Int> {
  @visits.keys().filter(to => to != from and @visits[to].is_known and @visits[from].is_known)
}

fn Model.lag(self, from: Int, to: Int) -> Int {
  @visits[from].worst() + @visits[to].worst() + 20_000
}

fn Model.smallest_delay(self, phrasing: Phrasing, phrase: Int, lag: Int, least: Int = 1) -> Int {
  Phrasing { length, unit } = phrasing
  beats = List.filled_by(length + 1, index => phrase * length + index)
  for delay in least..least + 1000 {
    if delay % length != 0 and (unit is :phrases or length % delay != 0) { continue }
    if beats.all(beat => @time_of(beat * 960) + lag <= @time_of((beat + delay) * 960)) {
      return delay
    }
  }

  panic("no lag is that long")
}

// The listener is the first of `visits`.
fn Model.choose(edit self, visits: [Int], phrase: Int, lag: Int, least: Int = 1) -> Int {
  phrasing = @visits[visits[0]].phrasing
  delay = @smallest_delay(phrasing, phrase, lag, least)
  @choices.push(Choice { visits, phrasing, phrase, lag, least, delay })
  delay
}

fn Model.fix_parts(edit self, to: Int) {
  if not @visits[to].is_known { return }
  phrasing = @visits[to].phrasing
  for phrase in @visits[to].kept.size..@horizon() / 960 / phrasing.length + 1 {
    var delays = Map<Text, Int>(), previous = 0
    for (name, gap) in @visits[to].canon?.parts else [] {
      player = @listeners(to).filter(from => @visits[from].name == name)
      lag = if player is [from] { @lag(from, to) } else { 0 }
      previous = @choose([to], phrase, lag, previous + gap)
      delays[name] = previous
    }

    @visits[to].kept.push(delays)
  }
}

fn Model.fix_delays(edit self, from: Int) {
  for to in @listeners(from) {
    @fix_parts(to)
    phrasing = @visits[to].phrasing
    fixed = @pairs.get_or_insert((from, to), Pair {}).delays.size
    for phrase in fixed..@horizon() / 960 / phrasing.length + 1 {
      delay = @visits[to].kept[phrase].get(@visits[from].name)
        else @choose([to, from], phrase, @lag(from, to))
      @pairs[(from, to)].delays.push(delay)
    }
  }
}

fn Model.delay_at(self, from: Int, to: Int, ticks: Int) -> Int {
  @pairs[(from, to)].delays[ticks / 960 / @visits[to].phrasing.length]
}

pub fn Model.join(edit self, who: Int, name: Str, phrasing: Phrasing) {
  @visits[who] = Visit { name, phrasing, last_answer: @now }
}

pub fn Model.receive(edit self, from: Int, line: Str) {
  if not @visits.has(from) { return }
  answer = match line.words().list() {
    ["pong", ping, reading] => return @record_pong(from, number(ping), number(reading))
    ["on", note, pitch, velocity, start] => @strike(from, note, "{pitch} {velocity}", place(start))
    ["off", _, _, _, _, end] if place(end) > @horizon() => "refused early"
    ["off", note, pitch, velocity, start, end] => {
      struck = @strike(from, note, "{pitch} {velocity}", place(start))
      for (id, to) in @echoes.keys() {
        if id == @visits[from].note_ids.get(note) { @end_echo(id, to, place(end)) }
      }

      struck
    }
    ["tempo", tempo] => @change_tempo(from, 60 * second / number(tempo))
    ["cancel", beat, length] => @cancel(from, (number(beat), number(length)))
    ["canon", ..] => @ask_for_canon(from, line.words().list())
    ["ack", "on", _] => return
    ["ack", "off", id, outcome] => return @close_echo(number(id), from, outcome)
    ["bye"] => return @remove(from, "left")
    else => panic("the model doesn't know that line")
  }

  @due.push((from, "{answer} {line}"))
}

// The model says when a ping is due, but can't know its number until it has been sent.
pub fn Model.record_ping(edit self, to: Int, ping: Int) { @visits[to].pings[ping] = @now }

fn Model.record_pong(edit self, from: Int, ping: Int, reading: Int) {
  edit visit = @visits[from]
  sent = visit.pings.swap_remove(ping) else return
  trip = Trip { down: reading - sent, up: @now - reading }
  same_clock = visit.trips.filter(other => {
    (other.offset() - trip.offset()).abs() <= (other.total() + trip.total()) / 2 + 20_000
  })

  visit.trips = same_clock.last_items(31) + [trip]
  visit.last_answer = @now
  if visit.trips.size == 4 { visit.is_known = true }
}

fn Model.strike(edit self, from: Int, note: Str, sound: Str, played: Int) -> Text {
  if not @visits[from].is_known { return "refused not_synced" }
  if @visits[from].note_ids.has(note) { return "ok" }
  if played > @horizon() { return "refused early" }
  @note_count += 1
  @visits[from].note_ids[note] = @note_count
  @fix_parts(from)
  @fix_delays(from)
  for to in @listeners(from) {
    delay = @delay_at(from, to, played)
    start = played + delay * 960
    if @now + @visits[to].best() > @time_of(start) {
      @pairs[(from, to)].dropped += 1
      @due.push((from, "dropped {note} {@visits[to].name}"))
      continue
    }

    time = @time_of(start) + @visits[to].offset()
    words = "{@note_count} {@visits[from].name} {sound} {stamp_of(start)} {time}"
    @pairs[(from, to)].forwarded += 1
    @echoes[(@note_count, to)] = Echo { from, words, start, time, delay }
    @send_cue(to, start, "on {words}")
  }

  "ok"
}

fn Model.send_cue(edit self, to: Int, ticks: Int, line: Str) {
  @visits[to].latest_place_sent = max(@visits[to].latest_place_sent, ticks)
  @due.push((to, line))
}

fn Model.end_echo(edit self, id: Int, to: Int, released: Int) {
  if replace(edit @echoes[(id, to)].is_ended, true) { return }
  echo = @echoes[(id, to)]
  end = max(released + echo.delay * 960, echo.start + 1)
  time = max(@time_of(end) + @visits[to].offset(), echo.time + 1)
  @send_cue(to, end, "off {echo.words} {stamp_of(end)} {time}")
}

fn Model.close_echo(edit self, id: Int, to: Int, outcome: Str) {
  echo = @echoes.swap_remove((id, to)) else return
  if outcome == "missed" and edit @pairs.get((echo.from, to)) is some(pair) { pair.missed += 1 }
}

fn Model.ask_for_canon(edit self, who: Int, words: [Str]) -> Text {
  if not @visits[who].is_known { return "refused not_synced" }
  @fix_parts(who)
  serial = number(words[1])
  var parts = List<(Text, Int)>(), names = Set.of([@visits[who].name]), last = 0
  for at in 2..words.size by 2 {
    parts.push((words[at], number(words[at + 1])))
    names.add(words[at])
    last = @smallest_delay(@visits[who].phrasing, 0, 0, last + number(words[at + 1]))
  }

  if @visits[who].canon is some(accepted) and serial <= accepted.number {
    return if (serial, parts) == (accepted.number, accepted.parts) { "ok" } else { "refused stale" }
  }

  if names.size != parts.size + 1 { return "refused bad_part" }
  if last > 128 { return "refused too_long" }
  @visits[who].canon = Request { number: serial, parts, first_phrase: @visits[who].kept.size }
  "ok"
}

fn Model.change_tempo(edit self, from: Int, beat_length: Int) -> Text {
  if not @visits[from].is_known { return "refused not_synced" }
  if beat_length == @latest.beat_length { return "ok" }
  slowest = @visits.values().filter(visit => visit.is_known).map(visit => visit.worst()).max()
  if @canceled is none and @now < @latest.time + (slowest else 0) { return "refused tempo_pending" }
  var taken = @visits.values().map(visit => visit.latest_place_sent) + [@horizon()]
  for (_, to), pair in @pairs {
    length = @visits[to].phrasing.length
    for phrase, delay in pair.delays { taken.push(((phrase + 1) * length + delay) * 960 - 1) }
  }

  for _, visit in @visits {
    for phrase, delays in visit.kept {
      for _, delay in delays {
        taken.push(((phrase + 1) * visit.phrasing.length + delay) * 960 - 1)
      }
    }
  }

  var beat = 0
  while taken.any(ticks => ticks >= beat * 960) { beat += @visits[from].phrasing.length }

  (@earlier, @latest) = (@latest, Section { beat, time: @time_of(beat * 960), beat_length })
  @canceled = none
  "ok"
}

fn Model.cancel(edit self, from: Int, numbers: (Int, Int)) -> Text {
  if not @visits[from].is_known { return "refused not_synced" }
  change = @latest
  if @now >= change.time or numbers != (change.beat, change.beat_length) {
    return if @visits[from].last_cancel == numbers { "ok" } else { "refused no_change" }
  }

  trial = Model { earlier: @earlier, latest: @earlier }
  moves_note = @visits.any((_, visit) => visit.latest_place_sent > change.beat * 960)
  spoils_delay = @choices.any(choice => {
    Choice { phrasing, phrase, lag, least, delay, .. } = choice
    (phrase + 1) * phrasing.length + delay > change.beat
      and trial.smallest_delay(phrasing, phrase, lag, least) != delay
  })

  is_heard_late = @visits.any((_, visit) => {
    visit.is_known
      and visit.last_ping_at is some(sent)
      and max(sent + second / 4, @now) + visit.worst() > change.time
  })

  if change.time - @now <= second or moves_note or spoils_delay or is_heard_late {
    return "refused too_late"
  }

  @latest = @earlier
  @canceled = change
  @visits[from].last_cancel = numbers
  "ok"
}

fn Model.remove(edit self, who: Int, reason: Str) {
  for (id, to), echo in copy @echoes {
    if who == to or who == echo.from { @end_echo(id, to, @place_at(@now)) }
  }

  for (from, to), pair in @pairs {
    if who == to or who == from { @due.push((to, "gone {@visits[from].name} {pair.counts()}")) }
  }

  @pairs.retain((key, _) => key.0 != who and key.1 != who)
  @choices.retain(choice => not choice.visits.has(who))
  @visits.swap_remove(who)
  @due.push((who, "bye {reason}"))
}

pub fn Model.tick(edit self) {
  for who in @visits.keys() {
    if @now - @visits[who].last_answer >= 5 * second { @remove(who, "timeout") }
  }

  for who in @visits.keys() { @fix_parts(who) }
  for who in @visits.keys() { @fix_delays(who) }
  for who in @visits.keys() {
    if @visits[who].last_ping_at is some(sent) and @now - sent < second / 4 { continue }
    @visits[who].last_ping_at = @now
    @due.push((who, "ping"))
    if @visits[who].is_known { @due.append(@report(who).map(line => (who, line))) }
  }
}

fn Model.report(self, to: Int) -> List<Text> {
  visit = @visits[to]
  here = @place_at(@now)
  var lines = @listeners(to).map(from => {
    delay = @delay_at(from, to, here)
    "voice {@visits[from].name} {@lag(from, to)} {delay} {@pairs[(from, to)].counts()}"
  })

  for listener in @listeners(to) {
    lines.push("heard {@visits[listener].name} {@delay_at(to, listener, here)}")
  }

  if visit.canon is some(canon) {
    lines.push("canon {canon.number} {canon.first_phrase * visit.phrasing.length}")
  }

  lines.push("clock {visit.offset()} {visit.best()} {visit.worst()}")
  lines.push("beat {@anchor(here / 960, visit)}")
  if @now < @latest.time { lines.push("tempo {@anchor(@latest.beat, visit)}") }
  if @canceled is some(change) and @now < change.time {
    lines.push("canceled {change.beat} {change.beat_length}")
  }

  lines
}

fn Model.anchor(self, beat: Int, visit: Visit) -> Text {
  time = @time_of(beat * 960)
  "{beat} {time + visit.offset()} {@time_of((beat + 1) * 960) - time}"
}

// Returns the lines that have fallen due since the last call, each with who it's for.
pub fn Model.take_lines(edit self) -> List<(Int, Text)> { replace(edit @due, []) }
