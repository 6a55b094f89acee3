// A player in the room, and what they hear of the others.
import ./canon { Canon }
import ./delay { Phrasing, max_phrase_length }
import ./deliveries { Deliveries, last_slot }
import ./keyboard { Keyboard }
import ./lineup { Lags }
import ./quota { Quota }
import ./score { Entry, Score }
import ./sync { Estimate, Reading, Sync }
import ./timeline { Beat, Change, Instant, Micros, Stamp, Timeline, last_beat }
import ./timing { Timing, horizon }
import ./voice { Voice, beats_kept }
import ./wire {
  CanonNumber, Command, Echo, Farewell, Message, Name, Note, NoteId, Outcome, Parts, Tally,
}

// Each visit has a new one.
pub type PlayerId = Int

// What a listener needs to know about whoever is playing.
pub data Source { id: PlayerId, name: Name, estimate: Estimate }

pub type Player {
  pub readonly name: Name,
  pub readonly phrasing: Phrasing,
  pub readonly canon: Canon,
  pub readonly sync: Sync,
  quota: Quota,
  pub keyboard: Keyboard = Keyboard(),
  pub outbox: List<Message> = [],
  pub last_cancel: Change? = none,  // their latest that was accepted
  pub readonly voices: Map<PlayerId, Voice> = Map(),
  pub readonly deliveries: Deliveries = Deliveries(),
  score: Score = Score(),
}
  // A note without an ending is from someone that this player still hears.
  claim every _, delivery in @deliveries.open {
    delivery.end is not none or @voices.has(delivery.from)
  }

  claim every _, voice in @voices {
    @sync.estimate is not none and voice.plan.phrasing == @phrasing
  }

  // Whoever has a part's name is heard with that part's delays, whenever they came.
  claim @canon.phrasing == @phrasing
  claim every _, voice in @voices { voice.plan.agrees_with(@canon, voice.name) }

  claim every method except [arrange, fix_canon] { identical(@canon, old @canon) }
  claim every method except [plan_delays_from, part_with] { have_same_plans(old @voices, @voices) }
  claim every method except [hear] { @deliveries.is_part_of(old @deliveries) }

  // A note is remembered until the listener acknowledges its ending.
  claim every method except [acknowledge_end] {
    every note_id, _ in old @deliveries.open { @deliveries.open.has(note_id) }
  }

pub type Voices = Map<PlayerId, Voice>

pub spec fn have_same_plans(before: Voices, after: Voices) -> Bool {
  (every id, _ in before { after.has(id) })
    and every id, voice in after { before.has(id) and voice.plan == before[id].plan }
}

pub fn Player.new(name: Name, phrasing: Phrasing, now: Instant) -> Player {
  Player { name, phrasing, canon: Canon(phrasing), sync: Sync(now), quota: Quota(now) }
}

// Returns false if the command is over their quota.
pub fn Player.pay_for(edit self, command: Command, now: Instant) -> Bool {
  @quota.spend(command, @keyboard, now)
}

pub fn Player.record_pong(edit self, number: Int, reading: Reading, now: Instant) {
  @sync.record_pong(number, reading, now)
}

// Whether their clock is known. Till then they neither play nor hear.
pub fn Player.is_synced(self) -> Bool {
  // The room's code and its claims both call this, so a slip here could fool both.
  claim result == (@sync.estimate is not none)

  @sync.estimate is not none
}

// These two are none until the player is synced.
pub fn Player.as_source(self, id: PlayerId) -> Source? {
  Source { id, name: @name, estimate: try @sync.estimate }
}

pub fn Player.timing(self, timeline: Timeline, now: Instant) -> Timing? {
  proved require timeline.beat_at(now) >= 0

  Timing(now, timeline, try @sync.estimate)
}

// Whether a note that they played before `time` may have yet to arrive.
pub fn Player.may_be_behind(self, time: Micros, now: Instant) -> Bool {
  @sync.estimate is some(estimate) and now - estimate.worst_travel < time
}

pub spec fn Player.plans_begin_by(self, beat: Int) -> Bool {
  every _, voice in @voices { voice.plan.first_beat() <= beat }
}

// Each delay that `before` had fixed is still there, unless its slot had passed by the beat `now`.
pub spec fn Player.keeps_delays(self, before: Player, now: Int) -> Bool {
  opaque

  every from, voice in before.voices {
    @voices.get(from) is some(after) and after.plan.keeps(voice.plan, now)
  }
}

// Each delay from that player that `before` didn't have is the smallest for the pair's lag,
// unless it's a part's.
pub spec fn Player.has_planned(
  self,
  before: Player,
  from: PlayerId,
  theirs: Estimate,
  timeline: Timeline,
) -> Bool {
  opaque

  @sync.estimate is some(ours)
    and @voices.get(from) is some(voice)
    and voice.plan.adds_smallest(
      before.voices.get(from)?.plan,
      theirs.worst_travel + ours.worst_travel + 20_000,
      timeline,
      @canon,
      voice.name,
    )
}

pub spec fn Player.is_same_but_for_canon(self, before: Player) -> Bool {
  identical(
    (@name, @sync, @keyboard, @outbox, @voices, @deliveries),
    (before.name, before.sync, before.keyboard, before.outbox, before.voices, before.deliveries),
  )
}

pub fn Player.arrange(edit self, number: CanonNumber, parts: Parts) {
  claim @canon.keeps(old @canon, 0)
  claim if succeeds { @canon.number == number and @canon.parts == parts }

  @canon.arrange(@name, number, parts)
}

// Keeps the canon ahead of the music.
pub fn Player.fix_canon(edit self, lags: Lags, timing: Timing) {
  claim @canon.keeps(old @canon, timing.beat()) and @canon.reaches(timing.horizon_beat())
  claim @canon.adds_tightest(old @canon, lags, timing.timeline)

  @canon.forget_heard(max(timing.position().beat - beats_kept, 0))
  @canon.extend(horizon(timing.timeline, timing.now).beat, lags, timing.timeline)
}

// Brings the lag and the delays from `source` up to date.
pub fn Player.plan_delays_from(edit self, source: Source, timing: Timing) {
  proved require @sync.estimate == timing.estimate and @plans_begin_by(timing.beat())
  proved require @canon.reaches(timing.horizon_beat())
  claim @voices.has(source.id) and @plans_begin_by(timing.beat())
  claim every id, _ in @voices { id == source.id or (old @voices).has(id) }
  claim every id, voice in old @voices { id == source.id or @voices.get(id) == voice }
  claim @voices[source.id].name == ((old @voices).get(source.id)?.name else source.name)
  claim @tally_of(source.id) == (old self).tally_of(source.id)

  // A fixed delay stays, and a new one is the smallest for this pair's lag.
  claim @keeps_delays(old self, timing.beat())
  claim @has_planned(old self, source.id, source.estimate, timing.timeline)
  claim @voices[source.id].plan.reaches(timing.horizon_beat())

  lag = timing.lag_from(source.estimate)
  if not @voices.has(source.id) {
    @voices[source.id] = Voice(source.name, @phrasing, lag, @canon, timing)
  }

  @voices[source.id].plan_ahead(lag, @canon, timing)
}

pub spec fn Player.tally_of(self, from: PlayerId) -> Tally {
  @voices.get(from)?.tally else Tally {}
}

// A note as it reaches the relay.
pub spec data Offer { from: PlayerId, id: NoteId, note: Note, timeline: Timeline, now: Int }

// Whether the note's phrase has a delay, and the note can arrive by its slot.
spec fn Player.is_in_time(self, offer: Offer) -> Bool {
  Stamp { beat, tick } = offer.note.start
  @sync.estimate is some(estimate)
    and @voices.get(offer.from)?.plan.delay_at(beat) is some(delay)
    and offer.now + estimate.best_travel <= offer.timeline.exact_time(beat + delay, tick)
}

// Whether the note is owed an ending, and starts on the tick where it was played, the planned
// number of beats later.
spec fn Player.is_playing(self, offer: Offer) -> Bool {
  Note { pitch, velocity, start: Stamp { beat, tick } } = offer.note
  @sync.estimate is some(estimate)
    and @voices.get(offer.from)?.plan.delay_at(beat) is some(delay)
    and @deliveries.open.get(offer.id) is some(sent)
    and (sent.from, sent.delay) == (offer.from, delay)
    and sent.end is none
    and (sent.echo.id, sent.echo.pitch, sent.echo.velocity) == (offer.id, pitch, velocity)
    and sent.echo.start.stamp.tick == tick
    and sent.echo.start.stamp.beat == beat + delay
    and sent.echo.start.time == offer.timeline.exact_time(beat + delay, tick) + estimate.offset
}

// Since the player had this outbox and tally, the note has been sent once if it's in time, and
// otherwise dropped. Either way, it's been counted.
pub spec fn Player.was_offered(self, offer: Offer, outbox: [Message], tally: Tally) -> Bool {
  opaque

  Tally { forwarded, dropped, .. } = @tally_of(offer.from)
  if @is_in_time(offer) {
    @is_playing(offer)
      and @outbox == outbox + [:on(@deliveries.open[offer.id].echo)]
      and forwarded == tally.forwarded + 1
      and dropped == tally.dropped
  } else {
    @outbox == outbox and forwarded == tally.forwarded and dropped == tally.dropped + 1
  }
}

// Forwards another player's note to this one. Returns false if it was too late, and was dropped.
pub fn Player.hear(edit self, from: PlayerId, id: NoteId, note: Note, timing: Timing) -> Bool {
  require @voices.has(from)
  proved require @sync.estimate == timing.estimate and id >= 0 and note.start.beat <= last_beat
  proved require not @deliveries.open.has(id)

  // No note is dropped because its delay has yet to be fixed.
  proved require note.start.beat <= timing.horizon_beat()
  proved require @voices[from].plan.reaches(timing.horizon_beat())

  claim every other, sent in @deliveries.open {
    if other == id { sent.from == from } else { (old @deliveries).open.get(other) == sent }
  }

  spec offer = Offer { from, id, note, timeline: timing.timeline, now: timing.now }
  claim result == @is_in_time(offer)
  claim @was_offered(offer, old @outbox, (old self).tally_of(from))

  edit voice = @voices[from]
  slot = voice.admit(note.start, timing) else {
    // A note from before the plan begins has no slot, so its mark is only a guess.
    delay = voice.plan.delay_at(note.start.beat) else voice.delay
    @score.add_and_forget(id, Entry { player: voice.name, note, delay, is_late: true })
    return false
  }

  delay = slot.beat - note.start.beat
  @score.add_and_forget(id, Entry { player: voice.name, note, delay })
  echo = Echo {
    id,
    player: voice.name,
    pitch: note.pitch,
    velocity: note.velocity,
    start: timing.cue(slot),
  }

  @outbox.push(:on(echo))
  @deliveries.add(from, echo, delay, timing)
  true
}

pub fn Player.hear_own(edit self, id: NoteId, note: Note) {
  proved require id >= 0

  @score.add_and_forget(id, Entry { player: @name, note })
}

// If the note had no ending in `before`, it now has one for that release, which has been sent.
pub spec fn Player.has_ended(
  self,
  before: Player,
  id: NoteId,
  release: Stamp,
  timeline: Timeline,
) -> Bool {
  if before.deliveries.open.get(id) is some(was) and was.end is none {
    @sync.estimate is some(estimate)
      and @deliveries.open.get(id) is some(sent)
      and (sent.echo, sent.delay) == (was.echo, was.delay)
      and sent.ends_after(release, timeline, estimate.offset)
      and sent.end is some(end)
      and @outbox == before.outbox + [:off(was.echo, end)]
  } else {
    @outbox == before.outbox
  }
}

pub fn Player.hear_ending(edit self, id: NoteId, stamp: Stamp, timing: Timing) {
  proved require @sync.estimate == timing.estimate and stamp.beat <= last_beat
  claim @has_ended(old self, id, stamp, timing.timeline)

  @deliveries.end(id, stamp, timing, edit @outbox)
  @score.end(id, stamp)
}

pub fn Player.acknowledge_start(edit self, id: NoteId) { @deliveries.acknowledge_start(id) }

pub fn Player.acknowledge_end(edit self, id: NoteId, outcome: Outcome) {
  claim every other, sent in old @deliveries.open {
    @deliveries.open.has(other) or (other == id and sent.end is not none)
  }

  from = @deliveries.acknowledge_end(id) else return
  if outcome is :heard { return }
  @score.mark_late(id)
  if edit @voices.get(from) is some(voice) { voice.count_missed() }
}

// The rows are numbered, since a page may take several datagrams.
pub fn Player.send_score(edit self, first: Beat) {
  rows = @score.draw(first, @phrasing.length)
  for index, row in rows { @outbox.push(:score(index + 1, rows.size, row)) }
}

// Nothing has left the outbox since `before`, and each note that was sounding then either still is,
// or has its ending there.
pub spec fn Player.has_queued_endings(self, before: Player) -> Bool {
  opaque

  (every message in before.outbox { @outbox.has(message) })
    and every id, was in before.deliveries.open {
      was.end is not none or @deliveries.open.get(id) == was or has_ending(@outbox, was.echo)
    }
}

pub spec fn has_ending(messages: [Message], echo: Echo) -> Bool {
  any message in messages { message is :off(ended, _) and ended == echo }
}

proof fn queues_endings_twice(first: Player, second: Player, third: Player) {
  require second.has_queued_endings(first), third.has_queued_endings(second)

  about second.has_queued_endings(first), third.has_queued_endings(second)
  claim third.has_queued_endings(first)
}

// Stops hearing another player, and ends their notes.
pub fn Player.part_with(edit self, other: PlayerId, timeline: Timeline, now: Instant) {
  proved require timeline.beat_at(now) >= 0
  claim every id, _ in @voices { id != other and (old @voices).has(id) }
  claim every id, voice in old @voices { id == other or @voices.get(id) == voice }
  claim @has_queued_endings(old self)

  if not @voices.has(other) { return }
  timing = @timing(timeline, now) else panic("a player hears nobody until their clock is known")
  @deliveries.end_all_from(other, timing, edit @outbox)
  voice = @voices[other]
  @score.end_all_from(voice.name, timing.position())
  @outbox.push(:gone(voice.name, voice.tally))
  @voices.swap_remove(other)
}

pub spec fn Player.has_no_promise_from(self, limit: Int) -> Bool {
  @deliveries.are_before(limit) and @canon.is_before(limit) and every _, voice in @voices {
    every beat: Beat {
      if voice.plan.delay_at(beat) is some(delay) { beat + delay < limit }
    }
  }
}

// Returns the first beat at which the tempo could change without moving a note that this player has
// been sent, or shortening a delay that has been fixed for them.
pub fn Player.promised_until(self) -> Beat {
  claim result <= last_slot + max_phrase_length
  claim every limit: Beat { limit < result or @has_no_promise_from(limit) }

  var until = max(@deliveries.sent_until(), @canon.fixed_until())
  for _, voice in @voices { until = max(until, voice.plan.fixed_until()) }

  until
}

// Whether the coming tempo change has to be made for this player's sake. Without it, a note that
// they've been sent would move, a fixed delay would be wrong, or they might lose the beat.
pub fn Player.needs_change(self, timeline: Timeline, now: Instant) -> Bool {
  @deliveries.latest_slot > Stamp { beat: timeline.change_beat }
    or @canon.needed_change == timeline.latest_change()
    or @voices.any((_, voice) => voice.plan.needed_change == timeline.latest_change())
    or @sync.may_hear_after(timeline.change_time, now)
}

pub fn Player.reason_to_remove(self, now: Instant) -> Farewell? {
  if @sync.has_timed_out(now) { return :timeout }
  if @deliveries.is_overflowing() { :backlog } else { none }
}

pub fn Player.repeat_overdue(edit self, timeline: Timeline, now: Instant) {
  proved require timeline.beat_at(now) >= 0
  claim identical(@voices, old @voices)

  if @timing(timeline, now) is some(timing) { @deliveries.repeat_overdue(timing, edit @outbox) }
}

// All that a player needs to know is repeated with each ping, so a lost datagram is soon made good.
// Returns false if no ping is due, or there's nothing to tell them yet.
pub fn Player.pulse(edit self, timeline: Timeline, canceled: Change?, now: Instant) -> Bool {
  proved require timeline.beat_at(now) >= 0
  claim identical(@voices, old @voices)

  @outbox.push(:ping(@sync.next_ping(now) else return false))
  timing = @timing(timeline, now) else return false
  @outbox.push(:clock(timing.estimate))
  beat = timing.position().beat
  @outbox.push(:beat(timing.anchor(beat)))
  if timeline.has_pending_change(now) { @outbox.push(:tempo(timing.anchor(timeline.change_beat))) }
  if canceled is some(change) and beat < change.beat { @outbox.push(:canceled(change)) }
  if @canon.number is some(number) { @outbox.push(:canon(number, @canon.begins)) }
  for _, voice in @voices {
    @outbox.push(:voice(voice.name, voice.lag, voice.delay, voice.tally))
  }

  true
}
