// The notes that one listener has been sent. Each stays here until its ending is acknowledged.
import ./delay { Delay, max_delay, slot_for }
import ./player { PlayerId }
import ./timeline { Beat, Micros, Stamp, Timeline, last_beat }
import ./timing { Timing }
import ./wire { Cue, Echo, Message, NoteId }

// These bound what a listener who acknowledges nothing can cost.
const max_open = 16_384
const max_repeats_per_tick = 32

pub const last_slot = last_beat + max_delay

pub data Delivery {
  from: PlayerId,
  echo: Echo,
  delay: Delay,
  repeat_at: Micros,
  is_start_acknowledged: Bool = false,
  end: Cue? = none,
}

spec fn can_start_at(cue: Cue) -> Bool { cue.stamp.beat <= last_slot and cue.time < 1 << 62 }

spec fn Delivery.is_in_range(self) -> Bool {
  can_start_at(@echo.start) and if @end is some(end) { end.stamp.beat <= last_slot + 1 }
}

// The ending has the note's delay, unless that wouldn't put it after the start.
pub spec fn Delivery.ends_after(self, release: Stamp, timeline: Timeline, offset: Int) -> Bool {
  opaque

  start = @echo.start
  @end is some(end)
    and end.stamp.in_ticks() == max(release.in_ticks() + @delay * 960, start.stamp.in_ticks() + 1)
    and end.time
      == max(timeline.exact_time(end.stamp.beat, end.stamp.tick) + offset, start.time + 1)
}

pub type Deliveries {
  pub readonly open: Map<NoteId, Delivery> = Map(),
  pub readonly latest_slot: Stamp = Stamp { beat: 0 },  // even if its note is no longer open
  next_turn: Size = 0,                                  // where in `open` the repeats will go on
}
  // A note ends after it starts, so a client that plays by either the beats or the times can't be
  // left with it sounding.
  claim every _, delivery in @open {
    if delivery.end is some(end) {
      end.stamp > delivery.echo.start.stamp and end.time > delivery.echo.start.time
    }
  }

  claim every _, delivery in @open { delivery.is_in_range() }
  claim @latest_slot.beat <= last_slot + 1

  // No start or ending that has ever been sent comes after the latest slot.
  claim every _, delivery in @open {
    (delivery.end else delivery.echo.start).stamp <= @latest_slot
  }
  claim every method { @latest_slot >= old @latest_slot }

  // No note is forgotten before it has an ending.
  claim every method {
    every id, delivery in old @open { @open.has(id) or delivery.end is not none }
  }

  claim every method except [add] { @is_part_of(old self) }

// No note has been added since `before`, and none has been changed except by being ended.
pub spec fn Deliveries.is_part_of(self, before: Deliveries) -> Bool {
  every id, note in @open {
    before.open.get(id) is some(was)
      and (note.from, note.echo, note.delay) == (was.from, was.echo, was.delay)
      and (was.end is none or note.end == was.end)
  }
}

pub fn Deliveries.new() -> Deliveries { Deliveries {} }

pub fn Deliveries.is_overflowing(self) -> Bool { @open.size > max_open }

pub spec fn Deliveries.are_before(self, limit: Int) -> Bool {
  @latest_slot.beat < limit and every _, delivery in @open {
    delivery.echo.start.stamp.beat < limit
      and if delivery.end is some(end) { end.stamp.beat < limit }
  }
}

// Returns a beat that comes after every start and ending that the listener has been sent.
pub fn Deliveries.sent_until(self) -> Beat {
  claim @are_before(result) and result <= last_slot + 2

  @latest_slot.beat + 1
}

// Remembers a note that has just been sent.
pub fn Deliveries.add(edit self, from: PlayerId, take echo: Echo, delay: Delay, timing: Timing) {
  proved require can_start_at(echo.start) and not @open.has(echo.id)

  id = echo.id
  @latest_slot = max(@latest_slot, echo.start.stamp)
  @open[id] = Delivery { from, echo, delay, repeat_at: timing.reply_due() }
}

// Ends a note that its player released at `stamp`. A note that was dropped needs no ending.
pub fn Deliveries.end(
  edit self,
  id: NoteId,
  stamp: Stamp,
  timing: Timing,
  edit outbox: List<Message>,
) {
  proved require stamp.beat <= last_beat

  if edit @open.get(id) is some(delivery) {
    delivery.finish(stamp, timing, edit @latest_slot, edit outbox)
  }
}

// Ends a player's notes, as if they had released them all now.
pub fn Deliveries.end_all_from(
  edit self,
  player: PlayerId,
  timing: Timing,
  edit outbox: List<Message>,
) {
  claim every id, delivery in @open {
    delivery.end is not none or (delivery.from != player and (old @open).get(id) == delivery)
  }

  // Each new ending is sent.
  claim every message in old outbox { outbox.has(message) }
  claim every id, delivery in old @open {
    if delivery.from == player and delivery.end is none {
      @open[id].end is some(end) and outbox.has(:off(delivery.echo, end))
    } else {
      @open.get(id) == delivery
    }
  }

  for _, edit delivery in @open {
    if delivery.from == player {
      delivery.finish(timing.position(), timing, edit @latest_slot, edit outbox)
    }
  }
}

// An ending has the delay that its note had, so the note keeps its length. It's never too late.
fn Delivery.finish(
  edit self,
  stamp: Stamp,
  timing: Timing,
  edit latest_slot: Stamp,
  edit outbox: List<Message>,
) {
  proved require stamp.beat <= last_beat and @is_in_range()
  claim @is_in_range()
  claim if old @end is none {
    @end is some(end)
      and outbox == old outbox + [:off(@echo, end)]
      and @ends_after(stamp, timing.timeline, timing.estimate.offset)
      and latest_slot == max(old latest_slot, end.stamp)
  } else {
    @end == old @end and outbox == old outbox and latest_slot == old latest_slot
  }

  if @end is not none { return }
  start = @echo.start
  cue = timing.cue(max(slot_for(stamp, @delay), start.stamp.next_tick()))

  // The estimate of the listener's clock may have moved back since the note was sent.
  end = Cue { ..cue, time: max(cue.time, start.time + 1) }
  @end = end
  latest_slot = max(latest_slot, end.stamp)
  @repeat_at = timing.reply_due()
  outbox.push(:off(@echo, end))
}

pub fn Deliveries.acknowledge_start(edit self, id: NoteId) {
  if edit @open.get(id) is some(delivery) { delivery.is_start_acknowledged = true }
}

// Forgets a note and returns whose it was, unless it has no ending yet or is already forgotten.
pub fn Deliveries.acknowledge_end(edit self, id: NoteId) -> PlayerId? {
  // A tempo change still has to wait for it.
  claim every limit: Beat { (old self).are_before(limit) or not @are_before(limit) }

  if (try @open.get(id)).end is none { return none }
  @open.swap_remove(id)?.from
}

spec fn Deliveries.has_sent(self, message: Message) -> Bool {
  any _, sent in @open {
    message == :on(sent.echo) or (sent.end is some(end) and message == :off(sent.echo, end))
  }
}

// Sends again what hasn't been acknowledged. The notes take turns, so that a backlog can't keep any
// of them waiting for good.
pub fn Deliveries.repeat_overdue(edit self, timing: Timing, edit outbox: List<Message>) {
  // A repeat says just what was sent before, so it can't move a note.
  claim every message in outbox { (old outbox).has(message) or @has_sent(message) }

  limit = outbox.size + max_repeats_per_tick
  for _ in 0..@open.size {
    if outbox.size == limit { return }
    turn = @next_turn % @open.size
    if @open.value_at(turn).next_repeat(timing) is some(message) { outbox.push(message) }
    @next_turn = (turn + 1) % @open.size
  }
}

// Returns the repeat to send now, if one is due. A start is repeated while it could still be on
// time, and an ending for as long as it takes.
fn Delivery.next_repeat(edit self, timing: Timing) -> Message? {
  if timing.now < @repeat_at { return none }
  @repeat_at = timing.reply_due()
  if @end is some(end) { return :off(@echo, end) }
  if not @is_start_acknowledged and timing.can_reach(@echo.start.stamp) { :on(@echo) } else { none }
}
