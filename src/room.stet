// The players of one piece. The room is given their lines and the time, and collects its replies
// for the server to send.
part room_notes

import ./assumptions { clock_has_failed, count_one }
import ./delay { Phrasing }
import ./deliveries { last_slot }
import ./lineup { Lags }
import ./player { Offer, Player, PlayerId, has_ending, have_same_plans }
import ./score { page_beats }
import ./timeline { Beat, Change, Instant, Stamp, Tempo, Timeline, last_beat }
import ./timing { Timing, horizon }
import ./wire {
  CanonNumber, Command, Farewell, Message, Name, Note, NoteId, NoteNumber, Parts, Refusal,
}
import ./sync

const max_players = 16

pub data Mail { to: PlayerId, messages: List<Message>, is_last: Bool = false }

pub type Room {
  opening_tempo: Tempo,
  timeline: Timeline,
  canceled: Change? = none,  // the latest tempo change, if it was called off
  now: Instant = 0,
  players: Map<PlayerId, Player> = Map(),
  pub readonly visit_count: Int = 0,
  note_count: Int = 0,
  last_mail: List<Mail> = [],  // for those who have just left
}
  // Nobody still hears a player who has gone. With Player's claim, all their notes have endings.
  claim every _, listener in @players {
    every source, _ in listener.voices { @players.has(source) }
  }

  // A note without an ending is still held by its player, so their `off` will find it.
  claim every _, listener in @players {
    every note_id, sent in listener.deliveries.open {
      note_id <= @note_count
        and if sent.end is none {
          @players.get(sent.from) is some(player) and player.keyboard.holds(note_id)
        }
    }
  }

  // No plan has forgotten the current beat.
  claim @note_count >= 0 and @beat() >= 0
  claim every _, listener in @players { listener.plans_begin_by(@beat()) }

  // A visit has one last mail, and nothing after it.
  claim every id, _ in @players { id <= @visit_count }
  claim every mail in @last_mail { mail.to <= @visit_count and not @players.has(mail.to) }
  claim is_in_order(@last_mail)

  // Only a join adds a player, or starts the beats again.
  claim every method except [join] {
    every id: PlayerId { (old self).may_write_to(id) or not @may_write_to(id) }
  }

  claim every method except [join] {
    (old self).beat() <= @beat() and every id, _ in @players { (old @players).has(id) }
  }

  claim every method except [join, remove, close, receive, run, tick] {
    every id: PlayerId { @players.has(id) == (old @players).has(id) }
  }

  claim every method except [join, receive, run, change_tempo, cancel] {
    @timeline == old @timeline and @canceled == old @canceled
  }

  claim every method { @keeps_delays(old self) }

spec fn Room.beat(self) -> Int { @timeline.beat_at(@now) }

spec fn Room.horizon_beat(self) -> Int { @timeline.beat_at(@now + 1_000_000) }

// While both players stay, no delay that's been fixed between them changes.
spec fn Room.keeps_delays(self, before: Room) -> Bool {
  opaque

  every id, listener in before.players {
    every source, voice in listener.voices {
      if @players.has(id) and @players.has(source) {
        @players[id].voices.get(source) is some(after) and after.plan.keeps(voice.plan, @beat())
      }
    }
  }
}

proof fn keeps_delays_twice(first: Room, second: Room, third: Room) {
  require second.keeps_delays(first), third.keeps_delays(second), second.beat() <= third.beat()
  require every id, _ in third.players { second.players.has(id) }

  about second.keeps_delays(first), third.keeps_delays(second)
  claim third.keeps_delays(first)
}

proof fn same_plans_keep_delays(before: Room, after: Room) {
  require every id, was in before.players {
    after.players.get(id) is some(listener) and have_same_plans(was.voices, listener.voices)
  }

  claim after.keeps_delays(before)
}

pub spec fn Room.may_write_to(self, id: PlayerId) -> Bool {
  @players.has(id) or any mail in @last_mail { mail.to == id }
}

pub spec fn is_in_order(mail: [Mail]) -> Bool {
  every later in 0..mail.size, earlier in 0..later {
    not mail[earlier].is_last or mail[earlier].to != mail[later].to
  }
}

pub fn Room.new(opening_tempo: Tempo) -> Room {
  claim every id: PlayerId { not result.may_write_to(id) }

  Room { opening_tempo, timeline: Timeline(0, opening_tempo) }
}

pub fn Room.is_empty(self) -> Bool { @players.is_empty() }

fn Room.advance(edit self, now: Instant) {
  claim @now == now

  if now < @now { clock_has_failed() }
  @now = now
}

// The first player in an empty room starts a new piece.
pub fn Room.join(edit self, name: Name, phrasing: Phrasing, now: Instant) -> PlayerId
    fails Refusal {
  claim @timeline == old @timeline or (old @players).is_empty()
  claim @visit_count >= old @visit_count
  claim if succeeds { old @visit_count < result <= @visit_count }
  claim every id: PlayerId {
    if @may_write_to(id) { (old self).may_write_to(id) or (succeeds and id == result) }
  }

  @advance(now)
  if @players.any((_, player) => player.name == name) { fail :name_taken }
  if @players.size >= max_players { fail :full }
  if @is_empty() {
    @timeline = Timeline(now, @opening_tempo)
    @canceled = none
  }

  count_one(edit @visit_count)
  @players[@visit_count] = Player(name, phrasing, now)
  @visit_count
}

// Whether the mail has all that was queued for the listener, and an ending for each note that was
// sounding, and then the bye.
spec fn Mail.sees_off(self, listener: Player, reason: Farewell) -> Bool {
  opaque

  @messages.last() == :bye(reason)
    and (every message in listener.outbox { @messages.has(message) })
    and every _, sent in listener.deliveries.open {
      sent.end is not none or has_ending(@messages, sent.echo)
    }
}

proof fn sees_off_earlier(earlier: Player, later: Player, mail: Mail, reason: Farewell) {
  require later.has_queued_endings(earlier), mail.sees_off(later, reason)
  claim mail.sees_off(earlier, reason)
}

// This ends both the notes that the player was holding and those that they were hearing.
fn Room.remove(edit self, id: PlayerId, reason: Farewell) {
  proved require @players.has(id)
  claim every other: PlayerId {
    @players.has(other) == (other != id and (old @players).has(other))
  }

  claim @last_mail.last() is some(mail)
    and @last_mail == old @last_mail + [mail]
    and mail.to == id
    and mail.sees_off(old @players[id], reason)
  claim every key, other in @players {
    (old @players).get(key) is some(before) and other.has_queued_endings(before)
  }

  var player = @players.swap_remove(id) else panic("only a player who is here can leave")
  for _, edit listener in @players {
    invariant every key, other in @players {
      (old @players).get(key) is some(before)
        and identical(other.keyboard, before.keyboard)
        and other.deliveries.is_part_of(before.deliveries)
        and other.has_queued_endings(before)
    }

    invariant every key, other in @players {
      every source, _ in other.voices { @players.has(source) or (source == id and _rest.has(key)) }
    }

    listener.part_with(id, @timeline, @now)
  }

  sources = player.voices.keys()
  for at, other in sources {
    invariant player.has_queued_endings(old @players[id])
    invariant every source, _ in player.voices { sources[at..].has(source) }

    player.part_with(other, @timeline, @now)
  }

  player.outbox.push(:bye(reason))
  @last_mail.push(Mail { to: id, messages: player.outbox, is_last: true })
}

pub fn Room.close(edit self, now: Instant) {
  claim every id, player in old @players {
    any mail in @last_mail { mail.to == id and mail.sees_off(player, :shutdown) }
  }

  @advance(now)
  ids = @players.keys()
  for at, id in ids {
    invariant every later in at..ids.size { @players.has(ids[later]) }
    invariant every key, other in @players {
      (old @players).get(key) is some(before) and other.has_queued_endings(before)
    }

    spec leaving = @players[id]
    @remove(id, :shutdown)
    proof sees_off_earlier(old @players[id], leaving, @last_mail[@last_mail.size - 1], :shutdown)
  }
}

// Handles the lines of one datagram, as far as the first that's malformed.
pub fn Room.receive(edit self, id: PlayerId, text: Str, now: Instant) {
  claim before Room.run(_, player, _) { player == id }

  @advance(now)
  for line in text.lines() {
    invariant @keeps_delays(old self)

    if not @players.has(id) { return }
    command = wire.parse(line) else return @players[id].outbox.push(:refused(:malformed, line))
    @run(id, command) catch reason {
      @players[id].outbox.push(:refused(reason, line))
      continue
    }

    if needs_ok(command) { @players[id].outbox.push(:ok(line)) }
  }
}

// A client repeats these until they're answered, so running one twice in a row must do no harm.
fn needs_ok(command: Command) -> Bool {
  match command {
    :join(_, _) | :on(_, _) | :off(_, _, _) | :tempo(_) | :cancel(_) | :canon(_, _) => true
    :pong(_, _) | :ack_on(_) | :ack_off(_, _) | :score(_) | :bye => false
  }
}

fn Room.run(edit self, id: PlayerId, command: Command) fails Refusal {
  proved require @players.has(id)
  claim @players.has(id) or (succeeds and command is :bye)
  claim if succeeds and command is :on(number, note) | :off(number, note, _) {
    Room.start_note(_, id, number, note) returned _
  }

  claim if fails and command is :on(number, note) {
    fails :too_fast or Room.start_note(_, id, number, note) failed _
  }

  claim if succeeds and command is :off(number, _, end) {
    after Room.start_note returned _ { Room.release(_, id, number, end) returned _ }
  }

  claim if succeeds and command is :cancel(change) { Room.cancel(_, id, change) returned _ }
  claim if fails and command is :cancel(_) { @timeline == old @timeline }
  claim if succeeds and command is :canon(number, parts) {
    Room.arrange(_, id, number, parts) returned _
  }

  claim before sync.Sync.record_pong(_, ping, _, _) {
    command is :pong(number, _) and number == ping
  }

  spec player = old @players[id]

  // Until their clock is known, a player can change neither the tempo nor what's played.
  claim if player.sync.estimate is none {
    @timeline == old @timeline and @note_count == old @note_count
  }

  // Once a note has been accepted, the quota holds back none of its lines.
  claim if command is :on(number, _) | :off(number, _, _) and not player.keyboard.is_new(number) {
    never fails :too_fast
  }

  // A held note's `off` ends it, unless it's stamped too far ahead.
  claim if command is :off(number, _, end)
      and player.sync.estimate is not none
      and player.keyboard.id_of(number) is some(note_id) {
    if succeeds {
      @has_ended(old self, note_id, end)
    } else {
      end > horizon(old @timeline, old @now)
    }
  }

  if not @players[id].pay_for(command, @now) { fail :too_fast }
  match command {
    :join(name, phrasing) => {
      if name != @players[id].name or phrasing != @players[id].phrasing { fail :already_joined }
    }
    :pong(number, reading) => @players[id].record_pong(number, reading, @now)
    :on(number, note) => @start_note(id, number, note)
    :off(number, note, end) => {
      if end > horizon(@timeline, @now) { fail :early }
      @start_note(id, number, note)
      @release(id, number, end)
    }
    :ack_on(note_id) => @players[id].acknowledge_start(note_id)
    :ack_off(note_id, outcome) => @players[id].acknowledge_end(note_id, outcome)
    :tempo(tempo) => @change_tempo(id, tempo)
    :cancel(change) => @cancel(id, change)
    :canon(number, parts) => @arrange(id, number, parts)
    :score(requested) => {
      first = requested else max(@timeline.stamp_at(@now).beat + 1 - page_beats, 0)
      if first > horizon(@timeline, @now).beat { fail :early }
      @players[id].send_score(first)
    }
    :bye => @remove(id, :left)
  }
}

// Schedules the change for the first of the player's phrase boundaries that breaks no promise.
fn Room.change_tempo(edit self, id: PlayerId, tempo: Tempo) fails Refusal {
  proved require @players.has(id)
  claim if old @players[id].sync.estimate is none {
    fails :not_synced and identical(self, old self)
  } else {
    never fails :not_synced
  }

  // The change comes after every slot that's planned, and every note that's on its way.
  claim @timeline == old @timeline
    or every _, player in @players { player.has_no_promise_from(@timeline.pivot) }
  claim every beat in old @timeline.pivot..=@timeline.pivot {
    @timeline.exact_start(beat) == (old @timeline).exact_start(beat)
  }

  // If it's called off, each beat will begin as though it had never been asked for.
  claim @timeline == old @timeline or @timeline.without_change().goes_on_as(old @timeline)

  if @players[id].sync.estimate is none { fail :not_synced }
  if @timeline.ends_in(tempo) { return }
  if @timeline.has_pending_change(@now) { fail :tempo_pending }

  // A change forgets the tempo before the last one. Notes that were played in it may still be on
  // their way, and a newcomer's delay has to cover them. After a cancel, it's already forgotten.
  if @canceled is none
      and @players.any((_, player) => player.may_be_behind(@timeline.pivot_time, @now)) {
    fail :tempo_pending
  }

  var earliest = horizon(@timeline, @now).beat + 1
  for _, player in @players {
    invariant @beat() < earliest <= last_slot + 64
    invariant every done, other in @players {
      _rest.has(done) or every limit: Beat { limit < earliest or other.has_no_promise_from(limit) }
    }

    earliest = max(earliest, player.promised_until())
  }

  @timeline.change_tempo(earliest.round_up(@players[id].phrasing.length), tempo)
  @canceled = none
}

// Calls off the coming tempo change, unless that would break a promise.
fn Room.cancel(edit self, id: PlayerId, change: Change) fails Refusal {
  proved require @players.has(id)
  spec before = old @timeline
  spec is_synced = old @players[id].sync.estimate is not none
  spec is_repeat = old @players[id].last_cancel == change
  spec is_coming = old @now < before.pivot_time
    and change.beat == before.pivot
    and change.length == before.length_after
  spec is_too_late = before.pivot_time - old @now <= 1_000_000
    or any _, player in old @players { player.needs_change(before, old @now) }

  claim (fails :not_synced) == not is_synced
  claim (fails :no_change) == (is_synced and not is_coming and not is_repeat)
  claim (fails :too_late) == (is_synced and is_coming and is_too_late)
  claim if is_synced and (if is_coming { not is_too_late } else { is_repeat }) { succeeds }

  // Only the change that it names is called off. A refusal or a repeat changes nothing.
  claim if succeeds and is_coming {
    @timeline == before.without_change()
      and @canceled == change
      and @players[id].last_cancel == change
  } else {
    identical(self, old self)
  }

  // No start or ending that's been sent is moved.
  claim every _, listener in old @players {
    every slot: Stamp {
      slot > listener.deliveries.latest_slot or @timeline.has_same_time(before, slot)
    }
  }

  // No change is called off that a fixed delay depends on.
  claim @timeline == before or every _, listener in old @players {
    listener.canon.needed_pivot != before.pivot
      and every _, voice in listener.voices { voice.plan.needed_pivot != before.pivot }
  }

  if @players[id].sync.estimate is none { fail :not_synced }
  if not @timeline.is_coming(change, @now) {
    if @players[id].last_cancel == change { return }
    fail :no_change
  }

  if horizon(@timeline, @now).beat >= @timeline.pivot { fail :too_late }
  if @players.any((_, player) => player.needs_change(@timeline, @now)) { fail :too_late }
  @timeline = @timeline.without_change()
  @canceled = change
  @players[id].last_cancel = change
}

// No note, plan or message has changed since `before`, and each canon keeps all that it had fixed.
spec fn Room.only_adds_to_canons(self, before: Room) -> Bool {
  every id, was in before.players {
    @players.get(id) is some(player)
      and player.is_same_but_for_canon(was)
      and player.canon.keeps(was.canon, @beat())
  }
}

fn Room.arrange(edit self, id: PlayerId, number: CanonNumber, parts: Parts) fails Refusal {
  proved require @players.has(id)
  claim (fails :not_synced) == (old @players[id].sync.estimate is none)
  claim @only_adds_to_canons(old self)
  claim every key, was in old @players { key == id or identical(@players[key], was) }
  claim if succeeds {
    @players[id].canon.number == number and @players[id].canon.parts == parts
  }

  if @players[id].sync.estimate is none { fail :not_synced }

  // A phrase that has come within a second since the last tick still gets the old parts.
  @fix_canon(id)
  @players[id].arrange(number, parts)
}

// Does whatever has fallen due.
pub fn Room.tick(edit self, now: Instant) {
  @advance(now)
  ids = @players.keys()
  for at, id in ids {
    invariant every later in at..ids.size { @players.has(ids[later]) }

    @end_stuck_notes(id)
    if @players[id].reason_to_remove(now) is some(reason) { @remove(id, reason) }
  }

  @plan_delays()
  @tick_players()
}

fn Room.tick_players(edit self) {
  for id in @players.keys() {
    if @players[id].pulse(@timeline, @canceled, @now) { @tell_how_heard(id) }
    @players[id].repeat_overdue(@timeline, @now)
  }
}

fn Room.tell_how_heard(edit self, id: PlayerId) {
  proved require @players.has(id)

  lines = @players.filter_map((_, listener) => {
    listener.voices.get(id).map(voice => Message.heard(listener.name, voice.delay))
  })

  @players[id].outbox.append(lines)
}

spec fn Room.has_fixed_canons(self) -> Bool {
  every _, player in @players {
    player.sync.estimate is none or player.canon.reaches(@horizon_beat())
  }
}

fn Room.fix_canons(edit self) {
  claim @has_fixed_canons() and @only_adds_to_canons(old self)

  ids = @players.keys()
  for at, id in ids {
    invariant @only_adds_to_canons(old self)
    invariant every done in ids[..at] {
      @players.get(done) is some(player)
        and (player.sync.estimate is none or player.canon.reaches(@horizon_beat()))
    }

    @fix_canon(id)
  }
}

// A part's delay depends on those before it, so a listener's parts are all fixed at once.
fn Room.fix_canon(edit self, id: PlayerId) {
  proved require @players.has(id)
  claim @only_adds_to_canons(old self)
  claim every key, was in old @players { key == id or identical(@players[key], was) }
  claim if old @players[id].sync.estimate is not none {
    @players[id].canon.reaches(@horizon_beat())
  }

  claim before Player.fix_canon(listener, lags, timing) {
    listener.sync.estimate == timing.estimate
      and timing.timeline == old @timeline
      and (old self).has_lags(lags, timing)
  }

  timing = @players[id].timing(@timeline, @now) else return
  if @players[id].canon.is_fixed(horizon(@timeline, @now).beat) { return }
  lags = @lags_to(timing)
  @players[id].fix_canon(lags, timing)
}

// Whether these are the lags to one listener from just the players whose clocks are known.
spec fn Room.has_lags(self, lags: Lags, listener: Timing) -> Bool {
  opaque

  (every _, player in @players { player.sync.estimate is none or lags.has(player.name) })
    and every name, lag in lags {
      any _, player in @players {
        player.name == name
          and player.sync.estimate is some(theirs)
          and lag == theirs.worst_travel + listener.estimate.worst_travel + 20_000
      }
    }
}

fn Room.lags_to(self, listener: Timing) -> Lags {
  claim @has_lags(result, listener)

  var lags = Lags()
  for _, player in @players {
    if player.sync.estimate is some(estimate) { lags[player.name] = listener.lag_from(estimate) }
  }

  lags
}

fn Room.plan_delays(edit self) {
  @fix_canons()
  for id in @players.keys() { @plan_delays_from(id) }
}

// Brings up to date the delays with which the others hear a player.
fn Room.plan_delays_from(edit self, id: PlayerId) {
  proved require @players.has(id) and @has_fixed_canons()
  claim old @players[id].sync.estimate is none or @everyone_hears(id)
  claim every key, before in old @players {
    @players.get(key) is some(after)
      and after.outbox == before.outbox
      and identical((after.keyboard, after.deliveries), (before.keyboard, before.deliveries))
      and after.tally_of(id) == before.tally_of(id)
  }

  claim if old @players[id].sync.estimate is some(estimate) {
    every listener_id, listener in @players {
      if listener_id != id and listener.sync.estimate is not none {
        listener.has_planned(old @players[listener_id], id, estimate, @timeline)
      }
    }
  }

  source = @players[id].as_source(id) else return
  for listener_id, edit listener in @players {
    invariant every key, other in @players {
      (old @players).get(key) is some(before)
        and if _rest.has(key) or key == id or before.sync.estimate is none {
          identical(other, before)
        } else {
          other.has_planned(before, id, source.estimate, @timeline)
            and other.keeps_delays(before, @beat())
            and other.voices.get(id) is some(voice)
            and voice.plan.reaches(@horizon_beat())
        }
    }

    if listener_id == id { continue }
    listener.follow(source, listener.timing(@timeline, @now) else continue)
  }
}

pub fn Room.take_mail(edit self) -> List<Mail> {
  claim is_in_order(result)
  claim every mail in result {
    (old self).may_write_to(mail.to) and not (mail.is_last and @may_write_to(mail.to))
  }

  var mail = replace(edit @last_mail, [])
  for id, edit player in @players {
    if not player.outbox.is_empty() {
      mail.push(Mail { to: id, messages: replace(edit player.outbox, []) })
    }
  }

  mail
}
