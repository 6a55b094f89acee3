// Runs the lines that a player sends, and answers them.
part of room

// Handles the lines of one datagram, as far as the first that's malformed.
pub fn Room.receive(edit self, id: PlayerId, text: Str, now: Instant) {
  claim before Room.run(_, player, _) { player == id }

  @advance(now)
  for line in text.lines() {
    invariant @keeps_delays(old self)

    if not @players.has(id) { return }
    command = wire.parse(line) else return @players[id].outbox.push(:refused(:malformed, line))
    @run(id, command) catch reason {
      @players[id].outbox.push(:refused(reason, line))
      continue
    }

    if needs_ok(command) { @players[id].outbox.push(:ok(line)) }
  }
}

// A client repeats these until they're answered, so running one twice in a row must do no harm.
fn needs_ok(command: Command) -> Bool {
  match command {
    :join(_, _) | :on(_, _) | :off(_, _, _) | :tempo(_) | :cancel(_) | :canon(_, _) => true
    :pong(_, _) | :ack_on(_) | :ack_off(_, _) | :score(_) | :bye => false
  }
}

fn Room.run(edit self, id: PlayerId, command: Command) fails Refusal {
  proved require @players.has(id)
  claim @players.has(id) or (succeeds and command is :bye)
  claim if succeeds and command is :on(number, note) | :off(number, note, _) {
    Room.start_note(_, id, number, note) returned _
  }

  claim if fails and command is :on(number, note) {
    fails :too_fast or Room.start_note(_, id, number, note) failed _
  }

  claim if succeeds and command is :off(number, _, end) {
    after Room.start_note returned _ { Room.release(_, id, number, end) returned _ }
  }

  claim if succeeds and command is :cancel(change) { Room.cancel(_, id, change) returned _ }
  claim if fails and command is :cancel(_) { @timeline == old @timeline }
  claim if succeeds and command is :canon(number, parts) {
    Room.arrange(_, id, number, parts) returned _
  }

  claim before sync.Sync.record_pong(_, ping, _, _) {
    command is :pong(number, _) and number == ping
  }

  spec player = old @players[id]

  // Until their clock is known, a player can change neither the tempo nor what's played.
  claim if not player.is_synced() {
    @timeline == old @timeline and @note_count == old @note_count
  }

  // Once a note has been accepted, the quota holds back none of its lines.
  claim if command is :on(number, _) | :off(number, _, _) and not player.keyboard.is_new(number) {
    never fails :too_fast
  }

  // A held note's `off` ends it, unless it's stamped too far ahead.
  claim if command is :off(number, _, end)
      and player.is_synced()
      and player.keyboard.id_of(number) is some(note_id) {
    if succeeds {
      @has_ended(old self, note_id, end)
    } else {
      end > horizon(old @timeline, old @now)
    }
  }

  if not @players[id].pay_for(command, @now) { fail :too_fast }
  match command {
    :join(name, phrasing) => {
      if name != @players[id].name or phrasing != @players[id].phrasing { fail :already_joined }
    }
    :pong(number, reading) => @players[id].record_pong(number, reading, @now)
    :on(number, note) => @start_note(id, number, note)
    :off(number, note, end) => {
      if end > horizon(@timeline, @now) { fail :early }
      @start_note(id, number, note)
      @release(id, number, end)
    }
    :ack_on(note_id) => @players[id].acknowledge_start(note_id)
    :ack_off(note_id, outcome) => @players[id].acknowledge_end(note_id, outcome)
    :tempo(tempo) => @change_tempo(id, tempo)
    :cancel(change) => @cancel(id, change)
    :canon(number, parts) => @arrange(id, number, parts)
    :score(requested) => {
      first = requested else max(@timeline.stamp_at(@now).beat + 1 - page_beats, 0)
      if first > horizon(@timeline, @now).beat { fail :early }
      @players[id].send_score(first)
    }
    :bye => @remove(id, :left)
  }
}
