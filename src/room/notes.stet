// Carries each note, and then its ending, from its player to the others.
part of room

// Since `before`, a note has been offered once to every other player whose clock is known.
spec fn Room.has_offered(self, before: Room, from: PlayerId, note_id: NoteId, note: Note) -> Bool {
  offer = Offer { from, id: note_id, note, timeline: @timeline, now: @now }
  every id, was in before.players {
    @players.get(id) is some(listener)
      and if id != from {
        if listener.is_synced() {
          listener.was_offered(offer, was.outbox, was.tally_of(from))
        } else {
          listener.outbox == was.outbox
        }
      }
  }
}

// A note that has arrived before is accepted, but isn't forwarded again.
fn Room.start_note(edit self, id: PlayerId, number: NoteNumber, note: Note) fails Refusal {
  proved require @players.has(id)
  spec keyboard = old @players[id].keyboard
  spec is_synced = (old @players[id]).is_synced()

  // A note is refused only for the reasons in PROTOCOL.md.
  claim if keyboard.is_new(number) {
    succeeds
      == (is_synced and note.start <= horizon(old @timeline, old @now) and not keyboard.is_full())
  } else {
    succeeds == (is_synced and not keyboard.is_stale(number))
  }

  claim if succeeds and keyboard.is_new(number) {
    @note_count == old @note_count + 1
      and @players[id].keyboard.id_of(number) == @note_count
      and @has_offered(old self, id, @note_count, note)
  } else {
    identical(self, old self)
  }

  edit player = @players[id]
  if not player.is_synced() { fail :not_synced }
  if player.keyboard.is_stale(number) { fail :stale }
  if not player.keyboard.is_new(number) { return }
  if note.start > horizon(@timeline, @now) { fail :early }
  if player.keyboard.is_full() { fail :too_many_held }
  count_one(edit @note_count)
  player.keyboard.press(number, @note_count, @now)
  player.hear_own(@note_count, note)

  // The note may be in a phrase that has come within a second since the last tick, so its delays
  // are fixed before it's forwarded. The steps say what each call leaves alone, which spares the
  // prover a long search.
  @fix_canons()

  // For the claim that the note is held.
  prove @players[id].keyboard.id_of(number) == @note_count

  // For `has_offered`, which counts from each listener's outbox and tally as they were on entry.
  prove every key, was in old @players {
    @players.get(key) is some(other)
      and identical((other.outbox, other.voices), (was.outbox, was.voices))
  }

  // For Room's claim that no method changes a fixed delay.
  prove @keeps_delays(old self)
  @plan_delays_from(id)

  // Again for the held note, and for `has_offered`.
  prove @players[id].keyboard.id_of(number) == @note_count
  prove every key, was in old @players {
    @players.get(key) is some(other)
      and other.outbox == was.outbox
      and other.tally_of(id) == was.tally_of(id)
  }

  @forward(id, number, @note_count, note)
}

// Offers a note to everyone else whose clock is known, and tells its player who it was too late
// for.
fn Room.forward(edit self, id: PlayerId, number: NoteNumber, note_id: NoteId, note: Note) {
  proved require @players.has(id) and @everyone_hears(id)
  proved require 0 <= note_id <= @note_count and note.start.beat <= min(@horizon_beat(), last_beat)
  proved require @players[id].keyboard.holds(note_id)
  proved require every _, listener in @players { not listener.deliveries.open.has(note_id) }
  claim identical(@players[id].keyboard, old @players[id].keyboard)
  claim @has_offered(old self, id, note_id, note)
  claim every message in @players[id].outbox {
    message is :dropped(_, _) or (old @players[id].outbox).has(message)
  }

  spec offer = Offer { from: id, id: note_id, note, timeline: @timeline, now: @now }
  var drops = List<Message>()
  for listener_id, edit listener in @players {
    invariant every _, other in @players {
      every source, _ in other.voices { @players.has(source) }
    }

    invariant every _, other in @players { other.plans_begin_by(@beat()) }
    invariant @players.has(id)
    invariant every message in drops { message is :dropped(_, _) }
    invariant every key, other in @players {
      (old @players).get(key) is some(before)
        and if _rest.has(key) or key == id or not before.is_synced() {
          identical(other, before)
        } else {
          other.is_synced()
            and have_same_plans(before.voices, other.voices)
            and other.was_offered(offer, before.outbox, before.tally_of(id))
        }
    }

    if listener_id == id { continue }
    timing = listener.timing(@timeline, @now) else continue
    if not listener.hear(id, note_id, note, timing) { drops.push(:dropped(number, listener.name)) }
  }

  @players[id].outbox.append(drops)
  proof same_plans_keep_delays(old self, self)
}

spec fn Room.has_ended(self, before: Room, note_id: NoteId, release: Stamp) -> Bool {
  every id, was in before.players {
    @players.get(id) is some(listener) and listener.has_ended(was, note_id, release, @timeline)
  }
}

// Ends a note for everyone who was sent it, unless it's no longer held.
fn Room.release(edit self, id: PlayerId, number: NoteNumber, stamp: Stamp) {
  proved require @players.has(id) and stamp.beat <= last_beat
  claim if (old @players[id].keyboard).id_of(number) is some(note_id) {
    @has_ended(old self, note_id, stamp)
  } else {
    identical(self, old self)
  }

  note_id = @players[id].keyboard.id_of(number) else return
  @end_note(note_id, stamp)
  @players[id].keyboard.release(number)
}

fn Room.end_note(edit self, note_id: NoteId, stamp: Stamp) {
  proved require stamp.beat <= last_beat
  claim @has_ended(old self, note_id, stamp)
  claim every id, player in @players {
    identical(player.keyboard, old @players[id].keyboard)
      and if player.deliveries.open.get(note_id) is some(sent) { sent.end is not none }
  }

  for _, edit listener in @players {
    invariant every key, other in @players {
      (old @players).get(key) is some(before)
        and if _rest.has(key) {
          identical(other, before)
        } else {
          other.has_ended(before, note_id, stamp, @timeline)
            and identical(other.keyboard, before.keyboard)
            and identical(other.voices, before.voices)
            and other.deliveries.is_part_of(before.deliveries)
        }
    }

    listener.hear_ending(note_id, stamp, listener.timing(@timeline, @now) else continue)
  }
}

fn Room.end_stuck_notes(edit self, id: PlayerId) {
  proved require @players.has(id)

  for number in @players[id].keyboard.stuck(@now) { @release(id, number, @timeline.stamp_at(@now)) }
}
