// Lets players in, and sees them off with their notes ended.
part of room

const max_players = 16

// The first player in an empty room starts a new piece.
pub fn Room.join(edit self, name: Name, phrasing: Phrasing, now: Instant) -> PlayerId
    fails Refusal {
  claim @timeline == old @timeline or (old @players).is_empty()
  claim @visit_count >= old @visit_count
  claim if succeeds { old @visit_count < result <= @visit_count }
  claim every id: PlayerId {
    if @may_write_to(id) { (old self).may_write_to(id) or (succeeds and id == result) }
  }

  @advance(now)
  if @players.any((_, player) => player.name == name) { fail :name_taken }
  if @players.size >= max_players { fail :full }
  if @is_empty() {
    @timeline = Timeline(now, @opening_tempo)
    @canceled = none
  }

  count_one(edit @visit_count)
  @players[@visit_count] = Player(name, phrasing, now)
  @visit_count
}

// This ends both the notes that the player was holding and those that they were hearing.
fn Room.remove(edit self, id: PlayerId, reason: Farewell) {
  proved require @players.has(id)
  claim every other: PlayerId {
    @players.has(other) == (other != id and (old @players).has(other))
  }

  claim @last_mail.last() is some(mail)
    and @last_mail == old @last_mail + [mail]
    and mail.to == id
    and mail.sees_off(old @players[id], reason)
  claim every key, other in @players {
    (old @players).get(key) is some(before) and other.has_queued_endings(before)
  }

  var player = @players.swap_remove(id) else panic("only a player who is here can leave")
  for _, edit listener in @players {
    invariant every key, other in @players {
      (old @players).get(key) is some(before)
        and identical(other.keyboard, before.keyboard)
        and other.deliveries.is_part_of(before.deliveries)
        and other.has_queued_endings(before)
    }

    invariant every key, other in @players {
      every source, _ in other.voices { @players.has(source) or (source == id and _rest.has(key)) }
    }

    listener.part_with(id, @timeline, @now)
  }

  sources = player.voices.keys()
  for at, other in sources {
    invariant player.has_queued_endings(old @players[id])
    invariant every source, _ in player.voices { sources[at..].has(source) }

    player.part_with(other, @timeline, @now)
  }

  player.outbox.push(:bye(reason))
  @last_mail.push(Mail { to: id, messages: player.outbox, is_last: true })
}

pub fn Room.close(edit self, now: Instant) {
  claim every id, player in old @players {
    any mail in @last_mail { mail.to == id and mail.sees_off(player, :shutdown) }
  }

  @advance(now)
  ids = @players.keys()
  for at, id in ids {
    invariant every later in at..ids.size { @players.has(ids[later]) }
    invariant every key, other in @players {
      (old @players).get(key) is some(before) and other.has_queued_endings(before)
    }

    spec leaving = @players[id]
    @remove(id, :shutdown)
    proof sees_off_earlier(old @players[id], leaving, @last_mail[@last_mail.size - 1], :shutdown)
  }
}

// Whether the mail has all that was queued for the listener, and an ending for each note that was
// sounding, and then the bye.
spec fn Mail.sees_off(self, listener: Player, reason: Farewell) -> Bool {
  opaque

  @messages.last() == :bye(reason)
    and (every message in listener.outbox { @messages.has(message) })
    and every _, sent in listener.deliveries.open {
      sent.end is not none or has_ending(@messages, sent.echo)
    }
}

proof fn sees_off_earlier(earlier: Player, later: Player, mail: Mail, reason: Farewell) {
  require later.has_queued_endings(earlier), mail.sees_off(later, reason)
  claim mail.sees_off(earlier, reason)
}
