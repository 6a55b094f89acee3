// The players of one piece. The room is given their lines and the time, and collects its replies
// for the server to send. This file has its state, its claims and its clock, and each part in
// room/ has one of its jobs.
part room/visits, room/commands, room/notes, room/delays, room/canons, room/tempo, room/mail

import ./assumptions { clock_has_failed, count_one }
import ./delay { Phrasing, max_phrase_length }
import ./deliveries { last_slot }
import ./lineup { Lags }
import ./player { Offer, Player, PlayerId, has_ending, have_same_plans }
import ./score { page_beats }
import ./timeline { Beat, Change, Instant, Stamp, Tempo, Timeline, last_beat }
import ./timing { Timing, horizon }
import ./wire {
  CanonNumber, Command, Farewell, Message, Name, Note, NoteId, NoteNumber, Parts, Refusal,
}
import ./sync

pub type Room {
  opening_tempo: Tempo,
  timeline: Timeline,
  canceled: Change? = none,  // the change that `canceled` lines announce
  now: Instant = 0,
  players: Map<PlayerId, Player> = Map(),
  pub readonly visit_count: Int = 0,
  note_count: Int = 0,
  last_mail: List<Mail> = [],  // for those who have just left
}
  // Nobody still hears a player who has gone. With Player's claim, all their notes have endings.
  claim every _, listener in @players {
    every source, _ in listener.voices { @players.has(source) }
  }

  // A note without an ending is still held by its player, so their `off` will find it.
  claim every _, listener in @players {
    every note_id, sent in listener.deliveries.open {
      note_id <= @note_count
        and if sent.end is none {
          @players.get(sent.from) is some(player) and player.keyboard.holds(note_id)
        }
    }
  }

  // No plan has forgotten the current beat.
  claim @note_count >= 0 and @beat() >= 0
  claim every _, listener in @players { listener.plans_begin_by(@beat()) }

  // A visit has one last mail, and nothing after it.
  claim every id, _ in @players { id <= @visit_count }
  claim every mail in @last_mail { mail.to <= @visit_count and not @players.has(mail.to) }
  claim is_in_order(@last_mail)

  // Only a join adds a player, or starts the beats again.
  claim every method except [join] {
    every id: PlayerId { (old self).may_write_to(id) or not @may_write_to(id) }
  }

  claim every method except [join] {
    (old self).beat() <= @beat() and every id, _ in @players { (old @players).has(id) }
  }

  claim every method except [join, remove, close, receive, run, tick] {
    every id: PlayerId { @players.has(id) == (old @players).has(id) }
  }

  claim every method except [join, receive, run, change_tempo, cancel] {
    @timeline == old @timeline and @canceled == old @canceled
  }

  claim every method { @keeps_delays(old self) }

spec fn Room.beat(self) -> Int { @timeline.beat_at(@now) }

spec fn Room.horizon_beat(self) -> Int { @timeline.beat_at(@now + 1_000_000) }

pub fn Room.new(opening_tempo: Tempo) -> Room {
  claim every id: PlayerId { not result.may_write_to(id) }

  Room { opening_tempo, timeline: Timeline(0, opening_tempo) }
}

pub fn Room.is_empty(self) -> Bool { @players.is_empty() }

fn Room.advance(edit self, now: Instant) {
  claim @now == now

  if now < @now { clock_has_failed() }
  @now = now
}

// Does whatever has fallen due.
pub fn Room.tick(edit self, now: Instant) {
  @advance(now)
  ids = @players.keys()
  for at, id in ids {
    invariant every later in at..ids.size { @players.has(ids[later]) }

    @end_stuck_notes(id)
    if @players[id].reason_to_remove(now) is some(reason) { @remove(id, reason) }
  }

  @plan_delays()
  @tick_players()
}
