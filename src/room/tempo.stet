// Sets a tempo change, or calls it off, without breaking a promise to any listener.
part of room

// Schedules the change for the first of the player's phrase boundaries that breaks no promise.
fn Room.change_tempo(edit self, id: PlayerId, tempo: Tempo) fails Refusal {
  proved require @players.has(id)
  claim if (old @players[id]).is_synced() {
    never fails :not_synced
  } else {
    fails :not_synced and identical(self, old self)
  }

  // The change comes after every slot that's planned, and every note that's on its way.
  claim @timeline == old @timeline
    or every _, player in @players { player.has_no_promise_from(@timeline.change_beat) }
  claim every beat in old @timeline.change_beat..=@timeline.change_beat {
    @timeline.exact_start(beat) == (old @timeline).exact_start(beat)
  }

  // If it's called off, each beat will begin as though it had never been asked for.
  claim @timeline == old @timeline or @timeline.without_change().goes_on_as(old @timeline)

  if not @players[id].is_synced() { fail :not_synced }
  if @timeline.ends_in(tempo) { return }
  if @timeline.has_pending_change(@now) { fail :tempo_pending }
  if @needs_tempo_before() { fail :tempo_pending }
  var earliest = horizon(@timeline, @now).beat + 1
  for _, player in @players {
    invariant @beat() < earliest <= last_slot + max_phrase_length
    invariant every done, other in @players {
      _rest.has(done) or every limit: Beat { limit < earliest or other.has_no_promise_from(limit) }
    }

    earliest = max(earliest, player.promised_until())
  }

  @timeline.change_tempo(earliest.round_up(@players[id].phrasing.length), tempo)
  @canceled = none
}

// A new change forgets the tempo before the latest one. Returns whether that's still remembered,
// and notes that were played in it may be on their way. A newcomer's delay has to cover those.
fn Room.needs_tempo_before(self) -> Bool {
  not @timeline.has_forgotten_tempo_before
    and @players.any((_, player) => player.may_be_behind(@timeline.change_time, @now))
}

// Calls off the coming tempo change, unless that would break a promise.
fn Room.cancel(edit self, id: PlayerId, change: Change) fails Refusal {
  proved require @players.has(id)
  spec before = old @timeline
  spec is_synced = (old @players[id]).is_synced()
  spec is_repeat = old @players[id].last_cancel == change
  spec is_coming = old @now < before.change_time
    and change.beat == before.change_beat
    and change.length == before.length_after
  spec is_too_late = before.change_time - old @now <= 1_000_000
    or any _, player in old @players { player.needs_change(before, old @now) }

  claim (fails :not_synced) == not is_synced
  claim (fails :no_change) == (is_synced and not is_coming and not is_repeat)
  claim (fails :too_late) == (is_synced and is_coming and is_too_late)
  claim if is_synced and (if is_coming { not is_too_late } else { is_repeat }) { succeeds }

  // Only the change that it names is called off. A refusal or a repeat changes nothing.
  claim if succeeds and is_coming {
    @timeline == before.without_change()
      and @canceled == change
      and @players[id].last_cancel == change
  } else {
    identical(self, old self)
  }

  // No start or ending that's been sent is moved.
  claim every _, listener in old @players {
    every slot: Stamp {
      slot > listener.deliveries.latest_slot or @timeline.has_same_time(before, slot)
    }
  }

  // No change is called off that a fixed delay depends on.
  claim @timeline == before or every _, listener in old @players {
    listener.canon.needed_change != change
      and every _, voice in listener.voices { voice.plan.needed_change != change }
  }

  if not @players[id].is_synced() { fail :not_synced }
  if not @timeline.is_coming(change, @now) {
    if @players[id].last_cancel == change { return }
    fail :no_change
  }

  if horizon(@timeline, @now).beat >= @timeline.change_beat { fail :too_late }
  if @players.any((_, player) => player.needs_change(@timeline, @now)) { fail :too_late }
  @timeline = @timeline.without_change()
  @canceled = change
  @players[id].last_cancel = change
}
