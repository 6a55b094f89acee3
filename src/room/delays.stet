// Fixes the delays between each pair of players, ahead of the music.
part of room

fn Room.plan_delays(edit self) {
  @fix_canons()
  for id in @players.keys() { @plan_delays_from(id) }
}

// Whether the others all have delays for whatever that player may send now.
spec fn Room.everyone_hears(self, from: PlayerId) -> Bool {
  every id, listener in @players {
    if id != from and listener.is_synced() {
      listener.voices.get(from) is some(voice) and voice.plan.reaches(@horizon_beat())
    }
  }
}

// Brings up to date the delays with which the others hear a player.
fn Room.plan_delays_from(edit self, id: PlayerId) {
  proved require @players.has(id) and @has_fixed_canons()
  claim not (old @players[id]).is_synced() or @everyone_hears(id)
  claim every key, before in old @players {
    @players.get(key) is some(after)
      and after.outbox == before.outbox
      and identical((after.keyboard, after.deliveries), (before.keyboard, before.deliveries))
      and after.tally_of(id) == before.tally_of(id)
  }

  claim if old @players[id].sync.estimate is some(estimate) {
    every listener_id, listener in @players {
      if listener_id != id and listener.is_synced() {
        listener.has_planned(old @players[listener_id], id, estimate, @timeline)
      }
    }
  }

  source = @players[id].as_source(id) else return
  for listener_id, edit listener in @players {
    invariant every key, other in @players {
      (old @players).get(key) is some(before)
        and if _rest.has(key) or key == id or not before.is_synced() {
          identical(other, before)
        } else {
          other.has_planned(before, id, source.estimate, @timeline)
            and other.keeps_delays(before, @beat())
            and other.voices.get(id) is some(voice)
            and voice.plan.reaches(@horizon_beat())
        }
    }

    if listener_id == id { continue }
    listener.plan_delays_from(source, listener.timing(@timeline, @now) else continue)
  }
}

// While both players stay, no delay that's been fixed between them changes.
spec fn Room.keeps_delays(self, before: Room) -> Bool {
  opaque

  every id, listener in before.players {
    every source, voice in listener.voices {
      if @players.has(id) and @players.has(source) {
        @players[id].voices.get(source) is some(after) and after.plan.keeps(voice.plan, @beat())
      }
    }
  }
}

proof fn keeps_delays_twice(first: Room, second: Room, third: Room) {
  require second.keeps_delays(first), third.keeps_delays(second), second.beat() <= third.beat()
  require every id, _ in third.players { second.players.has(id) }

  about second.keeps_delays(first), third.keeps_delays(second)
  claim third.keeps_delays(first)
}

proof fn same_plans_keep_delays(before: Room, after: Room) {
  require every id, was in before.players {
    after.players.get(id) is some(listener) and have_same_plans(was.voices, listener.voices)
  }

  claim after.keeps_delays(before)
}
