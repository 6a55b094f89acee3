// Takes each listener's canon, and fixes its parts' delays from the lags of their players.
part of room

// No note, plan or message has changed since `before`, and each canon keeps all that it had fixed.
spec fn Room.only_adds_to_canons(self, before: Room) -> Bool {
  every id, was in before.players {
    @players.get(id) is some(player)
      and player.is_same_but_for_canon(was)
      and player.canon.keeps(was.canon, @beat())
  }
}

fn Room.arrange(edit self, id: PlayerId, number: CanonNumber, parts: Parts) fails Refusal {
  proved require @players.has(id)
  claim (fails :not_synced) == (not (old @players[id]).is_synced())
  claim @only_adds_to_canons(old self)
  claim every key, was in old @players { key == id or identical(@players[key], was) }
  claim if succeeds {
    @players[id].canon.number == number and @players[id].canon.parts == parts
  }

  if not @players[id].is_synced() { fail :not_synced }

  // A phrase that has come within a second since the last tick still gets the old parts.
  @fix_canon(id)
  @players[id].arrange(number, parts)
}

spec fn Room.has_fixed_canons(self) -> Bool {
  every _, player in @players {
    not player.is_synced() or player.canon.reaches(@horizon_beat())
  }
}

fn Room.fix_canons(edit self) {
  claim @has_fixed_canons() and @only_adds_to_canons(old self)

  ids = @players.keys()
  for at, id in ids {
    invariant @only_adds_to_canons(old self)
    invariant every done in ids[..at] {
      @players.get(done) is some(player)
        and (not player.is_synced() or player.canon.reaches(@horizon_beat()))
    }

    @fix_canon(id)
  }
}

// A part's delay depends on those before it, so a listener's parts are all fixed at once.
fn Room.fix_canon(edit self, id: PlayerId) {
  proved require @players.has(id)
  claim @only_adds_to_canons(old self)
  claim every key, was in old @players { key == id or identical(@players[key], was) }
  claim if (old @players[id]).is_synced() { @players[id].canon.reaches(@horizon_beat()) }

  claim before Player.fix_canon(listener, lags, timing) {
    listener.sync.estimate == timing.estimate
      and timing.timeline == old @timeline
      and (old self).has_lags(lags, timing)
  }

  timing = @players[id].timing(@timeline, @now) else return
  if @players[id].canon.is_fixed(horizon(@timeline, @now).beat) { return }
  lags = @lags_to(timing)
  @players[id].fix_canon(lags, timing)
}

// Whether these are the lags to one listener from just the players whose clocks are known.
spec fn Room.has_lags(self, lags: Lags, listener: Timing) -> Bool {
  opaque

  (every _, player in @players { not player.is_synced() or lags.has(player.name) })
    and every name, lag in lags {
      any _, player in @players {
        player.name == name
          and player.sync.estimate is some(theirs)
          and lag == theirs.worst_travel + listener.estimate.worst_travel + 20_000
      }
    }
}

fn Room.lags_to(self, listener: Timing) -> Lags {
  claim @has_lags(result, listener)

  var lags = Lags()
  for _, player in @players {
    if player.sync.estimate is some(estimate) { lags[player.name] = listener.lag_from(estimate) }
  }

  lags
}
