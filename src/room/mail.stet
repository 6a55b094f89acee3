// Collects what the room has to tell each player, for the server to send.
part of room

pub data Mail { to: PlayerId, messages: List<Message>, is_last: Bool = false }

pub spec fn Room.may_write_to(self, id: PlayerId) -> Bool {
  @players.has(id) or any mail in @last_mail { mail.to == id }
}

pub spec fn is_in_order(mail: [Mail]) -> Bool {
  every later in 0..mail.size, earlier in 0..later {
    not mail[earlier].is_last or mail[earlier].to != mail[later].to
  }
}

pub fn Room.take_mail(edit self) -> List<Mail> {
  claim is_in_order(result)
  claim every mail in result {
    (old self).may_write_to(mail.to) and not (mail.is_last and @may_write_to(mail.to))
  }

  var mail = replace(edit @last_mail, [])
  for id, edit player in @players {
    if not player.outbox.is_empty() {
      mail.push(Mail { to: id, messages: replace(edit player.outbox, []) })
    }
  }

  mail
}

fn Room.tick_players(edit self) {
  for id in @players.keys() {
    if @players[id].pulse(@timeline, @canceled, @now) { @tell_how_heard(id) }
    @players[id].repeat_overdue(@timeline, @now)
  }
}

fn Room.tell_how_heard(edit self, id: PlayerId) {
  proved require @players.has(id)

  lines = @players.filter_map((_, listener) => {
    listener.voices.get(id).map(voice => Message.heard(listener.name, voice.delay))
  })

  @players[id].outbox.append(lines)
}
