# Exactly One Phrase Late

A UDP relay for distant musicians. It stretches network lag to whole beats or phrases, so everyone hears the others late but in time.

Players dial in and send notes stamped with beats. The relay measures their clocks and travel times, picks a delay for each pair, and tells each listener when to play each note by their own clock. It makes no sound and saves nothing. [PROTOCOL.md](PROTOCOL.md) has what a client needs.

## Running it

    stet build
    tmp/main --listen 127.0.0.1:9000 --tempo 120

Listen on `0.0.0.0:9000` to let other machines in. Anyone who can reach the port may join, and nothing is encrypted.

To stop the relay, press Ctrl-C, close its terminal, or send it SIGTERM or SIGHUP. It sends every player the endings of the notes still held and then `bye shutdown`, and exits with 0, even if it can no longer print. Under `nohup`, it plays on when its terminal closes.

The demo plays Frère Jacques for 32 beats. Two of them play in unison, and each hears a round:

    stet build demo/round.stet
    tmp/round --relay 127.0.0.1:9000 --name ben > /dev/null &
    tmp/round --relay 127.0.0.1:9000 --name ann

Each prints two pages of score, 16 beats apart, and asks again for one that's lost. If a page still hasn't come ten seconds after the tune ends, the player says so on standard error, leaves and exits with 1.

The relay draws Ann's version of the piece, with Ben exactly one phrase late. A capital is where a note is struck, a dot is a beat, and a bar begins one of her phrases.

    beat 3                   8                                16
    A4   .   .   .   .   .   |.   .   .   .   .   .   .   .   |. Aa.   .
    G4   .   .   .   .   .   |.   .   Aaaaaaaa.   .   Aaaaaaaa|Aa  Aa  Bbbb
    F4   .   .   .   .   .   |.   Aaaa.   .   .   Aaaa.   .   |.   BbAa.
    E4   .   .   .   Aaaa.   |Aaaa.   .   .   Aaaa.   Bbbb.   |Bbbb.   Aaaa
    D4   .   .   Aaaa.   .   |.   .   .   .   .   Bbbb.   .   |.   .   .
    C4   AaaaAaaa.   .   Aaaa|.   .   .   BbbbBbbb.   .   Bbbb|.   .   .
    A ann, B ben, * together, ! too late

With more players, Ann would hear the others in unison. A canon lets her choose who follows whom. Here she asks for Ben 8 beats after herself, and Cat 8 beats after Ben:

    tmp/round --relay 127.0.0.1:9000 --name ben > /dev/null &
    tmp/round --relay 127.0.0.1:9000 --name cat > /dev/null &
    tmp/round --relay 127.0.0.1:9000 --name ann --canon "ben 8 cat 8"

It applies to what they play from beat 8, so from beat 24 her second page has a round of three parts. Ben and Cat still hear everyone one phrase late.

    beat 19                  24                               32
    A4   .   . Aa.   .   .   |. Bb.   .   .   . Bb.   .   .   |. Cc.   .
    G4   bbbbAa  Aa  Bbbbbbbb|Bb  Bb  CcccccccBb  Bb  Cccccccc|Cc  Cc  .
    F4   .   .   BbAa.   .   |.   CcBb.   .   .   CcBb.   .   |.   . Cc.
    E4   .   Bbbb.   Aaaa.   |Cccc.   Bbbb.   Cccc.   Bbbb.   |.   .   *aaa
    D4   .   .   .   .   .   |.   .   .   .   .   .   .   .   |.   Aaaa.
    C4   Aaaa.   .   .   Aaaa|Aaaa.   AaaaBbbbAaaa.   AaaaBbbb|*aaa.   Bbbb
    G3   .   .   .   .   .   |.   Aaaa.   .   .   Aaaa.   .   |.   Bbbb.
    A ann, B ben, C cat, * together, ! too late

## How far back a score goes

A score keeps a note while it's held, and forgets it once 16,384 more have been played since its release. In a full room at its quota, that's about five seconds, so a very late part can be forgotten before it's heard. If a forgotten note would have been drawn on the page that you ask for, or on a later one, the page ends with one more row: `some notes may be missing`.

## Calling off a tempo change

If the relay says `tempo 16 TIME 3000000`, any player can send `cancel 16 3000000`. The present tempo goes on, and a new change may be asked for at once.

Be quick about it. A cancel is `too_late` a second before the change, or as soon as anyone has been sent a note that starts or ends after it. While people are playing, that can be a whole delay earlier. PROTOCOL.md has the other reasons.

A change waits until everyone has heard the phrases that are already fixed. So one listener's long phrase or canon puts it off for everyone: with `64 phrases`, a change that's asked for at beat 9 is set for beat 128. Once it's announced it stays there, even if that listener leaves. But after they've left, canceling it and asking again can bring it forward.

Late datagrams put two limits on this:
- A repeat of your last accepted cancel changes nothing, unless a change with the same numbers is coming again. Then it counts as a new cancel.
- A `tempo` line that arrives after a cancel is a new request, even if it's a repeat of the one that was called off. So stop repeating a `tempo` before you cancel it.

## When a player comes back

Outside a canon, whoever joins is a newcomer, whatever their name. A player who leaves and returns gets a new delay for their new lag, so it can differ from the one that they had earlier in the same phrase of yours. Their counts start again too. If their name has a part in your canon, they take the delays that are already fixed for that part.

## If your clock jumps

The notes that you've already been sent keep their times, so after a jump either way they're off the beat. The counts of dropped and missed notes don't show this. Your client should silence every note and cancel those to come, as PROTOCOL.md says.

## What's proved

These hold for every input. The ones about music begin at a parsed command and the estimates of the players' clocks, and stop at the notes and endings that are queued for each listener. They leave out three things, which are only tested:
- What else players are told, such as the beat, a coming or canceled change, their delays and their counts.
- That a tempo change, a cancel or a new canon is accepted whenever it should be.
- That the relay goes by the name and the phrase that a player joined with.

**Notes**
- A new note that's accepted is offered once to every other player whose clock is known. No note number is taken as new twice in one visit, and a repeat isn't forwarded. A player within their quota has an `on` refused only for the reasons in PROTOCOL.md.
- A note's slot is where it was played, plus its phrase's delay. It's forwarded if it has a slot and can reach the listener by then, going by their best travel time. Otherwise it's dropped. Either way, it's counted. It's never dropped because its delay has yet to be fixed.
- A forwarded note keeps its pitch, its velocity and its place within the beat. A repeat says just what was first sent.

**Delays and tempo**
- A phrase's delay covers the pair's lag, as estimated when the delay is fixed, wherever in the phrase a note starts and even across a tempo change. Unless it's for a part of a canon, it's the smallest musical delay that covers the whole phrase.
- All that a player plays during one of a listener's phrases has the same delay. Once that's fixed, nothing changes it while both players stay, and it's forgotten only when its slots have all passed.
- A tempo change comes after every slot that's planned or on its way, and moves no beat between the previous change and itself.
- Until their clock is known, a player can neither change the tempo nor play a note.

**Cancels**
- After a cancel, each beat to come begins by the relay's clock just when it would have if that change had never been asked for.
- A cancel calls off only the coming change with its numbers. A refused one leaves the tempo as it was, and so does a repeat, unless the same change is coming again.
- A cancel moves no start or ending that's been sent to a listener who is still here.
- If a change that could still be called off makes a difference to a new delay, the relay marks the change as needed. A marked change isn't called off. That the mark lasts as long as the delay is only tested.

**Canons**
- When a phrase is fixed, each part gets the smallest musical delay that covers its lag and is at least its gap after the part before. The lag is that of the player with its name, or 0 if they're absent or their clock isn't known.
- Whoever has a part's name is heard with the delays fixed for that part, whenever they came. Those may be too short for a newcomer's lag. What's proved here of notes and endings holds however late the part.
- Asking for a canon, changing it or clearing it changes no delay that's fixed, no note that's been sent and nothing of any other player's. It applies from the first phrase that isn't fixed.
- A part's delay is forgotten only when its slots have all passed, or its listener has gone. A tempo change comes after those slots, whether or not its player is here.
- A repeat of the last canon, or a refused one, leaves the canon as it was. Only a higher number can replace it.

**Endings**
- A forwarded note isn't forgotten until its listener has acknowledged its ending or has gone, and the ending comes after its start. Until it has one, its player is still here and holding it. So once a player is removed, all their notes have endings.
- A held note's `off` ends it for each listener who was sent it, unless the `off` is stamped too far ahead. The quota never holds it back. The ending has the note's delay, or else falls one tick after its start. It may still come too late, if the tempo or the lag has risen since the note began, or the listener's clock has jumped back.
- When the relay shuts down, the last messages that it queues for each player have an ending for every note that's sounding for them, and then the `bye`.

**Scores**
- A score never forgets a note until it's been told of its release. That it's told only then, and how long it keeps the note afterward, are only tested.
- Once a score has forgotten a note, every page that the note was on ends with `some notes may be missing`. That a page has that row only when it should, and draws the notes that are kept, is only tested.

**The server**
- A line is run only as the player who joined from its address with its token, and only after that token has passed its check. A datagram without one gets no reply, except for a single token if it has at least 64 bytes.
- A token begins a visit only if the time that it carries is less than 60 seconds ago, and is never refused as `expired` before that. A visit's own token is never refused for its age.
- Each ping's number is a fresh random one. Only a pong with the number of one of that player's unanswered pings can make their clock known, or put off their timeout.
- No datagram can make the relay panic. Once it's listening, it panics only if the machine's steady clock goes backward or runs for 142 years, or if a count reaches 2^63. Those are checked at run time. This proof trusts Stet's library, and doesn't cover running out of memory or time, or being canceled by a shutdown.

## What's only tested

- The estimates of clocks and lag, apart from a proved limit on their size.
- That things happen when they should: fixing a delay a second ahead, making a tempo change as soon as it may be made, repeating what was lost, ending a note after ten minutes, and noticing that a player has disappeared.
- Where the endings fall when a player or a listener leaves, and the notes that are already on their way when someone joins.
- That a change has the tempo that was asked for, and falls on its player's phrase boundary.
- Which refusal a canon gets.
- That everyone can be told of a cancel in time, and that the demo's players keep the beat.
- That the demo prints both pages whole and plays on time, or else exits with 1. demo/round.tests runs it over routes that are long, and that lose, repeat and reorder datagrams.
- Reading and writing lines, sending the queued messages, quotas, the sizes of the limits, and how the score is drawn.
- That a signal or a closed terminal starts the shutdown, and the exit status. test/stop.stet tries those on the built relay.
- That a token is good only at its own address, that it carries the time when it was issued, which can't be altered, and that no other player is sent it.
- That the parts work together. src/concert.tests plays whole concerts with tempo changes, cancels and canons, in which datagrams are lost, repeated and reordered, routes change, clocks drift and jump, and players join late and come back. It checks the rules from the lines that the relay sends, and compares those lines with a plain model's, in src/model.tests.
- Load. test/load_notes.stet runs the built relay with 16 players, each sending 200 notes a second. In test/load_canons.stet, each sends 200 canons of 15 parts a second, and in test/load_cancels.stet each spends that quota on asking for a tempo and calling it off.
