# Exactly One Phrase Late

This is a UDP relay for musicians who are too far apart to play together. It stretches the network's lag to a whole number of beats or phrases, so everyone hears the others late but in time, like the parts of a round.

Players dial in and send notes that are stamped with beats. The relay measures their clocks and travel times, picks a delay for each pair, and tells each listener when to play each note by their own clock. It can also draw each player a score of the piece as they hear it. It makes no sound and saves nothing.

To write a client, read [PROTOCOL.md](PROTOCOL.md), and then the demo in [demo/round.stet](demo/round.stet).

## Running it

Build the relay and the demo player, and start the relay:

    stet build
    stet build demo/round.stet
    tmp/main --listen 127.0.0.1:9000 --tempo 120

The relay keeps that terminal until it's stopped, so open a second one in the same folder for the players.

### A round of two

A demo player sends the notes of Frère Jacques for 32 beats, which takes 16 seconds, and prints two pages of score. Two of them play in unison, and each hears a round. Paste both lines at once:

    tmp/round --relay 127.0.0.1:9000 --name ben > /dev/null &
    tmp/round --relay 127.0.0.1:9000 --name ann

You get the pages shown here only if the relay is empty and the players start together, because beats are counted from when the first one joins.

This is Ann's first page, with Ben exactly one phrase late. Each row is a pitch, and each dot is a beat. A capital is where a note is struck, small letters are where it's held, and a bar begins one of her phrases.

    beat 3                   8                                16
    A4   .   .   .   .   .   |.   .   .   .   .   .   .   .   |. Aa.   .
    G4   .   .   .   .   .   |.   .   Aaaaaaaa.   .   Aaaaaaaa|Aa  Aa  Bbbb
    F4   .   .   .   .   .   |.   Aaaa.   .   .   Aaaa.   .   |.   BbAa.
    E4   .   .   .   Aaaa.   |Aaaa.   .   .   Aaaa.   Bbbb.   |Bbbb.   Aaaa
    D4   .   .   Aaaa.   .   |.   .   .   .   .   Bbbb.   .   |.   .   .
    C4   AaaaAaaa.   .   Aaaa|.   .   .   BbbbBbbb.   .   Bbbb|.   .   .
    A ann, B ben, * together, ! too late

### A round of three

With more players, Ann would hear the others in unison. A canon lets her choose who follows whom, and each player in it is called a part. Here she asks for Ben 8 beats after herself, and Cat 8 beats after Ben. Wait until the first two have finished, and then paste all three lines at once:

    tmp/round --relay 127.0.0.1:9000 --name ben > /dev/null &
    tmp/round --relay 127.0.0.1:9000 --name cat > /dev/null &
    tmp/round --relay 127.0.0.1:9000 --name ann --canon "ben 8 cat 8"

The canon applies to what they play from beat 8, so from beat 24 her second page has a round of three parts. Ben and Cat still hear everyone one phrase late.

    beat 19                  24                               32
    A4   .   . Aa.   .   .   |. Bb.   .   .   . Bb.   .   .   |. Cc.   .
    G4   bbbbAa  Aa  Bbbbbbbb|Bb  Bb  CcccccccBb  Bb  Cccccccc|Cc  Cc  .
    F4   .   .   BbAa.   .   |.   CcBb.   .   .   CcBb.   .   |.   . Cc.
    E4   .   Bbbb.   Aaaa.   |Cccc.   Bbbb.   Cccc.   Bbbb.   |.   .   *aaa
    D4   .   .   .   .   .   |.   .   .   .   .   .   .   .   |.   Aaaa.
    C4   Aaaa.   .   .   Aaaa|Aaaa.   AaaaBbbbAaaa.   AaaaBbbb|*aaa.   Bbbb
    G3   .   .   .   .   .   |.   Aaaa.   .   .   Aaaa.   .   |.   Bbbb.
    A ann, B ben, C cat, * together, ! too late

A demo player asks again for a page that's lost. If one still hasn't come ten seconds after the tune ends, the player says so on standard error, leaves and exits with 1.

### Letting others in, and stopping

Listen on `0.0.0.0:9000` to let other machines in. Anyone who can reach the port may join, and nothing is encrypted.

To stop the relay, press Ctrl-C, close its terminal, or send it SIGTERM or SIGHUP. It sends every player the endings of the notes still held and then `bye shutdown`, and exits with 0, even if it can no longer print. Under `nohup`, it plays on when its terminal closes.

## Choosing `phrases` or `beats`

You join with a name, a phrase of 1 to 64 beats and a unit, as in `join ann 8 phrases`. The phrase and the unit say which delays are musical for you, and the relay picks the smallest of those that covers the lag from each other player. A delay is never 0.

| Unit | A delay may be | So a phrase of 8 allows |
|-|-|-|
| `phrases` | a whole number of your phrases | 8, 16, 24 and so on |
| `beats` | that, or a number of beats that divides your phrase | 1, 2, 4, 8, 16, 24 and so on, but not 3 |

Choose `phrases` to have the others' phrases line up with yours, or `beats` to hear them sooner. The demo always uses `phrases`, and its `--phrase` is 8 unless you set it.

**A long phrase with `beats` is brittle.** A phrase's delay is fixed one second before the phrase begins. If the lag then outgrows it, notes are dropped until a phrase with a longer delay begins. With `beats`, a delay may have little time to spare, and with a long phrase, the next one is far off.

For example, at tempo 120, Ann joins with `64 beats`. She's 50 ms from the relay and Ben is 400 ms from it, so she hears him one beat late, which is 500 ms. At beat 8, his travel time rises to 500 ms. Every note that he plays from beat 9 to beat 63 is then too late for her, and she hears nothing of him for over 27 seconds. A shorter phrase would have recovered sooner, and `phrases` would have had time to spare.

## Limits that you'll rarely meet

### A tempo change can be slow to come, and soon can't be called off

A player asks for a new tempo with a line such as `tempo 20`. The change waits until everyone has heard the phrases that are already fixed. So one listener's long phrase or canon puts it off for everyone. With `64 phrases`, a change that's asked for at beat 9 is set for beat 128, and a long canon can put it off by 128 beats or more. Once it's announced it stays there, even if that listener leaves. But after they've left, canceling it and asking again can bring it forward.

If the relay announces `tempo 16 TIME 3000000`, any player can call that off with `cancel 16 3000000`. The present tempo goes on, and a new change may be asked for at once. But a cancel is `too_late` a second before the change, or as soon as anyone has been sent a note that starts or ends after it. While people are playing, that can be a whole delay earlier. PROTOCOL.md has the other reasons.

Late datagrams put two more limits on a cancel:
- A repeat of your last accepted cancel changes nothing, unless a change with the same numbers is coming again. Then it counts as a new cancel.
- A `tempo` line that arrives after a cancel is a new request, even if it's a repeat of the one that was called off. So stop repeating a `tempo` before you cancel it.

### A score forgets old notes

A score keeps a note while it's held, and forgets it once 16,384 more have been played since its release. If all 16 players send their quota of 200 notes a second, that's about five seconds, so a very late part can be forgotten before it's heard. If a forgotten note would have been drawn on the page that you ask for, or on a later one, the page ends with one more row: `some notes may be missing`.

### A player who comes back is a newcomer

Outside a canon, whoever joins is a newcomer, whatever their name. A player who leaves and returns gets a new delay for their new lag, so it can differ from the one that they had earlier in the same phrase of yours. Their counts start again too. If their name has a part in your canon, they take the delays that are already fixed for that part.

### A clock that jumps puts notes off the beat

The notes that you've already been sent keep their times, so after your clock jumps either way they're off the beat. The counts of dropped and missed notes don't show this. Your client should silence every note and cancel those to come, as PROTOCOL.md says.

## What's proved

`stet prove` shows that the following hold for every input. The proofs about music begin at a parsed command and the estimates of the players' clocks, and they stop at the notes and endings that are queued for each listener. What comes before and after is [only tested](#whats-only-tested).

A note's *slot* is the place in the piece where a listener should hear it. A player's clock is *known* once the relay has measured it from their answers to its pings.

### Notes
- A new note that's accepted is offered once to every other player whose clock is known.
- Its slot is where it was played, plus its phrase's delay.
- It's forwarded if it has a slot and can reach the listener by then, going by their best travel time. Otherwise it's dropped. Either way, it's counted.
- It's never dropped because its delay has yet to be fixed.
- A forwarded note keeps its pitch, its velocity and its place within the beat. When the relay repeats it, it says just what was first sent.
- No note number is taken as new twice in one visit, and a player's repeat isn't forwarded.
- A player within their quota has an `on` refused only for the reasons in PROTOCOL.md.
- Until their clock is known, a player can neither play a note nor change the tempo.

### Endings
- A forwarded note isn't forgotten until its listener has acknowledged its ending or has gone.
- Until a forwarded note has an ending, its player is still here and holding it. So once a player is removed, all their notes have endings.
- A held note's `off` ends it for each listener who was sent it, unless the `off` is stamped too far ahead. The quota never holds it back.
- An ending comes after its note's start. The one for an `off` has the note's delay, or else falls one tick after the start. It may still come too late, if the tempo or the lag has risen since the note began, or the listener's clock has jumped back.
- When the relay shuts down, the last messages that it queues for each player have an ending for every note that's sounding for them, and then the `bye`.

### Delays
- All that a player plays during one of a listener's phrases has the same delay.
- That delay covers the pair's lag, as estimated when the delay is fixed. It does so wherever in the phrase a note starts, and even across a tempo change.
- Unless it's for a part of a canon, it's the smallest musical delay that covers the whole phrase.
- Once it's fixed, nothing changes it while both players stay, and it's forgotten only when its slots have all passed.

### Canons
- When a phrase is fixed, each part gets the smallest musical delay that covers its lag and is at least its gap after the part before. The lag is that of the player with its name, or 0 if they're absent or their clock isn't known.
- Whoever has a part's name is heard with the delays fixed for that part, whenever they came. Those may be too short for a newcomer's lag.
- What's proved above of notes and endings holds however late the part.
- A part's delay is forgotten only when its slots have all passed, or its listener has gone.
- Asking for a canon, changing it or clearing it applies from the first phrase that isn't fixed. It changes no delay that's fixed, no note that's been sent and nothing of any other player's.
- A repeat of the last canon, or a refused one, leaves the canon as it was. Only a higher number can replace it.

### Tempo changes and cancels
- A tempo change comes after every slot that's planned or on its way. That includes a part's slots, whether or not its player is here.
- It moves no beat between the previous change and itself.
- A cancel calls off only the coming change with its numbers. A refused one leaves the tempo as it was, and so does a repeat, unless the same change is coming again.
- After a cancel, each beat to come begins by the relay's clock just when it would have if that change had never been asked for.
- A cancel moves no start or ending that's been sent to a listener who is still here.
- If a change that could still be called off makes a difference to a new delay, the relay marks the change as needed. A marked change isn't called off. Keeping the mark for as long as the delay is only tested.

### Scores
- A score never forgets a note until it's been told of its release. When it's told, and how long it keeps the note afterward, are only tested.
- Once a score has forgotten a note, every page that the note was on ends with `some notes may be missing`. Leaving that row out when it isn't due, and drawing the notes that are kept, are only tested.

### The server
- A line is run only as the player who joined from its address with its token, and only after that token has passed its check.
- A datagram without a token that passes gets no reply, except for a single token if it has at least 64 bytes.
- A token begins a visit only if the time that it carries is less than 60 seconds ago, and it's never refused as `expired` before that. A visit's own token is never refused for its age.
- Each ping's number is a fresh random one. Only a pong with the number of one of that player's unanswered pings can make their clock known, or put off their timeout.
- No datagram can make the relay panic. Once it's listening, it panics only if the machine's steady clock goes backward or runs for 142 years, or if a count reaches 2^63. Those are checked at run time. This proof trusts Stet's library, and doesn't cover running out of memory or time, or being canceled by a shutdown.

## What's only tested

`stet test --scripts` checks the following on some inputs, but none of it is proved.

### Players and their lines
- The relay estimates clocks and lag well. Only a limit on the size of the estimates is proved.
- It goes by the name and the phrase that a player joined with.
- It reads and writes lines as PROTOCOL.md says, and sends the messages that it has queued.
- What players are told besides notes and endings is right, such as the beat, a coming or canceled change, their delays, their counts and the drawing of their score.
- Quotas are kept, and the limits have their stated sizes.
- A token is good only at its own address, and no other player is sent it. It carries the time when it was issued, which can't be altered.

### The music
- A tempo change, a cancel or a new canon is accepted whenever it should be, and a refused canon gets the right reason.
- A change has the tempo that was asked for, falls on its player's phrase boundary, and is made as soon as it may be.
- Everyone can be told of a cancel in time.
- The relay does things when it should. It fixes a delay a second ahead, repeats what was lost, ends a note after ten minutes, and notices that a player has disappeared.
- Endings fall in the right place when a player or a listener leaves.
- Someone who joins is sent the right notes among those that are already on their way.

### The whole program
- The pieces work together. src/concert.tests plays whole concerts with tempo changes, cancels and canons. In them, datagrams are lost, repeated and reordered, routes change, clocks drift and jump, and players join late and come back. It checks the rules from the lines that the relay sends, and compares those lines with a plain model's, in src/model.tests.
- The relay keeps up with 16 players. Each sends 200 notes a second in test/load_notes.stet, and 200 canons of 15 parts a second in test/load_canons.stet. In test/load_cancels.stet, each spends that quota on asking for a tempo and calling it off.
- A signal or a closed terminal starts the shutdown, and the exit status is right. test/stop.stet tries those on the built relay.
- The demo keeps the beat. It plays on time and prints both pages whole, or else exits with 1. demo/round.tests runs it over routes that are long, and that lose, repeat and reorder datagrams. NOTES.md gives one rare way in which it could still mix up its pages.
