# Exactly One Phrase Late

A UDP relay for distant musicians. It stretches network lag to whole beats or phrases, so everyone hears the others late but in time.

Players dial in and send notes stamped with beats. The relay measures their clocks and travel times, picks a delay for each pair, and tells each listener when to play each note by their own clock. It makes no sound and saves nothing. [PROTOCOL.md](PROTOCOL.md) has what a client needs.

## Running it

    stet build
    tmp/main --listen 127.0.0.1:9000 --tempo 120

Listen on `0.0.0.0:9000` to let other machines in. Anyone who can reach the port may join, and nothing is encrypted.

The demo plays Frère Jacques for 32 beats. Two of them play in unison, and each hears a round:

    stet build demo/round.stet
    tmp/round --relay 127.0.0.1:9000 --name ben > /dev/null &
    tmp/round --relay 127.0.0.1:9000 --name ann

The relay draws Ann's version of the piece, with Ben exactly one phrase late. A capital is where a note is struck, a dot is a beat, and a bar begins one of her phrases.

    beat 3                   8                                16
    A4   .   .   .   .   .   |.   .   .   .   .   .   .   .   |. Aa.   .
    G4   .   .   .   .   .   |.   .   Aaaaaaaa.   .   Aaaaaaaa|Aa  Aa  Bbbb
    F4   .   .   .   .   .   |.   Aaaa.   .   .   Aaaa.   .   |.   BbAa.
    E4   .   .   .   Aaaa.   |Aaaa.   .   .   Aaaa.   Bbbb.   |Bbbb.   Aaaa
    D4   .   .   Aaaa.   .   |.   .   .   .   .   Bbbb.   .   |.   .   .
    C4   AaaaAaaa.   .   Aaaa|.   .   .   BbbbBbbb.   .   Bbbb|.   .   .
    A ann, B ben, * together, ! too late

## What's proved

These hold for every input, in the functions that make each decision:

- A forwarded note keeps its pitch, its velocity and its place within the beat.
- A note is forwarded if its phrase has a delay and it can reach the listener by its slot, going by their best travel time. Otherwise it's dropped. Either way, it's counted.
- The delay chosen for a phrase leaves every note in it at least the estimated lag, even across a tempo change. No smaller musical delay covers that lag from the phrase's start to its end.
- A delay is the same throughout a listener's phrase, and once it's fixed, it stays until its slots have all passed.
- A forwarded note isn't forgotten until it has an ending, and that comes after its start. Once a player is removed, all their notes have endings.
- A tempo change comes after every slot that's planned or on its way, and moves nothing between the previous change and itself.
- No note number is taken as new twice.

## What's only tested

- The estimates of clocks and lag, noticing that a player has disappeared, repeating what was lost, tokens, quotas, the score, and reading and writing lines.
- That the parts work together. src/concert.tests plays whole concerts with tempo changes, over a network that loses, repeats and reorders datagrams, and checks the rules from the lines that the relay sends.
- Load. test/load.stet runs the built relay with 16 players, each sending 200 notes a second.

Overflow, lookups by a player's id and a few other assumptions are checked at run time. A failed check would stop the relay.
