# The protocol

A datagram is text of at most 1,200 bytes, with one message on each line. demo/client.stet is a small client.

- A **time** is in microseconds, by the client's own clock. That should be a steady one, and may read anything from 0 to 2^53. A time from the relay can lie outside that range: a beat that began before your clock did has a negative one.
- A **stamp** is `BEAT:TICK`, with 960 ticks to the beat, so `4:320` is a third of the way through beat 4. Everyone shares one count of beats, which starts at 0 when a player joins an empty relay.
- A listener's **phrases** begin at the multiples of their phrase length.
- A **pitch** (0 to 127) and a **velocity** (1 to 127) are as in MIDI.

## Dialing in
1. Send `hello`, padded with spaces to 64 bytes. The reply is `token TOKEN`.
2. Begin every later datagram with the token and a space. It's good only from the same address and port, and until the relay restarts. Anything without it gets no reply.
3. Send `join` less than 60 seconds after the token was issued. Your visit then keeps that token, however long it lasts.
4. Answer each `ping` at once. After four answers the relay knows your clock, and sends `beat`. If your clock jumps before that, it needs four from after the jump. From then on you can play and change the tempo, and you hear what the others play.

## To the relay
| Line | Meaning |
|-|-|
| `join NAME PHRASE UNIT` | The name has up to 32 of `a-z 0-9 _ -`, and the phrase 1 to 64 beats. With the unit `phrases`, you hear the others a whole number of phrases late. With `beats`, a delay may also be a number of beats that divides your phrase. |
| `pong N TIME` | Ping N arrived at this time. With a wrong number, it's ignored. |
| `on NUMBER PITCH VELOCITY START` | You struck a note at the stamp START. Number your notes 0, 1, 2 and so on. |
| `off NUMBER PITCH VELOCITY START END` | You released it. If its `on` hasn't arrived, this stands for both. |
| `ack on ID` | You got that `on`. |
| `ack off ID heard`, `ack off ID missed` | You got that `off`. A note is missed if you first learned of it after its start. |
| `tempo BPM` | Change everyone's tempo, to a whole number from 20 to 400. It takes effect on your first phrase boundary after everyone has heard the phrases that are already fixed. |
| `cancel BEAT LENGTH` | Call off the coming change whose `tempo` line has that beat and length. See Calling off a tempo change, below. |
| `canon NUMBER NAME GAP NAME GAP ...` | Hear up to 15 players in this order, each at least GAP beats (1 to 128) after the one before. It replaces your whole canon, and `canon NUMBER` alone clears it. See Canons, below. |
| `score`, `score BEAT` | Show the latest 16 beats as you hear them, or the 16 from BEAT on. |
| `bye` | Leave. |

`join`, `on`, `off`, `tempo`, `cancel` and `canon` are answered with `ok LINE`. Repeat them until they're answered. That does no harm, except that a repeated `tempo` can undo a change or a cancel that someone has made since, and a repeated `cancel` calls off the same change if it's coming again. Any line may be answered with `refused REASON LINE`, and then it had no effect.

| Reason | Meaning |
|-|-|
| `malformed` | It isn't a command, or a number is out of range. The rest of its datagram is skipped. |
| `not_joined`, `not_synced` | You haven't joined, or your clock isn't known yet. |
| `already_joined` | Your address has joined with another token, name or phrase. |
| `expired` | Your token is too old to begin a visit. Say `hello` again. This comes after `already_joined` and `malformed`, and before the next two. |
| `name_taken`, `full` | Someone has that name, or there are 16 players. |
| `early` | A stamp or a beat is more than a second ahead. Send it again later. |
| `stale` | This note's number is 4,096 or more behind another, and might be a repeat. Or this canon's number isn't high enough. |
| `too_many_held` | You're holding 128 notes. |
| `too_fast` | You may send 200 commands a second, and 400 at once. A `score` counts as 50, and `pong`, `ack` and `bye` are free. So is an `on` or `off` of a note that's already been accepted. |
| `tempo_pending` | Another tempo change is still to come, or came less than the slowest player's travel time ago. |
| `no_change` | The cancel is no repeat, and no change with its numbers is still to come. |
| `too_late` | The change can no longer be called off. |
| `bad_part` | The canon has your own name, or a name twice. |
| `too_long` | Even with every lag 0, the last part's delay would be over 128 beats. |

## From the relay
These come together, four times a second:

| Line | Meaning |
|-|-|
| `ping N` | Answer with `pong`. N is a random whole number from 0 to 2^53, so that only someone who reads the ping can answer it. |
| `clock OFFSET BEST WORST` | Your clock minus the relay's, and your best and worst recent travel times, one way. |
| `beat BEAT TIME LENGTH` | The current beat began at TIME, and each beat lasts LENGTH. Stamp your notes by this. |
| `tempo BEAT TIME LENGTH` | The same, for the beat on which the tempo will change. |
| `canceled BEAT LENGTH` | That change was called off, and no other is coming, so forget the last `tempo` line. This takes that line's place until BEAT begins or another change is set. |
| `canon NUMBER BEAT` | Your latest canon applies to what's played from BEAT on. This comes once you've had one accepted. |
| `voice NAME LAG DELAY FORWARDED DROPPED MISSED` | The lag from that player to you, the delay in beats for what they're playing now, and counts of their notes. The missed ones are among the forwarded. |
| `heard NAME DELAY` | That player hears you, and this is the delay that their `voice` line gives for you. |

These come when there's cause:

| Line | Meaning |
|-|-|
| `on ID NAME PITCH VELOCITY STAMP TIME` | Start this note at TIME. If that has passed, don't play it. It's repeated until you acknowledge it or it's too late. |
| `off ID NAME PITCH VELOCITY STAMP TIME STAMP TIME` | The same note, and when to end it. If that has passed, end it now. It's repeated until you acknowledge it. |
| `dropped NUMBER NAME` | Your note was too late for that listener. |
| `gone NAME FORWARDED DROPPED MISSED` | You no longer hear that player. |
| `score ROW ROWS TEXT` | One row of a page, counted from 1. If a row is lost, ask again. The last is `some notes may be missing` if a forgotten note would have been on this page or a later one. |
| `bye REASON` | Your visit is over: `left`, `timeout` (no `pong` for 5 seconds), `backlog` (over 16,384 notes without an `ack off`) or `shutdown`. |

An `off` may overtake its `on`, and either may come twice, so start a note only the first time that you see its id. After a `bye`, or 5 seconds without a datagram, silence every note and cancel those to come, since no ending can reach you any more.

If your clock jumps, forward or back, do the same: silence every note, and cancel those to come. A note's start keeps the time that it was first given, and its ending is never put before that.

Before you join again, get a new token, and forget your own held notes and unanswered lines. Otherwise a line from the earlier visit counts as new, and the others may hear a note twice.

## Calling off a tempo change
Any player may call off the coming change. The present tempo goes on, and a new change may be asked for at once. BEAT and LENGTH are whole numbers from 0 to 2^53.

- **Repeats.** A repeat of your last accepted cancel gets `ok` and changes nothing, however late it comes. But if a change with the same numbers is coming again, it counts as a new cancel.
- **Refusals** come in this order: `malformed`, `too_fast`, `not_synced`, `no_change`, `too_late`.
- **It's too late** when the change is a second away or less, or sooner if:
  - a listener has been sent a start or an ending that falls after `BEAT:0`, since it would move;
  - a delay has been fixed that would have been different without the change, since it would be too short or longer than it needs to be;
  - the next `canceled` line might not reach some player by BEAT, going by their worst travel time.

## Canons
A canon changes only what you hear, and lasts for your visit. It begins with your first phrase that isn't yet fixed. Phrases are fixed a second ahead, even when you're alone.

- **Delays.** For each of your phrases, each part in turn gets the smallest delay that your `join` allows, that covers its lag, and that's at least its gap more than the previous part's. The first counts from 0. So lag that pushes one part back can push those after it, even past 128 beats. You hear anyone else as you would without a canon.
- **Coming and going.** You may name someone who isn't here. If they're absent when a phrase is fixed, or their clock isn't known, their part is fixed with a lag of 0, and a tempo change waits for it too. Whoever arrives or returns under that name takes the delays already fixed for the part, and notes that are too late for those are dropped.
- **Numbers.** NUMBER is from 0 to 2^53, and keeps a late datagram from undoing a newer choice. A repeat of your last accepted canon gets `ok`, and changes nothing. Any other needs a higher number than that one. A refused line doesn't use up its number.
- **Refusals** come in this order: `malformed`, `too_fast`, `not_synced`, `stale`, `bad_part`, `too_long`.
