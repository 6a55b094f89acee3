# Notes

## Open questions
- **Which delays are musical?** Each listener chooses. With `phrases`, a delay is a whole number of their phrases. With `beats`, it may also be a number of beats that divides their phrase, so a phrase of 8 allows 1, 2, 4, 8, 16, 24 and so on, but not 3. A delay is never 0.
- **At whose phrase boundary does a delay change?** At the listener's, by the beat on which a note was played. All that's played during one of their phrases reaches them with one delay, so a phrase is never torn. A longer delay leaves a rest in the echo, and a shorter one overlaps two phrases.
- **Should a release that's stamped too far ahead end its note?** It's refused as `early`, so that a sequencer's note isn't cut short. But if a player's clock leaps ahead, the note sounds until the stamp is due or corrected, for up to ten minutes. It could end at once instead.
- **Should an ending follow a listener's clock when that jumps back?** It's never put before the time that its start was given, so that a note that has yet to start can't be left unended. But a note that's already sounding then lasts longer, by up to the size of the jump. The `off` could give both times by the new clock, if clients would reschedule the note.
- **Should a repeated `tempo` be told from a new one?** It isn't. If its `ok`s are lost for a few seconds, a repeat can undo another player's later change. Numbering the line would prevent that, and every client would have to change.
- **Should a newcomer's first delay cover the whole phrase?** It does, as if they'd been there from its start. If the tempo fell earlier in that phrase, that's more than they need: 4 beats where 1 would do, until the phrase ends. It could cover only what they can still hear.

## Rules that always hold
1. I hear a note at exactly the place within the beat where it was played.
2. I hear each player with the smallest musical delay that covers the lag between us.
3. That delay never changes partway through one of my phrases.
4. A note that can't reach me in time is dropped and counted. It's never moved, and never forwarded as two notes.
5. Every note that I'm sent gets an ending, even if its player disappears.
6. A tempo change never moves a note that I've already been sent, and never leaves a delay too short.
7. Nobody without my visit's token can play or leave in my name. Nobody can have the relay flood my address: whatever tokens they've seen, someone who can't read what's sent there can't start notes flowing there, or keep a visit there alive.
8. When the relay is told to stop, or loses its terminal and stops, I'm sent an ending for every note still held before my `bye`.
9. I never lose my place because my token has grown old.

## Other rules
- Anyone who can reach the port may join, and any player whose clock is known may change the tempo. A relay has one piece, and one tempo at a time. So one machine can take all 16 places, or answer four pings, change the tempo and leave. That change can't be called off, and may hold up any other for minutes.
- A pair's lag is the two players' worst travel times over their last 32 pings, plus 20 ms. So a delay grows after one slow ping, and shrinks only after eight calm seconds.
- A player's clock offset comes from their quickest recent ping. A route that's slower one way can't be told from an offset, and shifts that player by half the difference.
- If a player's clock jumps by more than their round trip plus 20 ms, the relay follows it from their next pong, and forgets their earlier travel times. A smaller jump counts as lag until the pings from before it are forgotten.
- A pong that comes five seconds or more after its ping is ignored.
- A phrase's delay is fixed one second before the phrase begins. If the lag then outgrows it, notes are dropped until a phrase with a longer delay begins.
- An ending has its note's delay, so a note keeps its length in beats. It's sent however late it is, and falls at least a tick after the start.
- A listener is sent at most 3,200 repeats a second. If more are due, their notes take turns.
- When a player leaves or disappears, their held notes are released at that moment. So is a note that's been held for ten minutes.
- A listener who is leaving is sent the endings of the notes still held, once, before the `bye`.
- A player isn't sent their own notes, nor those that reached the relay before their clock was known.
- The relay remembers two tempos. If a newcomer's first phrase began in an older one, its delay is reckoned as if that part had the earlier of the two.
- Counts are for a pair, and last until either player leaves.
- A score goes back 16,384 notes, and is drawn to a quarter of a beat.
- A score marks a late note at the slot that it missed, over any other note there. If it's more than 100 beats late, or from before the listener joined, the mark may go by the current delay.
