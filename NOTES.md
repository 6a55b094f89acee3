# Notes

## Rules that always hold
1. I hear a note at exactly the place within the beat where it was played, however late its part.
2. I hear each player who isn't in my canon with the smallest musical delay that covers the lag between us. For as long as we both stay, that delay never changes partway through one of my phrases.
3. In every phrase, each part of my canon comes at least its gap after the one before, and no later than it has to, whatever the lags do and whoever comes or goes.
4. A note that can't reach me in time is dropped and counted. It's never moved, and never forwarded as two notes.
5. Every note that I'm sent gets an ending, however late its part and even if its player disappears. When the relay is told to stop, or loses its terminal and stops, I'm sent the endings of the notes still held before my `bye`.
6. A note that I've been sent is never moved by a tempo change, by a cancel, or by setting, changing or clearing a canon. The first two never leave a delay too short, and a canon never changes one that's fixed.
7. Once a cancel is accepted, each beat to come begins for everyone just when it would have if that change had never been asked for. A cancel never calls off a change with other numbers, and a refused one leaves the tempo as it was.
8. Nobody without my visit's token can play or leave in my name, and I never lose my place because that token has grown old.
9. Nobody can have the relay flood my address: whatever tokens they've seen, someone who can't read what's sent there can't start notes flowing there, or keep a visit there alive.
10. My score never forgets a note that's still held, and a page that lacks a forgotten note says so.
11. The demo exits with 0 only when it has printed both pages, once each.

## Other rules

### Visits
- One machine can take all 16 places.
- Replies aren't limited until a player's clock is known, and that's the limit of rule 9. In a token's first minute, someone who has seen it and can forge its address can join from there again and again. No notes flow, and each visit ends within five seconds. But the pings, empty scores and refusals can come to about ten times the bytes that they send.
- A `cancel` is a repeat if it has the same two numbers as the last that was accepted in that visit. A `canon` is one if it has the same number, parts and gaps in the same order. Spacing makes no difference to either, and a repeat counts as a command too.

### Clocks and lag
- A pair's lag is the two players' worst travel times over their last 32 pings, plus 20 ms. So a delay grows after one slow ping, and shrinks only after eight calm seconds.
- A player's clock offset comes from their quickest recent ping. A route that's slower one way can't be told from an offset, and shifts that player by half the difference.
- If a player's clock jumps by more than their round trip plus 20 ms, the relay follows it from their next pong, and forgets their earlier travel times. A smaller jump counts as lag until the pings from before it are forgotten.
- A pong that comes five seconds or more after its ping is ignored.

### Delays
- When a delay grows, it leaves a rest in the echo. When it shrinks, two phrases overlap.
- A newcomer's first delay covers the whole phrase, as if they'd been there from its start. If the tempo fell earlier in that phrase, that's more than they need: 4 beats where 1 would do, until the phrase ends. The relay remembers two tempos, or just the present one after a cancel, and reckons any older beats at the earliest that it remembers.
- A newcomer to a canon gets a delay as anyone else does, for a phrase in which their name had no part.

### Notes and endings
- A player isn't sent their own notes, nor those that reached the relay before their clock was known.
- Counts are for a pair, and last until either player leaves.
- An ending is sent however late it is, and is never put before the time that its start was given. So if a listener's clock jumps back, a note that's already sounding lasts longer, by up to the size of the jump.
- A release that's stamped too far ahead is refused as `early`, so that a sequencer's note isn't cut short. If a player's clock leaps ahead, the note sounds until the stamp is due or corrected, for up to ten minutes.
- When a player leaves or disappears, their held notes are released at that moment. So is a note that's been held for ten minutes. Each ending has its note's delay, as it would for an `off`.
- A listener who is leaving is sent the endings of the notes still held, once, before the `bye`.
- A listener is sent at most 3,200 repeats a second. If more are due, their notes take turns.

### Tempo changes and cancels
- A relay has one piece and one tempo at a time, and any player whose clock is known may change it. So a visitor can answer four pings, change the tempo and leave. Unless it's called off in time, that change may hold up any other for minutes.
- A repeated `tempo` isn't told from a new one. So if its `ok`s are lost for a few seconds, a repeat can undo another player's later change.
- A change that's more than a second away can still be `too_late` to call off, for the three reasons in PROTOCOL.md. They keep rules 2, 3, 6 and 7. So a cancel may not leave a fixed delay longer than it needs to be, though that would lose no note.
- A cancel judges a fixed delay by the lag that it was fixed for. If the lag has outgrown it since, notes are dropped just as if the change had never been asked for.
- A note stops holding up a cancel when its listener leaves, and a pair's delay when either player does. A part's delay holds it up for as long as its listener stays.

### Scores
- A score is drawn to a quarter of a beat. Its 16,384 notes are counted from when a release reaches the relay, whatever its stamp, and include the listener's own and those that were dropped.
- A score marks a late note at the slot that it missed, over any other note there. If it's more than 100 beats late, or from before the listener joined, the mark may go by the current delay.
- A late note that's forgotten counts as missing only up to its mark. But one that's reported as missed after it's forgotten still counts for its whole length.

### The demo
- The demo asks for a missing page twice a second, and for the second only once it has the first. That's within its quota, even if each request arrives twice. A page that comes late shows the piece as it was then, and its rows may be from several answers that agree.
- Only a page's ruler says which page it is, so the demo could print rows of its first page in its second, if both have as many rows and take several datagrams, and one of the first's is overtaken by half a second or more and lands just where the second's is missing.
