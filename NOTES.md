# Notes

## Open questions
- Should every row of a score say which page it's of? Only the ruler does, and the ticket asks for no new field. So the demo could print rows of its first page in its second, but only if both have as many rows and take several datagrams, and one of the first's is overtaken by half a second or more and lands just where the second's is missing.

## Rules that always hold
1. I hear a note at exactly the place within the beat where it was played.
2. I hear each player who isn't in my canon with the smallest musical delay that covers the lag between us.
3. For as long as we both stay, that delay never changes partway through one of my phrases.
4. A note that can't reach me in time is dropped and counted. It's never moved, and never forwarded as two notes.
5. Every note that I'm sent gets an ending, even if its player disappears.
6. A tempo change never moves a note that I've already been sent, and never leaves a delay too short. Nor does calling one off.
7. Nobody without my visit's token can play or leave in my name. Nobody can have the relay flood my address: whatever tokens they've seen, someone who can't read what's sent there can't start notes flowing there, or keep a visit there alive.
8. When the relay is told to stop, or loses its terminal and stops, I'm sent an ending for every note still held before my `bye`.
9. I never lose my place because my token has grown old.
10. In every phrase, each part of my canon comes at least its gap after the one before, and no later than it has to, whatever the lags do and whoever comes or goes.
11. Asking for a canon, changing it or clearing it never changes a delay that's fixed, or moves a note that's been sent.
12. However late its part, a note that I'm sent keeps its place within the beat and gets an ending.
13. Once a cancel is accepted, each beat to come begins for everyone just when it would have if that change had never been asked for.
14. A cancel never calls off a change with other numbers, and a refused one leaves the tempo as it was.
15. The demo exits with 0 only when it has printed both pages, once each.
16. My score never forgets a note that's still held.
17. A page that lacks a forgotten note says so.

## Other rules
- Anyone who can reach the port may join, and any player whose clock is known may change the tempo. A relay has one piece, and one tempo at a time. So one machine can take all 16 places, or answer four pings, change the tempo and leave. Unless it's called off in time, that change may hold up any other for minutes.
- Replies aren't limited until a player's clock is known, and that's the limit of rule 7. In a token's first minute, someone who has seen it and can forge its address can join from there again and again. No notes flow, and each visit ends within five seconds. But the pings, empty scores and refusals can come to about ten times the bytes that they send.
- A repeated `tempo` isn't told from a new one. So if its `ok`s are lost for a few seconds, a repeat can undo another player's later change.
- A change that's more than a second away can still be `too_late` to call off, for the three reasons in PROTOCOL.md. They keep rules 2, 6, 10 and 13. So a cancel may not leave a fixed delay longer than it needs to be, though that would lose no note.
- A cancel judges a fixed delay by the lag that it was fixed for. If the lag has outgrown it since, notes are dropped just as if the change had never been asked for.
- A note stops holding up a cancel when its listener leaves, and a pair's delay when either player does. A part's delay holds it up for as long as its listener stays.
- A player's last accepted cancel is remembered for their visit. A repeat has the same two numbers, however it's spaced, and counts as a command too.
- Each listener chooses which delays are musical. With `phrases`, a delay is a whole number of their phrases. With `beats`, it may also be a number of beats that divides their phrase, so a phrase of 8 allows 1, 2, 4, 8, 16, 24 and so on, but not 3. A delay is never 0.
- A delay changes at the listener's phrase boundary, by the beat on which a note was played. All that's played during one of their phrases reaches them with one delay, so a phrase is never torn. A longer delay leaves a rest in the echo, and a shorter one overlaps two phrases.
- A newcomer's first delay covers the whole phrase, as if they'd been there from its start. If the tempo fell earlier in that phrase, that's more than they need: 4 beats where 1 would do, until the phrase ends.
- A part's delays stay fixed for its name when its player leaves, and when the canon is changed or cleared. A tempo change still waits for them, so one long canon can put it off by 128 beats or more. For a phrase in which their name had no part, a newcomer gets a delay as anyone else does.
- A `canon` is a repeat if it has the same number, parts and gaps in the same order, however it's spaced. A repeat counts as a command too.
- A pair's lag is the two players' worst travel times over their last 32 pings, plus 20 ms. So a delay grows after one slow ping, and shrinks only after eight calm seconds.
- A player's clock offset comes from their quickest recent ping. A route that's slower one way can't be told from an offset, and shifts that player by half the difference.
- If a player's clock jumps by more than their round trip plus 20 ms, the relay follows it from their next pong, and forgets their earlier travel times. A smaller jump counts as lag until the pings from before it are forgotten.
- A pong that comes five seconds or more after its ping is ignored.
- A phrase's delay is fixed one second before the phrase begins. If the lag then outgrows it, notes are dropped until a phrase with a longer delay begins.
- An ending has its note's delay, so a note keeps its length in beats. It's sent however late it is, and falls at least a tick after the start.
- A release that's stamped too far ahead is refused as `early`, so that a sequencer's note isn't cut short. If a player's clock leaps ahead, the note sounds until the stamp is due or corrected, for up to ten minutes.
- An ending is never put before the time that its start was given, so that a note that has yet to start can't be left unended. If a listener's clock jumps back, a note that's already sounding lasts longer, by up to the size of the jump.
- A listener is sent at most 3,200 repeats a second. If more are due, their notes take turns.
- When a player leaves or disappears, their held notes are released at that moment. So is a note that's been held for ten minutes.
- A listener who is leaving is sent the endings of the notes still held, once, before the `bye`.
- A player isn't sent their own notes, nor those that reached the relay before their clock was known.
- The relay remembers two tempos, or just the present one after a cancel. If a newcomer's first phrase began in an older one, its delay is reckoned as if that part had the earliest that's remembered.
- Counts are for a pair, and last until either player leaves.
- A score is drawn to a quarter of a beat. Its 16,384 notes are counted from when a release reaches the relay, whatever its stamp, and include the listener's own and those that were dropped.
- A late note that's forgotten counts as missing only up to its mark. But one that's reported as missed after it's forgotten still counts for its whole length.
- A score marks a late note at the slot that it missed, over any other note there. If it's more than 100 beats late, or from before the listener joined, the mark may go by the current delay.
- The demo asks for a missing page twice a second, and for the second only once it has the first. That's within its quota, even if each request arrives twice. A page that comes late shows the piece as it was then, and its rows may be from several answers that agree.
