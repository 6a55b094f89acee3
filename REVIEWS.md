# Reviews

## 2027-01-08, at 7e20ed8
**No bug found.**

### What was tried
All of it ran on the built relay, with the reviewer's own client, up to 2.3 seconds away.
- **Concerts.** 24 random ones of 150 seconds, each with four players, canons, tempo changes, cancels and repeated notes. Of some 50,000 forwarded notes, none was moved, doubled, miscounted or left without an ending, and no phrase had two delays.
- **Cancels.** Two at once, repeats, a cancel and a new tempo in one datagram, a distant player, one who vanishes holding a note, and the demo's round across a cancel.
- **Odd input.** Empty, binary and oversized datagrams, numbers at their limits, and tokens that were stolen, expired or from before a restart.
- **Limits.** A 17th player, a note held for ten minutes, a shutdown with 16 players each holding 128 notes, and a log that nobody reads. When 15 players each asked for eight pages of a full score at once, the relay stalled for 0.3 seconds.

### For the owner to decide
The documents already name these gaps. Each was seen, and could hurt a player. Unless it says otherwise, the setting is that of the ticket's cases.

1. **A typo can still hold up the tempo for a minute, if a canon's player is playing.** Ann has `canon 1 ben 128`, and Ben plays on every beat. At beat 9 she sends `tempo 20`, which is set for beat 140. A cancel works at beat 12. At beat 13 it's `too_late`, with the change 63 seconds away, and `tempo 200` is `tempo_pending`. That keeps rule 6, but it's much like the ticket's own complaint. Are two seconds enough?
2. **A faster tempo may soon be past calling off, though nobody is playing.** Both are 100 ms away, and Ben has `4 beats`. Ann's `tempo 400` at beat 9 is set for beat 16, and her cancel at beat 11 is `too_late`. This is the open question in NOTES.md.
3. **A late repeat brings back a change that was called off.** Ben cancels Ann's `tempo 20` at beat 11, and then a repeat of her line sets it for beat 20. His repeated `cancel 16 3000000` still gets `ok`, and his `tempo 200` is `tempo_pending`.
4. **One player can keep the tempo from changing.** Ben called off each of Ann's changes, and anyone who can reach the port may join.
5. **A newcomer to a part can go unheard for a phrase.** Ann has `16 beats` and `canon 1 ben 1`. Ben, 500 ms away, joins just after a phrase is fixed. All 12 notes that he played in it were dropped.
6. **A note can sound for too long.** When Ann's clock jumped back a minute, a sounding note's ending was put 58 seconds ahead, so her client has to silence it. And with both 400 ms away on `1 beats`, the ending of a note held from tempo 60 to 400 came 0.65 seconds late.
7. **A token in its first minute draws more than is sent with it.** A `join` and eight `score`s, in 111 bytes, drew 1,372 bytes with no ping answered.

## 2027-01-08, at 1e47a3d
**One small bug, in the demo. None found in the relay.**

### Bug: a distant demo player never prints the second half of the piece
- **Input.** Start the relay at tempo 120, and run README.md's two `tmp/round` players. Put Ann behind a UDP proxy that holds each datagram for 300 ms each way, and loses none.
- **Right answer.** Two pages of score, as she gets without the proxy. The demo plays 32 beats and "prints what it hears", README.md speaks of "her second page", and SPEC.md's players are distant ones.
- **What it did.** It printed only the first page, gave no warning and exited with 0, in four runs out of four. The proxy saw the relay send both pages.
- **The edge.** At tempo 120, both pages are printed at 240 ms each way, and one at 260 ms. At tempo 400, both are printed at 70 ms, and one at 80 ms. At 50 ms, losing one `score` request also loses a page without a warning.

### What was tried
All of it ran on the built programs, and looked where the review above didn't.
- **Scores and counts on bad routes.** 15 random concerts of four players, starting at tempos from 20 to 400, with canons and tempo changes. Routes lost 15% of datagrams, were slower one way, and changed. Clocks drifted, had coarse steps, or read nearly 2^53. All 45,000 notes offered to listeners were counted rightly, the missed ones too, and each that was forwarded kept its tick and had an ending. On 901 pages of score, each cell agreed with what its player had played and been sent. A dropped note's mark was checked only for its pitch and its place within the beat.
- **Stalls and crowds.** The relay was suspended for 1, 4 and 6 seconds while notes were played. 16 players each sent 400 notes at once, and all were heard. About 4,000 datagrams a second of free repeats, joins and `bye`s made no other player's note late.
- **Edges.** A listener who acknowledges nothing, repeats from 4,095 and 4,096 notes back, a `tempo 200` that ends at byte 1,200 or 1,201, IPv6, a port that's in use, and bad options.

### For the owner to decide
The documents allow these. Each was seen, and could hurt a player. The tempo is 120, unless it says otherwise.

1. **A small rise in lag can silence a player for most of a long phrase.** Ann has `64 beats`, and is 50 ms away. At beat 8, Ben's travel time rose from 400 to 500 ms. She lost every note that he played from beat 9 to 63, which is 27 seconds.
2. **Someone who drops in for a moment can put off a tempo change for a minute.** Eve joined with `64 phrases`, and left at beat 11 without playing. Ann's change, asked for at beat 9, stayed at beat 128. Calling it off and asking again brought it to beat 20, but no document suggests that.
3. **When a listener's clock jumps forward, the notes already sent are off the beat.** After a jump of 200 ms, five notes that had yet to start were 0.4 of a beat early, and none was counted. PROTOCOL.md tells a client to cancel its notes only if its clock jumps back.
4. **A delay can change partway through a phrase, if its player leaves and comes back.** Ann has `64 beats`, and no canon. Ben came back by a slower route, and by beat 20 his delay had gone from 1 to 2. README.md allows that, but rule 3 in NOTES.md has no such exception.
5. **A long note can leave the score while it's still sounding.** Cat held one for 90 seconds, while Ann played 17,000. It was gone from Ann's latest page. In a full room at its quota, that would take five seconds.
