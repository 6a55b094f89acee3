# Reviews

## 2027-01-08, at 7e20ed8
**No bug found.**

### What was tried
All of it ran on the built relay, with the reviewer's own client, up to 2.3 seconds away.
- **Concerts.** 24 random ones of 150 seconds, each with four players, canons, tempo changes, cancels and repeated notes. Of some 50,000 forwarded notes, none was moved, doubled, miscounted or left without an ending, and no phrase had two delays.
- **Cancels.** Two at once, repeats, a cancel and a new tempo in one datagram, a distant player, one who vanishes holding a note, and the demo's round across a cancel.
- **Odd input.** Empty, binary and oversized datagrams, numbers at their limits, and tokens that were stolen, expired or from before a restart.
- **Limits.** A 17th player, a note held for ten minutes, a shutdown with 16 players each holding 128 notes, and a log that nobody reads. When 15 players each asked for eight pages of a full score at once, the relay stalled for 0.3 seconds.

### For the owner to decide
The documents already name these gaps. Each was seen, and could hurt a player. Unless it says otherwise, the setting is that of the ticket's cases.

1. **A typo can still hold up the tempo for a minute, if a canon's player is playing.** Ann has `canon 1 ben 128`, and Ben plays on every beat. At beat 9 she sends `tempo 20`, which is set for beat 140. A cancel works at beat 12. At beat 13 it's `too_late`, with the change 63 seconds away, and `tempo 200` is `tempo_pending`. That keeps rule 6, but it's much like the ticket's own complaint. Are two seconds enough?
2. **A faster tempo may soon be past calling off, though nobody is playing.** Both are 100 ms away, and Ben has `4 beats`. Ann's `tempo 400` at beat 9 is set for beat 16, and her cancel at beat 11 is `too_late`. This is the open question in NOTES.md.
3. **A late repeat brings back a change that was called off.** Ben cancels Ann's `tempo 20` at beat 11, and then a repeat of her line sets it for beat 20. His repeated `cancel 16 3000000` still gets `ok`, and his `tempo 200` is `tempo_pending`.
4. **One player can keep the tempo from changing.** Ben called off each of Ann's changes, and anyone who can reach the port may join.
5. **A newcomer to a part can go unheard for a phrase.** Ann has `16 beats` and `canon 1 ben 1`. Ben, 500 ms away, joins just after a phrase is fixed. All 12 notes that he played in it were dropped.
6. **A note can sound for too long.** When Ann's clock jumped back a minute, a sounding note's ending was put 58 seconds ahead, so her client has to silence it. And with both 400 ms away on `1 beats`, the ending of a note held from tempo 60 to 400 came 0.65 seconds late.
7. **A token in its first minute draws more than is sent with it.** A `join` and eight `score`s, in 111 bytes, drew 1,372 bytes with no ping answered.
