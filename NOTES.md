# Notes

## Open questions
- **Which delays are musical?** Each listener chooses. With `phrases`, a delay is a whole number of their phrases. With `beats`, it may also be a number of beats that divides their phrase, so a phrase of 8 allows 1, 2, 4, 8, 16, 24 and so on, but not 3. A delay is never 0.
- **At whose phrase boundary does a delay change?** At the listener's, by the beat on which a note was played. All that's played during one of their phrases reaches them with one delay, so a phrase is never torn. A longer delay leaves a rest in the echo, and a shorter one overlaps two phrases.
- **Who may join, and who sets the tempo?** Anyone who can reach the port may join, and any player may change the tempo. A relay has one piece, and one tempo at a time.

## Rules that always hold
1. I hear a note at exactly the place within the beat where it was played.
2. I hear each player with the smallest musical delay that covers the lag between us.
3. That delay never changes partway through one of my phrases.
4. A note that can't reach me in time is dropped and counted. It's never moved, and never forwarded as two notes.
5. Every note that I'm sent gets an ending, even if its player disappears.
6. A tempo change never moves a note that I've already been sent, and never leaves a delay too short.
7. Nobody else can play or leave in my name, or have the relay flood my address.
