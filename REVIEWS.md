# Reviews

## 2027-01-06, after winning scores (3dd678c)
There are two bugs, both in the Rust client, and each takes two damaged packets. I found none in the library.

### What I tried
All of it was on a release build, from callers and tests that aren't committed.
- 6,000 matches with a winning score and late, shuffled inputs, against the same inputs in order with no winning score. At least 250 winning goals were canceled. The confirmed effects, last world and checksum always matched.
- 30,000 matches of two to four Rust clients, with mixed histories, lengths around the winning goal, outages, dead links, players who stop, and flipped bits. With no damage, those who stayed never differed or raised a false alarm. Five of the 12,000 with heavy damage never finished, which led to bug 1.
- About 90,000 square hits on a player who keeps changing buttons. None came out behind them.
- Each argument at and past its limits, a match of first to 99, and an hour of inputs given backward, which took under a second.

### Bugs
Both have first to 1, a length of 3,600 and the buttons of the ticket's case 1: player 0 holds right and kick, and the others hold up. In each round, the last round's packets are delivered, and then each client ticks and sends to the others.

**1. A client whose friend's match has ended can wait for ever.**
- Input: two players. Player 0 has a history of 0, and player 1 has 12. Two packets from 0 to 1 have a bit flipped. In the first packet, frame 0's `buttons ^= 8`. In the first packet with frame 94's checksum, `checksum.frame ^= 1`. Every other packet arrives whole.
- Right answer: player 1 finishes, with player 0 in `disagrees_with`. NOTES.md says that a client plays on after a damaged packet, and that if a friend's match ends where its own doesn't, "it reports a disagreement and finishes there". With either flip alone, it does finish.
- What it did: player 0 finished with a win in frame 94. Player 1 reported the disagreement, but after 100,000 rounds `has_finished(3600)` was still false, with 95 frames confirmed and `waiting_for` as `[0]`. Sound packets with frame 94's checksum came in all the later rounds.

**2. A client can finish, and report no disagreement, without having seen one friend's last checksum.**
- Input: three players, each with a history of 0. The first packet from 0 to 1 with frame 94's input has that input's `buttons ^= 1`, so player 1's last world differs. The first three packets from 1 to 2 with frame 94's checksum are lost. Once player 2 has its result, the next packet from 0 to 2 that has that checksum and no inputs has `from ^= 1`.
- Right answer: player 2 doesn't finish until it has compared player 1's checksum, and then has 1 in `disagrees_with`, as it does without the second flip. README.md and the ticket say that it finishes only once it has compared with every friend who stays. NOTES.md says that it doesn't use a packet if it can't tell who sent it.
- What it did: `receive` said "a packet's news is damaged". Yet in that same round `has_finished(3600)` became true with `disagrees_with` empty, though players 1 and 2 had different worlds and checksums. The disagreement shows only if the caller goes on receiving and looks again.

### For the owner to decide
I saw each of these. They look deliberate, or are named as limits, but could hurt a player.
- **The Rust client doesn't stop at the agreed length by itself.** With case 7's length of 94 and a history of 12, a caller that calls `tick` until `has_finished(94)` gets a 1 to 0 win in frame 94, where the ticket wants no result. The caller has to change to `settle` at the length. A comment in client.rs says so, and README.md doesn't.
- **With different winning scores, one player may be told that they've won, with no warning.** With first to 1 against first to 2 and a history of 0, the first client finishes with a win and no disagreement. The other has no result, and a disagreement.
- **Nothing says how long to keep sending after finishing.** If a third player stops just as the match ends, and one friend quits 170 ticks after finishing, the other can have its result and never finish. That happened for 1 of 40 stopping times, and for none with 250 ticks.
- **The world stands still on a winning goal that's only a guess,** so buttons seem dead for up to the whole history. This is the open question in NOTES.md.
- **A match can wait for ever,** as README.md says: when one of the last two leaves, while one link is dead, or when an outage leads to notices on different players and one player then stops. The client has no call that says to give up.
- **A shot off a wall isn't blocked in the frame that it bounces.** A ball in the corner at 600 mm a frame along each axis goes straight through a player who stands at (15,430, 8,430). README.md counts that as a squeeze.
