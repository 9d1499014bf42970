# Reviews

## 2027-01-06, after winning scores (3dd678c)
There are two bugs, both in the Rust client, and each takes two damaged packets. I found none in the library.

### What I tried
All of it was on a release build, from callers and tests that aren't committed.
- 6,000 matches with a winning score and late, shuffled inputs, against the same inputs in order with no winning score. At least 250 winning goals were canceled. The confirmed effects, last world and checksum always matched.
- 30,000 matches of two to four Rust clients, with mixed histories, lengths around the winning goal, outages, dead links, players who stop, and flipped bits. With no damage, those who stayed never differed or raised a false alarm. Five of the 12,000 with heavy damage never finished, which led to bug 1.
- About 90,000 square hits on a player who keeps changing buttons. None came out behind them.
- Each argument at and past its limits, a match of first to 99, and an hour of inputs given backward, which took under a second.

### Bugs
Both have first to 1, a length of 3,600 and the buttons of the ticket's case 1: player 0 holds right and kick, and the others hold up. In each round, the last round's packets are delivered, and then each client ticks and sends to the others.

**1. A client whose friend's match has ended can wait for ever.**
- Input: two players. Player 0 has a history of 0, and player 1 has 12. Two packets from 0 to 1 have a bit flipped. In the first packet, frame 0's `buttons ^= 8`. In the first packet with frame 94's checksum, `checksum.frame ^= 1`. Every other packet arrives whole.
- Right answer: player 1 finishes, with player 0 in `disagrees_with`. NOTES.md says that a client plays on after a damaged packet, and that if a friend's match ends where its own doesn't, "it reports a disagreement and finishes there". With either flip alone, it does finish.
- What it did: player 0 finished with a win in frame 94. Player 1 reported the disagreement, but after 100,000 rounds `has_finished(3600)` was still false, with 95 frames confirmed and `waiting_for` as `[0]`. Sound packets with frame 94's checksum came in all the later rounds.

**2. A client can finish, and report no disagreement, without having seen one friend's last checksum.**
- Input: three players, each with a history of 0. The first packet from 0 to 1 with frame 94's input has that input's `buttons ^= 1`, so player 1's last world differs. The first three packets from 1 to 2 with frame 94's checksum are lost. Once player 2 has its result, the next packet from 0 to 2 that has that checksum and no inputs has `from ^= 1`.
- Right answer: player 2 doesn't finish until it has compared player 1's checksum, and then has 1 in `disagrees_with`, as it does without the second flip. README.md and the ticket say that it finishes only once it has compared with every friend who stays. NOTES.md says that it doesn't use a packet if it can't tell who sent it.
- What it did: `receive` said "a packet's news is damaged". Yet in that same round `has_finished(3600)` became true with `disagrees_with` empty, though players 1 and 2 had different worlds and checksums. The disagreement shows only if the caller goes on receiving and looks again.

### For the owner to decide
I saw each of these. They look deliberate, or are named as limits, but could hurt a player.
- **The Rust client doesn't stop at the agreed length by itself.** With case 7's length of 94 and a history of 12, a caller that calls `tick` until `has_finished(94)` gets a 1 to 0 win in frame 94, where the ticket wants no result. The caller has to change to `settle` at the length. A comment in client.rs says so, and README.md doesn't.
- **With different winning scores, one player may be told that they've won, with no warning.** With first to 1 against first to 2 and a history of 0, the first client finishes with a win and no disagreement. The other has no result, and a disagreement.
- **Nothing says how long to keep sending after finishing.** If a third player stops just as the match ends, and one friend quits 170 ticks after finishing, the other can have its result and never finish. That happened for 1 of 40 stopping times, and for none with 250 ticks.
- **The world stands still on a winning goal that's only a guess,** so buttons seem dead for up to the whole history. This is the open question in NOTES.md.
- **A match can wait for ever,** as README.md says: when one of the last two leaves, while one link is dead, or when an outage leads to notices on different players and one player then stops. The client has no call that says to give up.
- **A shot off a wall isn't blocked in the frame that it bounces.** A ball in the corner at 600 mm a frame along each axis goes straight through a player who stands at (15,430, 8,430). README.md counts that as a squeeze.

## 2027-01-06, a second look (c0b26fc)
There are four more bugs, all in the Rust client, and the last two are small. I found none in the library. The code hasn't changed since the review above, so its two are still open.

### What I tried
It was on a release build, from callers that aren't committed, apart from the shots at a keeper, which were in a Stet test.
- 30,000 undamaged matches of three or four clients, with overlapping outages, one-way links, frozen clients and packets up to 270 ticks late, after which everyone came back. They had about 15,000 drops. Those who stayed and finished never differed or raised a false alarm. Four matches never finished (see below), and nine led to bug 3.
- 58,000 matches of first to 1, each with a single flipped bit, some with a player who stops. All finished.
- 600 matches of 5,000 frames, against real builds from before drops (a5c27e8) and before winning scores (115825b). The checksums were the same. Mirroring the buttons top to bottom, or swapping two equal teams, mirrored the ball exactly.
- Memory, threads and clocks. An hour takes 2.9 MB, 300,000 sessions with refused calls leak nothing, and sessions moved to eight threads agree. A start that's a second late, or a clock that's 1% slow, costs few waits.

### Bugs
The length, buttons and rounds are as in the review above, and rounds count from 0.

**1. The client whose match ends first can wait for ever.** The last review's bug 1 strands the other client, and needs a damaged checksum. Here none is damaged.
- Input: two players, first to 1. Player 0 has a history of 0, and player 1 has 12. Two packets from 0 to 1 have a bit flipped. In the first packet, frame 0's `buttons ^= 8`. In the first with frame 31's input, that input's `frame ^= 64`. Every other packet arrives whole.
- Right answer: both finish, each with the other in `disagrees_with`. NOTES.md says that a client plays on after a damaged packet, and finishes at the winning goal. With either flip alone, both finish.
- What it did: player 1 finished, with a win in frame 95. Player 0 had a win in frame 94 and reported the disagreement, but after 100,000 rounds `has_finished(3600)` was still false. Player 1's packets were all sound, but to the end they got "a packet acknowledges inputs that were never sent".

**2. A client that finishes at a friend's ending never cancels its later effects.**
- Input: as in bug 1, with only the first flip.
- Right answer: player 1 finishes at frame 94 with no result, so its tentative goal in frame 95 is canceled, as a dropped client's effects are. README.md says that each effect is tentative "and then `Confirmed` (keep it) or `Canceled` (stop it)", and the ticket on drops has that as a rule that must hold.
- What it did: player 1 finished with `(95, Goal(Left))` still in `tentative`. Neither playing on to round 100,000 nor 1,000 calls of `settle` confirmed or canceled it, so that goal's celebration is never stopped.

**3. A sound packet is reported as damaged.**
- Input: four players, each with a history of 12, and no winning score or damage. Player 3's packets that would arrive in rounds 600 to 785 are lost, except that player 0 gets them up to round 604. The packets from players 0 and 2 that would reach player 1 in rounds 786 and 787 are lost too.
- Right answer: every `receive` succeeds. client.rs says "An error means that the packet was damaged, or that an earlier one was."
- What it did: in round 787, player 1's `receive` failed with "a packet passes on an input that no drop needs". The match goes on if the caller ignores that, but the sample's `Match::tick` passes such an error up, and abandons its tick.

**4. A seat that the match doesn't have is accepted, and then panics.**
- Input: `Client::new(2, 2, 12)`, as from someone who counts players from 1, and then `tick(0)`.
- Right answer: an error, as the library gives for such a seat.
- What it did: `new` succeeded, and `tick` panicked with "index out of bounds: the len is 2 but the index is 2".

### For the owner to decide
- **A friend who can send but can't hear freezes everyone for good.** With every packet to player 3 lost from round 600, all four were still waiting after 100,000 rounds, and nobody was dropped. That follows the rule on silence, but README.md's limits don't name it.
- **Two friends' outages in a row can freeze a match for good, though both come back.** README.md names both ways, but neither needs anyone to stop. They account for the four matches that never finished.
  - The notices split two against two. In one match, player 2 was cut off for 189 ticks, and player 3 went unheard for 189, starting 15 before that ended.
  - Both are dropped, and neither of those who stay has the first leaver's last input. That happened in 4 of another 1,280 matches on the demo's network, with the outages about back to back.
- **A friend who starts just over three seconds late is dropped at frame 0,** and can't come back. With three players, 181 ticks is enough. README.md doesn't say to wait for everyone before the first tick.
- **Holding kick can let in a square shot that standing still would save.** NOTES.md allows it. A keeper at (15,500, 200) stops a ball from (8,000, 0) at 590 mm a frame, but concedes if they hold kick. Of 4,185 such shots, 59 went in with kick held, and none without.
