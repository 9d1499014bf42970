# Notes

## Open questions
None.

## Rules that must always hold
The rules about agreeing speak of the players who stay.

1. We all see the same confirmed frames, and drop the same player at the same frame, whatever order inputs and notices arrive in. Nothing that we've confirmed ever changes.
2. A goal is confirmed once, and only when every input up to it is known, apart from a dropped player's from their drop frame on. A result comes with the update that confirms the winning goal, so it never rests on a guess, is the same for us all, and never changes.
3. The game waits when it would outrun its saved history, and at no other time.
4. My buttons act on the very next frame, unless it comes after a winning goal, and a wrong guess about a friend's leaves no trace once the real ones arrive.
5. Every effect that I'm told to start is confirmed or canceled by the time its frame is confirmed or my client has finished, and never both, however my match ends.
6. An input that was accepted is never lost or changed.
7. If our games agree then so do our checksums, and if they don't, the checksums show it. When my client says that it has finished, it has compared the last checksum of every friend who stays, and names each whose game differs.
8. In a match where nobody is dropped, a new build gives the same checksums as an old one, so we needn't all update at once.
9. After a goal, the ball lies in the goal's mouth.
10. A ball that hits me square, with nothing else touching it, never comes out behind me.
11. No team ever has more than the winning score, even in a guess.
12. A winning score changes no world, effect or checksum up to and including the match's last frame.
13. Damage never strands us. Once sound packets flow again, every client that stays finishes, even if our matches end in different frames.
14. While no packet has been damaged, receiving never gives an error, however packets are lost, delayed, repeated or reordered.

## Other rules
- Opposite buttons cancel out. Top speed is 120 mm a frame, or 85 along each axis on a diagonal, though that's 0.2% faster. Walls stop players, and players pass through each other.
- Holding kick kicks a ball that's within reach, straight away from the player, at most once in 15 frames. A ball that's exactly under a player's center isn't pushed.
- A ball's move ends where it comes into a player's body. It rebounds at half the speed at which they were closing, but at least 8 mm a frame. A ball that's slower than that stops just short of a player who's standing.
- A kick adds to the ball's velocity before it moves, on top of any rebound. Kicks in the same frame add up, and so do the rebounds from players that the ball meets at the same moment, to a top speed along each axis. So no seat is favored.
- After a goal the ball is dead for 60 frames, while the players can still run.
- An effect that a replay moves to another frame is a new effect: the old one is canceled, and the new one is tentative.
- A friend who sends different buttons to different clients is caught by the checksums.
- The world waits for a player who leaves until they're dropped. A drop doesn't change the teams.
- A second drop can have the same frame as the first, or an earlier one.
- A friend's notice that can't count, since its giver has been dropped or only two players are left, is accepted and does nothing.
- A session goes by the order in which it takes notices, so a leaver's own can count a notice that those who stay don't. A client avoids that by sending every notice that it has, in order.
