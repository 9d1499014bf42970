# Notes

## Open questions
- **Should a kick always send a square shot back?** A kick from outside the body only adds its 400 mm a frame, so it can turn a shot aside and on past the kicker, where their body would have returned it. That happened to about 1 in 160 drawn square shots that were kicked. None came out of the body on the far half, so kicks are left as they are. A change would split old and new builds (rule 8).

## Rules that must always hold
1. We all see the same confirmed frames, whatever order our inputs arrived in.
2. A goal is confirmed once, and only when every input up to it is known.
3. The game waits when it would outrun its saved history, and at no other time.
4. My buttons act on the very next frame, and a wrong guess about a friend's leaves no trace once the real ones arrive.
5. Every effect that I'm told to start is confirmed or canceled by the time its frame is confirmed, and never both.
6. An input that was accepted is never lost or changed.
7. If our games agree then so do our checksums, and if they don't, the checksums show it.
8. A new build gives the same checksums as an old one, so we needn't all update at once.
9. After a goal, the ball lies in the goal's mouth.
10. A ball that hits me square, with nothing else touching it, never comes out behind me.

## Other rules
- Opposite buttons cancel out. Top speed is 120 mm a frame, or 85 along each axis on a diagonal, though that's 0.2% faster. Walls stop players, and players pass through each other.
- Holding kick kicks a ball that's within reach, straight away from the player, at most once in 15 frames. A ball that's exactly under a player's center isn't pushed.
- A ball's move ends where it comes into a player's body. It rebounds at half the speed at which they were closing, but at least 8 mm a frame. A ball that's slower than that stops just short of a player who's standing.
- A kick adds to the ball's velocity before it moves, on top of any rebound.
- Kicks in the same frame add up, and so do the rebounds from players that the ball meets at the same moment, to a top speed along each axis. So no seat or team is favored.
- A goal is scored when the ball's center ends a move past the end line, and between the posts or level with one. Own goals count.
- After a goal the ball is dead for 60 frames, while the players can still run. It lies on the end line, level with where its scoring move ended. Then everyone lines up again.
- An effect that a replay moves to another frame is a new effect: the old one is canceled, and the new one is tentative.
- The world waits for a player who leaves, for ever, and says for whom.
- The clients agree on when a match ends. The library knows no end.
- Early inputs have no limit, in the library or in the Rust client, since the players are friends.
- The first input to arrive for a player and frame stands. A friend who sends different buttons to different clients is caught by the checksums.
- The Rust client has one set of buttons for each frame. They never change once they're given. If kick is held on any tick whose buttons go unused because of a wait, the next frame that it gives buttons for includes kick. That's one frame, however many taps there were, and directions aren't carried over.
- The Rust client plays on after a damaged packet. It reports one that it can tell is wrong, and still uses its sound parts, unless it can't tell who sent it. A damaged checksum can be reported as a disagreement.
