# Notes

## Open questions
- **Is a goal that a replay moves to another frame the same goal?** Here it isn't: the old one is canceled, and a new one is tentative. A caller that wants one unbroken cheer can pair them up. On the demo's connection, about two in three canceled goals have only moved.
- **What happens when a player leaves?** The spec says that the world waits, so it waits for ever, and says for whom. Playing on would need the others to agree on that player's last input, which is a job for whoever has the sockets.
- **When does a match end?** Never, as far as the library knows. The clients agree on a last frame or a confirmed score.
- **Should running diagonally be slowed a little?** By rounding it's faster than running straight: 120.2 mm a frame against 120 at full speed, and 31.1 against 30 in the first frame. It's left so, since a change would split old and new builds (rule 8).
- **Should the dead ball lie where it went in?** It's level with where its last move began, so after a slanting shot it can be drawn up to 600 mm outside the post. It's outside for about 3% of the bots' goals. That's left for the same reason.
- **Should a player block even the fastest shot?** A ball at 800 mm a frame, as from two teammates kicking together along a diagonal, goes through the middle of a standing player about one time in six, and none did at 700. Stopping that means testing the ball's whole path and allowing a harder rebound, which would split builds too.
- **Should an input be refused if it's far ahead?** Here any is kept, at about 32 bytes each, and the Rust client passes them all on, so a hostile peer can fill memory. The spec's players are friends. A client could drop those more than some seconds ahead, since they'd be sent again.

## Rules that must always hold
1. We all see the same confirmed frames, whatever order our inputs arrived in.
2. A goal is confirmed once, and only when every input up to it is known.
3. The game waits when it would outrun its saved history, and at no other time.
4. My buttons act on the very next frame, and a wrong guess about a friend's leaves no trace once the real ones arrive.
5. Every effect that I'm told to start is confirmed or canceled by the time its frame is confirmed, and never both.
6. An input that was accepted is never lost or changed.
7. If our games agree then so do our checksums, and if they don't, the checksums show it.
8. A new build gives the same checksums as an old one, so we needn't all update at once.

## Other rules
- Opposite buttons cancel out. Top speed is 120 mm a frame, or 85 along each axis on a diagonal. Walls stop players, and players pass through each other.
- Holding kick kicks a ball that's within reach, straight away from the player, at most once in 15 frames. A ball that's exactly under a player's center isn't pushed.
- Kicks and bumps in the same frame add up, to a top speed along each axis, so no seat or team is favored.
- A goal is scored when the ball's center ends a move past the end line, and between the posts or level with one. Own goals count.
- After a goal the ball is dead for 60 frames, while the players can still run. It lies on the end line, level with where its last move began. Then everyone lines up again.
- The first input to arrive for a player and frame stands. A friend who sends different buttons to different clients is caught by the checksums.
- The Rust client has one set of buttons for each frame. While the world waits it keeps those from when the wait began, so a tap that begins and ends during a wait is lost.
- The Rust client plays on after a damaged packet. It reports one that it can tell is wrong, and still uses its sound parts, unless it can't tell who sent it. A damaged checksum can be reported as a disagreement.
