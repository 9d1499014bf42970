# Notes

## Open questions
None.

## Rules that must always hold
The rules about agreeing speak of the players who stay.

1. We all see the same confirmed frames, whatever order our inputs arrived in.
2. A goal is confirmed once, and only when every input up to it is known, apart from a dropped player's from their drop frame on.
3. The game waits when it would outrun its saved history, and at no other time.
4. My buttons act on the very next frame, unless it comes after a winning goal, and a wrong guess about a friend's leaves no trace once the real ones arrive.
5. Every effect that I'm told to start is confirmed or canceled by the time its frame is confirmed or my client has finished, and never both, however my match ends.
6. An input that was accepted is never lost or changed.
7. If our games agree then so do our checksums, and if they don't, the checksums show it.
8. In a match where nobody is dropped, a new build gives the same checksums as an old one, so we needn't all update at once.
9. After a goal, the ball lies in the goal's mouth.
10. A ball that hits me square, with nothing else touching it, never comes out behind me.
11. We all drop the same player at the same frame, whatever order notices and inputs arrive in, and nothing that we've confirmed ever changes.
12. No team ever has more than the winning score, even in a guess.
13. A match with no winning score is exactly as it was before there were any. One that has a winning score has the same worlds, effects and checksums up to and including its last frame.
14. A result never rests on a guess. It comes with the update that confirms the winning goal, is the same for us all, and never changes.
15. Damage never strands us. Once sound packets flow again, every client that stays finishes, even if our matches end in different frames.
16. When my client says that it has finished, it has compared the last checksum of every friend who stays, and names each whose game differs.
17. While no packet has been damaged, receiving never gives an error, however packets are lost, delayed, repeated or reordered.

## Other rules
- Opposite buttons cancel out. Top speed is 120 mm a frame, or 85 along each axis on a diagonal, though that's 0.2% faster. Walls stop players, and players pass through each other.
- Holding kick kicks a ball that's within reach, straight away from the player, at most once in 15 frames. A ball that's exactly under a player's center isn't pushed.
- A ball's move ends where it comes into a player's body. It rebounds at half the speed at which they were closing, but at least 8 mm a frame. A ball that's slower than that stops just short of a player who's standing.
- A kick adds to the ball's velocity before it moves, on top of any rebound. So a kick from outside the body can turn a square shot aside and on past the kicker.
- Kicks in the same frame add up, and so do the rebounds from players that the ball meets at the same moment, to a top speed along each axis. So no seat or team is favored.
- A goal is scored when the ball's center ends a move past the end line, and between the posts or level with one. Own goals count.
- After a goal the ball is dead for 60 frames, while the players can still run. It lies on the end line, level with where its scoring move ended. Then everyone who's still playing lines up again.
- An effect that a replay moves to another frame is a new effect: the old one is canceled, and the new one is tentative.
- The world waits for a player who leaves until they're dropped, and says for whom. While a client's own notice isn't agreed, every wait names that leaver, along with anyone else who's late.
- A notice names its giver, the leaver and the first frame for which the giver lacks the leaver's input. A drop is agreed once every other player who hasn't been dropped has given one, and its frame is the highest that they name.
- From giving notice until the drop is agreed, a client confirms nothing from its notice's frame on.
- Drops go one at a time, and leave at least two players. A friend's notice that can't count, since its giver has been dropped or only two players are left, is accepted and does nothing.
- From the drop frame on, the leaver doesn't run, kick, block or line up, and their inputs are accepted but have no effect. Their entry in the world stays as it last was, and is marked as gone. The teams don't change.
- A second drop can have the same frame as the first, or an earlier one.
- A winning score is optional, and from 1 to 99. The goal that brings a team to it ends the match, even an own goal, with no need to lead by two. Nothing else does, so a team whose players have all been dropped hasn't lost yet. Any length is for the clients to agree on.
- The world stands still from a winning goal on, even while that goal is a guess. Frames are still counted and buttons are still taken, and they act if the goal is canceled.
- Once a match is over, the world stays as the goal left it, and no frame is played, confirmed or waited for. Inputs and notices are accepted or refused as before, and change no update.
- `frames_played` never falls, so frames that were counted before the winning goal was confirmed stay counted. Those after the last frame are empty, and are never confirmed.
- A friend's checksum for a frame after the last one disagrees, since their match went on.
- Early inputs have no limit, in the library or in the Rust client, since the players are friends.
- The first input to arrive for a player and frame stands. A friend who sends different buttons to different clients is caught by the checksums.
- The Rust client has one set of buttons for each frame. They never change once they're given. If kick is held on any tick whose buttons go unused because of a wait, the next frame that it gives buttons for includes kick. That's one frame, however many taps there were, and directions aren't carried over.
- The Rust client plays on after a damaged packet. It reports one that it can tell is wrong, and still uses its sound parts, unless it can't tell who sent it. It never acts on a checksum, a notice or any other news that doesn't match its digest, or on a checksum whose news doesn't.
- The Rust client gives notice once it and all the others who'd stay have for 180 ticks heard nothing from a player, or only that the player hears nobody, or once one of them has given notice. It passes on the leaver's inputs, and finishes without their checksums. One dead link drops nobody, and the world waits until it's mended.
- After an outage that cut everyone off, the Rust client calls a player silent only once it has been back in touch with all the others for 30 ticks, with no gap longer than that. Its 180 ticks for a player who hears nobody start afresh.
- The Rust client finishes at the winning goal or the agreed length, whichever comes first, once it has compared the last frame's checksum with every friend who stays. If the length runs out first, there's no result.
- If a friend's match ends where its own doesn't, the Rust client reports a disagreement, gives no more inputs and tells the others, who do the same. They finish at the last frame for which everyone gave an input, or at their own winning goal if that comes first. That stands even if the friend is then dropped.
- Friends' games differ if their last checksums or their results do. So with different winning scores, the winner is told too.
- A client goes by the order in which it takes notices, so a leaver's own session can count a notice that those who stay don't. The Rust client avoids that by sending every notice that it has, in order.
- A dropped player can't come back. Their Rust client says so once it hears, cancels its tentative effects and plays no more. What it confirmed from the drop frame on is void, and so is a result that came of it.
