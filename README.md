# Rollback for a Ball Game

A library for Rust that runs a ball game for two to four players on a slow connection. It guesses the inputs that haven't arrived, replays when a guess proves wrong, and says which effects to keep or cancel. If a friend drops out, the others can play on, and a match can be played to a winning score. Your client keeps the sockets, the clock, sound and drawing.

## Build it, and watch a match

    stet release --lib rust rollback.stet -o dist/rust
    cargo run --manifest-path hosts/rust/Cargo.toml
    cargo run --manifest-path hosts/rust/Cargo.toml -- --watch

Four bots play for a minute over a simulated network that delays, reorders, repeats and loses packets. `--watch` draws the match in the terminal. [hosts/rust/src/client.rs](hosts/rust/src/client.rs) is the part that a real client would copy.

## Call it

Add `stet_rollback = { path = "dist/rust" }` to your dependencies.

```rust
use stet_rollback::*;

fn main() -> Result<(), Box<dyn std::error::Error>> {
    let mut session = Session::new(2, 100)?; // Two players, and 100 frames of history.

    // We run at the ball and kick. The last we heard, our friend was running out of the way.
    session.add_input(&Input { frame: 0, player: 1, buttons: BUTTON_UP })?;
    for frame in 0..100 {
        session.add_input(&Input { frame, player: 0, buttons: BUTTON_RIGHT | BUTTON_KICK })?;
        for event in session.advance()?.events {
            println!("{event:?}"); // A kick and then a goal, both tentative.
        }
    }

    // In fact they stopped at once, and blocked the shot.
    session.add_input(&Input { frame: 1, player: 1, buttons: 0 })?;
    let goal = Event { frame: 94, effect: Effect::Goal(Team::Left), status: Status::Canceled };
    assert!(session.settle()?.events.contains(&goal));
    Ok(())
}
```

| Call | What it does |
|-|-|
| `Session::new(players, history_limit)` | Starts a match that plays at most `history_limit` frames beyond the confirmed ones. At 60 frames a second, 12 hides a delay of 200 ms. |
| `Session::with_winning_score(players, history_limit, goals)` | The same, for a match that ends when a team has `goals`, from 1 to 99. **All the clients in a match must be given the same winning score,** as with the number of players. |
| `add_input(&input)` | Records your buttons or a friend's. Any order is fine, and so are repeats. Different buttons for the same player and frame are refused. |
| `advance()` | Call it once a tick. It mends wrong guesses, and then plays a frame or waits. It returns the present world, the events, the latest checksum, whom it's waiting for, and any result. |
| `settle()` | The same without a new frame, for a pause or the end of a match. |
| `frames_played()` | The frame that your next input is for. After a wait it hasn't moved, so don't add another. Save a kick that's tapped meanwhile for the next frame, as the Rust client does. |
| `first_missing(player)` | The frame that a friend should resend from. |
| `give_notice(me, leaver)`, `add_notice(&notice)` | Give up on a player, and record a friend's notice. Any order is fine, and so are repeats. |
| `drop_frame(player)` | The first frame that's played without them, if they've been dropped. |
| `input(frame, player)` | Reads back an accepted input, for a friend who lacks it. |
| `confirmed_world()` | The last world that no input can change. |
| `checksum(frame)`, `compare(&theirs)` | Spot a disagreement. A checksum covers the whole match up to a confirmed frame, so you needn't send each one. Compare the last frame's with that of every friend who stays before you trust the result of a match. |

A missing input is guessed to be the same as in the frame before. Each kick, bounce, goal, kickoff and departure is first `Tentative` (start it), and then `Confirmed` (keep it) or `Canceled` (stop it), perhaps in the same update. Its frame and effect identify it. Act on every event, in order. An update gives its tentative and canceled events first, and then its confirmed ones. Each of those two groups goes by frame, and within a frame the order is departures by seat, kickoff, kicks by seat, bounce, the left team's goal, the right team's goal.

A tick's work grows with the number of unconfirmed frames. A session keeps each confirmed frame's buttons and checksum, which is about 3 MB for an hour. It also keeps every input that comes early, however early, so limit what you pass on from a peer that you don't trust. Checksums catch accidents, and not a client that lies.

## First to five

The goal that brings a team to the winning score ends the match, and its frame is the last. Own goals count, and there's no need to lead by two. Nothing else ends a match, even a team with nobody left. Up to and including the last frame, the worlds, effects and checksums are those of a match with no winning score.

The update that confirms that goal has an `outcome`, with the `winner`, the `score` and the `last_frame`, and so does every update after it. From then on the world stays as the goal left it, and `advance` and `settle` play nothing, report no events and wait for nobody. Inputs and notices are accepted or refused as before. `compare` says that a checksum from after the last frame disagrees.

**Go by `outcome`, and not by the world's score.** While the winning goal is only tentative, the world stands still but frames are still counted, so keep giving inputs. If the goal is canceled, those frames are replayed with them. If it stands, they're never confirmed, so `frames_played` can stay above `frames_confirmed` for good.

In the Rust client, use `Client::with_winning_score`, and read `latest.outcome`. `has_finished(length)` is true at the winning goal or the agreed length, whichever comes first, once the last frame's checksum has been compared with that of every friend who stays. If the length runs out first, there's no result. By then `disagrees_with` names each friend whose game or result differs, and every effect has been confirmed or canceled. A client that learns that it was dropped in or before the last frame gives up its result.

If a friend's match ends where yours doesn't, your client gives no more inputs, and tells the others to do the same. It confirms the frames that everyone has already given inputs for, which may go beyond that friend's last, and has a result only if they hold its own winning goal. Then it cancels any later effects, starts no more, and finishes with that friend in `disagrees_with`.

`receive` gives an error only if that packet or an earlier one was damaged. Carry on with the tick, since every client that stays finishes once sound packets flow again, within the limits on drops below. A damaged checksum is refused, and isn't taken for a disagreement.

## When a friend drops out

1. Each client that stays calls `give_notice`, and sends the notice to everyone. It names the first frame for which that client lacks the leaver's input, and can't be taken back. Until the drop is agreed, the client confirms nothing from that frame on, and any wait names the leaver.
2. The drop is agreed once there's a notice from every other player who hasn't been dropped. Its frame is the highest that they name.
3. The leaver's real inputs are still needed for the frames before that, so pass them on with `input`.
4. The drop frame has a `Departure` effect. From then on `world.gone` marks the leaver, who doesn't run, kick, block or line up. Their inputs are accepted, and have no effect. Checksums show the drop from its frame on, so stop comparing the leaver's.

Drops go one at a time, and leave at least two players. A refused notice changes nothing, and `BadNotice` says why. A dropped player can't come back, and what they confirmed from the drop frame on is void. They learn of it from `drop_frame`, or from `BadNotice::TooLate` if they had confirmed that frame.

The Rust client does all this by itself. It gives notice once it and all the others who'd stay have heard nothing from a player for 180 ticks, or once one of them has given notice. After an outage that cut everyone off, it first allows 30 ticks for the last to come back. `is_dropped` says that it has been dropped itself.

A friend who can send but can't hear is dropped in the same way. A client that has heard nobody for 180 ticks says so in its packets, and from then on the others count those as silence. So if they hear one another, they play on after about 360 ticks. Hearing nobody for less than 180 ticks drops nobody, and nor does an outage that cuts everyone off. The friend can't tell that they've been dropped until they hear someone again.

The limits:
- If a second player goes silent before a drop is complete, the world may wait for ever. A drop is complete once all who stay have every notice, and the leaver's inputs up to its frame.
- It also waits for ever if those who stay give notice on different players, or if one of the last two leaves.
- One dead link between two players drops nobody, so the world waits until it's mended. It also waits while two players hear nobody.
- A friend whose packets take over 180 ticks, when the others' are quick, can be dropped at the start or after an outage.
- A build from before drops plays along with the same checksums, but gives no notice. Only that player can then be dropped. The Rust client's packets have new fields, so friends need the same version of it.

## Blocking a shot

A ball is in a player's body when their centers are at most 800 mm apart. If it comes in on a line that passes within 200 mm of their center, as they see it, it comes out on the half that it came in by. That holds at any speed, whether they stand or run steadily, and whether or not they hold kick. A ball that clips their edge glances off and goes on.

The limit is a squeeze. If a wall or another player also touches the ball, from the frame in which it comes in until it's out, it may come out anywhere.

## What's proved

These are about the library's `Session`. Nothing is proved of the Rust client.

Between friends:

- **Everyone confirms the same frames.** Two sessions that have the same drops in the frames that both have confirmed have the same world and checksum for each of those frames. The order of arrival, the history limits and the winning scores make no difference.
- **Those who stay drop a player at the same frame,** and agree on all that they've both confirmed, even while only one knows of the drop.
- **Those who stay get the same result,** once they've confirmed its frame, if they have the same winning score.

Those three suppose that both sessions have the same number of players, and were never given different buttons for the same player and frame. The last two also suppose that no notice was changed or forged on its way, and that both dropped the same player first. It's only tested that those who stay always drop the same player first.

In any one session:

- **A drop is made exactly when it's agreed,** at the highest frame that's named, and never leaves fewer than two players. The first leaver's notices don't count in the second drop. No accepted notice or drop ever changes. A notice is refused only for the reasons that `BadNotice` gives, always for those, and then changes nothing. Which reason is reported is only tested.
- **Your notice protects what you've confirmed.** It names your first missing frame, and you confirm nothing from there on until it's agreed. So while you stay, no drop comes too late for you, unless a notice was forged in your name.
- **A goal is confirmed once,** in the update that confirms its frame, and only when everyone's inputs for that frame and all earlier ones are known, apart from a dropped player's from their drop frame on. The same goes for other effects. A frame changes the score only by its goal.
- **No team ever has more than the winning score,** even in a guess.
- **A result is given exactly when the winning goal has been confirmed.** It has that goal's team, score and frame, and no later frame is confirmed. After that, `advance` and `settle` change nothing, and report no events, replay or wait. A match with no winning score never has a result.
- **The world waits** exactly when one more frame would outrun its history, and otherwise plays one. It does neither if a winning goal that it has already played is now certain.
- **A wrong guess leaves no trace.** Each update's world is what comes of playing from the start with every input and drop that's known, and guessing only the other inputs, as far as any winning goal. `frames_replayed` counts from the first wrong guess.
- **Your buttons act at once.** A new frame is played with all the buttons that were given for it, whoever else is late, unless their player has been dropped or it comes after a winning goal.
- **Events are exactly what changed.** An effect is reported as tentative when it appears, and canceled when it disappears, once each time. A confirmed one is never canceled.
- **Events come in the order given above.** If you act on them in that order, you're never told to keep or stop an effect that isn't running, or to start one that is. After each update, the effects left running are just those of the unconfirmed frames.
- **An accepted input is never lost or changed,** and `input` reads back just those. A refused one changes nothing. No call undoes a confirmed frame, or lowers `frames_played`.
- **`first_missing` is exact.** That player's input is missing for that frame and known for every earlier one, so it never acknowledges a lost input. It fails only for a player who isn't in the match.
- **`add_input`, `give_notice`, `add_notice`, `advance`, `settle` and `first_missing` never hang.**
- **No index or arithmetic goes out of range,** apart from counts that would take more frames than could ever be played.

The rules of play hold up to and including any winning goal. After that goal the world stands still, even while the goal is a guess.

- **A player who has gone stays as they were,** and doesn't kick. The ball's move ends where it would without them. They depart in their drop frame, and from then on are played with no buttons.
- **A goal goes by where the ball's move ends.** A ball in play scores exactly when its center ends past the end line, and between the posts or level with one. It bounces exactly when it would end anywhere else off the pitch, and otherwise it ends up just there. The move includes the players' pushes, whose strength and direction are only tested, and any block that cuts it short.
- **After a goal, the ball lies in that goal's mouth** until the kickoff. It's on the end line, level with where its scoring move ended.
- **A player's block is never late.** At any speed, a ball that would end its move in their body, coming from outside, is stopped less than 150 mm in. They stop no ball without touching it, unless it's slower than 8 mm a frame along each axis. That's proved of each player's block by itself, and leaves out the walls: a ball that bounces off one can end that frame deep in a body, or go on through it. Applying the first block, and the rebound that follows, are only tested.
- **A kick happens** exactly when a player on the pitch who has finished their cooldown holds the button, with the ball in play and within reach. Only a kick starts a cooldown, which falls by one each frame until it's over, there's a kickoff or the player goes.
- **Play stops only for a goal, and starts again unless that goal won the match.** The countdown falls by one each frame while the ball lies still. A kickoff happens exactly when it runs out, with the ball on the center spot and everyone who's left back where they began.

The proofs are about one build. They use its own code for running, for pushing and blocking the ball and for making a checksum, so they can't tell if those are wrong or have changed.

## What's only tested

- **That a square hit comes out in front, and a clip goes on.** [tests/blocks.tests](tests/blocks.tests) draws 120,000 shots, at every speed and angle.
- **The rest of the physics:** how players run, how kicks and bumps push the ball, how it slows and where it rebounds to, the lengths of the cooldown and the countdown, the lineup, and that neither team is favored.
- **That all who stay drop the same player first.** [roster.tests](roster.tests) draws 3,000 runs in which four clients give notice on anyone, and hear of it in any order.
- **That new builds can play against old ones,** in a match where nobody is dropped. [tests/compatibility.tests](tests/compatibility.tests) pins the checksums of five-minute matches of two, three and four players, each with goals at both ends, bounces, rebounds and kickoffs, of 50,000 close calls at the posts, the walls and the edge of a player's reach, and of 20,000 more at the edge of a body.
- **That different games get different checksums,** which a 64-bit hash makes only very likely.
- **The Rust caller,** including when it gives notice, the inputs that it passes on, the kicks that it saves during a wait, its resending, its recovery from damaged packets, when it finishes and its last comparison of checksums, and the code that carries values to it.

The tests compare sessions with a model that replays the whole match on each call, and the inputs with a plain list. [test/hosts.sh](test/hosts.sh) has Rust clients play whole matches, some with outages, drops and winning scores, and some with bits flipped in each field of their packets. [hosts/rust/tests/rounds](hosts/rust/tests/rounds) draws 1,300 damaged matches, to test that everyone finishes, leaves no effect running and names just those whose games differ. It draws 800 more with outages, to test who is dropped, and that sound packets give no error.

## What's checked at run time

A player count, history limit, winning score, seat, frame or buttons that's out of range is refused as the call comes in from Rust. The two scores are checked for overflow.
