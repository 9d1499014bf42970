# Rollback for a Ball Game

This is a library for Rust that runs a small ball game for two to four friends on a slow connection. Your own buttons act at once, because the library guesses the inputs that haven't arrived. When a guess proves wrong, it replays those frames and tells you which effects, such as sounds, to keep or cancel. If a friend drops out, the others can play on, and a match can be played to a winning score.

There are two parts. The library's `Session` is written in Stet, and holds one player's view of the match. The `Client` in [hosts/rust](hosts/rust/src/client.rs) is written in Rust. It wraps a session and decides what to send to friends, and it's the part to copy into your game. Your game keeps the sockets, the clock, sound and drawing.

A *tick* is one turn of your game's loop, of which there are 60 a second. A *frame* is one step of the world, and a tick plays one unless it has to wait. A frame is *confirmed* once everyone's inputs up to it are known. The *history* is the frames that have been played since then.

## Build it, and watch a match

```sh
stet release --lib rust rollback.stet -o dist/rust
cargo run --manifest-path hosts/rust/Cargo.toml
cargo run --manifest-path hosts/rust/Cargo.toml -- --watch
```

The first command builds the library as a crate. The second has four bots play for a minute over a simulated network that delays, reorders, repeats and loses packets. The third draws that match in the terminal.

## Run a match

This program plays both ends of a match, with a list in place of each socket.

```rust
use kickabout::client::Client;
use stet_rollback::*;

const LENGTH: usize = 3_600; // The friends have agreed to play at most this many frames.

fn main() -> kickabout::Result<()> {
    // There are two players, each has 12 frames of history, and the first goal wins.
    let join = |seat| Client::with_winning_score(seat, 2, 12, 1);
    let mut clients = [join(0)?, join(1)?];
    let buttons = [BUTTON_RIGHT | BUTTON_KICK, BUTTON_UP];
    let mut inboxes = [Vec::new(), Vec::new()];

    // Keep sending after finishing, so that a friend can finish too.
    let mut ticks_finished = 0;
    while ticks_finished < 400 {
        for (seat, client) in clients.iter_mut().enumerate() {
            for packet in inboxes[seat].drain(..) {
                if let Err(error) = client.receive(&packet) {
                    eprintln!("{error}"); // A packet was damaged, but the match goes on.
                }
            }
            if client.latest.frames_played < LENGTH {
                client.tick(buttons[seat])?;
            } else {
                client.settle()?;
            }
            // A game would now draw `client.latest.world`, and act on `client.latest.events`.
            let friend = 1 - seat;
            inboxes[friend].push(client.packet_for(friend)?);
        }
        if clients.iter().all(|client| client.has_finished(LENGTH)) {
            ticks_finished += 1;
        }
    }

    for client in &clients {
        let outcome = client.latest.outcome.ok_or("nobody won")?;
        assert!(client.disagrees_with.is_empty());
        println!("{:?} won in frame {}", outcome.winner, outcome.last_frame);
    }
    Ok(())
}
```

Once you've built the library, save it as hosts/rust/examples/friends.rs, and run `cargo run --manifest-path hosts/rust/Cargo.toml --example friends`. It prints "Left won in frame 94" for each player.

## The client's rules

### Starting

- Use `Client::new(seat, players, history_limit)`, or `Client::with_winning_score` with the score as a fourth argument. Everyone has to agree on the number of players, the length and any winning score, but not on the history limit.
- **Seats count from 0.** The client doesn't check its own, and panics on its first tick if the match has no such seat. Seats 0 and 2 are the left team, and 1 and 3 are the right.
- **Wait for everyone before the first tick.** A friend who starts more than 180 ticks late can be dropped at frame 0.
- Friends need the same version of the client, since the fields of its packets have changed between versions.

### Playing

- On each tick, `receive` the packets that have come, call `tick` with the buttons that are held, and send each friend their `packet_for`. Packets may be lost, repeated or reordered.
- **Change from `tick` to `settle` at the agreed length,** or the match plays on past it.
- Each frame has one set of your buttons, which never change once they're given. If you hold kick on a tick whose buttons go unused because of a wait, the next frame that you give buttons for includes kick. That's one frame, however many taps there were, and directions aren't carried over.

### Damaged packets

- `receive` gives an error only if that packet or an earlier one was damaged. Carry on with the tick, since every client that stays finishes once sound packets flow again, within the limits below.
- The client reports a packet that it can tell is wrong, and still uses its sound parts, unless it can't tell who sent it.
- It never acts on a checksum, a notice or any other news that doesn't match its digest, or on a checksum whose news doesn't. So a damaged checksum isn't taken for a disagreement.

### Dropping a friend

- The client [drops a friend](#drops) by itself. It gives notice once it and all the others who'd stay have heard nothing from that friend for 180 ticks, or once one of them has given notice. It sends every notice that it has, in order, passes on the leaver's inputs, and finishes without the leaver's checksums.
- A friend who can send but can't hear is dropped in the same way. A client that has heard nobody for 180 ticks says so in its packets, and from then on the others count those as silence. So if they hear one another, they play on after about 360 ticks.
- Hearing nobody for less than 180 ticks drops nobody, and nor does an outage that cuts everyone off. After such an outage, the client calls a friend silent only once it has been back in touch with all the others for 30 ticks, with no gap longer than that. Its 180 ticks for a friend who hears nobody start afresh.
- `is_dropped` says that the client has heard of its own drop. It then cancels its tentative effects and plays no more. If it was dropped in or before the last frame, it gives up its result.

### Finishing

- A match ends at the winning goal or the agreed length, whichever comes first. The result is in `latest.outcome`, and there's none if the length runs out first.
- `has_finished(length)` is true once the last frame's checksum has also been compared with that of every friend who stays. By then every effect has been confirmed or canceled, and `disagrees_with` names each friend whose last checksum or result differs. So with different winning scores, the winner is told too. A dropped client has finished once its effects are canceled.
- If a friend's match ends where yours doesn't, your client gives no more inputs, and tells the others to do the same. It confirms the frames that everyone has already given inputs for, which may go beyond that friend's last, but stops at any winning goal of its own, and only then has a result. It cancels any later effects, starts no more, and finishes with that friend in `disagrees_with`. That stands even if the friend is then dropped.
- **Go on sending after finishing,** so that the others can finish too. On a quick line, 400 ticks was enough for a friend who still had to drop someone, and 350 wasn't always.

### Limits

- Two friends' outages in a row can freeze a match for good, though both come back. That and the other ways to wait for ever come from the [limits on drops](#drops).
- One dead link between two players drops nobody, so the world waits until it's mended. It also waits while two players hear nobody.
- A friend whose packets take over 180 ticks, when the others' are quick, can be dropped at the start or after an outage.
- A friend can't tell that they've been dropped until they hear someone again, so until then their own client goes on waiting.
- The client keeps every input that comes early, as the library does, so play only with people that you trust.

## Call the library directly

To write a client of your own, add `stet_rollback = { path = "dist/rust" }` to your dependencies, and use a `Session`. This program runs in the same way as the one above.

```rust
use stet_rollback::*;

fn main() -> Result<(), Box<dyn std::error::Error>> {
    let mut session = Session::new(2, 100)?; // Two players, and 100 frames of history.

    // We run at the ball and kick. The last we heard, our friend was running out of the way.
    session.add_input(&Input { frame: 0, player: 1, buttons: BUTTON_UP })?;
    for frame in 0..100 {
        session.add_input(&Input { frame, player: 0, buttons: BUTTON_RIGHT | BUTTON_KICK })?;
        for event in session.advance()?.events {
            println!("{event:?}"); // A kick and then a goal, both tentative.
        }
    }

    // In fact they stopped at once, and blocked the shot.
    session.add_input(&Input { frame: 1, player: 1, buttons: 0 })?;
    let goal = Event { frame: 94, effect: Effect::Goal(Team::Left), status: Status::Canceled };
    assert!(session.settle()?.events.contains(&goal));
    Ok(())
}
```

- `Session::new(players, history_limit)` starts a match that plays at most `history_limit` frames beyond the confirmed ones. At 60 frames a second, 12 hides a delay of 200 ms.
- `Session::with_winning_score(players, history_limit, goals)` starts one that ends when a team has `goals`, from 1 to 99. **All the sessions in a match must be given the same winning score,** as with the number of players.
- `add_input(&input)` records your buttons or a friend's. Any order is fine, and so are repeats. Different buttons for the same player and frame are refused.
- `advance()` is called once a tick. It mends wrong guesses, and then plays a frame or waits. It returns an *update*, with the present world, the events, the latest checksum, whom it's waiting for, and any result.
- `settle()` does the same without a new frame, for a pause or the end of a match.
- `frames_played()` gives the frame that your next input is for. After a wait it hasn't moved, so don't add another. Save a kick that's tapped meanwhile for the next frame.
- `first_missing(player)` gives the frame that a friend should resend from.
- `give_notice(me, leaver)` gives up on a player, and `add_notice(&notice)` records a friend's notice. Any order is fine, and so are repeats.
- `drop_frame(player)` gives the first frame that's played without them, if they've been dropped.
- `input(frame, player)` reads back an accepted input, for a friend who lacks it.
- `confirmed_world()` gives the last world that no input can change.
- `checksum(frame)` and `compare(&theirs)` spot a disagreement. A checksum covers the whole match up to a confirmed frame, so you needn't send each one. Compare the last frame's with that of every friend who stays before you trust the result of a match.

A tick's work grows with the number of unconfirmed frames. A session keeps each confirmed frame's buttons and checksum, which is about 3 MB for an hour. It also keeps every input that comes early, however early, so limit what you pass on from a peer that you don't trust. Checksums catch accidents, and not a client that lies.

### Guesses and events

A missing input is guessed to be the same as in the frame before. Each kick, bounce, goal, kickoff and departure is first `Tentative` (start it), and then `Confirmed` (keep it) or `Canceled` (stop it), perhaps in the same update. Its frame and effect identify it. Act on every event, in order. An update gives its tentative and canceled events first, and then its confirmed ones. Each of those two groups goes by frame, and within a frame the order is departures by seat, kickoff, kicks by seat, bounce, the left team's goal, the right team's goal.

### Winning scores

The goal that brings a team to the winning score ends the match, and its frame is the last. Own goals count, and there's no need to lead by two. Nothing else ends a session's match, even a team with nobody left, so any length is for the clients to agree on. Up to and including the last frame, the worlds, effects and checksums are those of a match with no winning score.

The update that confirms that goal has an `outcome`, with the `winner`, the `score` and the `last_frame`, and so does every update after it. From then on the world stays as the goal left it, and `advance` and `settle` play nothing, report no events and wait for nobody. Inputs and notices are accepted or refused just as they are during play, but change no update. `compare` says that a checksum from after the last frame disagrees.

**Go by `outcome`, and not by the world's score.** While the winning goal is only tentative, the world stands still but frames are still counted, so keep giving inputs. If the goal is canceled, those frames are replayed with them. If it stands, they're never confirmed, so `frames_played` can stay above `frames_confirmed` for good.

### Drops

1. Each client that stays calls `give_notice`, and sends the notice to everyone. It names the first frame for which that client lacks the leaver's input, and can't be taken back. Until the drop is agreed, the client confirms nothing from that frame on, and any wait names the leaver, along with anyone else who's late.
2. The drop is agreed once there's a notice from every other player who hasn't been dropped. Its frame is the highest that they name.
3. The leaver's real inputs are still needed for the frames before that, so pass them on with `input`.
4. The drop frame has a `Departure` effect. From then on `world.gone` marks the leaver, who doesn't run, kick, block or line up. Their inputs are accepted, and have no effect. Checksums show the drop from its frame on, so stop comparing the leaver's.

Drops go one at a time, and leave at least two players. A refused notice changes nothing, and `BadNotice` says why. A dropped player can't come back, and what they confirmed from the drop frame on is void. They learn of it from `drop_frame`, or from `BadNotice::TooLate` if they had confirmed that frame.

Drops have these limits:

- If a second player goes silent before a drop is complete, the world may wait for ever. A drop is complete once all who stay have every notice, and the leaver's inputs up to its frame.
- It also waits for ever if those who stay give notice on different players, or if one of the last two leaves.
- A build from before drops plays along with the same checksums, but gives no notice. Only that player can then be dropped.

## Blocking a shot

A ball is in a player's body when their centers are at most 800 mm apart. If it comes in on a line that passes within 200 mm of their center, as they see it, it comes out on the half that it came in by. That holds at any speed, whether they stand or run steadily, and whether or not they hold kick. A ball that clips their edge glances off and goes on.

There are two limits:

- If a wall or another player also touches the ball, from the frame in which it comes in until it's out, it may come out anywhere.
- A kick from outside the body can turn a square shot past the kicker, and into the goal.

## What's proved

These are about the library's `Session`. Nothing is proved of the Rust client.

These rules hold between friends:

- **Everyone confirms the same frames.** Two sessions that have the same drops in the frames that both have confirmed have the same world and checksum for each of those frames. The order of arrival, the history limits and the winning scores make no difference.
- **Those who stay drop a player at the same frame,** and agree on all that they've both confirmed, even while only one knows of the drop.
- **Those who stay get the same result,** once they've confirmed its frame, if they have the same winning score.

Those three suppose that both sessions have the same number of players, and were never given different buttons for the same player and frame. The last two also suppose that no notice was changed or forged on its way, and that both dropped the same player first. It's only tested that those who stay always drop the same player first.

These hold in any one session:

- **A drop is made exactly when it's agreed,** at the highest frame that's named, and never leaves fewer than two players. The first leaver's notices don't count in the second drop. No accepted notice or drop ever changes. A notice is refused only for the reasons that `BadNotice` gives, always for those, and then changes nothing. Which reason is reported is only tested.
- **Your notice protects what you've confirmed.** It names your first missing frame, and you confirm nothing from there on until it's agreed. So while you stay, no drop comes too late for you, unless a notice was forged in your name.
- **A goal is confirmed once,** in the update that confirms its frame, and only when everyone's inputs for that frame and all earlier ones are known, apart from a dropped player's from their drop frame on. The same goes for other effects. A frame changes the score only by its goal.
- **No team ever has more than the winning score,** even in a guess.
- **A result is given exactly when the winning goal has been confirmed.** It has that goal's team, score and frame, and no later frame is confirmed. After that, `advance` and `settle` change nothing, and report no events, replay or wait. A match with no winning score never has a result.
- **The world waits** exactly when one more frame would outrun its history, and otherwise plays one. It does neither if a winning goal that it has already played is now certain.
- **A wrong guess leaves no trace.** Each update's world is what comes of playing from the start with every input and drop that's known, and guessing only the other inputs, as far as any winning goal. `frames_replayed` counts from the first wrong guess.
- **Your buttons act at once.** A new frame is played with all the buttons that were given for it, whoever else is late, unless their player has been dropped or it comes after a winning goal.
- **Events are exactly what changed.** An effect is reported as tentative when it appears, and canceled when it disappears, once each time. A confirmed one is never canceled.
- **Events come in the order given above.** If you act on them in that order, you're never told to keep or stop an effect that isn't running, or to start one that is. After each update, the effects left running are just those of the unconfirmed frames.
- **An accepted input is never lost or changed,** and `input` reads back just those. A refused one changes nothing. No call undoes a confirmed frame, or lowers `frames_played`.
- **`first_missing` is exact.** That player's input is missing for that frame and known for every earlier one, so it never acknowledges a lost input. It fails only for a player who isn't in the match.
- **`add_input`, `give_notice`, `add_notice`, `advance`, `settle` and `first_missing` never hang.**
- **No index or arithmetic goes out of range,** apart from counts that would take more frames than could ever be played.

The rules of play hold up to and including any winning goal. After that goal the world stands still, even while the goal is a guess.

- **A player who has gone stays as they were,** and doesn't kick. The ball's move ends where it would without them. They depart in their drop frame, and from then on are played with no buttons.
- **A goal goes by where the ball's move ends.** A ball in play scores exactly when its center ends past the end line, and between the posts or level with one. It bounces exactly when it would end anywhere else off the pitch, and otherwise it ends up just there. The move includes the players' pushes, whose strength and direction are only tested, and any block that cuts it short.
- **After a goal, the ball lies in that goal's mouth** until the kickoff. It's on the end line, level with where its scoring move ended.
- **A player's block is never late.** At any speed, a ball that would end its move in their body, coming from outside, is stopped less than 150 mm in. They stop no ball without touching it, unless it's slower than 8 mm a frame along each axis. That's proved of each player's block by itself, and leaves out the walls: a ball that bounces off one can end that frame deep in a body, or go on through it. Applying the first block, and the rebound that follows, are only tested.
- **A kick happens** exactly when a player on the pitch who has finished their cooldown holds the button, with the ball in play and within reach. Only a kick starts a cooldown, which falls by one each frame until it's over, there's a kickoff or the player goes.
- **Play stops only for a goal, and starts again unless that goal won the match.** The countdown falls by one each frame while the ball lies still. A kickoff happens exactly when it runs out, with the ball on the center spot and everyone who's left back where they began.

The proofs are about one build. They use its own code for running, for pushing and blocking the ball and for making a checksum, so they can't tell if those are wrong or have changed.

## What's only tested

- **A square hit comes out in front, and a clip goes on.** [tests/blocks.tests](tests/blocks.tests) draws 120,000 shots, at every speed and angle.
- **The rest of the physics is only tested.** That covers how players run, how kicks and bumps push the ball, how it slows and where it rebounds to, the lengths of the cooldown and the countdown, the lineup, and that neither team is favored.
- **All who stay drop the same player first.** [roster.tests](roster.tests) draws 3,000 runs in which four clients give notice on anyone, and hear of it in any order.
- **New builds can play against old ones,** in a match where nobody is dropped. [tests/compatibility.tests](tests/compatibility.tests) pins the checksums of five-minute matches of two, three and four players, each with goals at both ends, bounces, rebounds and kickoffs, of 50,000 close calls at the posts, the walls and the edge of a player's reach, and of 20,000 more at the edge of a body.
- **Different games get different checksums,** which a 64-bit hash makes only very likely.
- **All of the client's rules are only tested,** and so is the code that carries values between Rust and the library. [hosts/rust/tests/client](hosts/rust/tests/client/main.rs) has clients play whole matches, with outages, drops, winning scores and damage to each field of their packets. It draws 1,300 damaged matches, to test that everyone finishes, leaves no effect running and names just those whose games differ. It draws 800 more with outages, to test who is dropped, and that sound packets give no error.

The tests also compare sessions with a model that replays the whole match on each call, and the inputs with a plain list.

## What's checked at run time

A player count, history limit, winning score, seat, frame or buttons that's out of range is refused as the call comes in from Rust. The two scores are checked for overflow.

## Working on it

[rollback.stet](rollback.stet) has the library's calls, and [world.stet](world.stet) and [pitch.stet](pitch.stet) have the game. [NOTES.md](NOTES.md) lists the rules that must always hold, and the finer rules of play. These commands check the proofs and run every test, including the Rust ones and the two programs on this page:

```sh
stet prove --thorough
stet test --thorough --scripts
```
