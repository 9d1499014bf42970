// Compares sessions with a model that saves nothing, and plays the whole match again each time. The
// two share only the game's rules.

import random
import /events { Event }
import /inputs { Input }
import /pitch { Buttons, button_down, button_kick, button_left, button_right, button_up }
import /rollback { Session, Update }
import /world { Effect, PlayerCount, Row, Seat, World }

const match_frames = 240

type Model {
  player_count: PlayerCount,
  limit: Size,
  known: List<[Buttons?; 4]> = List.filled(match_frames + 1, [none; 4]),
  played: Size = 0,
  // What a caller who obeyed the events would have started, and kept.
  started: Set<(Int, Effect)> = Set(),
  kept: Set<(Int, Effect)> = Set(),
}

fn Model.absent(self, frame: Size) -> List<Seat> {
  seats: List<Seat> = [0, 1, 2, 3]
  seats.filter(seat => seat < @player_count and @known[frame][seat] is none)
}

fn Model.obey(edit self, event: Event) {
  key = (event.frame, event.effect)
  expect not @kept.has(key) and @started.has(key) == (event.status is not :tentative)
  if event.status is :tentative { @started.add(key) } else { _ = @started.swap_remove(key) }
  if event.status is :confirmed { @kept.add(key) }
}

fn effects_between(before: World, after: World) -> List<Effect> {
  var effects = List<Effect>()
  if after.score.left > before.score.left { effects.push(:goal(:left)) }
  if after.score.right > before.score.right { effects.push(:goal(:right)) }
  if before.kickoff_in == 1 { effects.push(:kickoff) }
  if after.latest.bounce { effects.push(:bounce) }
  for seat in 0..4 {
    if after.players[seat].cooldown > before.players[seat].cooldown { effects.push(:kick(seat)) }
  }

  effects
}

fn Model.check(edit self, update: Update, was_advance: Bool) {
  var gap = 0
  while @absent(gap).is_empty() { gap += 1 }
  must_wait = was_advance and @played + 1 - gap > @limit
  if was_advance and not must_wait { @played += 1 }
  expect update.waiting_for == if must_wait { @absent(gap) } else { [] }
  expect update.frames_played == @played and update.frames_confirmed == min(gap, @played)

  var now = World { player_count: @player_count }, held: Row = [0; 4]
  var certain = Set<(Int, Effect)>(), guessed = Set<(Int, Effect)>()
  for frame in 0..@played {
    for seat in 0..4 { held[seat] = @known[frame][seat] else held[seat] }
    next = now.step(held)
    for effect in effects_between(now, next) {
      if frame < gap { certain.add((frame, effect)) } else { guessed.add((frame, effect)) }
    }

    now = next
  }

  for event in update.events { @obey(event) }
  expect update.world == now and @started == guessed and @kept == certain
}

// Returns the inputs of a match in which one player at a time chases the ball, and the others
// wander. Buttons that were all random would seldom score.
fn lively_match(edit rng: random.Rng, player_count: PlayerCount) -> List<Input> {
  var inputs = List<Input>(), now = World { player_count }, held: Row = [0; 4]
  var striker = rng.below(2)
  for frame in 0..match_frames {
    if rng.below(100) == 0 { striker = rng.below(player_count) }
    for player in 0..player_count {
      if player == striker {
        held[player] = chase(now, player)
      } else if rng.below(8) == 0 {
        held[player] = u8(rng.below(32))
      }

      inputs.push(Input { frame, player, buttons: held[player] })
    }

    now = now.step(held)
  }

  inputs
}

fn chase(now: World, seat: Seat) -> Buttons {
  body = now.players[seat].body
  across = if now.ball.x < body.x { button_left } else { button_right }
  down = if now.ball.y < body.y { button_up } else if now.ball.y > body.y { button_down } else { 0 }
  across | down | button_kick
}

// Returns when each input arrives, last first. It may be early or late, and may come twice.
fn arrivals(edit rng: random.Rng, inputs: [Input], spread: Int) -> List<(Int, Input)> {
  var timed = List<(Int, Input)>()
  for input in inputs {
    for _ in 0..=rng.below(2) {
      timed.push((input.frame + rng.below(spread) - spread / 4, input))
    }
  }

  timed.sorted_by(((tick, _)) => -tick)
}

// Plays a match to its end, checking each update, and adds what was reported to `seen`.
fn play_out(
  take due: List<(Int, Input)>,
  player_count: PlayerCount,
  limit: Size,
  edit seen: List<Event>,
) -> Session {
  var session = Session(player_count, limit), model = Model { player_count, limit }, tick = 0
  while not due.is_empty() or model.played < match_frames {
    while due.last() is some((at, input)) and at <= tick {
      session.add_input(input)
      model.known[input.frame][input.player] = input.buttons
      _ = due.pop()
    }

    advances = model.played < match_frames and tick % 7 != 0
    update = if advances { session.advance() } else { session.settle() }
    model.check(update, advances)
    for seat in 0..player_count {
      expect model.known.find_where(row => row[seat] is none) == session.first_missing(seat)
    }

    seen += update.events
    tick += 1
  }

  session
}

test "clients agree with the model and each other, whatever order their inputs arrive in" {
  set_time_limit(120s)
  var seen = List<Event>()
  for seed in 0..12 {
    var rng = random.new(seed)
    player_count = 2 + seed % 3
    inputs = lively_match(edit rng, player_count)
    in_order = play_out(arrivals(edit rng, inputs, 1), player_count, 0, edit seen)
    for (spread, limit) in [(4, 1), (20, 8), (120, 60), (600, 1_000)] {
      session = play_out(arrivals(edit rng, inputs, spread), player_count, limit, edit seen)
      expect session.confirmed_world() == in_order.confirmed_world()
      for frame in 0..match_frames {
        expect session.compare(in_order.checksum(frame) else panic("it's confirmed")) == :agrees
      }
    }
  }

  // The matches have to be lively enough to try what matters.
  expect seen.any(event => event.effect is :goal(_) and event.status is :confirmed)
  expect seen.any(event => event.effect is :goal(_) and event.status is :canceled)
  expect seen.any(event => event.effect is :kickoff) and seen.any(event => event.effect is :bounce)
}
