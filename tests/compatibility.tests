// Pins checksums that were recorded before any build was given out. If one changes, new builds
// can't play against old ones, so don't record it again.
//
// This file makes its own inputs, so that no edit to another test can change them.

import random { Rng }
import /checksums { next_checksum }
import /inputs { Input }
import /pitch { Body, Buttons, Player, Speed }
import /rollback { Session }
import /world { PlayerCount, Row, Score, World }

// Runs at the ball, and kicks it or dribbles. The buttons are numbers, as an old build sends them.
fn chase(player: Body, ball: Body, kicks: Bool) -> Buttons {
  across: u8 = if ball.x < player.x { 4 } else { 8 }
  down: u8 = if ball.y < player.y { 1 } else { 2 }
  across | down | if kicks { 16 } else { 0 }
}

fn is_in_body(ball: Body, player: Body) -> Bool {
  (ball.x - player.x).pow(2) + (ball.y - player.y).pow(2) <= 800 * 800
}

// Plays five minutes, and returns each frame's world and the last checksum.
fn play_match(player_count: PlayerCount) -> (List<World>, u64?) {
  var rng = random.new(player_count), session = Session(player_count, 0), worlds = List<World>()
  var plans = [0; 4]
  for frame in 0..5 * 60 * 60 {
    now = session.confirmed_world()
    for player in 0..player_count {
      // A plan is either buttons to hold or, more often, to chase the ball.
      if rng.below(40) == 0 { plans[player] = rng.below(96) }
      plan = plans[player]
      buttons = if plan < 32 {
        u8(plan)
      } else {
        chase(now.players[player].body, now.ball, plan < 80)
      }

      session.add_input(Input { frame, player, buttons })
    }

    worlds.push(session.advance().world)
  }

  (worlds, session.settle().checksum?.value)
}

test "whole matches have the checksums that they've always had" {
  recorded: [u64; 3] = [2908665959058972061, 13032598076666225494, 17147927962739845224]
  player_count = each(2, 3, 4)
  (worlds, checksum) = play_match(player_count)

  // A checksum only pins what happens in its match.
  expect worlds.any(now => now.latest.goal == :left and now.ball.y != 0)
  expect worlds.any(now => now.latest.goal == :right and now.ball.y != 0)
  expect worlds.any(now => now.latest.kickoff)
  expect worlds.any(now => now.latest.bounce and now.ball.x.abs() < 15_000)
  expect worlds.any(now => now.latest.bounce and now.ball.y.abs() < 8_000)
  expect worlds.any(now => now.latest.kicks.count(kicked => kicked) > 1)
  expect worlds.any(now => now.players.any(player => player.body.y.abs() == 9_000))
  for seat in 0..player_count {
    expect worlds.any(now => now.latest.kicks[seat])
    expect worlds.any(now => now.kickoff_in == 0 and is_in_body(now.ball, now.players[seat].body))
  }

  expect checksum == recorded[player_count - 2]
}

// Returns one of the marks or its negative, give or take either a little or a lot.
fn near(edit rng: Rng, marks: [Int]) -> Int {
  mark = marks[rng.below(marks.size)] * (2 * rng.below(2) - 1)
  spread = if rng.below(2) == 0 { 1 } else { 600 }
  mark + rng.below(2 * spread + 1) - spread
}

fn any_speed(edit rng: Rng) -> Speed { near(edit rng, [0, 0, 600]).clamp(-600, 600) }

fn body_near(edit rng: Rng, center: Body, across: [Int], down: [Int]) -> Body {
  Body {
    x: (center.x + near(edit rng, across)).clamp(-16_000, 16_000),
    y: (center.y + near(edit rng, down)).clamp(-9_000, 9_000),
    dx: any_speed(edit rng),
    dy: any_speed(edit rng),
  }
}

// Returns a world with the ball near a post, a wall or the center, and players crowding around it.
fn close_call(edit rng: Rng) -> World {
  ball = body_near(edit rng, Body {}, [0, 16_000], [0, 3_000, 9_000])
  var now = World {
    player_count: 2 + rng.below(3),
    ball,
    score: Score { left: rng.below(300), right: rng.below(300) },
    kickoff_in: [0, 0, 0, 0, 0, 1, 2, 60][rng.below(8)],
  }

  for seat in 0..now.player_count {
    body = body_near(edit rng, ball, [0, 800, 1_100], [0, 800, 1_100])
    now.players[seat] = Player { body, cooldown: [0, 1, 2, 15][rng.below(4)] }
  }

  now
}

test "close calls that a match seldom has come out as they always have" {
  var rng = random.new(0), checksum: u64 = 0
  for _ in 0..50_000 {
    var row: Row = [0; 4]
    for seat in 0..4 { row[seat] = u8(rng.below(32)) }
    checksum = next_checksum(checksum, row, close_call(edit rng).step(row))
  }

  expect checksum == 14233311210745961419
}

// Returns a world in which players stand or run within about a move of touching the ball. Its speed
// is anything from a trickle to the most that it can have.
fn about_to_meet(edit rng: Rng) -> World {
  fastest = [4, 12, 150, 600][rng.below(4)]
  ball = Body { dx: rng.below(2 * fastest + 1) - fastest, dy: rng.below(2 * fastest + 1) - fastest }
  var now = World { player_count: 2 + rng.below(3), ball }
  for seat in 0..now.player_count {
    range = 801 + rng.below(fastest)
    x = rng.below(2 * range + 1) - range
    y = (range * range - x * x).isqrt() * (2 * rng.below(2) - 1)
    (dx, dy) = [(0, 0), (0, 0), (120, 0), (0, -120), (-85, 85)][rng.below(5)]
    now.players[seat] = Player { body: Body { x, y, dx, dy } }
  }

  now
}

test "rebounds off players come out as they always have" {
  var rng = random.new(0), checksum: u64 = 0
  var hard = 0, carried = 0, shared = 0, kicked = 0, stopped = 0
  for _ in 0..20_000 {
    var row: Row = [0; 4]
    for seat in 0..4 {
      row[seat] = if rng.below(4) == 0 { u8(rng.below(32)) } else { 0 }
    }

    before = about_to_meet(edit rng)
    after = before.step(row)
    checksum = next_checksum(checksum, row, after)

    met = after.players.filter(player => is_in_body(after.ball, player.body))
    speed = before.ball.dx.abs() + before.ball.dy.abs()
    if met.size > 0 and speed > 1_000 { hard += 1 }
    if met.any(player => player.body.dx != 0) { carried += 1 }
    if met.size > 1 { shared += 1 }
    if met.any(player => player.cooldown > 0) { kicked += 1 }
    if speed > 4 and after.ball == Body {} { stopped += 1 }
  }

  // A checksum only pins the kinds of rebound that happen.
  expect [hard, carried, shared, kicked, stopped].all(count => count >= 20)
  expect checksum == 6731735290919605309
}
