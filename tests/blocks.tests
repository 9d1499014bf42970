// Shoots at a lone player from all around, and watches where the ball goes. It's judged only by the
// worlds that a caller sees, with none of the game's own geometry.

import random { Rng }
import /pitch { Body, Buttons, Player, Speed, button_kick, button_right }
import /world { Row, Seat, World }

// A player at the center spot holds some buttons, and has done for long enough to run steadily.
data Shot { seat: Seat, buttons: Buttons, now: World }

// The ball's position and velocity, as seen from the player.
data View { x: Int, y: Int, dx: Int, dy: Int }

fn Shot.view(self) -> View {
  (ball, body) = (@now.ball, @now.players[@seat].body)
  View { x: ball.x - body.x, y: ball.y - body.y, dx: ball.dx - body.dx, dy: ball.dy - body.dy }
}

fn Shot.step(edit self) {
  var row: Row = [0; 4]
  row[@seat] = @buttons
  @now = @now.step(row)
}

fn View.is_in_body(self) -> Bool { @x * @x + @y * @y <= 800 * 800 }

// It's positive if the ball is beyond the player, going by the way that it was coming.
fn View.lead(self, coming: View) -> Int { @x * coming.dx + @y * coming.dy }

// Says that the ball is coming on a line that passes this near to the player's center.
fn View.is_aimed_within(self, miss: Int) -> Bool {
  cross = @x * @dy - @y * @dx
  @lead(self) < 0 and cross * cross <= miss * miss * (@dx * @dx + @dy * @dy)
}

// Leans toward the top speed, and toward a ball that barely gains on the player.
fn any_speed(edit rng: Rng, running: Speed) -> Speed {
  match rng.below(4) {
    0 => 1_200 * rng.below(2) - 600
    1 => (running + rng.below(21) - 10).clamp(-600, 600)
    else => rng.below(1_201) - 600
  }
}

// Returns a shot from about `range` away, on a line that misses the center by about `miss`.
fn any_shot(edit rng: Rng, buttons: Buttons, range: Int, miss: Int) -> Shot {
  var runner = Player {}
  for _ in 0..20 { runner = runner.run(buttons) }
  body = Body { dx: runner.body.dx, dy: runner.body.dy }

  (dx, dy) = (any_speed(edit rng, body.dx), any_speed(edit rng, body.dy))
  angle = F64(dy - body.dy).atan2(F64(dx - body.dx))
  along = -F64(range * range - miss * miss).sqrt()
  x = (along * angle.cos() - F64(miss) * angle.sin()).to_int_clamped(-9_000, 9_000)
  y = (along * angle.sin() + F64(miss) * angle.cos()).to_int_clamped(-9_000, 9_000)

  far_off = Player { body: Body { x: 16_000, y: 9_000 } }
  var now = World { player_count: 4, players: [far_off; 4], ball: Body { x, y, dx, dy } }
  seat = rng.below(4)
  now.players[seat] = Player { body, cooldown: if rng.below(2) == 0 { 0 } else { rng.below(16) } }
  Shot { seat, buttons, now }
}

// Plays until the ball has been in the body and come out, and returns how it came and how it left.
fn Shot.pass_through(edit self) -> (View, View)? {
  var coming = @view()
  for _ in 0..30 {
    if coming.is_in_body() or coming.lead(coming) >= 0 { return none }
    @step()
    if @view().is_in_body() { break }
    coming = @view()
  }

  if not @view().is_in_body() { return none }
  for _ in 0..30 {
    @step()
    if not @view().is_in_body() { return (coming, @view()) }
  }

  panic("the ball never came out")
}

test "a ball that hits a player square comes out on the half that it came in by" {
  var rng = random.new(1), hits = 0
  for _ in 0..100_000 {
    range = 801 + rng.below([3, 30, 1_500][rng.below(3)])
    miss = [-200, 200, rng.below(401) - 200][rng.below(3)]
    var shot = any_shot(edit rng, u8(rng.below(32)), range, miss)
    if shot.pass_through() is some((coming, leaving)) and coming.is_aimed_within(200) {
      expect leaving.lead(coming) < 0
      hits += 1
    }
  }

  expect hits > 40_000
}

test "a shot that comes off a wall and into a body in one frame is sent back, kick or no kick" {
  buttons = each(0, button_kick)
  for speed in 300..=600 by 20 {
    // The rest of its move has taken it from the wall into the body.
    for y in 9_000 - speed..8_790 by 7 {
      var shot = Shot { seat: 0, buttons, now: World { player_count: 2 } }
      shot.now.players[0].body = Body { y: 8_000 }
      shot.now.ball = Body { x: 100, y, dy: -speed }
      coming = shot.view()
      while shot.view().is_in_body() { shot.step() }
      expect shot.view().lead(coming) < 0
    }
  }
}

test "a ball that clips a player's edge glances off and goes on" {
  var rng = random.new(2), clips = 0
  for _ in 0..20_000 {
    miss = (680 + rng.below(100)) * (2 * rng.below(2) - 1)
    var shot = any_shot(edit rng, u8(rng.below(16)), 801 + rng.below(30), miss)
    if shot.view().dx.abs() + shot.view().dy.abs() < 100 { continue }  // It's a touch, not a shot.

    if shot.pass_through() is some((coming, leaving)) {
      expect leaving.dx * coming.dx + leaving.dy * coming.dy > 0
      expect (leaving.dy * coming.dx - leaving.dx * coming.dy) * miss > 0
      clips += 1
    }
  }

  expect clips > 15_000
}

test "a player can dribble a slow ball ahead of them" {
  var now = World { player_count: 2, ball: Body { x: -3_000, dx: each(0, 5, 60, 119) } }
  now.players[1].body.y = 9_000
  for _ in 0..120 {
    now = now.step([button_right, 0, 0, 0])
    expect 700 < now.ball.x - now.players[0].body.x < 2_000 and now.ball.y == 0
  }
}

test "a ball comes to rest in any gap between a wall and a standing player" {
  aside = each(0, 50, 300)
  for gap in -100..100 {
    var now = World { player_count: 2, ball: Body { x: aside, y: 9_000, dy: -100 } }
    now.players[0] = Player { body: Body { y: 9_000 - 800 - gap } }
    for _ in 0..200 { now = now.step([0; 4]) }
    expect (now.ball.dx, now.ball.dy) == (0, 0)
  }
}
