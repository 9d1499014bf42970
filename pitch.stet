// The pitch, and how players and the ball move on it.
//
// Lengths are in millimeters from the center spot, with x to the right and y downward, and speeds
// are in millimeters a frame. Division rounds toward zero, so neither direction is favored.

part proofs/blocks

// How far the center of a player or of the ball can be from the center spot.
export const half_length: Int = 16_000
export const half_width: Int = 9_000

// Each goal reaches this far to either side of the middle of its end wall.
export const goal_half_width: Int = 3_000

export const player_radius: Int = 500
export const ball_radius: Int = 300

// A player can kick a ball whose center is at most this far from theirs, rounded down.
export const kick_reach: Int = 1_100

// A ball is in a player's body when their centers are at most this far apart.
const body_radius = player_radius + ball_radius

const run_speed = 120
const diagonal_run_speed = 85
const kick_speed = 400
const top_speed = 600
pub const frames_between_kicks = 15

// This is enough to turn the fastest ball right around.
const top_change = 2 * top_speed

// A ball that comes into a body leaves at least this fast. Any slower, and it could stop there, or
// slide around a player who's running until it came out behind them.
const least_rebound = 8

// The ball's move is tested against the players at this many points.
const steps_per_move = 16

// The buttons that one player holds during one frame, with a bit for each.
pub type Buttons = u8 where it < 32

export const button_up: u8 = 1
export const button_down: u8 = 2
export const button_left: u8 = 4
export const button_right: u8 = 8
export const button_kick: u8 = 16

pub type X = Int where -half_length <= it <= half_length
pub type Y = Int where -half_width <= it <= half_width
pub type Speed = Int where -top_speed <= it <= top_speed
pub type Change = Int where -top_change <= it <= top_change
pub type Cooldown = Int where 0 <= it <= frames_between_kicks
type Step = Int where 1 <= it <= steps_per_move

// How far the ball is from a player along one axis, which is never as much as two pitches.
type Offset = Int where -4 * half_length <= it <= 4 * half_length

// A team is named for the goal that it defends.
pub type Team = left | right

// The position and velocity of a player or the ball.
pub data Body { x: X = 0, y: Y = 0, dx: Speed = 0, dy: Speed = 0 }

pub data Player {
  body: Body = Body {},
  // The frames until this player can kick again.
  cooldown: Cooldown = 0,
}

// A change in the ball's velocity.
pub data Push { dx: Change = 0, dy: Change = 0 }

// The ball's position and velocity, as seen from a player.
data View { x: Offset, y: Offset, dx: Change, dy: Change }

// A move that's cut short by a player's body.
data Block {
  // How far through the move they met.
  step: Step,
  // How far the ball gets. Once they've met, it goes along with the player until the frame ends.
  across: Speed,
  down: Speed,
  push: Push,
}

// What came of a frame's movement of the ball. A goal holds the y at which the move ended.
pub type Roll = rolled(Body) | bounced(Body) | scored(Team, Y)

fn is_held(buttons: Buttons, button: u8) -> Bool { (buttons & button) != 0 }

table direction(backward: Bool, forward: Bool) -> Int {
  true  | false => -1
  false | true  => 1
  _     | _     => 0
}

// Returns the player a frame later. It takes a few frames to reach full speed, or to stop.
pub fn Player.run(self, buttons: Buttons) -> Player {
  across = direction(is_held(buttons, button_left), is_held(buttons, button_right))
  down = direction(is_held(buttons, button_up), is_held(buttons, button_down))
  speed = if across != 0 and down != 0 { diagonal_run_speed } else { run_speed }
  x = (@body.x + eased(@body.dx, across * speed)).clamp(-half_length, half_length)
  y = (@body.y + eased(@body.dy, down * speed)).clamp(-half_width, half_width)
  Player { body: Body { x, y, dx: x - @body.x, dy: y - @body.y }, cooldown: max(@cooldown - 1, 0) }
}

fn eased(speed: Speed, wanted: Speed) -> Speed { wanted + (speed - wanted) * 3 / 4 }

pub fn Player.kicks(self, ball: Body, buttons: Buttons) -> Bool {
  // The distance is rounded down to a whole millimeter.
  spec across = ball.x - @body.x
  spec down = ball.y - @body.y
  spec is_in_reach = across * across + down * down < (kick_reach + 1) * (kick_reach + 1)
  claim result == ((buttons & button_kick) == button_kick and @cooldown == 0 and is_in_reach)

  is_held(buttons, button_kick) and @cooldown == 0 and distance(@body, ball) <= kick_reach
}

pub fn Player.kick(edit self, ball: Body) -> Push {
  @cooldown = frames_between_kicks
  @push_of_kick(ball)
}

// A kick sends the ball straight away from the player. It's on top of any bump, since it couldn't
// turn a hard shot by itself.
fn Player.push_of_kick(self, ball: Body) -> Push {
  kick = push_along(ball.x - @body.x, ball.y - @body.y, kick_speed)
  bump = @bump(ball)
  push_of(kick.dx + bump.dx, kick.dy + bump.dy)
}

// Returns the push that the ball gets if it's already in the player's body, as in a squeeze.
pub fn Player.bump(self, ball: Body) -> Push {
  seen = @view_of(ball)
  if not seen.is_in_body() { return Push {} }

  push_along(seen.x, seen.y, max(seen.closing_speed() * 3 / 2, 0))
}

// Follows the ball's move, and stops it where it comes into the player's body, if it does. A fast
// ball could otherwise reach their middle, or pass it, before they had touched it.
fn Player.block(self, ball: Body) -> Block? {
  // However fast a ball comes from outside, it ends the frame no more than 150 mm into the body.
  spec was_outside = is_beyond(800, ball.x - @body.x + @body.dx, ball.y - @body.y + @body.dy)
  claim if was_outside {
    match result {
      some(block) => is_beyond(650, ball.x + block.across - @body.x, ball.y + block.down - @body.y)
      none => is_beyond(800, ball.x + ball.dx - @body.x, ball.y + ball.dy - @body.y)
    }
  }

  // Nobody blocks a ball without touching it, unless it was only trickling.
  claim if result is some(block) and (ball.dx.abs() >= 8 or ball.dy.abs() >= 8) {
    not is_beyond(800, ball.x + block.across - @body.x, ball.y + block.down - @body.y)
  }

  seen = @view_of(ball)
  proof far_off_stays_outside(seen)
  if seen.is_in_body() or seen.is_far_off() { return none }

  for step in 1..steps_per_move + 1 {
    // The ball was still outside a step ago, so it can't be far in now.
    invariant seen.is_outside_after(step - 1)

    met = seen.after(step)
    if not met.is_in_body() { continue }

    // Sending this one back faster than it came would keep it rattling in a narrow gap for ever.
    if @body.dx == 0 and @body.dy == 0 and length(ball.dx, ball.dy) < least_rebound {
      proof short_along_each_axis(ball.dx, ball.dy)
      return Block { step, across: 0, down: 0, push: Push { dx: -ball.dx, dy: -ball.dy } }
    }

    proof one_step_is_shallow(seen, step)
    closing = met.closing_speed()
    return Block {
      step,
      across: @body.dx + met.x - seen.x,
      down: @body.dy + met.y - seen.y,
      push: push_along(met.x, met.y, max(closing + max(closing / 2, least_rebound), 0)),
    }
  }

  none
}

// Returns the block by whoever the ball meets first. If that's several players at once, it stops at
// the mean of their places for it, and their pushes add up, so that no seat is favored.
fn first_block(ball: Body, players: [Player?]) -> Block? {
  var blocks = players.filter_map(player => (try player).block(ball))
  step = (try blocks.min_by(block => block.step)).step
  blocks.retain(block => block.step == step)
  Block {
    step,
    across: blocks.sum(block => block.across) / blocks.size,
    down: blocks.sum(block => block.down) / blocks.size,
    push: push_of(blocks.sum(block => block.push.dx), blocks.sum(block => block.push.dy)),
  }
}

// Returns the ball as the player saw it when the frame began. They've run since, and it hasn't
// moved.
fn Player.view_of(self, ball: Body) -> View {
  View {
    x: ball.x - (@body.x - @body.dx),
    y: ball.y - (@body.y - @body.dy),
    dx: ball.dx - @body.dx,
    dy: ball.dy - @body.dy,
  }
}

fn View.after(self, step: Step) -> View {
  proved require not @is_far_off()

  View { ..self, x: @x + @dx * step / steps_per_move, y: @y + @dy * step / steps_per_move }
}

fn View.is_in_body(self) -> Bool { @x * @x + @y * @y <= body_radius * body_radius }

// Says that the ball can't reach the body in one frame, which saves following most moves.
fn View.is_far_off(self) -> Bool {
  @x.abs() > body_radius + @dx.abs() or @y.abs() > body_radius + @dy.abs()
}

// Returns how fast the ball is nearing the player's center.
fn View.closing_speed(self) -> Int {
  claim result.abs() <= 8 * half_length * top_change

  apart = length(@x, @y)
  if apart == 0 { 0 } else { -(@x * @dx + @y * @dy) / apart }
}

// Returns the push that a player gives the ball. It's made of the code's own parts, so a claim that
// uses it says what follows from the pushes, and not that they're right.
pub spec fn Player.push_on(self, ball: Body, buttons: Buttons) -> Push {
  if @kicks(ball, buttons) { @push_of_kick(ball) } else { @bump(ball) }
}

fn length(x: Offset, y: Offset) -> Int { (x * x + y * y).isqrt() }

fn distance(a: Body, b: Body) -> Int { length(a.x - b.x, a.y - b.y) }

inline fn push_along(x: Offset, y: Offset, speed: Int) -> Push {
  apart = length(x, y)
  if apart == 0 { return Push {} }  // No direction is away.

  push_of(x * speed / apart, y * speed / apart)
}

fn push_of(dx: Int, dy: Int) -> Push {
  Push { dx: dx.clamp(-top_change, top_change), dy: dy.clamp(-top_change, top_change) }
}

fn limited(speed: Int) -> Speed { speed.clamp(-top_speed, top_speed) }

// Moves the ball for a frame, or until it meets one of the players. The pushes are added up first,
// so their order doesn't matter. A seat with nobody on the pitch is none.
pub fn roll<n>(ball: Body, pushes: [Push; n], players: [Player?]) -> Roll {
  spec end = end_of_move(ball, pushes, players)
  claim every team: Team {
    (result is :scored(scorer, _) and scorer == team) == end.is_goal_for(team)
  }

  claim if result is :scored(_, level) { level == end.y }
  claim (result is :bounced(_)) == end.is_in_wall()
  claim if result is :rolled(rolled) { rolled.x == end.x and rolled.y == end.y }

  var dx = limited(ball.dx + pushes.sum(push => push.dx))
  var dy = limited(ball.dy + pushes.sum(push => push.dy))
  var x = ball.x + dx, y = ball.y + dy
  if first_block(Body { ..ball, dx, dy }, players) is some(block) {
    (x, y) = (ball.x + block.across, ball.y + block.down)
    (dx, dy) = (limited(dx + block.push.dx), limited(dy + block.push.dy))
  }

  (is_past_end, is_past_side) = (x.abs() > half_length, y.abs() > half_width)
  if is_past_end and y.abs() <= goal_half_width {
    return :scored(if x > 0 { :left } else { :right }, y)
  }

  moved = Body {
    x: reflected(x, half_length),
    y: reflected(y, half_width),
    dx: slowed(if is_past_end { -dx } else { dx }),
    dy: slowed(if is_past_side { -dy } else { dy }),
  }

  if is_past_end or is_past_side { :bounced(moved) } else { :rolled(moved) }
}

inline fn reflected(position: Int, wall: Int) -> Int { 2 * position.clamp(-wall, wall) - position }

fn slowed(speed: Speed) -> Speed { speed * 63 / 64 }

// Says that an offset is longer than a radius. Claims use this and the code uses `is_in_body`, so
// that one slip can't change both.
spec fn is_beyond(radius: Int, x: Int, y: Int) -> Bool { x * x + y * y > radius * radius }

// A place that may be off the pitch.
pub spec data Spot { x: Int, y: Int }

// Returns where the ball's center would end its move if there were no walls. Like `push_on`, it
// takes the code's word for what the players do.
pub spec fn end_of_move(ball: Body, pushes: [Push], players: [Player?]) -> Spot {
  dx = max(-top_speed, min(ball.dx + pushes.sum(push => push.dx), top_speed))
  dy = max(-top_speed, min(ball.dy + pushes.sum(push => push.dy), top_speed))
  match first_block(Body { ..ball, dx, dy }, players) {
    some(block) => Spot { x: ball.x + block.across, y: ball.y + block.down }
    none => Spot { x: ball.x + dx, y: ball.y + dy }
  }
}

// Says that a spot is past the line that a team attacks, and between the posts or level with one.
pub spec fn Spot.is_goal_for(self, team: Team) -> Bool {
  -goal_half_width <= @y <= goal_half_width and match team {
    :left => @x > half_length
    :right => @x < -half_length
  }
}

// Says that a spot is neither on the pitch nor in a goal.
pub spec fn Spot.is_in_wall(self) -> Bool {
  is_on_pitch = -half_length <= @x <= half_length and -half_width <= @y <= half_width
  not (is_on_pitch or @is_goal_for(:left) or @is_goal_for(:right))
}

// Says that a ball is still, on the line that a team attacks, and no wider than the posts.
pub spec fn Body.lies_in_goal_for(self, team: Team) -> Bool {
  @dx == 0 and @dy == 0 and -goal_half_width <= @y <= goal_half_width and match team {
    :left => @x == half_length
    :right => @x == -half_length
  }
}
