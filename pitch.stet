// The pitch, and how players and the ball move on it.
//
// Lengths are in millimeters from the center spot, with x to the right and y downward, and speeds
// are in millimeters a frame. Division rounds toward zero, so neither direction is favored.

// How far the center of a player or of the ball can be from the center spot.
export const half_length: Int = 16_000
export const half_width: Int = 9_000

// Each goal reaches this far to either side of the middle of its end wall.
export const goal_half_width: Int = 3_000

export const player_radius: Int = 500
export const ball_radius: Int = 300

// A player can kick a ball whose center is at most this far from theirs, rounded down.
export const kick_reach: Int = 1_100

const run_speed = 120
const diagonal_run_speed = 85
const kick_speed = 400
const top_speed = 600
pub const frames_between_kicks = 15

// The buttons that one player holds during one frame, with a bit for each.
pub type Buttons = u8 where it < 32

export const button_up: u8 = 1
export const button_down: u8 = 2
export const button_left: u8 = 4
export const button_right: u8 = 8
export const button_kick: u8 = 16

pub type X = Int where -half_length <= it <= half_length
pub type Y = Int where -half_width <= it <= half_width
pub type Speed = Int where -top_speed <= it <= top_speed
pub type Cooldown = Int where 0 <= it <= frames_between_kicks

// A team is named for the goal that it defends.
pub type Team = left | right

// The position and velocity of a player or the ball.
pub data Body { x: X = 0, y: Y = 0, dx: Speed = 0, dy: Speed = 0 }

pub data Player {
  body: Body = Body {},
  // The frames until this player can kick again.
  cooldown: Cooldown = 0,
}

// A change in the ball's velocity.
pub data Push { dx: Speed = 0, dy: Speed = 0 }

// What came of a frame's movement of the ball. A goal holds the y at which the move ended.
pub type Roll = rolled(Body) | bounced(Body) | scored(Team, Y)

fn is_held(buttons: Buttons, button: u8) -> Bool { (buttons & button) != 0 }

table direction(backward: Bool, forward: Bool) -> Int {
  true  | false => -1
  false | true  => 1
  _     | _     => 0
}

// Returns the player a frame later. It takes a few frames to reach full speed, or to stop.
pub fn Player.run(self, buttons: Buttons) -> Player {
  across = direction(is_held(buttons, button_left), is_held(buttons, button_right))
  down = direction(is_held(buttons, button_up), is_held(buttons, button_down))
  speed = if across != 0 and down != 0 { diagonal_run_speed } else { run_speed }
  x = (@body.x + eased(@body.dx, across * speed)).clamp(-half_length, half_length)
  y = (@body.y + eased(@body.dy, down * speed)).clamp(-half_width, half_width)
  Player { body: Body { x, y, dx: x - @body.x, dy: y - @body.y }, cooldown: max(@cooldown - 1, 0) }
}

fn eased(speed: Speed, wanted: Speed) -> Speed { wanted + (speed - wanted) * 3 / 4 }

pub fn Player.kicks(self, ball: Body, buttons: Buttons) -> Bool {
  // The distance is rounded down to a whole millimeter.
  spec across = ball.x - @body.x
  spec down = ball.y - @body.y
  spec is_in_reach = across * across + down * down < (kick_reach + 1) * (kick_reach + 1)
  claim result == ((buttons & button_kick) == button_kick and @cooldown == 0 and is_in_reach)

  is_held(buttons, button_kick) and @cooldown == 0 and distance(@body, ball) <= kick_reach
}

// Sends the ball straight away from the player.
pub fn Player.kick(edit self, ball: Body) -> Push {
  @cooldown = frames_between_kicks
  push_away(@body, ball, kick_speed)
}

// Returns the push that the ball gets from running into the player, or being run into.
pub fn Player.bump(self, ball: Body) -> Push {
  apart = distance(@body, ball)
  if apart == 0 or apart > player_radius + ball_radius { return Push {} }

  closing = (@body.dx - ball.dx) * (ball.x - @body.x) + (@body.dy - ball.dy) * (ball.y - @body.y)
  push_away(@body, ball, (closing / apart * 3 / 2).clamp(0, top_speed))
}

// Returns the push that a player gives the ball. It's made of the code's own parts, so a claim that
// uses it says what follows from the pushes, and not that they're right.
pub spec fn Player.push_on(self, ball: Body, buttons: Buttons) -> Push {
  if @kicks(ball, buttons) { push_away(@body, ball, kick_speed) } else { @bump(ball) }
}

fn distance(a: Body, b: Body) -> Int {
  ((a.x - b.x) * (a.x - b.x) + (a.y - b.y) * (a.y - b.y)).isqrt()
}

fn push_away(from: Body, ball: Body, speed: Speed) -> Push {
  apart = distance(from, ball)
  if apart == 0 { return Push {} }  // No direction is away.

  Push {
    dx: limited((ball.x - from.x) * speed / apart),
    dy: limited((ball.y - from.y) * speed / apart),
  }
}

fn limited(speed: Int) -> Speed { speed.clamp(-top_speed, top_speed) }

// Moves the ball for a frame. The pushes are added up first, so their order doesn't matter.
pub fn roll<n>(ball: Body, pushes: [Push; n]) -> Roll {
  spec end = end_of_move(ball, pushes)
  claim every team: Team {
    (result is :scored(scorer, _) and scorer == team) == end.is_goal_for(team)
  }

  claim if result is :scored(_, level) { level == end.y }
  claim (result is :bounced(_)) == end.is_in_wall()
  claim if result is :rolled(rolled) { rolled.x == end.x and rolled.y == end.y }

  dx = limited(ball.dx + pushes.sum(push => push.dx))
  dy = limited(ball.dy + pushes.sum(push => push.dy))
  (x, y) = (ball.x + dx, ball.y + dy)
  (is_past_end, is_past_side) = (x.abs() > half_length, y.abs() > half_width)
  if is_past_end and y.abs() <= goal_half_width {
    return :scored(if x > 0 { :left } else { :right }, y)
  }

  moved = Body {
    x: reflected(x, half_length),
    y: reflected(y, half_width),
    dx: slowed(if is_past_end { -dx } else { dx }),
    dy: slowed(if is_past_side { -dy } else { dy }),
  }

  if is_past_end or is_past_side { :bounced(moved) } else { :rolled(moved) }
}

inline fn reflected(position: Int, wall: Int) -> Int { 2 * position.clamp(-wall, wall) - position }

fn slowed(speed: Speed) -> Speed { speed * 63 / 64 }

// A place that may be off the pitch.
pub spec data Spot { x: Int, y: Int }

// Returns where the ball's center would end its move if there were no walls.
pub spec fn end_of_move(ball: Body, pushes: [Push]) -> Spot {
  Spot {
    x: ball.x + max(-top_speed, min(ball.dx + pushes.sum(push => push.dx), top_speed)),
    y: ball.y + max(-top_speed, min(ball.dy + pushes.sum(push => push.dy), top_speed)),
  }
}

// Says that a spot is past the line that a team attacks, and between the posts or level with one.
pub spec fn Spot.is_goal_for(self, team: Team) -> Bool {
  -goal_half_width <= @y <= goal_half_width and match team {
    :left => @x > half_length
    :right => @x < -half_length
  }
}

// Says that a spot is neither on the pitch nor in a goal.
pub spec fn Spot.is_in_wall(self) -> Bool {
  is_on_pitch = -half_length <= @x <= half_length and -half_width <= @y <= half_width
  not (is_on_pitch or @is_goal_for(:left) or @is_goal_for(:right))
}

// Says that a ball is still, on the line that a team attacks, and no wider than the posts.
pub spec fn Body.lies_in_goal_for(self, team: Team) -> Bool {
  @dx == 0 and @dy == 0 and -goal_half_width <= @y <= goal_half_width and match team {
    :left => @x == half_length
    :right => @x == -half_length
  }
}
