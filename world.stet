// The rules of the game. A frame's world depends only on the one before it and on the buttons.

import bytes { Bytes }
import ./pitch { Body, Buttons, Player, Push, Team }

export const max_players: Int = 4

// After a goal, the ball is dead for this many frames.
const celebration_frames = 60

pub type PlayerCount = Int where 2 <= it <= max_players

// A player's number. Players 0 and 2 are the left team, and 1 and 3 are the right.
pub type Seat = Int where 0 <= it < max_players

// Everyone's buttons for one frame.
pub type Row = [Buttons; max_players]

pub type Countdown = Int where 0 <= it <= celebration_frames

pub data Score { left: Size = 0, right: Size = 0 }

// Something to play a sound for, or to draw. A goal holds the team that gets the point.
pub type Effect = kick(Seat) | bounce | goal(Team) | kickoff

// What happened during one frame.
pub data Happenings {
  kicks: [Bool; max_players] = [false; max_players],
  bounce: Bool = false,
  goal: Team? = none,
  kickoff: Bool = false,
}

pub data World {
  // Only this many of `players` are in the game. The others never move or touch the ball.
  player_count: PlayerCount,
  players: [Player; max_players] = lineup,
  ball: Body = Body {},
  score: Score = Score {},
  // The frames until play starts again after a goal, or 0 while the ball is in play.
  kickoff_in: Countdown = 0,
  // What happened in the frame that led here. Play effects from an update's events and not from
  // this, since a replay can change many frames.
  latest: Happenings = Happenings {},
}

// Checksums are of these bytes, so they cover any field that's added later.
pub World is Bytes

const lineup: [Player; max_players] = [
  Player { body: Body { x: -4_000 } },
  Player { body: Body { x: 4_000 } },
  Player { body: Body { x: -11_000 } },
  Player { body: Body { x: 11_000 } },
]

// Returns the world a frame later.
pub fn World.step(self, row: Row) -> World {
  // A team's score changes only by a goal that's reported, and the ball is dead after one.
  claim result.score.left == @score.left + if result.latest.has(:goal(:left)) { 1 } else { 0 }
  claim result.score.right == @score.right + if result.latest.has(:goal(:right)) { 1 } else { 0 }
  claim if result.latest.goal is not none { @kickoff_in == 0 and result.kickoff_in > 0 }

  var next = World { ..self, latest: Happenings {} }
  for seat in 0..@player_count { next.players[seat] = @players[seat].run(row[seat]) }
  if @kickoff_in > 0 { next.count_down() } else { next.play_ball(row) }
  next
}

fn World.count_down(edit self) {
  require @kickoff_in > 0

  @kickoff_in -= 1
  if @kickoff_in > 0 { return }

  (@players, @ball) = (lineup, Body {})
  @latest.kickoff = true
}

fn World.play_ball(edit self, row: Row) {
  var pushes = [Push {}; max_players]
  for seat in 0..@player_count {
    edit player = @players[seat]
    @latest.kicks[seat] = player.kicks(@ball, row[seat])
    pushes[seat] = if @latest.kicks[seat] { player.kick(@ball) } else { player.bump(@ball) }
  }

  match pitch.roll(@ball, pushes) {
    :rolled(ball) => @ball = ball
    :bounced(ball) => (@ball, @latest.bounce) = (ball, true)
    :scored(team) => @award_goal(team)
  }
}

fn World.award_goal(edit self, team: Team) {
  match team {
    :left => @score.left += 1
    :right => @score.right += 1
  }

  @ball = Body { x: if team is :left { pitch.half_length } else { -pitch.half_length }, y: @ball.y }
  @kickoff_in = celebration_frames
  @latest.goal = team
}

pub fn Happenings.has(self, effect: Effect) -> Bool {
  match effect {
    :kick(seat) => @kicks[seat]
    :bounce => @bounce
    :goal(team) => @goal == team
    :kickoff => @kickoff
  }
}
