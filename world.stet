// The rules of the game. A frame's world depends only on the one before it and on the buttons.

import bytes { Bytes }
import ./pitch { Body, Buttons, Player, Push, Spot, Team, Y }

export const max_players: Int = 4

// After a goal, the ball is dead for this many frames.
const celebration_frames = 60

pub type PlayerCount = Int where 2 <= it <= max_players

// A player's number. Players 0 and 2 are the left team, and 1 and 3 are the right.
pub type Seat = Int where 0 <= it < max_players

// Everyone's buttons for one frame.
pub type Row = [Buttons; max_players]

// A yes or a no for each player.
pub type Seats = [Bool; max_players]

pub const nobody: Seats = [false; max_players]

pub type Countdown = Int where 0 <= it <= celebration_frames

pub data Score { left: Size = 0, right: Size = 0 }

// How many goals win a match.
pub type WinningScore = Int where 1 <= it <= 99

// Returns the team that has reached the winning score, if the match has one.
pub fn Score.winner(self, winning_score: WinningScore?) -> Team? {
  claim (result is not none) == @is_final(winning_score)

  goals = try winning_score
  if @left >= goals { :left } else if @right >= goals { :right } else { none }
}

// Claims use this and the code uses `winner`, so that one slip can't change both.
pub spec fn Score.is_final(self, winning_score: WinningScore?) -> Bool {
  winning_score is some(goals) and max(@left, @right) >= goals
}

// Something to play a sound for, or to draw. A goal holds the team that gets the point.
pub type Effect = kick(Seat) | bounce | goal(Team) | kickoff | departure(Seat)

// What happened during one frame.
pub data Happenings {
  kicks: [Bool; max_players] = [false; max_players],
  bounce: Bool = false,
  goal: Team? = none,
  kickoff: Bool = false,
  departures: Seats = nobody,
}

pub data World {
  // Only this many of `players` are in the game. The others never move or touch the ball.
  player_count: PlayerCount,
  players: [Player; max_players] = lineup,
  // Who has been dropped. They're off the pitch, so don't draw them. Their entries in `players`
  // stay as they last were.
  gone: Seats = nobody,
  ball: Body = Body {},
  score: Score = Score {},
  // The frames until play starts again after a goal, or 0 while the ball is in play.
  kickoff_in: Countdown = 0,
  // What happened in the frame that led here. Play effects from an update's events and not from
  // this, since a replay can change many frames.
  latest: Happenings = Happenings {},
}

// Checksums are of these bytes, so they cover any field that's added later. Drops are left out,
// since older builds have none, and `next_checksum` adds them once there's been one.
pub World is Bytes { skip gone }
pub Happenings is Bytes { skip departures }

const lineup: [Player; max_players] = [
  Player { body: Body { x: -4_000 } },
  Player { body: Body { x: 4_000 } },
  Player { body: Body { x: -11_000 } },
  Player { body: Body { x: 11_000 } },
]

// Returns the world a frame later. Those who are `leaving` go before anything else happens.
pub fn World.step(self, row: Row, leaving: Seats = nobody) -> World {
  spec start = @without(leaving)

  // A departure is reported just when a player leaves, and they never come back.
  claim every seat: Seat { result.latest.includes(:departure(seat)) == leaving[seat] }
  claim every seat: Seat { result.gone[seat] == (@gone[seat] or leaving[seat]) }

  // Someone who has gone doesn't run, kick or line up.
  claim every seat: Seat {
    if result.gone[seat] {
      result.players[seat] == @players[seat] and not result.latest.includes(:kick(seat))
    }
  }

  // A team's score changes only by a goal that's reported, and the ball is dead after one.
  claim result.score.left == @score.left + if result.latest.includes(:goal(:left)) { 1 } else { 0 }
  claim result.score.right
    == @score.right + if result.latest.includes(:goal(:right)) { 1 } else { 0 }
  claim if result.latest.goal is not none { @kickoff_in == 0 and result.kickoff_in > 0 }

  // A ball that's in play scores or bounces by where its move ends, after everyone's pushes.
  spec end = start.after_runs(row).end_of_move(row)
  claim result.latest.includes(:goal(:left)) == (@kickoff_in == 0 and end.is_goal_for(:left))
  claim result.latest.includes(:goal(:right)) == (@kickoff_in == 0 and end.is_goal_for(:right))
  claim result.latest.includes(:bounce) == (@kickoff_in == 0 and end.is_in_wall())
  claim if @kickoff_in == 0 and result.latest.goal is none and not result.latest.bounce {
    result.ball.x == end.x and result.ball.y == end.y
  }

  claim if result.latest.goal is not none { result.ball.y == end.y }

  // A kick is reported just when a player makes one, and a kickoff when the countdown runs out.
  claim every seat: Seat {
    result.latest.includes(:kick(seat)) == start.after_runs(row).is_kicked_by(seat, row)
  }

  claim result.latest.includes(:kickoff) == (@kickoff_in == 1)

  // Only a kick starts a player's cooldown, and it runs down a frame at a time.
  claim @kickoff_in == 1 or every seat in 0..@player_count {
    result.gone[seat]
      or result.players[seat].cooldown
        == if result.latest.includes(:kick(seat)) {
          pitch.frames_between_kicks
        } else {
          max(@players[seat].cooldown - 1, 0)
        }
  }

  // Only a goal starts the countdown. It runs down a frame at a time while the ball lies still, so
  // play can't stop for good, or start again without a kickoff.
  claim result.kickoff_in
    == if result.latest.goal is none { max(@kickoff_in - 1, 0) } else { celebration_frames }
  claim if @kickoff_in > 1 { result.ball == @ball }
  claim if @kickoff_in == 1 {
    result.ball == Body {}
      and every seat: Seat { result.gone[seat] or result.players[seat] == lineup[seat] }
  }

  claim result.player_count == @player_count

  // Each player moves by their own buttons alone, unless they're lining up.
  claim @kickoff_in == 1
    or every seat: Seat { result.players[seat].body == start.runner(seat, row).body }

  // No team concedes unless the ball was within a meter of its own goal's mouth.
  claim if result.score.left != @score.left { @ball.x > 15_000 and -4_000 < @ball.y < 4_000 }
  claim if result.score.right != @score.right { @ball.x < -15_000 and -4_000 < @ball.y < 4_000 }

  // No goal looks like a miss: the ball comes to rest in the mouth of the goal that it went into.
  claim if result.latest.goal is some(team) { result.ball.lies_in_goal_for(team) }

  var next = World { ..self, latest: Happenings { departures: leaving } }
  for seat in 0..max_players {
    if leaving[seat] { next.gone[seat] = true }
    if next.is_on_pitch(seat) { next.players[seat] = @players[seat].run(row[seat]) }
  }

  if @kickoff_in > 0 { next.count_down() } else { next.play_ball(row) }
  next
}

fn World.is_on_pitch(self, seat: Seat) -> Bool { seat < @player_count and not @gone[seat] }

// Says that no team has more than the winning score, and that one that has it has just scored.
pub spec fn World.keeps_to(self, winning_score: WinningScore?) -> Bool {
  if winning_score is some(goals) {
    (@score.left < goals or (@score.left == goals and @latest.goal == :left))
      and (@score.right < goals or (@score.right == goals and @latest.goal == :right))
  }
}

// Claims use this and the code uses `is_on_pitch`, so that one slip can't change both.
spec fn World.is_playing(self, seat: Seat) -> Bool { not (@gone[seat] or seat >= @player_count) }

spec fn World.without(self, leaving: Seats) -> World {
  World {
    ..self,
    gone: [
      @gone[0] or leaving[0],
      @gone[1] or leaving[1],
      @gone[2] or leaving[2],
      @gone[3] or leaving[3],
    ],
  }
}

// Returns the world partway through a frame, when the players have moved and the ball hasn't.
spec fn World.after_runs(self, row: Row) -> World {
  World { ..self, players: [@runner(0, row), @runner(1, row), @runner(2, row), @runner(3, row)] }
}

spec fn World.runner(self, seat: Seat, row: Row) -> Player {
  if @is_playing(seat) { @players[seat].run(row[seat]) } else { @players[seat] }
}

spec fn World.is_kicked_by(self, seat: Seat, row: Row) -> Bool {
  @is_playing(seat) and @kickoff_in == 0 and @players[seat].kicks(@ball, row[seat])
}

spec fn World.end_of_move(self, row: Row) -> Spot {
  pushes = [@push_by(0, row), @push_by(1, row), @push_by(2, row), @push_by(3, row)]
  pitch.end_of_move(@ball, pushes, [@blocker(0), @blocker(1), @blocker(2), @blocker(3)])
}

spec fn World.blocker(self, seat: Seat) -> Player? {
  if @is_playing(seat) { @players[seat] } else { none }
}

spec fn World.push_by(self, seat: Seat, row: Row) -> Push {
  if @is_playing(seat) { @players[seat].push_on(@ball, row[seat]) } else { Push {} }
}

fn World.count_down(edit self) {
  require @kickoff_in > 0

  @kickoff_in -= 1
  if @kickoff_in > 0 { return }

  for seat in 0..max_players {
    if not @gone[seat] { @players[seat] = lineup[seat] }
  }

  @ball = Body {}
  @latest.kickoff = true
}

fn World.play_ball(edit self, row: Row) {
  proved require @kickoff_in == 0 and @latest == Happenings { departures: @latest.departures }
  claim every seat: Seat { @latest.kicks[seat] == (old self).is_kicked_by(seat, row) }
  claim every seat: Seat { @players[seat].body == (old @players)[seat].body }

  spec end = (old self).end_of_move(row)
  claim every team: Team { @latest.includes(:goal(team)) == end.is_goal_for(team) }
  claim @latest.includes(:bounce) == end.is_in_wall()
  claim if @latest.goal is none and not @latest.bounce { @ball.x == end.x and @ball.y == end.y }
  claim if @latest.goal is not none { @ball.y == end.y }

  var runners: [Player?; max_players] = [none; max_players], pushes = [Push {}; max_players]
  for seat in 0..max_players {
    if not @is_on_pitch(seat) { continue }
    edit player = @players[seat]
    runners[seat] = player
    @latest.kicks[seat] = player.kicks(@ball, row[seat])
    pushes[seat] = if @latest.kicks[seat] { player.kick(@ball) } else { player.bump(@ball) }
  }

  match pitch.roll(@ball, pushes, runners) {
    :rolled(ball) => @ball = ball
    :bounced(ball) => (@ball, @latest.bounce) = (ball, true)
    :scored(team, y) => @award_goal(team, y)
  }
}

fn World.award_goal(edit self, team: Team, y: Y) {
  match team {
    :left => @score.left += 1
    :right => @score.right += 1
  }

  @ball = Body { x: if team is :left { pitch.half_length } else { -pitch.half_length }, y }
  @kickoff_in = celebration_frames
  @latest.goal = team
}

// Says that an effect happened. Claims use this and the code uses `has`, so that one slip can't
// change both.
pub spec fn Happenings.includes(self, effect: Effect) -> Bool {
  (@kickoff and effect is :kickoff)
    or (effect is :kick(seat) and @kicks[seat])
    or (effect is :departure(leaver) and @departures[leaver])
    or (@bounce and effect is :bounce)
    or (@goal is some(team) and effect == :goal(team))
}

pub fn Happenings.has(self, effect: Effect) -> Bool {
  claim result == @includes(effect)

  match effect {
    :kick(seat) => @kicks[seat]
    :bounce => @bounce
    :goal(team) => @goal == team
    :kickoff => @kickoff
    :departure(seat) => @departures[seat]
  }
}
