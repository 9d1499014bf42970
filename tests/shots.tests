// Shots that players have reported, played from the kickoff with the buttons that they held.

import /inputs { Input }
import /pitch { Body, Buttons, button_down, button_kick, button_left, button_right, button_up }
import /rollback { Session }
import /world { PlayerCount, Seat, World }

// A player holds some buttons from the first frame to the last, including both.
data Hold { player: Seat, buttons: Buttons, first: Size, last: Size }

fn Hold.new(player: Seat, buttons: Buttons, first: Size, last: Size) -> Hold {
  Hold { player, buttons, first, last }
}

// Returns the world after each frame.
fn play(player_count: PlayerCount, holds: [Hold]) -> List<World> {
  var session = Session(player_count, 0), worlds = List<World>()
  for frame in 0..220 {
    for player in 0..player_count {
      var buttons: Buttons = 0
      for held in holds {
        if held.player == player and held.first <= frame <= held.last { buttons |= held.buttons }
      }

      session.add_input(Input { frame, player, buttons })
    }

    worlds.push(session.advance().world)
  }

  worlds
}

test "a shot that goes in off the side wall lies inside the post until the kickoff" {
  worlds = play(3, [
    Hold(0, button_up, 0, 3),
    Hold(0, button_right, 4, 29),
    Hold(1, button_up, 0, 39),
    Hold(2, button_up, 0, 5),
    Hold(2, button_right, 6, 93),
    Hold(0, button_kick, 120, 120),
    Hold(2, button_kick, 120, 120),
  ])

  expect worlds[140].latest.bounce and worlds[158].latest.goal == :left
  expect worlds[218].latest.kickoff
  for frame in 158..=217 { expect worlds[frame].ball == Body { x: 16_000, y: 2_887 } }
}

test "a shot that's drifting toward the post lies level with where it ended" {
  worlds = play(2, [
    Hold(0, button_up, 0, 1),
    Hold(0, button_right, 2, 26),
    Hold(0, button_kick, 60, 60),
    Hold(1, button_up, 0, 39),
  ])

  expect (worlds[60].ball.x, worlds[60].ball.y) == (390, 86)
  expect worlds[131].latest.goal == :left and worlds[131].ball == Body { x: 16_000, y: 2_910 }
}

// Players 0 and 2 kick together in frame 120, and player 1 tries to block.
fn expect_hard_shot_blocked(defense: [Hold]) {
  attack: List<Hold> = [
    Hold(0, button_up, 0, 5),
    Hold(0, button_right, 6, 32),
    Hold(2, button_up, 0, 5),
    Hold(2, button_right, 6, 90),
    Hold(0, button_kick, 120, 120),
    Hold(2, button_kick, 120, 120),
  ]

  worlds = play(3, attack + defense)
  expect (worlds[120].ball.x, worlds[120].ball.y) == (591, 538)

  entered = worlds.find_where(is_in_defender) else panic("the shot missed")
  out = worlds[entered..].first_where(now => not is_in_defender(now)) else panic("the ball stuck")
  (ball, defender) = (out.ball, out.players[1].body)
  toward_center = (defender.x - ball.x) * defender.x + (defender.y - ball.y) * defender.y
  expect toward_center > 0
}

fn is_in_defender(now: World) -> Bool {
  (across, down) = (now.ball.x - now.players[1].body.x, now.ball.y - now.players[1].body.y)
  across * across + down * down <= 800 * 800
}

test "a hard shot comes back off a player who runs at it" {
  expect_hard_shot_blocked([
    Hold(1, button_down, 0, 20),
    Hold(1, button_left, 21, 31),
    Hold(1, button_up | button_left, 110, 129),
  ])
}

test "a hard shot comes back off a player who stands still" {
  expect_hard_shot_blocked([Hold(1, button_down, 0, 13), Hold(1, button_left, 14, 31)])
}

test "a hard shot comes back off a player who holds kick" {
  expect_hard_shot_blocked([
    Hold(1, button_down, 0, 14),
    Hold(1, button_left, 15, 30),
    Hold(1, button_kick, 100, 129),
  ])
}
