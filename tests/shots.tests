// Shots that players have reported, played from the kickoff with the buttons that they held.

import /inputs { Input }
import /pitch { Body, Buttons, button_kick, button_right, button_up }
import /rollback { Session }
import /world { PlayerCount, Seat, World }

// A player holds some buttons from the first frame to the last, including both.
data Hold { player: Seat, buttons: Buttons, first: Size, last: Size }

fn hold(player: Seat, buttons: Buttons, first: Size, last: Size) -> Hold {
  Hold { player, buttons, first, last }
}

// Returns the world after each frame.
fn play(player_count: PlayerCount, holds: [Hold]) -> List<World> {
  var session = Session(player_count, 0), worlds = List<World>()
  for frame in 0..220 {
    for player in 0..player_count {
      var buttons: Buttons = 0
      for held in holds {
        if held.player == player and held.first <= frame <= held.last { buttons |= held.buttons }
      }

      session.add_input(Input { frame, player, buttons })
    }

    worlds.push(session.advance().world)
  }

  worlds
}

test "a shot that goes in off the side wall lies inside the post until the kickoff" {
  worlds = play(3, [
    hold(0, button_up, 0, 3),
    hold(0, button_right, 4, 29),
    hold(1, button_up, 0, 39),
    hold(2, button_up, 0, 5),
    hold(2, button_right, 6, 93),
    hold(0, button_kick, 120, 120),
    hold(2, button_kick, 120, 120),
  ])

  expect worlds[140].latest.bounce and worlds[158].latest.goal == :left
  expect worlds[218].latest.kickoff
  for frame in 158..=217 { expect worlds[frame].ball == Body { x: 16_000, y: 2_887 } }
}

test "a shot that's drifting toward the post lies level with where it ended" {
  worlds = play(2, [
    hold(0, button_up, 0, 1),
    hold(0, button_right, 2, 26),
    hold(0, button_kick, 60, 60),
    hold(1, button_up, 0, 39),
  ])

  expect (worlds[60].ball.x, worlds[60].ball.y) == (390, 86)
  expect worlds[131].latest.goal == :left and worlds[131].ball == Body { x: 16_000, y: 2_910 }
}
