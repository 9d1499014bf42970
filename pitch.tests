fn after_running(take player: Player, buttons: Buttons, frames: Size) -> Player {
  for _ in 0..frames { player = player.run(buttons) }
  player
}

test "a player moves at once, reaches full speed, and stops when let go" {
  expect Player {}.run(button_right).body == Body { x: 30, dx: 30 }
  running = after_running(Player {}, button_up, 20)
  expect running.body.dy == -120
  expect after_running(running, 0, 20).body.dy == 0
}

test "running diagonally is as fast as running straight, to the nearest millimeter" {
  body = after_running(Player {}, button_left | button_down, 20).body
  expect (body.dx, body.dy) == (-85, 85)
}

test "opposite buttons cancel out" {
  expect Player {}.run(button_left | button_right | button_up | button_down) == Player {}
}

test "the walls stop a player" {
  expect after_running(Player {}, button_right | button_up, 300).body
    == Body { x: 16_000, y: -9_000 }
}

test "a kick needs the button, and the ball within reach" {
  expect Player {}.kicks(Body { x: 1_100 }, button_kick)
  expect not Player {}.kicks(Body { x: 1_101 }, button_kick)
  expect not Player {}.kicks(Body { x: 1_100 }, button_right)
}

test "a kick goes away from the player, who can kick again 15 frames later" {
  var player = Player {}
  ball = Body { x: -600, y: 800 }
  expect player.kick(ball) == Push { dx: -240, dy: 320 }
  expect not after_running(player, 0, 14).kicks(ball, button_kick)
  expect after_running(player, 0, 15).kicks(ball, button_kick)
}

test "a ball that's exactly under a player isn't pushed" {
  var player = Player {}
  expect player.bump(Body { dx: 50 }) == Push {}
  expect player.kick(Body {}) == Push {}
}

test "a ball that's in a player's body is pushed out only if they're closing" {
  expect Player {}.bump(Body { x: 800, dx: -100 }) == Push { dx: 150 }
  expect Player { body: Body { dy: 120 } }.bump(Body { y: 580 }) == Push { dy: 180 }
  expect Player {}.bump(Body { x: 801, dx: -100 }) == Push {}
  expect Player {}.bump(Body { x: 800, dx: 100 }) == Push {}
}

fn roll_among(ball: Body, players: [Player]) -> Roll {
  roll(ball, [Push {}], players.map(player => some(player)))
}

fn standing_at(x: X, y: Y) -> Player { Player { body: Body { x, y } } }

test "a move ends where it meets a body, and the ball rebounds at half the speed that they met" {
  expect roll_among(Body { x: 1_120, dx: -512 }, [Player {}]) == :rolled(Body { x: 800, dx: 252 })
  expect roll_among(Body { x: 1_313, dx: -512 }, [Player {}]) == :rolled(Body { x: 801, dx: -504 })

  runner = Player { body: Body { dy: 120 } }
  expect roll_among(Body { y: 740 }, [runner]) == :rolled(Body { y: 800, dy: 177 })
}

test "a ball that only trickles up to a standing player stops short of them" {
  expect roll_among(Body { x: 804, dx: -7 }, [Player {}]) == :rolled(Body { x: 804 })
  expect roll_among(Body { x: 804, dx: -8 }, [Player {}]) == :rolled(Body { x: 800, dx: 7 })
}

test "the ball rebounds from whoever it meets first, or from all that it meets at once" {
  shot = Body { dx: 512 }
  (near, far) = (standing_at(900, 0), standing_at(1_000, 300))
  expect roll_among(shot, each([near, far], [far, near])) == roll_among(shot, [near])

  pair = [standing_at(800, 480), standing_at(800, -480)]
  expect roll_among(shot, pair) == :rolled(Body { x: 160, dx: -460 })
}

test "a player on the goal line saves a shot whose move would have ended past it" {
  expect roll_among(Body { x: 15_450, y: 700, dx: 600 }, [standing_at(16_000, 0)]) is :rolled(_)
}

fn roll_freely(ball: Body) -> Roll { roll_among(ball, []) }

test "the ball slows, bounces off walls, and scores once it's past the line between the posts" {
  expect roll_freely(Body { dx: 64, dy: -1 }) == :rolled(Body { x: 64, y: -1, dx: 63 })
  expect roll_freely(Body { y: 8_990, dy: 64 }) == :bounced(Body { y: 8_946, dy: -63 })
  expect roll_freely(Body { x: 15_999, dx: 1 }) == :rolled(Body { x: 16_000 })
  expect roll_freely(Body { x: 16_000, y: 3_000, dx: 1 }) == :scored(:left, 3_000)
  expect roll_freely(Body { x: -16_000, y: -3_000, dx: -1 }) == :scored(:right, -3_000)
  expect roll_freely(Body { x: 16_000, y: 3_001, dx: 64 })
    == :bounced(Body { x: 15_936, y: 3_001, dx: -63 })
}

test "a slanting shot is judged by where its move ends, at each of the four posts" {
  (end, side) = (each(-1, 1), each(-1, 1))
  inward = Body { x: end * 15_990, y: side * 3_064, dx: end * 64, dy: side * -64 }
  expect roll_freely(inward) == :scored(if end == 1 { :left } else { :right }, side * 3_000)

  outward = Body { ..inward, y: side * 2_937, dy: side * 64 }
  expect roll_freely(outward)
    == :bounced(Body { x: end * 15_946, y: side * 3_001, dx: end * -63, dy: side * 63 })
}

test "a touch in the last frame can turn a shot in, or wide" {
  expect roll(Body { x: 16_000, y: 3_001, dx: 64 }, [Push { dy: -1 }], []) == :scored(:left, 3_000)
  expect roll(Body { x: 16_000, y: 3_000, dx: 64 }, [Push { dy: 1 }], [])
    == :bounced(Body { x: 15_936, y: 3_001, dx: -63 })
}

test "a ball that's hit into a corner comes back off both walls" {
  expect roll_freely(Body { x: -15_990, y: -8_980, dx: -64, dy: -128 })
    == :bounced(Body { x: -15_946, y: -8_892, dx: 63, dy: 126 })
}

test "pushes add up, to the ball's top speed" {
  expect roll(Body {}, [Push { dx: 400 }, Push { dx: -400 }], []) == :rolled(Body {})
  expect roll(Body {}, [Push { dx: 400 }, Push { dx: 400 }], [])
    == :rolled(Body { x: 600, dx: 590 })
}
