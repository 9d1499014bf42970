import ./pitch { button_down, button_kick, button_left, button_right }

const idle: Row = [0; 4]

fn after(take world: World, row: Row, frames: Size) -> World {
  for _ in 0..frames { world = world.step(row) }
  world
}

test "nothing happens until a button is pressed" {
  expect after(World { player_count: 4 }, idle, 100) == World { player_count: 4 }
}

test "a kick is reported for just the frame that it's made in" {
  kicked = World { player_count: 2, ball: Body { x: 3_000 } }.step([0, button_kick, 0, 0])
  expect kicked.latest == Happenings { kicks: [false, true, false, false] }
  expect kicked.ball == Body { x: 2_600, dx: -393 }
  expect kicked.step(idle).latest == Happenings {}
}

test "holding kick kicks once in 15 frames, if the ball stays within reach" {
  var world = World { player_count: 2 }, kicked_at = List<Int>()
  for frame in 0..40 {
    world = World { ..world, ball: Body { x: 3_000 } }.step([0, button_kick, 0, 0])
    if world.latest.kicks[1] { kicked_at.push(frame) }
  }

  expect kicked_at == [0, 15, 30]
}

test "a bounce is reported" {
  bounced = World { player_count: 2, ball: Body { y: 9_000, dy: 9 } }.step(idle)
  expect bounced.latest == Happenings { bounce: true }
}

test "a goal counts once, and a kickoff follows 60 frames later" {
  scored = World { player_count: 4, ball: Body { x: -15_900, dx: -200 } }.step(idle)
  expect scored.latest == Happenings { goal: :right } and scored.score == Score { right: 1 }

  celebrating = after(scored, [button_down; 4], 59)
  expect celebrating.ball == Body { x: -16_000 } and celebrating.players[0].body.y > 0
  expect celebrating.step(idle)
    == World { player_count: 4, score: Score { right: 1 }, latest: Happenings { kickoff: true } }
}

test "the dead ball lies on the end line, level with where its scoring move ended" {
  end = each(-1, 1)
  shot = Body { x: end * 15_900, y: 3_100, dx: end * 200, dy: -150 }
  expect World { player_count: 2, ball: shot }.step(idle).ball == Body { x: end * 16_000, y: 2_950 }
}

test "an empty seat doesn't move, kick or block" {
  shot = World { player_count: 3, ball: Body { x: 9_000, dx: 400 } }
  ended = after(shot, [0, 0, 0, button_left | button_kick], 30)
  expect ended.score == Score { left: 1 } and ended.players == lineup
  expect after(World { ..shot, player_count: 4 }, idle, 30).score == Score {}
}

fn only(seat: Seat) -> Seats { [seat == 0, seat == 1, seat == 2, seat == 3] }

test "a player who leaves doesn't run or kick, even in that frame" {
  start = World { player_count: 3, ball: Body { x: 3_000 } }
  row: Row = [0, button_left | button_kick, 0, 0]
  left = start.step(row, only(1))
  expect left == World { ..start, gone: only(1), latest: Happenings { departures: only(1) } }
  expect after(left, row, 30) == World { ..start, gone: only(1) }
}

test "a player who has gone doesn't block or bump the ball, and those in later seats still do" {
  shot = World { player_count: 4, ball: Body { x: each(2_000, 3_500), dx: 600 } }
  expect after(shot.step(idle, only(1)), idle, 40).ball.x < 11_000
  expect after(shot.step(idle, only(1)), idle, 10).ball.x > 5_000
  expect after(shot.step(idle, [false, true, false, true]), idle, 40).score == Score { left: 1 }
}

test "a player who has gone doesn't line up" {
  moved = after(World { player_count: 4, kickoff_in: 11 }, [button_down; 4], 10)
  restarted = moved.step(idle, only(2))
  expect restarted.latest == Happenings { kickoff: true, departures: only(2) }
  expect restarted.players == [lineup[0], lineup[1], moved.players[2], lineup[3]]
}

test "the last player's going leaves the game of one fewer" (ball: Body, rows: List<Row>) {
  var world = World { player_count: 4, ball }.step(idle, only(3))
  var smaller = World { player_count: 3, ball }.step(idle)
  for row in rows {
    (world, smaller) = (after(world, row, 20), after(smaller, row, 20))
    expect world == World { ..smaller, player_count: 4, gone: only(3) }
  }
}

fn mirrored_body(body: Body) -> Body { Body { ..body, x: -body.x, dx: -body.dx } }

fn mirrored_buttons(buttons: Buttons) -> Buttons {
  both = button_left | button_right
  if (buttons & both) == 0 or (buttons & both) == both { buttons } else { buttons ^ both }
}

test "neither team is favored" (ball: Body, rows: List<Row>) {
  var world = World { player_count: 4, ball }
  var mirror = World { player_count: 4, ball: mirrored_body(ball) }
  for row in rows {
    var swapped = idle
    for seat in 0..4 { swapped[seat ^ 1] = mirrored_buttons(row[seat]) }
    (world, mirror) = (after(world, row, 20), after(mirror, swapped, 20))

    expect mirror.ball == mirrored_body(world.ball)
    expect mirror.score == Score { left: world.score.right, right: world.score.left }
    for seat in 0..4 {
      expect mirror.players[seat ^ 1].body == mirrored_body(world.players[seat].body)
    }
  }
}
