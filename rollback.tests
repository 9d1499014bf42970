import ./pitch { Buttons, button_left, button_right, button_up }

// Has a player hold some buttons from frame `from` until just before frame `to`.
fn Session.hold(edit self, player: Seat, buttons: Buttons, from: Size, to: Size) {
  for frame in from..to { @add_input(Input { frame, player, buttons }) }
}

// Returns the last update.
fn Session.advance_by(edit self, ticks: Size) -> Update {
  for _ in 1..ticks { _ = @advance() }
  @advance()
}

test "my buttons act at once, with nobody else's known" {
  var session = Session(4, 8)
  session.hold(0, button_right, 0, 1)
  update = session.advance()
  expect update.world.players[0].body.dx == 30
  expect update.frames_played == 1 and update.frames_confirmed == 0
  expect session.confirmed_world() == World { player_count: 4 }
}

test "a friend who keeps holding the same buttons causes no replay" {
  var session = Session(2, 8)
  session.hold(0, 0, 0, 6)
  session.hold(1, button_up, 0, 1)
  guessed = session.advance_by(6)

  session.hold(1, button_up, 1, 6)
  update = session.settle()
  expect update.frames_replayed == 0 and update.frames_confirmed == 6
  expect session.confirmed_world() == guessed.world
}

test "a wrong guess is replayed from the frame where it went wrong" {
  var late = Session(2, 8)
  late.hold(0, button_up, 0, 6)
  late.hold(1, 0, 0, 2)
  var prompt = copy late
  prompt.hold(1, button_left, 2, 6)
  expected = prompt.advance_by(6).world

  expect late.advance_by(6).world != expected
  late.hold(1, button_left, 2, 3)
  update = late.settle()
  expect update.world == expected and update.frames_replayed == 4 and update.frames_confirmed == 3
}

test "the world waits when its history is full, and says for whom" {
  limit = each(0, 1, 8)
  var session = Session(4, limit)
  for player in [0, 2] { session.hold(player, button_up, 0, 20) }
  session.hold(3, 0, 1, 20)
  waiting = session.advance_by(15)
  expect waiting.frames_played == limit and waiting.waiting_for == [1, 3]

  session.hold(1, 0, 0, 1)
  expect session.advance().waiting_for == [3]

  session.hold(3, 0, 0, 1)
  resumed = session.advance()
  expect resumed.frames_played == limit + 1 and resumed.waiting_for.is_empty()
  expect session.advance().waiting_for == [1]
}

test "inputs that come early don't make the world run faster" {
  var session = Session(2, 8)
  for player in 0..2 { session.hold(player, button_up, 0, 100) }
  expect session.settle().frames_played == 0
  update = session.advance()
  expect update.frames_played == 1 and update.frames_confirmed == 1
}

test "an empty seat has no first missing frame" {
  expect Session(3, 8).first_missing(2) == 0
  expect Session(3, 8).first_missing(3) fails :no_such_player
}
