import ./pitch { button_kick, button_left, button_right, button_up }
import ./tests/helpers {
  advances, charge, events_in, first_goal, first_kick, guessed_goal, hold, last_of,
}

test "my buttons act at once, with nobody else's known" {
  var session = Session(4, 8)
  hold(edit session, 0, button_right, 0, 0)
  update = session.advance()
  expect update.world.players[0].body.dx == 30
  expect update.frames_played == 1 and update.frames_confirmed == 0
  expect session.confirmed_world() == World { player_count: 4 }
}

test "a friend who keeps holding the same buttons causes no replay" {
  var session = Session(2, 8)
  hold(edit session, 0, 0, 0, 5)
  hold(edit session, 1, button_up, 0, 0)
  guessed = last_of(advances(edit session, 6))

  hold(edit session, 1, button_up, 1, 5)
  update = session.settle()
  expect update.frames_replayed == 0 and update.frames_confirmed == 6
  expect session.confirmed_world() == guessed.world
}

test "a wrong guess is replayed from the frame where it went wrong" {
  var late = Session(2, 8)
  hold(edit late, 0, button_up, 0, 5)
  hold(edit late, 1, 0, 0, 1)
  var prompt = copy late
  hold(edit prompt, 1, button_left, 2, 5)
  expected = last_of(advances(edit prompt, 6)).world

  expect last_of(advances(edit late, 6)).world != expected
  hold(edit late, 1, button_left, 2, 2)
  update = late.settle()
  expect update.world == expected and update.frames_replayed == 4 and update.frames_confirmed == 3
}

test "the world waits when its history is full, and says for whom" {
  limit = each(0, 1, 8)
  var session = Session(4, limit)
  for player in [0, 2] { hold(edit session, player, button_up, 0, 19) }
  hold(edit session, 3, 0, 1, 19)
  waiting = last_of(advances(edit session, 15))
  expect waiting.frames_played == limit and waiting.waiting_for == [1, 3]

  hold(edit session, 1, 0, 0, 0)
  expect session.advance().waiting_for == [3]

  hold(edit session, 3, 0, 0, 0)
  resumed = session.advance()
  expect resumed.frames_played == limit + 1 and resumed.waiting_for.is_empty()
  expect session.advance().waiting_for == [1]
}

test "inputs that come early don't make the world run faster" {
  var session = Session(2, 8)
  for player in 0..2 { hold(edit session, player, button_up, 0, 99) }
  expect session.settle().frames_played == 0
  update = session.advance()
  expect update.frames_played == 1 and update.frames_confirmed == 1
}

test "an empty seat has no first missing frame" {
  expect Session(3, 8).first_missing(2) == 0
  expect Session(3, 8).first_missing(3) fails :no_such_player
}

test "any accepted input can be read back, whether it's confirmed or early" {
  var session = Session(2, 8)
  for player in 0..2 { hold(edit session, player, button_up, 0, 2) }
  hold(edit session, 1, button_left, 50, 50)
  expect last_of(advances(edit session, 5)).frames_confirmed == 3
  expect session.input(0, 1) == Input { frame: 0, player: 1, buttons: button_up }
  expect session.input(50, 1) == Input { frame: 50, player: 1, buttons: button_left }

  // A guess isn't an input.
  expect session.input(3, 1) is none and session.input(0, 2) is none
}

test "a goal is confirmed once, when the last input up to it arrives" {
  var session = guessed_goal(Session(2, 200))
  expect events_in(advances(edit session, 100)) == [first_kick, first_goal]

  gap = each(50, first_goal.frame)
  hold(edit session, 1, button_up, gap + 1, 99)
  hold(edit session, 1, button_up, 0, gap - 1)
  expect session.settle().events == [Event { ..first_kick, status: :confirmed }]
  expect session.confirmed_world().score.left == 0

  hold(edit session, 1, button_up, gap, gap)
  expect session.settle().events == [Event { ..first_goal, status: :confirmed }]

  hold(edit session, 1, button_up, 0, 99)
  expect session.settle().events.is_empty() and session.confirmed_world().score.left == 1
}

test "a goal is canceled if it was really blocked, and the kick isn't started again" {
  var session = guessed_goal(Session(2, 200))
  expect last_of(advances(edit session, 100)).world.score.left == 1

  hold(edit session, 1, 0, 1, 1)
  update = session.settle()
  expect update.world.score.left == 0

  // The ball now rebounds from player 1, and player 0 kicks it wide.
  expect update.events == [
    Event { ..first_kick, frame: 44 },
    Event { ..first_goal, status: :canceled },
    Event { frame: 98, effect: :bounce, status: :tentative },
  ]
}

test "a canceled effect is tentative again if a later replay brings it back" {
  var session = Session(2, 200)
  hold(edit session, 0, charge, 0, 0)
  expect events_in(advances(edit session, 30)) == [first_kick]

  hold(edit session, 0, button_right, 1, 1)
  expect session.settle().events == [Event { ..first_kick, status: :canceled }]

  hold(edit session, 0, charge, 2, 2)
  expect session.settle().events == [first_kick]
}

test "an effect that needed no guess is started and confirmed in one update" {
  var session = guessed_goal(Session(2, 200))
  hold(edit session, 1, button_up, 0, 99)
  expect last_of(advances(edit session, first_kick.frame + 1)).events
    == [first_kick, Event { ..first_kick, status: :confirmed }]
}

test "an update gives a replay's changes by frame, and then its confirmations by frame" {
  var session = guessed_goal(Session(2, 200))
  _ = advances(edit session, 100)
  hold(edit session, 1, 0, 1, 99)

  second_kick = Event { ..first_kick, frame: 44 }
  bounce = Event { frame: 98, effect: :bounce, status: :tentative }
  changes: List<Event> = [second_kick, Event { ..first_goal, status: :canceled }, bounce]
  confirmations =
    [first_kick, second_kick, bounce].map(event => Event { ..event, status: :confirmed })
  expect session.settle().events == changes + confirmations
}

test "only confirmed frames have checksums" {
  var behind = guessed_goal(Session(2, 200)), ahead = guessed_goal(Session(2, 200))
  expect behind.settle().checksum is none
  hold(edit ahead, 1, button_up, 0, 9)
  latest = last_of(advances(edit ahead, 20)).checksum else panic("ten frames are confirmed")
  expect latest.frame == 9 and ahead.checksum(9) == latest and ahead.checksum(10) is none

  expect last_of(advances(edit behind, 20)).checksum == ahead.checksum(0)
  expect behind.compare(latest) == :too_soon

  hold(edit behind, 1, button_up, 0, 14)
  _ = behind.settle()
  expect behind.compare(latest) == :agrees
}

test "a disagreement shows from its frame on, even if the worlds are the same afterward" {
  var ours = Session(2, 8), theirs = Session(2, 8)
  for frame in 0..20 {
    for player in 0..2 {
      ours.add_input(Input { frame, player, buttons: 0 })
      theirs.add_input(Input { frame, player, buttons: if frame == 5 { button_kick } else { 0 } })
    }
  }

  expect last_of(advances(edit ours, 20)).world == last_of(advances(edit theirs, 20)).world
  for frame in 0..20 {
    verdict = ours.compare(theirs.checksum(frame) else panic("it's confirmed"))
    expect verdict == if frame < 5 { :agrees } else { :disagrees }
  }
}
