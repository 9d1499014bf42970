import ./pitch { Buttons, button_kick, button_left, button_right, button_up }

// Has a player hold some buttons from frame `from` until just before frame `to`.
fn Session.hold(edit self, player: Seat, buttons: Buttons, from: Size, to: Size) {
  for frame in from..to { @add_input(Input { frame, player, buttons }) }
}

// Returns the last update.
fn Session.advance_by(edit self, ticks: Size) -> Update {
  for _ in 1..ticks { _ = @advance() }
  @advance()
}

test "my buttons act at once, with nobody else's known" {
  var session = Session(4, 8)
  session.hold(0, button_right, 0, 1)
  update = session.advance()
  expect update.world.players[0].body.dx == 30
  expect update.frames_played == 1 and update.frames_confirmed == 0
  expect session.confirmed_world() == World { player_count: 4 }
}

test "a friend who keeps holding the same buttons causes no replay" {
  var session = Session(2, 8)
  session.hold(0, 0, 0, 6)
  session.hold(1, button_up, 0, 1)
  guessed = session.advance_by(6)

  session.hold(1, button_up, 1, 6)
  update = session.settle()
  expect update.frames_replayed == 0 and update.frames_confirmed == 6
  expect session.confirmed_world() == guessed.world
}

test "a wrong guess is replayed from the frame where it went wrong" {
  var late = Session(2, 8)
  late.hold(0, button_up, 0, 6)
  late.hold(1, 0, 0, 2)
  var prompt = copy late
  prompt.hold(1, button_left, 2, 6)
  expected = prompt.advance_by(6).world

  expect late.advance_by(6).world != expected
  late.hold(1, button_left, 2, 3)
  update = late.settle()
  expect update.world == expected and update.frames_replayed == 4 and update.frames_confirmed == 3
}

test "the world waits when its history is full, and says for whom" {
  limit = each(0, 1, 8)
  var session = Session(4, limit)
  for player in [0, 2] { session.hold(player, button_up, 0, 20) }
  session.hold(3, 0, 1, 20)
  waiting = session.advance_by(15)
  expect waiting.frames_played == limit and waiting.waiting_for == [1, 3]

  session.hold(1, 0, 0, 1)
  expect session.advance().waiting_for == [3]

  session.hold(3, 0, 0, 1)
  resumed = session.advance()
  expect resumed.frames_played == limit + 1 and resumed.waiting_for.is_empty()
  expect session.advance().waiting_for == [1]
}

test "inputs that come early don't make the world run faster" {
  var session = Session(2, 8)
  for player in 0..2 { session.hold(player, button_up, 0, 100) }
  expect session.settle().frames_played == 0
  update = session.advance()
  expect update.frames_played == 1 and update.frames_confirmed == 1
}

test "an empty seat has no first missing frame" {
  expect Session(3, 8).first_missing(2) == 0
  expect Session(3, 8).first_missing(3) fails :no_such_player
}

test "any accepted input can be read back, whether it's confirmed or early" {
  var session = Session(2, 8)
  for player in 0..2 { session.hold(player, button_up, 0, 3) }
  session.hold(1, button_left, 50, 51)
  expect session.advance_by(5).frames_confirmed == 3
  expect session.input(0, 1) == Input { frame: 0, player: 1, buttons: button_up }
  expect session.input(50, 1) == Input { frame: 50, player: 1, buttons: button_left }

  // A guess isn't an input.
  expect session.input(3, 1) is none and session.input(0, 2) is none
}

const charge: Buttons = button_right | button_kick

// Player 0 runs at the ball and kicks it toward the goal, and player 1 is guessed to be running out
// of the way.
fn open_goal() -> Session {
  var session = Session(2, 200)
  session.hold(0, charge, 0, 100)
  session.hold(1, button_up, 0, 1)
  session
}

fn Session.events_of(edit self, ticks: Size) -> List<Event> {
  var events = List<Event>()
  for _ in 0..ticks { events += @advance().events }
  events
}

const kick = Event { frame: 27, effect: :kick(0), status: :tentative }
const goal = Event { frame: 94, effect: :goal(:left), status: :tentative }

test "a goal is confirmed once, when the last input up to it arrives" {
  var session = open_goal()
  expect session.events_of(100) == [kick, goal]

  gap = each(50, goal.frame)
  session.hold(1, button_up, gap + 1, 100)
  session.hold(1, button_up, 0, gap)
  expect session.settle().events == [Event { ..kick, status: :confirmed }]
  expect session.confirmed_world().score.left == 0

  session.hold(1, button_up, gap, gap + 1)
  expect session.settle().events == [Event { ..goal, status: :confirmed }]

  session.hold(1, button_up, 0, 100)
  expect session.settle().events.is_empty() and session.confirmed_world().score.left == 1
}

test "a goal is canceled if it was really blocked, and the kick isn't started again" {
  var session = open_goal()
  expect session.advance_by(100).world.score.left == 1

  session.hold(1, 0, 1, 2)
  update = session.settle()
  expect update.world.score.left == 0

  // The ball now rebounds from player 1, and player 0 kicks it wide.
  expect update.events == [
    Event { ..kick, frame: 44 },
    Event { ..goal, status: :canceled },
    Event { frame: 98, effect: :bounce, status: :tentative },
  ]
}

test "a canceled effect is tentative again if a later replay brings it back" {
  var session = Session(2, 200)
  session.hold(0, charge, 0, 1)
  expect session.events_of(30) == [kick]

  session.hold(0, button_right, 1, 2)
  expect session.settle().events == [Event { ..kick, status: :canceled }]

  session.hold(0, charge, 2, 3)
  expect session.settle().events == [kick]
}

test "an effect that needed no guess is started and confirmed in one update" {
  var session = open_goal()
  session.hold(1, button_up, 0, 100)
  expect session.advance_by(kick.frame + 1).events == [kick, Event { ..kick, status: :confirmed }]
}

test "an update gives a replay's changes by frame, and then its confirmations by frame" {
  var session = open_goal()
  _ = session.advance_by(100)
  session.hold(1, 0, 1, 100)

  second_kick = Event { ..kick, frame: 44 }
  bounce = Event { frame: 98, effect: :bounce, status: :tentative }
  changes: List<Event> = [second_kick, Event { ..goal, status: :canceled }, bounce]
  confirmations = [kick, second_kick, bounce].map(event => Event { ..event, status: :confirmed })
  expect session.settle().events == changes + confirmations
}

test "only confirmed frames have checksums" {
  var behind = open_goal(), ahead = open_goal()
  expect behind.settle().checksum is none
  ahead.hold(1, button_up, 0, 10)
  latest = ahead.advance_by(20).checksum else panic("ten frames are confirmed")
  expect latest.frame == 9 and ahead.checksum(9) == latest and ahead.checksum(10) is none

  expect behind.advance_by(20).checksum == ahead.checksum(0)
  expect behind.compare(latest) == :too_soon

  behind.hold(1, button_up, 0, 15)
  _ = behind.settle()
  expect behind.compare(latest) == :agrees
}

test "a disagreement shows from its frame on, even if the worlds are the same afterward" {
  var ours = Session(2, 8), theirs = Session(2, 8)
  for frame in 0..20 {
    for player in 0..2 {
      ours.add_input(Input { frame, player, buttons: 0 })
      theirs.add_input(Input { frame, player, buttons: if frame == 5 { button_kick } else { 0 } })
    }
  }

  expect ours.advance_by(20).world == theirs.advance_by(20).world
  for frame in 0..20 {
    verdict = ours.compare(theirs.checksum(frame) else panic("it's confirmed"))
    expect verdict == if frame < 5 { :agrees } else { :disagrees }
  }
}
