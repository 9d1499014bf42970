// Matches with a winning score, through the calls that a client makes.

import /checksums { Checksum }
import /inputs { Input }
import /events { Event }
import /pitch { button_down, button_kick, button_left, button_right, button_up }
import /rollback { Outcome, Session, Update }
import /roster { Notice }
import /world { Score, WinningScore }
import ./helpers {
  advances, charge, confirmed_in, first_goal, guessed_goal, hold, known_goal, progress,
}

const one_nil = Outcome { winner: :left, score: Score { left: 1 }, last_frame: 94 }
const two_nil = Outcome { winner: :left, score: Score { left: 2 }, last_frame: 249 }

test "the winning goal ends the match, and nothing follows it" {
  var session = known_goal(Session.with_winning_score(2, 0, 1)), endless = known_goal(Session(2, 0))
  expect advances(edit session, 94) == advances(edit endless, 94)

  last = session.advance()
  expect last.events == [first_goal, Event { ..first_goal, status: :confirmed }]
    and last.outcome == one_nil
  expect last.checksum == Checksum { frame: 94, value: 14975544139407024971 }
  expect progress(last) == (95, 95) and last.waiting_for.is_empty()
  expect endless.advance() == Update { ..last, outcome: none }

  still = Update { ..last, events: [] }
  expect advances(edit session, 300).all(update => update == still) and session.settle() == still
}

test "play goes on after a goal that doesn't win" {
  var session = known_goal(Session.with_winning_score(2, 0, 2))
  updates = advances(edit session, 300)
  expect confirmed_in(updates)
    == [(27, :kick(0)), (94, :goal(:left)), (154, :kickoff), (182, :kick(0)), (249, :goal(:left))]
  expect updates[248].outcome is none and updates[249].outcome == two_nil
}

test "a match that nobody has won waits for more inputs" {
  var session = known_goal(each(Session.with_winning_score(2, 0, 3), Session(2, 0)))
  last = advances(edit session, 300)[299]
  expect progress(last) == (300, 300) and last.world.score == Score { left: 2 }
  expect last.outcome is none and session.advance().waiting_for == [0, 1]
}

test "a lead of one is enough" {
  var session = Session.with_winning_score(2, 0, 2)
  for (first, last) in [(0, 154), (310, 499)] {
    hold(edit session, 0, charge, first, last)
    hold(edit session, 1, button_up, first, last)
  }

  hold(edit session, 0, button_up, 155, 309)
  hold(edit session, 1, button_left | button_kick, 155, 309)
  updates = advances(edit session, 500)
  expect confirmed_in(updates).filter(((_, effect)) => effect is :goal(_))
    == [(94, :goal(:left)), (249, :goal(:right)), (404, :goal(:left))]
  expect updates[499].outcome
    == Outcome { winner: :left, score: Score { left: 2, right: 1 }, last_frame: 404 }
}

test "an own goal can win" {
  var session = Session.with_winning_score(2, 0, 1)
  hold(edit session, 1, button_up, 0, 299)
  hold(edit session, 0, button_up, 0, 19)
  hold(edit session, 0, button_right, 20, 89)
  hold(edit session, 0, button_down, 90, 109)
  hold(edit session, 0, 0, 110, 129)
  hold(edit session, 0, button_left | button_kick, 130, 299)
  updates = advances(edit session, 300)
  expect confirmed_in(updates).filter(((_, effect)) => effect is :kick(_)) == [(160, :kick(0))]
  expect updates[299].outcome
    == Outcome { winner: :right, score: Score { right: 1 }, last_frame: 227 }
}

test "a team that's empty hasn't lost yet" {
  var session = Session.with_winning_score(3, 0, 2)
  _ = session.give_notice(0, 1)
  session.add_notice(Notice { giver: 2, leaver: 1, frame: 0 })
  hold(edit session, 0, charge, 0, 299)
  hold(edit session, 2, 0, 0, 299)
  expect advances(edit session, 249).all(update => update.outcome is none)
  expect session.advance().outcome == two_nil
}

test "a winning score is from 1 to 99" {
  goals = each(0, 1, 99, 100)
  expect (WinningScore.of(goals) is not none) == (goals is 1 | 99)
}

test "inputs are still accepted or refused once the match is over" {
  var session = known_goal(Session.with_winning_score(2, 0, 1))
  before = advances(edit session, 96)[95]
  hold(edit session, 1, button_left, 300, 300)
  expect session.input(300, 1) == Input { frame: 300, player: 1, buttons: button_left }
  expect hold(edit session, 1, button_left, 200, 200) fails :conflict
  expect session.advance() == before
}

test "a winning goal that's a guess stills the world, but not the clock, and gives no result" {
  var session = guessed_goal(Session.with_winning_score(2, 299, 1))
  updates = advances(edit session, 300)
  expect updates[94].events == [first_goal] and updates[94].outcome is none
  for frame in 95..300 {
    expect updates[frame] == Update { ..updates[94], events: [], frames_played: frame + 1 }
  }

  expect session.advance().waiting_for == [1]
}

test "the result comes with the winning goal's confirmation, and needs no later input" {
  played = each(95, 96, 300)
  var session = guessed_goal(Session.with_winning_score(2, 299, 1))
  guessed = advances(edit session, played)[94]
  hold(edit session, 1, button_up, 0, 93)
  expect session.settle().outcome is none

  hold(edit session, 1, button_up, 94, each(94, 299))
  last = if each(true, false) { session.advance() } else { session.settle() }
  expect last.events == [Event { ..first_goal, status: :confirmed }] and last.outcome == one_nil
  expect last.checksum == Checksum { frame: 94, value: 14975544139407024971 }
  expect last.world == guessed.world and session.confirmed_world() == guessed.world
  expect progress(last) == (played, 95) and last.waiting_for.is_empty()
  expect session.advance() == Update { ..last, events: [] }
}

test "a winning goal that was really blocked leaves no trace" {
  var session = guessed_goal(Session.with_winning_score(2, 200, 1))
  var endless = guessed_goal(Session(2, 200))
  expect advances(edit session, 120)[119].world != advances(edit endless, 120)[119].world

  hold(edit session, 1, 0, 1, 119)
  hold(edit endless, 1, 0, 1, 119)
  update = session.advance()
  expect update.events.has(Event { ..first_goal, status: :canceled })
    and update == endless.advance()
}

test "a replay can find a winning goal that was missed, and cancels what followed it" {
  var session = guessed_goal(Session.with_winning_score(2, 200, 1))
  hold(edit session, 1, 0, 1, 1)
  _ = advances(edit session, 120)

  // Player 1 was guessed to have stopped in the ball's way, but only paused.
  hold(edit session, 1, button_up, 2, 299)
  last = session.advance()
  expect last.events.has(Event { frame: 98, effect: :bounce, status: :canceled })
  expect confirmed_in([last]) == [(27, :kick(0)), (94, :goal(:left))]
  expect last.outcome == one_nil and progress(last) == (120, 95)
}

// Returns a first to 1 that has played 120 frames, and has player 2's inputs for `heard` of them.
fn first_to_1_of_three(heard: Size) -> Session {
  var session = known_goal(Session.with_winning_score(3, 200, 1))
  hold(edit session, 2, 0, 0, heard - 1)
  _ = advances(edit session, 120)
  session
}

test "a notice holds back the result until it's agreed" {
  var session = first_to_1_of_three(94)
  _ = session.give_notice(0, 2)
  hold(edit session, 2, 0, 94, 119)
  expect session.settle().outcome is none

  frame = each(94, 95)
  session.add_notice(Notice { giver: 1, leaver: 2, frame })
  last = session.settle()
  expect last.outcome == one_nil and last.world.gone[2] == (frame == 94)
}

test "inputs and drops for frames after the last one change no update" {
  var session = first_to_1_of_three(94)
  hold(edit session, 2, 0, 94, 94)
  before = Update { ..session.advance(), events: [] }
  expect before.outcome == one_nil and progress(before) == (120, 95)

  expect session.give_notice(0, 2).frame == 95
  hold(edit session, 2, button_left, 95, 119)
  expect session.advance() == before

  session.add_notice(Notice { giver: 1, leaver: 2, frame: 90 })
  expect session.drop_frame(2) == 95 and session.advance() == before
}

test "a drop in the last frame comes too late once the match is over" {
  var session = first_to_1_of_three(95)
  session.add_notice(Notice { giver: 0, leaver: 2, frame: 94 })
  expect session.add_notice(Notice { giver: 1, leaver: 2, frame: 94 }) fails :too_late(_)
  expect session.settle().outcome == one_nil
}

test "a checksum from past the last frame disagrees, once the match is over" {
  var session = known_goal(Session.with_winning_score(2, 0, 1)), endless = known_goal(Session(2, 0))
  _ = advances(edit endless, 96)
  last = endless.checksum(94) else panic("it's confirmed")
  later = endless.checksum(95) else panic("it's confirmed")
  _ = advances(edit session, 94)
  expect session.compare(last) == :too_soon and session.compare(later) == :too_soon

  _ = session.advance()
  expect session.compare(last) == :agrees and session.compare(later) == :disagrees
}
