// Dropping a player, through the calls that a client makes.

import /events { Event }
import /pitch { Body, button_kick, button_left, button_right }
import /rollback { Session, Update }
import /roster { Dropout, Notice }
import ./helpers { advances, charge, confirmed_in, events_in, hold, progress }

fn play_until(edit session: Session, frames: Size) -> Update {
  for _ in session.frames_played()..frames { _ = session.advance() }
  session.settle()
}

fn play_until_waiting(edit session: Session) -> Update {
  loop {
    update = session.advance()
    if not update.waiting_for.is_empty() { return update }
  }
}

fn checksums(session: Session) -> List<u64> {
  List.filled_by(40, frame => session.checksum(frame)).filter_map(found => found?.value)
}

// Nobody presses anything. It has 40 frames of two players' inputs, and `heard` of player 2's.
fn idle_match_of_three(heard: Size) -> Session {
  var session = Session(3, 10)
  for player in 0..2 { hold(edit session, player, 0, 0, 39) }
  hold(edit session, 2, 0, 0, heard - 1)
  session
}

const from_0 = Notice { giver: 0, leaver: 2, frame: 10 }
const from_1 = Notice { giver: 1, leaver: 2, frame: 14 }
const started = Event { frame: 14, effect: :departure(2), status: :tentative }
const kept = Event { ..started, status: :confirmed }

test "two who heard different amounts from a leaver drop them at the higher frame" {
  var behind = idle_match_of_three(10), ahead = idle_match_of_three(14)
  expect progress(play_until_waiting(edit behind)) == (20, 10)
  expect progress(play_until_waiting(edit ahead)) == (24, 14)
  expect behind.give_notice(0, 2) == from_0 and ahead.give_notice(1, 2) == from_1
  expect behind.drop_frame(2) is none

  behind.add_notice(from_1)
  ahead.add_notice(from_0)
  expect behind.drop_frame(2) == 14 and ahead.drop_frame(2) == 14 and ahead.drop_frame(1) is none
  settled = ahead.settle()
  expect settled.events == [started, kept] and settled.frames_confirmed == 24
  expect settled.world.gone == [false, false, true, false]

  waiting = behind.advance()
  expect waiting.events == [started]
    and progress(waiting) == (20, 10)
    and waiting.waiting_for == [2]
  for frame in 10..=13 {
    behind.add_input(ahead.input(frame, 2) else panic("it was accepted"))
  }

  caught_up = behind.settle()
  expect caught_up.events == [kept] and caught_up.frames_confirmed == 20

  (ours, theirs) = (play_until(edit behind, 40), play_until(edit ahead, 40))
  expect progress(ours) == (40, 40) and progress(theirs) == (40, 40)
  expect ours.checksum == theirs.checksum

  // A checksum shows the drop from its frame on.
  var whole = idle_match_of_three(40)
  _ = play_until(edit whole, 40)
  for frame in 0..40 {
    expect (behind.checksum(frame) == whole.checksum(frame)) == (frame < 14)
  }
}

test "inputs that come after my notice confirm nothing, and from the drop frame on do nothing" {
  var session = idle_match_of_three(10)
  _ = play_until_waiting(edit session)
  expect session.give_notice(0, 2) == from_0
  hold(edit session, 2, 0, 10, 13)
  hold(edit session, 2, button_right, 14, 29)
  waiting = session.advance()
  expect progress(waiting) == (20, 10) and waiting.waiting_for == [2]
  expect session.give_notice(0, 2) == from_0

  session.add_notice(from_1)
  settled = session.settle()
  expect settled.frames_confirmed == 20 and settled.events == [started, kept]

  var other = idle_match_of_three(14)
  _ = other.give_notice(1, 2)
  other.add_notice(from_0)
  expect progress(play_until(edit session, 40)) == (40, 40)
  expect progress(play_until(edit other, 40)) == (40, 40)
  expect checksums(session) == checksums(other)

  // They're still accepted inputs, and so are any more.
  hold(edit session, 2, button_left, 30, 30)
  expect session.input(20, 2)?.buttons == button_right and session.first_missing(2) == 31
  expect hold(edit session, 2, 0, 20, 20) fails :conflict
  expect session.settle().frames_replayed == 0
}

test "a kick that the leaver was guessed to make is canceled" {
  var session = Session(3, 100)
  for player in [0, 2] { hold(edit session, player, 0, 0, 39) }
  hold(edit session, 1, button_left | button_kick, 0, 9)
  kick = Event { frame: 27, effect: :kick(1), status: :tentative }
  expect events_in(advances(edit session, 40)) == [kick]

  _ = session.give_notice(0, 1)
  session.add_notice(Notice { giver: 2, leaver: 1, frame: 10 })
  update = session.settle()
  departure = Event { frame: 10, effect: :departure(1), status: :tentative }
  expect update.events
    == [departure, Event { ..kick, status: :canceled }, Event { ..departure, status: :confirmed }]
  expect update.frames_replayed == 30 and update.frames_confirmed == 40
  expect update.world.ball == Body {}
}

test "a team that's empty from the start blocks nothing, even after a kickoff" {
  var session = Session(3, 0)
  expect session.give_notice(0, 1).frame == 0
  session.add_notice(Notice { giver: 2, leaver: 1, frame: 0 })
  hold(edit session, 0, charge, 0, 259)
  hold(edit session, 2, 0, 0, 259)
  expect confirmed_in(advances(edit session, 260)) == [
    (0, :departure(1)),
    (27, :kick(0)),
    (94, :goal(:left)),
    (154, :kickoff),
    (182, :kick(0)),
    (249, :goal(:left)),
  ]
}

test "drops go one at a time, and leave two players" {
  var session = Session(4, 8)
  _ = session.give_notice(0, 3)
  for _ in 0..2 { session.add_notice(Notice { giver: 1, leaver: 3, frame: 5 }) }
  expect session.add_notice(Notice { giver: 1, leaver: 3, frame: 6 }) fails :conflict
  expect session.add_notice(Notice { giver: 1, leaver: 1, frame: 5 }) fails :about_its_giver
  expect session.give_notice(0, 2) fails :one_at_a_time

  session.add_notice(Notice { giver: 2, leaver: 3, frame: 0 })
  expect session.give_notice(0, 2) == Notice { giver: 0, leaver: 2, frame: 0 }
  session.add_notice(Notice { giver: 1, leaver: 2, frame: 0 })
  expect session.drop_frame(3) == 5 and session.drop_frame(2) == 0
  expect session.give_notice(0, 1) fails :only_two_left

  var pair = Session(2, 8)
  expect pair.give_notice(0, 1) fails :only_two_left
}

test "the leaver's own client refuses a drop at a frame that it has confirmed" {
  var session = Session(3, 10)
  for player in 0..3 { hold(edit session, player, 0, 0, 19) }
  before = play_until(edit session, 20)
  pinned = checksums(session)
  session.add_notice(from_0)
  expect session.add_notice(from_1) fails :too_late(Dropout { player: 2, frame: 14 })
  expect session.settle() == before and checksums(session) == pinned and pinned.size == 20
  expect session.drop_frame(2) is none
}

test "a wait names the leaver along with anyone who's later" {
  var session = Session(4, 2)
  for player in [0, 2, 3] { hold(edit session, player, 0, 0, 9) }
  _ = session.give_notice(0, 3)
  expect play_until_waiting(edit session).waiting_for == [1, 3]
}

test "a drop in the far future leaves the present as it is" {
  var session = idle_match_of_three(10)
  _ = session.give_notice(0, 2)
  session.add_notice(Notice { ..from_1, frame: 1 << 56 })
  hold(edit session, 2, 0, 10, 19)
  waiting = play_until_waiting(edit session)
  expect progress(waiting) == (30, 20) and waiting.waiting_for == [2]
}
