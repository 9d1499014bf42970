// Helpers for the tests that call a session as a client would. compatibility.tests uses none of
// them, so that no edit here can change its inputs.

import /events { Event }
import /inputs { Input }
import /pitch { Buttons, button_kick, button_right, button_up }
import /rollback { Session, Update }
import /world { Effect, Seat }

// If player 0 holds these from the start and nobody's in the way, they make this kick and this
// goal.
pub const charge: Buttons = button_right | button_kick
pub const first_kick = Event { frame: 27, effect: :kick(0), status: :tentative }
pub const first_goal = Event { frame: 94, effect: :goal(:left), status: :tentative }

// Has a player hold some buttons in the frames from `first` to `last`, including both.
pub fn hold(edit session: Session, player: Seat, buttons: Buttons, first: Size, last: Size) {
  for frame in first..=last { session.add_input(Input { frame, player, buttons }) }
}

// Player 0 charges at the goal for 300 frames, and player 1 is guessed to be running out of the
// way.
pub fn guessed_goal(take session: Session) -> Session {
  hold(edit session, 0, charge, 0, 299)
  hold(edit session, 1, button_up, 0, 0)
  session
}

// The same, but player 1 is known to run out of the way.
pub fn known_goal(take session: Session) -> Session {
  hold(edit session, 1, button_up, 0, 299)
  guessed_goal(session)
}

// Calls `advance` this many times, and returns each update.
pub fn advances(edit session: Session, ticks: Size) -> List<Update> {
  var updates = List<Update>()
  for _ in 0..ticks { updates.push(session.advance()) }
  updates
}

pub fn last_of(updates: [Update]) -> Update { updates[updates.size - 1] }

pub fn events_in(updates: [Update]) -> List<Event> { updates.flat_map(update => update.events) }

// Returns the frame and the effect of each confirmed event.
pub fn confirmed_in(updates: [Update]) -> List<(Int, Effect)> {
  confirmed = events_in(updates).filter(event => event.status is :confirmed)
  confirmed.map(event => (event.frame, event.effect))
}

// Returns how many frames have been played, and how many confirmed.
pub fn progress(update: Update) -> (Size, Size) { (update.frames_played, update.frames_confirmed) }
