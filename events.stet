// Tells the caller which effects to start, keep and cancel.

import ./world { Effect, Happenings }

// An effect is tentative first, and is then either confirmed or canceled, perhaps in the same
// update.
pub type Status =
  // It happens if the guesses so far are right. Start it.
  | tentative
  // It happened, for every player. Keep it, and do whatever can't be undone.
  | confirmed
  // It came from a guess that has been replaced. Stop it.
  | canceled

// News of an effect. An effect happens at most once in a frame, so those two identify it.
pub data Event { frame: Size, effect: Effect, status: Status }

const all_effects: [Effect; 8] = [
  :kickoff,
  :kick(0),
  :kick(1),
  :kick(2),
  :kick(3),
  :bounce,
  :goal(:left),
  :goal(:right),
]

// Reports how playing a frame changed what happens in it. An effect that survives a replay isn't
// mentioned, so its sound isn't started twice.
pub fn report_played(edit events: List<Event>, frame: Size, before: Happenings, after: Happenings) {
  for effect in all_effects {
    if before.has(effect) == after.has(effect) { continue }
    events.push(Event {
      frame,
      effect,
      status: if after.has(effect) { :tentative } else { :canceled },
    })
  }
}

pub fn report_confirmed(edit events: List<Event>, frame: Size, happened: Happenings) {
  for effect in all_effects {
    if happened.has(effect) { events.push(Event { frame, effect, status: :confirmed }) }
  }
}
