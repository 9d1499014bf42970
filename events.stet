// Tells the caller which effects to start, keep and cancel.

import ./world { Effect, Happenings }

// An effect is tentative first, and is then either confirmed or canceled, perhaps in the same
// update.
pub type Status =
  // It happens if the guesses so far are right. Start it.
  | tentative
  // It happened, for every player. Keep it, and do whatever can't be undone.
  | confirmed
  // It came from a guess that has been replaced. Stop it.
  | canceled

// News of an effect. An effect happens at most once in a frame, so those two identify it.
pub data Event { frame: Size, effect: Effect, status: Status }

const all_effects: [Effect; 8] = [
  :kickoff,
  :kick(0),
  :kick(1),
  :kick(2),
  :kick(3),
  :bounce,
  :goal(:left),
  :goal(:right),
]

pub spec fn once_if(condition: Bool) -> Int {
  if condition { 1 } else { 0 }
}

// Says whether a status is the right report of an effect that did or didn't happen before, and that
// does or doesn't now.
pub spec fn is_news(status: Status, happened: Bool, happens: Bool) -> Bool {
  match status {
    :tentative => happens and not happened
    :canceled => happened and not happens
    :confirmed => false
  }
}

// Reports how playing a frame changed what happens in it. An effect that survives a replay isn't
// mentioned, so its sound isn't started twice.
pub fn report_played(edit events: List<Event>, frame: Size, before: Happenings, after: Happenings) {
  claim every event: Event {
    events.count_of(event)
      == (old events).count_of(event) + once_if(
        event.frame == frame
          and is_news(event.status, before.includes(event.effect), after.includes(event.effect))
      )
  }

  for at, effect in all_effects {
    invariant every event: Event {
      events.count_of(event)
        == (old events).count_of(event) + once_if(
          all_effects[..at].has(event.effect)
            and event.frame == frame
            and is_news(event.status, before.includes(event.effect), after.includes(event.effect))
        )
    }

    if before.has(effect) == after.has(effect) { continue }
    events.push(Event {
      frame,
      effect,
      status: if after.has(effect) { :tentative } else { :canceled },
    })
  }
}

pub fn report_confirmed(edit events: List<Event>, frame: Size, happened: Happenings) {
  claim every event: Event {
    events.count_of(event)
      == (old events).count_of(event) + once_if(
        event.frame == frame and event.status is :confirmed and happened.includes(event.effect)
      )
  }

  for at, effect in all_effects {
    invariant every event: Event {
      events.count_of(event)
        == (old events).count_of(event) + once_if(
          all_effects[..at].has(event.effect)
            and event.frame == frame
            and event.status is :confirmed
            and happened.includes(event.effect)
        )
    }

    if happened.has(effect) { events.push(Event { frame, effect, status: :confirmed }) }
  }
}
