// Tells the caller which effects to start, keep and cancel.

import ./world { Effect, Happenings }

// An effect is tentative first, and is then either confirmed or canceled, perhaps in the same
// update.
pub type Status =
  // It happens if the guesses so far are right. Start it.
  | tentative
  // It happened, for every player. Keep it, and do whatever can't be undone.
  | confirmed
  // It came from a guess that has been replaced. Stop it.
  | canceled

// News of an effect. An effect happens at most once in a frame, so those two identify it.
pub data Event { frame: Size, effect: Effect, status: Status }

const all_effects: [Effect; 12] = [
  :departure(0),
  :departure(1),
  :departure(2),
  :departure(3),
  :kickoff,
  :kick(0),
  :kick(1),
  :kick(2),
  :kick(3),
  :bounce,
  :goal(:left),
  :goal(:right),
]

pub spec fn once_if(condition: Bool) -> Int {
  if condition { 1 } else { 0 }
}

// Says whether a status is the right report of an effect that did or didn't happen before, and that
// does or doesn't now.
pub spec fn is_news(status: Status, happened: Bool, happens: Bool) -> Bool {
  match status {
    :tentative => happens and not happened
    :canceled => happened and not happens
    :confirmed => false
  }
}

// Returns where an effect comes among those of its frame. This doesn't use `all_effects`, so that
// it can judge that list's order.
spec fn rank(effect: Effect) -> Int {
  match effect {
    :departure(seat) => seat
    :kickoff => 4
    :kick(seat) => 5 + seat
    :bounce => 9
    :goal(:left) => 10
    :goal(:right) => 11
  }
}

// Confirmed events come after the others. Each of those groups goes by frame, and then by effect.
spec fn Event.precedes(self, other: Event) -> Bool {
  if (@status is :confirmed) != (other.status is :confirmed) { return other.status is :confirmed }
  if @frame != other.frame { @frame < other.frame } else { rank(@effect) < rank(other.effect) }
}

pub spec fn are_in_order(events: [Event]) -> Bool {
  every later in 0..events.size {
    every earlier in 0..later { events[earlier].precedes(events[later]) }
  }
}

// Says that the events are in order, and that changes to this frame could come next.
pub spec fn can_add_changes(events: [Event], frame: Int) -> Bool {
  are_in_order(events)
    and every event in events { event.status is not :confirmed and event.frame < frame }
}

// Says that the events are in order, and that confirmations of this frame could come next.
pub spec fn can_add_confirmations(events: [Event], frame: Int) -> Bool {
  are_in_order(events)
    and every event in events { event.status is not :confirmed or event.frame < frame }
}

// Reports how playing a frame changed what happens in it. An effect that survives a replay isn't
// mentioned, so its sound isn't started twice.
pub fn report_played(edit events: List<Event>, frame: Size, before: Happenings, after: Happenings) {
  proved require can_add_changes(events, frame)
  claim can_add_changes(events, frame + 1)
  claim every event: Event {
    events.count_of(event)
      == (old events).count_of(event) + once_if(
        event.frame == frame
          and is_news(event.status, before.includes(event.effect), after.includes(event.effect))
      )
  }

  for at, effect in all_effects {
    invariant every event: Event {
      events.count_of(event)
        == (old events).count_of(event) + once_if(
          all_effects[..at].has(event.effect)
            and event.frame == frame
            and is_news(event.status, before.includes(event.effect), after.includes(event.effect))
        )
    }

    // The events stay in order, since `all_effects` goes by rank.
    invariant can_add_changes(events, frame + 1)

    if before.has(effect) == after.has(effect) { continue }
    events.push(Event {
      frame,
      effect,
      status: if after.has(effect) { :tentative } else { :canceled },
    })
  }
}

pub fn report_confirmed(edit events: List<Event>, frame: Size, happened: Happenings) {
  proved require can_add_confirmations(events, frame)
  claim can_add_confirmations(events, frame + 1)
  claim every event: Event {
    events.count_of(event)
      == (old events).count_of(event) + once_if(
        event.frame == frame and event.status is :confirmed and happened.includes(event.effect)
      )
  }

  for at, effect in all_effects {
    invariant every event: Event {
      events.count_of(event)
        == (old events).count_of(event) + once_if(
          all_effects[..at].has(event.effect)
            and event.frame == frame
            and event.status is :confirmed
            and happened.includes(event.effect)
        )
    }

    invariant can_add_confirmations(events, frame + 1)

    if happened.has(effect) { events.push(Event { frame, effect, status: :confirmed }) }
  }
}
