// The terms that a session's claims use, most of them to say what an update must report.

part of rollback

spec fn Session.is_new(self, player_count: PlayerCount, history_limit: Size) -> Bool {
  @log.player_count == player_count
    and @history_limit == history_limit
    and @frames_played() == 0
    and @log.roster == Roster(player_count)
    and every frame: Size {
      every seat: Seat { @log.accepted(frame, seat) is none }
    }
}

// Says all that `advance` and `settle` both promise, of a call that turned one session into
// another.
spec fn is_sound_update(earlier: Session, later: Session, update: Update) -> Bool {
  // Every wrong guess is mended, and the update describes what came of that.
  later.is_up_to_date()
    and earlier.must_replay(update.frames_replayed)
    and later.is_described_by(update)
    and update.world.keeps_to(later.winning_score)
    // The events are just what changed, confirm no guess, and can be obeyed in their order.
    and later.is_reported_by(update.events, earlier)
    and later.justifies(update.events)
    and are_in_order(update.events)
    and earlier.can_obey(update.events, later)
    // What was known or confirmed stays, and once the match is over nothing changes at all.
    and identical(later.log, earlier.log)
    and later.history_limit == earlier.history_limit
    and earlier.past.is_prefix_of(later.past)
    and if earlier.is_over() { identical(later, earlier) and update.reports_nothing() }
}

// Says that the history was played with every input and drop that's known.
spec fn Session.is_up_to_date(self) -> Bool {
  every at, played in @history {
    played.is_best(@log, @checksums.size + at, before(@confirmed, @history, at))
  }
}

// Says that this many frames have been played from the first wrong guess on.
spec fn Session.must_replay(self, count: Int) -> Bool {
  right = @history.size - count
  0 <= right
    and (every at in 0..right { @is_right_at(at) })
    and (count == 0 or not @is_right_at(right))
}

spec fn Session.is_right_at(self, at: Int) -> Bool {
  @history.get(at) is some(played)
    and played.is_best(@log, @checksums.size + at, before(@confirmed, @history, at))
}

// Says that an update gives the present state, and has confirmed all that it can.
spec fn Session.is_described_by(self, update: Update) -> Bool {
  update.world == before(@confirmed, @history, @history.size).world
    and update.frames_played == @checksums.size + @history.size
    and update.frames_confirmed == @checksums.size
    and (@is_over() or update.frames_confirmed == min(update.frames_played, @log.frames_complete))
    and (update.outcome is not none) == @is_over()
    and (if update.outcome is some(outcome) {
      @ended_with(outcome) and update.world == @confirmed.world
    })
    and update.checksum == if @checksums.is_empty() { none } else { @checksum(@checksums.size - 1) }
}

// Says that the last confirmed frame has the goal that brought the winner to the winning score.
spec fn Session.ended_with(self, outcome: Outcome) -> Bool {
  score = @confirmed.world.score
  (won, lost) = if outcome.winner is :left {
    (score.left, score.right)
  } else {
    (score.right, score.left)
  }

  outcome.score == score
    and @winning_score == won
    and lost < won
    and outcome.last_frame == @checksums.size - 1
    and @confirmed.world.latest.includes(:goal(outcome.winner))
}

spec fn Update.reports_nothing(self) -> Bool {
  @events.is_empty() and @frames_replayed == 0 and @waiting_for.is_empty()
}

// Says that an effect is part of the match as it now stands, in a confirmed frame or a later one.
spec fn Session.shows(self, frame: Int, effect: Effect) -> Bool {
  if frame < @checksums.size {
    @past.get(frame + 1) is some(after) and after.world.latest.includes(effect)
  } else {
    happens_at(@history, frame - @checksums.size, effect)
  }
}

// Says that the events are exactly what changed since `earlier`, with none repeated.
spec fn Session.is_reported_by(self, events: [Event], earlier: Session) -> Bool {
  every event: Event { events.count_of(event) == once_if(@is_due(event, earlier)) }
}

spec fn Session.is_due(self, event: Event, earlier: Session) -> Bool {
  if event.status is :confirmed {
    earlier.checksums.size <= event.frame < @checksums.size and @shows(event.frame, event.effect)
  } else {
    is_news(
      event.status,
      earlier.shows(event.frame, event.effect),
      @shows(event.frame, event.effect),
    )
  }
}

// Says that a caller who acts on the events in order never starts an effect that's running, never
// keeps or stops one that isn't, and is left running just those of `later`'s unconfirmed frames.
spec fn Session.can_obey(self, events: [Event], later: Session) -> Bool {
  each_makes_sense = every at, event in events {
    @is_running(event.frame, event.effect, events[..at]) == (event.status is not :tentative)
  }

  each_makes_sense and every event: Event {
    @is_running(event.frame, event.effect, events)
      == later.is_running(event.frame, event.effect, [])
  }
}

// Says that an effect has been started, and neither kept nor stopped, once a caller has acted on
// the updates that led to this session, and then on `done`.
spec fn Session.is_running(self, frame: Size, effect: Effect, done: [Event]) -> Bool {
  was_running = frame >= @checksums.size and @shows(frame, effect)
  (was_running or done.has(Event { frame, effect, status: :tentative }))
    and not done.has(Event { frame, effect, status: :confirmed })
    and not done.has(Event { frame, effect, status: :canceled })
}

// Says that nothing is confirmed while its frame or an earlier one lacks an input that it needs, or
// has a player whom this client has given up on.
spec fn Session.justifies(self, events: [Event]) -> Bool {
  every event in events {
    if event.status is :confirmed {
      every frame in 0..=event.frame {
        every seat: Seat {
          if @log.roster.needs(frame, seat) {
            @log.accepted(frame, seat) is not none and not @log.roster.is_in_doubt(frame, seat)
          }
        }
      }
    }
  }
}

proof fn ordered_reports_can_be_obeyed(earlier: Session, later: Session, events: [Event]) {
  require later.is_reported_by(events, earlier) and are_in_order(events)
  require earlier.past.is_prefix_of(later.past)
  claim earlier.can_obey(events, later)

  prove every event: Event { events.has(event) == later.is_due(event, earlier) }
  prove every at, event in events {
    earlier.is_running(event.frame, event.effect, events[..at]) == (event.status is not :tentative)
  } by {
    spec start = Event { ..event, status: :tentative }
    prove later.is_due(event, earlier)

    // An effect ends at most once, and only its start can come before that.
    prove not events[..at].has(Event { ..event, status: :confirmed })
    prove not events[..at].has(Event { ..event, status: :canceled })
    prove events[..at].has(start) == (event.status is :confirmed and events.has(start))
  }
}
