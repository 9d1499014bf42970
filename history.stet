// The three changes that a session makes to its history: replay, play and confirm.

part of rollback

// Says that an event reports a difference between two histories that begin at frame `first`.
spec fn is_change(event: Event, first: Int, earlier: [Played], history: [Played]) -> Bool {
  at = event.frame - first
  is_news(
    event.status,
    happens_at(earlier, at, event.effect),
    happens_at(history, at, event.effect),
  )
}

// Returns how many of the history's frames no player holds up.
fn Session.frames_certain(self) -> Size {
  min(@log.frames_complete - @frames_confirmed(), @history.size)
}

// Plays the history again from its first wrong guess, and returns how many frames that took.
fn Session.replay(edit self, edit events: List<Event>) -> Size {
  proved require events.is_empty()
  claim (old self).must_replay(result)
  claim if @is_over() {
    result == 0 and events.is_empty() and @history == old @history
  }

  claim can_add_changes(events, @frames_played())
  claim @is_up_to_date() and @history.size == old @history.size
  claim every event: Event {
    events.count_of(event)
      == (old events).count_of(event)
        + once_if(is_change(event, @checksums.size, old @history, @history))
  }

  first = @frames_confirmed()

  // Once the match is over, every frame that's left comes after the win, so none is replayed.
  proof win_stands(self, 0, @history.size)
  var held = @confirmed.row, count = 0
  for at in 0..@history.size {
    invariant if (old self).is_over() {
      count == 0 and events.is_empty() and @history == old @history
    }

    invariant every played in @history { played.world.keeps_to(@winning_score) }
    invariant held == before(@confirmed, @history, at).row
    invariant count > 0 or before(@confirmed, @history, at) == before(@confirmed, old @history, at)
    invariant every i in 0..at - count { (old self).is_right_at(i) }
    invariant count == 0 or not (old self).is_right_at(at - count)
    invariant every i in 0..at {
      @history[i].follows(before(@confirmed, @history, i), @winning_score)
    }

    // The frames so far are mended, and the events are just what that changed.
    invariant every i in 0..at {
      @history[i].is_best(@log, first + i, before(@confirmed, @history, i))
    }

    invariant every event: Event {
      events.count_of(event)
        == (old events).count_of(event) + once_if(is_change(event, first, old @history, @history))
    }

    invariant can_add_changes(events, first + at)

    frame = first + at
    row = @log.best_row(frame, held)
    leaving = @log.roster.leaving_in(frame)
    differs = row != @history[at].row or leaving != @history[at].leaving
    if count > 0 or (differs and not @history[at].is_after_win) {
      previous = @history.get(at - 1) else @confirmed
      next = previous.next(row, leaving, @winning_score)
      report_played(edit events, frame, @history[at].happenings(), next.happenings())
      @history[at] = next
      count += 1
    }

    held = @history[at].row
  }

  count
}

fn Session.play(edit self, edit events: List<Event>) {
  proved require @is_up_to_date() and @frames_played() < @log.frames_complete + @history_limit
  proved require can_add_changes(events, @frames_played())
  claim can_add_changes(events, @frames_played())
  claim @is_up_to_date() and @history.size == old @history.size + 1
  claim every event: Event {
    events.count_of(event)
      == (old events).count_of(event)
        + once_if(is_change(event, @checksums.size, old @history, @history))
  }

  previous = @present()
  row = @log.best_row(@frames_played(), previous.row)
  leaving = @log.roster.leaving_in(@frames_played())
  next = previous.next(row, leaving, @winning_score)
  report_played(edit events, @frames_played(), Happenings {}, next.happenings())
  @history.push(next)
}

// Confirms the frames that no player holds up, as far as any winning goal.
fn Session.confirm(edit self, edit events: List<Event>) {
  proved require @is_up_to_date() and can_add_changes(events, @frames_played())
  claim are_in_order(events)
  claim @is_up_to_date() and @frames_played() == (old self).frames_played()
  claim @is_over() or @checksums.size == min(@frames_played(), @log.frames_complete)
  claim (old @past).is_prefix_of(@past)
  claim @confirmed == before(old @confirmed, old @history, @checksums.size - old @checksums.size)
  claim @is_over() == (old self).is_decided()
  claim if (old self).is_over() { identical(self, old self) and events == old events }
  claim every event: Event {
    @shows(event.frame, event.effect) == (old self).shows(event.frame, event.effect)
  }

  claim every event: Event {
    events.count_of(event) == (old events).count_of(event) + once_if(@is_due(event, old self))
  }

  first = @frames_confirmed()
  certain = @frames_certain()
  count = @history[..certain].find_where(played => played.is_after_win) else certain
  for at in 0..count {
    invariant @checksums.size == first + at and @past.size == first + at + 1
    invariant @confirmed == before(old @confirmed, @history, at) and @confirmed == @past[first + at]
    invariant every frame in 0..first + at { @past[frame + 1].is_real(@log, frame) }
    invariant every frame in 0..first + at {
      @past[frame + 1].follows(@past[frame], @winning_score)
    }

    invariant every frame, value in @checksums {
      value == next_checksum(
        @checksums.get(frame - 1) else 0,
        @past[frame + 1].row,
        @past[frame + 1].world,
      )
    }

    invariant every i in 0..at { @past[first + i + 1] == @history[i] }

    // Each effect of the frames so far has been confirmed once.
    invariant every event: Event {
      events.count_of(event)
        == (old events).count_of(event) + once_if(
          event.status is :confirmed
            and event.frame < first + at
            and happens_at(@history, event.frame - first, event.effect)
        )
    }

    invariant can_add_confirmations(events, first + at)

    prove @history[at].is_best(@log, first + at, @confirmed)
    prove @history[at].is_real(@log, first + at)
    @confirmed = @history[at]
    @past = proof_only(@past + [@confirmed])
    report_confirmed(edit events, first + at, @confirmed.world.latest)
    @checksums.push(next_checksum(@checksums.last() else 0, @confirmed.row, @confirmed.world))
  }

  @history.remove_range(0, count)
}
