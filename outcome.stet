// How a winning goal ends a match. It takes three steps, each with its own name:
//
// 1. The goal is played, perhaps on a guess. Each later frame is marked `is_after_win`, and only
//    repeats the goal's world. A replay can still take the goal away, and those marks with it.
// 2. Every input up to the goal is known, and the session `is_decided`. No replay can undo it now,
//    so `advance` plays no new frame.
// 3. The goal's frame is confirmed, and the session `is_over`. Only then is there an outcome.
//
// The last two differ only until the next `confirm`, which ends every `advance` and `settle`. So
// each update finds a session either over or not yet decided.

part of rollback

// Says that a winning goal has been played, and rests on no guess. Call it after a replay.
fn Session.is_decided(self) -> Bool {
  claim result == any at in 0..=@frames_certain() {
    before(@confirmed, @history, at).world.score.is_final(@winning_score)
  }

  // A win shows in every later frame, so it's enough to look at the last one that's certain.
  prove every at in 0..=@frames_certain() {
    if before(@confirmed, @history, at).world.score.is_final(@winning_score) {
      before(@confirmed, @history, @frames_certain()).world
        == before(@confirmed, @history, at).world
    }
  } by {
    win_stands(self, at, @frames_certain())
  }

  certain = @history[..@frames_certain()].last() else @confirmed
  certain.world.score.winner(@winning_score) is not none
}

// Says that the winning goal has been confirmed.
spec fn Session.is_over(self) -> Bool { @confirmed.world.score.is_final(@winning_score) }

fn Session.outcome(self) -> Outcome? {
  claim (result is not none) == @is_over()
  claim if result is some(outcome) { @ended_with(outcome) }

  score = @confirmed.world.score
  winner = try score.winner(@winning_score)
  Outcome { winner, score, last_frame: @frames_confirmed() - 1 }
}

// From a winning goal on, the history holds nothing but that goal's world.
proof fn win_stands(session: Session, from: Size, to: Size) {
  spec won = before(session.confirmed, session.history, from).world

  require from <= to <= session.history.size
  decreases to

  claim if won.score.is_final(session.winning_score) {
    every at in from..to {
      session.history[at].is_after_win and session.history[at].world == won
    }
  }

  if to > from { win_stands(session, from, to - 1) }
}
