// One frame as it was played, which is what a session's history is made of.

part of rollback

// The buttons that a frame was played with, who left in it, and the world that came of that.
data Played {
  row: Row,
  leaving: Seats = nobody,
  world: World,
  // A frame after a winning goal just repeats that goal's world. It keeps the match's time, in case
  // the goal came of a wrong guess.
  is_after_win: Bool = false,
}

const no_buttons: Row = [0; max_players]

// Plays the frame after this one.
fn Played.next(self, row: Row, leaving: Seats, winning_score: WinningScore?) -> Played {
  claim if @world.keeps_to(winning_score) { result.world.keeps_to(winning_score) }

  if @world.score.winner(winning_score) is not none {
    return Played { row: no_buttons, world: @world, is_after_win: true }
  }

  Played { row, leaving, world: @world.step(row, leaving) }
}

fn Played.happenings(self) -> Happenings {
  if @is_after_win { Happenings {} } else { @world.latest }
}

spec fn Played.follows(self, previous: Played, winning_score: WinningScore?) -> Bool {
  @is_after_win == previous.world.score.is_final(winning_score)
    and @world == if @is_after_win { previous.world } else { previous.world.step(@row, @leaving) }
}

// Says that a frame is part of the match, and was played with its real inputs and its agreed drops.
spec fn Played.is_real(self, log: InputLog, frame: Size) -> Bool {
  not @is_after_win and log.is_real_row(@row, frame) and log.roster.are_leaving(@leaving, frame)
}

// Says that a frame was played with all that's known of it, and guesses only the rest. No input
// or drop matters after a winning goal.
spec fn Played.is_best(self, log: InputLog, frame: Size, previous: Played) -> Bool {
  @is_after_win
    or (log.is_best_row(@row, frame, previous.row) and log.roster.are_leaving(@leaving, frame))
}

// Returns what the history's item at this position was played from.
spec fn before(confirmed: Played, history: [Played], at: Int) -> Played {
  history.get(at - 1) else confirmed
}

spec fn happens_at(history: [Played], at: Int, effect: Effect) -> Bool {
  history.get(at) is some(played)
    and not played.is_after_win
    and played.world.latest.includes(effect)
}
