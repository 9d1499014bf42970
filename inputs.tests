fn log_of(inputs: [(Size, Seat, Buttons)]) -> InputLog {
  var log = InputLog(2)
  for (frame, player, buttons) in inputs { log.add(Input { frame, player, buttons }) }
  log
}

test "rows are complete only up to the first gap" {
  var log = log_of([(1, 0, 3), (1, 1, 4), (0, 1, 2), (3, 1, 9)])
  expect log.frames_complete == 0
  expect log.first_missing(0) == 0 and log.first_missing(1) == 2

  log.add(Input { frame: 0, player: 0, buttons: 1 })
  expect log.frames_complete == 2 and log.runs == [[1, 3], [2, 4], [], []]
  expect log.first_missing(0) == 2 and log.early.size == 1
}

test "a repeat is accepted and a conflict refused, and neither changes anything" {
  before = log_of([(0, 0, 1), (0, 1, 2), (5, 0, 1)])
  var log = copy before
  frame = each(0, 5)
  log.add(Input { frame, player: 0, buttons: 1 })
  expect log.add(Input { frame, player: 0, buttons: 2 }) fails :conflict
  expect log == before
}

test "an input for an empty seat is refused" { expect log_of([(0, 2, 1)]) fails :no_such_player }

test "an input from the far future takes no more room than any other" {
  log = log_of([(1 << 56, 1, 7)])
  expect log.get(1 << 56, 1) == 7 and log.early.size == 1
}

test "only missing buttons are guessed" {
  expect log_of([(4, 1, 0), (5, 0, 8)]).best_row(4, [1, 2, 0, 0]) == [1, 0, 0, 0]
}

test "the first missing frame counts only that player's inputs, and stops at a gap" {
  expect log_of([(0, 1, 1), (1, 1, 1), (2, 1, 1)]).first_missing(1) == 3
  expect log_of([(0, 1, 1), (1, 1, 1), (2, 1, 1)]).first_missing(0) == 0
  expect log_of([(0, 1, 1), (1, 0, 1), (2, 1, 1)]).first_missing(1) == 1
  expect log_of([(0, 1, 1), (1 << 56, 1, 1)]).first_missing(1) == 1
}

// With so few of each, inputs often repeat, conflict and complete a row.
type FewFrames = Int where 0 <= it < 4
type FewButtons = u8 where it < 2

test "a log agrees with a plain list of the inputs that came first" (
  player_count: PlayerCount,
  arrivals: List<(FewFrames, Seat, FewButtons)>,
) {
  var log = InputLog(player_count), kept = List<Input>()
  for (frame, player, buttons) in arrivals {
    input = Input { frame, player, buttons }
    if player >= player_count {
      expect log.add(input) fails :no_such_player
    } else if buttons_in(kept, frame, player) is some(first) and first != buttons {
      expect log.add(input) fails :conflict
    } else {
      log.add(input)
      kept.push_unique(input)
    }

    expect log.runs.sum(run => run.size) + log.early.size == kept.size
    var gaps = List<Size>()
    for seat in 0..player_count {
      for at in 0..=4 { expect log.get(at, seat) == buttons_in(kept, at, seat) }

      var gap = 0
      while buttons_in(kept, gap, seat) is not none { gap += 1 }
      expect log.first_missing(seat) == gap
      gaps.push(gap)
    }

    expect gaps.min() == log.frames_complete
  }
}

fn buttons_in(inputs: [Input], frame: Size, player: Seat) -> Buttons? {
  inputs.first_where(input => input.frame == frame and input.player == player)?.buttons
}
