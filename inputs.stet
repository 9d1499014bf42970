// Keeps the inputs that have arrived, and puts them in order.

import ./pitch { Buttons }
import ./world { PlayerCount, Row, Seat, max_players }

// The buttons that one player held during one frame. Frames are numbered from 0.
pub data Input { frame: Size, player: Seat, buttons: Buttons }

// Why an input was refused.
pub type BadInput =
  // The match has too few players to have this one.
  | no_such_player
  // Other buttons have already been accepted for this player and frame.
  | conflict

BadInput is Shown {
  fn text(self) -> Text {
    match self {
      :no_such_player => "that player isn't in this match"
      :conflict => "that player already has different buttons for that frame"
    }
  }
}

type Runs = [List<Buttons>; max_players]
type Early = Map<(Size, Seat), Buttons>

pub type InputLog {
  pub readonly player_count: PlayerCount,
  // How many frames come before the first one that lacks an input.
  pub readonly frames_complete: Size = 0,
  // Each player's buttons, up to the first frame that they're missing for.
  runs: Runs = [[], [], [], []],
  // The inputs for later frames.
  early: Early = Map(),
}
  claim every seat in 0..@player_count { not @early.has((@runs[seat].size, seat)) }
  claim every seat in 0..@player_count { @frames_complete <= @runs[seat].size }
  claim any seat in 0..@player_count { @frames_complete == @runs[seat].size }

pub fn InputLog.new(player_count: PlayerCount) -> InputLog { InputLog { player_count } }

pub fn InputLog.get(self, frame: Size, seat: Seat) -> Buttons? {
  claim result == @accepted(frame, seat)

  if seat >= @player_count { return none }
  @runs[seat].get(frame) else @early.get((frame, seat))
}

// Returns the buttons that were accepted for a player and frame. Claims use this and the code uses
// `get`, so that one slip can't change both.
pub spec fn InputLog.accepted(self, frame: Size, seat: Seat) -> Buttons? {
  if seat < @player_count { look_up(@runs, @early, frame, seat) } else { none }
}

spec fn look_up(runs: Runs, early: Early, frame: Size, seat: Seat) -> Buttons? {
  if frame < runs[seat].size { runs[seat][frame] } else { early.get((frame, seat)) }
}

pub spec fn InputLog.must_refuse(self, input: Input) -> Bool {
  input.player >= @player_count
    or (@accepted(input.frame, input.player) is some(known) and known != input.buttons)
}

// Says that this log has just what the earlier one has, and the input.
pub spec fn InputLog.is_with(self, earlier: InputLog, input: Input) -> Bool {
  every frame: Size {
    every seat: Seat {
      if frame == input.frame and seat == input.player {
        @accepted(frame, seat) == input.buttons
      } else {
        @accepted(frame, seat) == earlier.accepted(frame, seat)
      }
    }
  }
}

// Says that this log has every input that the earlier one has, unchanged.
pub spec fn InputLog.keeps_all_of(self, earlier: InputLog) -> Bool {
  every frame: Size {
    every seat: Seat {
      if earlier.accepted(frame, seat) is some(buttons) { @accepted(frame, seat) == buttons }
    }
  }
}

pub fn InputLog.add(edit self, input: Input) fails BadInput {
  claim fails == (old self).must_refuse(input)
  claim if succeeds { @is_with(old self, input) } else { identical(self, old self) }
  claim @player_count == old @player_count and @frames_complete >= old @frames_complete

  if input.player >= @player_count { fail :no_such_player }
  if @get(input.frame, input.player) is some(known) {
    if known != input.buttons { fail :conflict }
    return
  }

  player = input.player
  @early[(input.frame, player)] = input.buttons
  spec added = self
  while @early.swap_remove((@runs[player].size, player)) is some(buttons) {
    decreases @early.size

    // Moving an input from `early` to its run changes nobody's buttons.
    invariant every frame: Size {
      every seat: Seat {
        look_up(@runs, @early, frame, seat) == look_up(added.runs, added.early, frame, seat)
      }
    }

    @runs[player].push(buttons)
  }

  @frames_complete = count_complete(@runs, @player_count)
}

fn count_complete(runs: Runs, player_count: PlayerCount) -> Size {
  var count = runs[0].size
  for seat in 1..player_count { count = min(count, runs[seat].size) }
  count
}

// Returns the row to play a frame with. A player whose input is missing is guessed to be holding
// what they held in `previous`, the row that the frame before was played with.
pub fn InputLog.best_row(self, frame: Size, previous: Row) -> Row {
  claim @is_best_row(result, frame, previous)

  var row = previous
  for seat in 0..max_players {
    row[seat] = if seat < @player_count { @get(frame, seat) else previous[seat] } else { 0 }
  }

  row
}

pub spec fn InputLog.is_best_row(self, row: Row, frame: Size, previous: Row) -> Bool {
  every seat in 0..max_players {
    row[seat] == if seat < @player_count { @accepted(frame, seat) else previous[seat] } else { 0 }
  }
}

// Says that a row has a frame's real inputs, and no guess.
pub spec fn InputLog.is_real_row(self, row: Row, frame: Size) -> Bool {
  every seat in 0..max_players {
    if seat < @player_count { @accepted(frame, seat) == row[seat] } else { row[seat] == 0 }
  }
}

// Returns the first frame that lacks this player's input.
pub fn InputLog.first_missing(self, seat: Seat) -> Size {
  proved require seat < @player_count
  claim @is_first_missing(result, seat)

  @runs[seat].size
}

// Says that this player's input is missing for the frame, and for no earlier one.
pub spec fn InputLog.is_first_missing(self, frame: Size, seat: Seat) -> Bool {
  @accepted(frame, seat) is none
    and every earlier in 0..frame { @accepted(earlier, seat) is not none }
}

// Returns the players that the first incomplete frame has no input from.
pub fn InputLog.late_players(self) -> List<Seat> {
  claim not result.is_empty()
  claim every seat: Seat {
    result.has(seat) == (seat < @player_count and @accepted(@frames_complete, seat) is none)
  }

  var late = List<Seat>()
  for seat in 0..@player_count {
    if @get(@frames_complete, seat) is none { late.push(seat) }
  }

  late
}
