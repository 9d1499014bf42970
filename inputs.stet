// Keeps the inputs that have arrived, and puts them in order.

import ./pitch { Buttons }
import ./world { PlayerCount, Row, Seat, max_players }

// The buttons that one player held during one frame. Frames are numbered from 0.
pub data Input { frame: Size, player: Seat, buttons: Buttons }

// Why an input was refused.
pub type BadInput =
  // The match has too few players to have this one.
  | no_such_player
  // Other buttons have already been accepted for this player and frame.
  | conflict

BadInput is Shown {
  fn text(self) -> Text {
    match self {
      :no_such_player => "that player isn't in this match"
      :conflict => "that player already has different buttons for that frame"
    }
  }
}

type Early = Map<(Size, Seat), Buttons>

pub type InputLog {
  pub readonly player_count: PlayerCount,
  // A row for each frame before the first one that lacks an input.
  pub readonly complete: List<Row> = [],
  // The inputs for later frames.
  early: Early = Map(),
}
  claim every row in @complete {
    every seat in @player_count..max_players { row[seat] == 0 }
  }
  claim any seat in 0..@player_count { not @early.has((@complete.size, seat)) }

pub fn InputLog.new(player_count: PlayerCount) -> InputLog { InputLog { player_count } }

pub fn InputLog.get(self, frame: Size, seat: Seat) -> Buttons? {
  claim result == @accepted(frame, seat)

  if seat >= @player_count { return none }
  if frame < @complete.size { @complete[frame][seat] } else { @early.get((frame, seat)) }
}

// Returns the buttons that were accepted for a player and frame. Claims use this and the code uses
// `get`, so that one slip can't change both.
pub spec fn InputLog.accepted(self, frame: Size, seat: Seat) -> Buttons? {
  if seat < @player_count { look_up(@complete, @early, frame, seat) } else { none }
}

spec fn look_up(complete: [Row], early: Early, frame: Size, seat: Seat) -> Buttons? {
  if complete.get(frame) is some(row) { row[seat] } else { early.get((frame, seat)) }
}

pub spec fn InputLog.must_refuse(self, input: Input) -> Bool {
  input.player >= @player_count
    or (@accepted(input.frame, input.player) is some(known) and known != input.buttons)
}

// Says that this log has just what the earlier one has, and the input.
pub spec fn InputLog.is_with(self, earlier: InputLog, input: Input) -> Bool {
  every frame: Size {
    every seat: Seat {
      if frame == input.frame and seat == input.player {
        @accepted(frame, seat) == input.buttons
      } else {
        @accepted(frame, seat) == earlier.accepted(frame, seat)
      }
    }
  }
}

// Says that this log has every input that the earlier one has, unchanged.
pub spec fn InputLog.keeps_all_of(self, earlier: InputLog) -> Bool {
  every frame: Size {
    every seat: Seat {
      if earlier.accepted(frame, seat) is some(buttons) { @accepted(frame, seat) == buttons }
    }
  }
}

pub fn InputLog.add(edit self, input: Input) fails BadInput {
  claim fails == (old self).must_refuse(input)
  claim if succeeds { @is_with(old self, input) } else { identical(self, old self) }
  claim @player_count == old @player_count and (old @complete).is_prefix_of(@complete)

  if input.player >= @player_count { fail :no_such_player }
  if @get(input.frame, input.player) is some(known) {
    if known != input.buttons { fail :conflict }
    return
  }

  @early[(input.frame, input.player)] = input.buttons
  spec added = self
  while take_row(edit @early, @complete.size, @player_count) is some(row) {
    decreases @early.size

    // Moving a row from `early` to `complete` changes nobody's buttons.
    invariant every frame: Size {
      every seat: Seat {
        if seat < @player_count {
          look_up(@complete, @early, frame, seat)
            == look_up(added.complete, added.early, frame, seat)
        }
      }
    }

    @complete.push(row)
  }
}

// Removes and returns a frame's inputs, if they're all there.
fn take_row(edit early: Early, frame: Size, player_count: PlayerCount) -> Row? {
  claim (result is none) == any seat in 0..player_count { not (old early).has((frame, seat)) }
  claim if result is none { identical(early, old early) }
  claim if result is not none { early.size == old early.size - player_count }
  claim if result is some(row) {
    every seat in 0..max_players {
      if seat < player_count { (old early).get((frame, seat)) == row[seat] } else { row[seat] == 0 }
    }
  }

  claim every key: (Size, Seat) { key.0 == frame or early.get(key) == (old early).get(key) }

  var row: Row = [0; max_players]
  for seat in 0..player_count { row[seat] = try early.get((frame, seat)) }
  for seat in 0..player_count { _ = early.swap_remove((frame, seat)) }
  row
}

// Returns the row to play a frame with. A player whose input is missing is guessed to be holding
// what they held in `previous`, the row that the frame before was played with.
pub fn InputLog.best_row(self, frame: Size, previous: Row) -> Row {
  claim @is_best_row(result, frame, previous)

  var row = previous
  for seat in 0..max_players { row[seat] = @get(frame, seat) else previous[seat] }
  row
}

pub spec fn InputLog.is_best_row(self, row: Row, frame: Size, previous: Row) -> Bool {
  every seat in 0..max_players { row[seat] == (@accepted(frame, seat) else previous[seat]) }
}

// Returns the first frame that lacks this player's input.
pub fn InputLog.first_missing(self, seat: Seat) -> Size {
  proved require seat < @player_count
  claim @is_first_missing(result, seat)

  // It can't be any later than this, even if all the early inputs are this player's.
  latest = @complete.size + @early.size
  for frame in @complete.size..latest {
    if @get(frame, seat) is none { return frame }
  }

  proof run_fits(@early, seat, @complete.size, latest)
  latest
}

// A player's unbroken run of early inputs is no longer than all the early inputs together.
proof fn run_fits(early: Early, seat: Seat, first: Size, last: Size) {
  spec is_unbroken = every frame in first..=last { early.has((frame, seat)) }
  claim if is_unbroken { last - first < early.size }

  if is_unbroken {
    spec frames = early.keys().map(key => Int(key.0))
    prove every frame in first..=last { frames.has(frame) }
    pigeonhole(range_list(first, last + 1), frame => frame, frames)
  }
}

// Says that this player's input is missing for the frame, and for no earlier one.
pub spec fn InputLog.is_first_missing(self, frame: Size, seat: Seat) -> Bool {
  @accepted(frame, seat) is none
    and every earlier in 0..frame { @accepted(earlier, seat) is not none }
}

// Returns the players that the first incomplete frame has no input from.
pub fn InputLog.late_players(self) -> List<Seat> {
  claim not result.is_empty()
  claim every seat: Seat {
    result.has(seat) == (seat < @player_count and @accepted(@complete.size, seat) is none)
  }

  var late = List<Seat>()
  for seat in 0..@player_count {
    if @get(@complete.size, seat) is none { late.push(seat) }
  }

  late
}
