// Keeps the inputs and notices that have arrived, and says which frames they settle.

import ./pitch { Buttons }
import ./roster { BadNotice, Notice, Roster }
import ./world { PlayerCount, Row, Seat, max_players }

// The buttons that one player held during one frame. Frames are numbered from 0.
pub data Input { frame: Size, player: Seat, buttons: Buttons }

// Why an input was refused.
pub type BadInput =
  // The match has too few players to have this one.
  | no_such_player
  // Other buttons have already been accepted for this player and frame.
  | conflict

BadInput is Shown {
  fn text(self) -> Text {
    match self {
      :no_such_player => "that player isn't in this match"
      :conflict => "that player already has different buttons for that frame"
    }
  }
}

type Runs = [List<Buttons>; max_players]
type Early = Map<(Size, Seat), Buttons>

pub type InputLog {
  pub readonly player_count: PlayerCount,
  pub readonly roster: Roster,
  // How many frames come before the first one that a player holds up.
  pub readonly frames_complete: Size = 0,
  // Each player's buttons, up to the first frame that they're missing for.
  runs: Runs = [[], [], [], []],
  // The inputs for later frames.
  early: Early = Map(),
}
  claim every seat in 0..@player_count { not @early.has((@runs[seat].size, seat)) }
  claim @roster.player_count == @player_count
  claim is_first_held_up(@runs, @roster, @frames_complete)

// Says that a player keeps a frame from being confirmed, since they're in it and either an input of
// theirs is missing by then or this client has given up on them.
spec fn holds_up(runs: Runs, roster: Roster, frame: Int, seat: Seat) -> Bool {
  roster.needs(frame, seat) and (runs[seat].size <= frame or roster.is_in_doubt(frame, seat))
}

spec fn is_first_held_up(runs: Runs, roster: Roster, first: Int) -> Bool {
  (any seat in 0..max_players { holds_up(runs, roster, first, seat) }) and every frame in 0..first {
    every seat: Seat { not holds_up(runs, roster, frame, seat) }
  }
}

pub fn InputLog.new(player_count: PlayerCount) -> InputLog {
  InputLog { player_count, roster: Roster(player_count) }
}

pub inline fn InputLog.get(self, frame: Size, seat: Seat) -> Buttons? {
  claim result == @accepted(frame, seat)

  if seat >= @player_count { return none }
  @runs[seat].get(frame) else @early.get((frame, seat))
}

// Returns the buttons that were accepted for a player and frame. Claims use this and the code uses
// `get`, so that one slip can't change both.
pub spec fn InputLog.accepted(self, frame: Size, seat: Seat) -> Buttons? {
  if seat < @player_count { look_up(@runs, @early, frame, seat) } else { none }
}

spec fn look_up(runs: Runs, early: Early, frame: Size, seat: Seat) -> Buttons? {
  if frame < runs[seat].size { runs[seat][frame] } else { early.get((frame, seat)) }
}

pub spec fn InputLog.must_refuse(self, input: Input) -> Bool {
  input.player >= @player_count
    or (@accepted(input.frame, input.player) is some(known) and known != input.buttons)
}

// Says that this log has just what the earlier one has, and the input.
pub spec fn InputLog.is_with(self, earlier: InputLog, input: Input) -> Bool {
  every frame: Size {
    every seat: Seat {
      if frame == input.frame and seat == input.player {
        @accepted(frame, seat) == input.buttons
      } else {
        @accepted(frame, seat) == earlier.accepted(frame, seat)
      }
    }
  }
}

// Says that two logs were never given different buttons for the same player and frame.
pub spec fn InputLog.is_compatible(self, other: InputLog) -> Bool {
  @player_count == other.player_count and every frame: Size {
    every seat: Seat {
      @accepted(frame, seat) is none
        or other.accepted(frame, seat) is none
        or @accepted(frame, seat) == other.accepted(frame, seat)
    }
  }
}

pub spec fn InputLog.has_same_inputs(self, other: InputLog) -> Bool {
  @player_count == other.player_count and @runs == other.runs and identical(@early, other.early)
}

// Says that this log has every input, notice and drop that the earlier one has, unchanged.
pub spec fn InputLog.keeps_all_of(self, earlier: InputLog) -> Bool {
  @roster.keeps_all_of(earlier.roster) and every frame: Size {
    every seat: Seat {
      if earlier.accepted(frame, seat) is some(buttons) { @accepted(frame, seat) == buttons }
    }
  }
}

pub fn InputLog.add(edit self, input: Input) fails BadInput {
  claim fails == (old self).must_refuse(input)
  claim if succeeds { @is_with(old self, input) } else { identical(self, old self) }
  claim @roster == old @roster
    and @player_count == old @player_count
    and @frames_complete >= old @frames_complete

  if input.player >= @player_count { fail :no_such_player }
  if @get(input.frame, input.player) is some(known) {
    if known != input.buttons { fail :conflict }
    return
  }

  player = input.player
  @early[(input.frame, player)] = input.buttons
  spec added = self
  while @early.swap_remove((@runs[player].size, player)) is some(buttons) {
    decreases @early.size

    // Moving an input from `early` to its run changes nobody's buttons.
    invariant every frame: Size {
      every seat: Seat {
        look_up(@runs, @early, frame, seat) == look_up(added.runs, added.early, frame, seat)
      }
    }

    @runs[player].push(buttons)
  }

  @frames_complete = count_complete(@runs, @roster)
}

pub fn InputLog.add_notice(edit self, notice: Notice, frames_confirmed: Size) fails BadNotice {
  claim fails == (old @roster).must_refuse(notice, frames_confirmed)
  claim if succeeds { @roster == (old @roster).after(notice) } else { identical(self, old self) }
  claim @has_same_inputs(old self) and @frames_complete >= old @frames_complete
  claim @roster.keeps_all_of(old @roster)

  @roster.add(notice, frames_confirmed)
  @frames_complete = count_complete(@runs, @roster)
}

pub fn InputLog.give_notice(edit self, giver: Seat, leaver: Seat, frames_confirmed: Size) -> Notice
    fails BadNotice {
  spec wanted = (old self).fresh_notice(giver, leaver)
  claim fails == (old @roster).must_not_give(wanted, frames_confirmed)
  claim if succeeds {
    result == (old @roster).own_notice(wanted) and @roster.is_with_own(old @roster, result)
  } else {
    identical(self, old self)
  }

  claim @has_same_inputs(old self) and @frames_complete >= old @frames_complete
  claim @roster.keeps_all_of(old @roster)

  notice = @roster.give(Notice { giver, leaver, frame: @runs[leaver].size }, frames_confirmed)
  @frames_complete = count_complete(@runs, @roster)
  notice
}

// Returns the notice that this client would give now, if it had given none.
pub spec fn InputLog.fresh_notice(self, giver: Seat, leaver: Seat) -> Notice {
  Notice { giver, leaver, frame: @runs[leaver].size }
}

fn count_complete(runs: Runs, roster: Roster) -> Size {
  claim is_first_held_up(runs, roster, result)

  // At least two players stay, and each holds up some frame, so the loop always finds one.
  var count = Size.largest()
  for seat in 0..max_players {
    if first_held_up_by(runs, roster, seat) is some(frame) { count = min(count, frame) }
  }

  count
}

// This is none for an empty seat, and for a leaver whose inputs are all in.
fn first_held_up_by(runs: Runs, roster: Roster, seat: Seat) -> Size? {
  known = runs[seat].size
  if roster.is_pending(seat) and roster.given[seat] is some(named) { return min(known, named) }
  if roster.plays_in(known, seat) { known } else { none }
}

// Returns the row to play a frame with. A player whose input is missing is guessed to be holding
// what they held in `previous`, the row that the frame before was played with. One who has been
// dropped holds nothing, whatever they sent.
pub inline fn InputLog.best_row(self, frame: Size, previous: Row) -> Row {
  claim @is_best_row(result, frame, previous)

  var row = previous
  for seat in 0..max_players {
    row[seat] = if @roster.plays_in(frame, seat) {
      @get(frame, seat) else previous[seat]
    } else {
      0
    }
  }

  row
}

pub spec fn InputLog.is_best_row(self, row: Row, frame: Size, previous: Row) -> Bool {
  every seat in 0..max_players {
    row[seat]
      == if @roster.needs(frame, seat) { @accepted(frame, seat) else previous[seat] } else { 0 }
  }
}

// Says that a row has a frame's real inputs, and no guess.
pub spec fn InputLog.is_real_row(self, row: Row, frame: Size) -> Bool {
  every seat in 0..max_players {
    if @roster.needs(frame, seat) { @accepted(frame, seat) == row[seat] } else { row[seat] == 0 }
  }
}

// Returns the first frame that lacks this player's input.
pub fn InputLog.first_missing(self, seat: Seat) -> Size {
  proved require seat < @player_count
  claim @is_first_missing(result, seat)

  @runs[seat].size
}

// Says that this player's input is missing for the frame, and for no earlier one.
pub spec fn InputLog.is_first_missing(self, frame: Size, seat: Seat) -> Bool {
  @accepted(frame, seat) is none
    and every earlier in 0..frame { @accepted(earlier, seat) is not none }
}

// Returns the players that the first incomplete frame needs an input from, and anyone whose drop
// this client has asked for and is still waiting for.
pub fn InputLog.late_players(self) -> List<Seat> {
  claim not result.is_empty()
  claim every seat: Seat {
    result.has(seat)
      == ((@roster.needs(@frames_complete, seat) and @accepted(@frames_complete, seat) is none)
        or (@roster.given[seat] is not none and @roster.drops[seat] is none))
  }

  var late = List<Seat>()
  for seat in 0..max_players {
    is_missing = @roster.plays_in(@frames_complete, seat) and @get(@frames_complete, seat) is none
    if is_missing or @roster.is_pending(seat) { late.push(seat) }
  }

  late
}
