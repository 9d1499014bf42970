// Runs a small networked ball game. It guesses the inputs that haven't arrived, and replays from
// the first wrong guess when they do. The caller keeps the sockets, the clock, sound and drawing.

must only panic explicitly

import ./checksums { Checksum, Verdict, next_checksum }
import ./events { Event, report_confirmed, report_played }
import ./inputs { BadInput, Input, InputLog }
import ./world { Happenings, PlayerCount, Row, Seat, World, max_players }

// What a call of `advance` or `settle` came to.
pub data Update {
  // The present state, to draw. It rests on guesses unless every frame is confirmed.
  world: World,
  // What has changed since the last update. Act on all of them, in order.
  events: List<Event>,
  // How many frames have been played, which is also the number of the next one.
  frames_played: Size,
  // How many of those are final.
  frames_confirmed: Size,
  // The checksum of the last confirmed frame, if there is one, for friends to `compare`.
  checksum: Checksum?,
  // How many frames this call played again, to mend a wrong guess.
  frames_replayed: Size,
  // If `advance` had to wait, the players whose inputs it's waiting for. Otherwise it's empty.
  waiting_for: List<Seat>,
}

// The buttons that a frame was played with, and the world that came of them.
data Played { row: Row, world: World }

// One client's view of a match.
pub type Session {
  log: InputLog,
  history_limit: Size,
  // There's one for each confirmed frame.
  checksums: List<u64> = [],
  // The last confirmed frame, or the start of the match. No replay goes back further.
  confirmed: Played,
  // The frames that have been played since then.
  history: List<Played> = [],
}

// Starts a match. `history_limit` is how many frames may be played beyond the confirmed ones, so
// with 0 nothing is ever guessed. Clients have to agree on `player_count`, but not on the limit.
export fn Session.new(player_count: PlayerCount, history_limit: Size) -> Session {
  start = Played { row: [0; max_players], world: World { player_count } }
  Session { log: InputLog(player_count), history_limit, confirmed: start }
}

// Records an input, whether it's this client's own or a friend's. Inputs may come in any order, and
// more than once. The next `advance` or `settle` acts on them.
export fn Session.add_input(edit self, input: Input) fails BadInput { @log.add(input) }

// Returns the first frame that lacks this player's input, which is where they should resend from.
export fn Session.first_missing(self, player: Seat) -> Size fails BadInput {
  if player >= @log.player_count { fail :no_such_player }
  @log.first_missing(player)
}

// Call this once a tick. It mends wrong guesses, plays one more frame unless that would outrun the
// history, and confirms the frames whose inputs are all known.
export fn Session.advance(edit self) -> Update {
  var events = List<Event>()
  frames_replayed = @replay(edit events)
  has_room = @frames_played() < @log.complete.size + @history_limit
  if has_room { @play(edit events) }
  @confirm(edit events)
  @update(events, frames_replayed, if has_room { [] } else { @log.late_players() })
}

// Does all that `advance` does except play a new frame. Use it in a pause, or to end a match.
export fn Session.settle(edit self) -> Update {
  var events = List<Event>()
  frames_replayed = @replay(edit events)
  @confirm(edit events)
  @update(events, frames_replayed, [])
}

// Returns how many frames have been played, which is also the number of the next one.
export fn Session.frames_played(self) -> Size { @frames_confirmed() + @history.size }

// Returns the world after the last confirmed frame. No later input can change it.
export fn Session.confirmed_world(self) -> World { @confirmed.world }

// Returns the checksum of any confirmed frame, so that clients can find where they first disagreed.
export fn Session.checksum(self, frame: Size) -> Checksum? {
  Checksum { frame, value: try @checksums.get(frame) }
}

// Compares a friend's checksum with this client's for the same frame.
export fn Session.compare(self, theirs: Checksum) -> Verdict {
  ours = @checksum(theirs.frame) else return :too_soon
  if ours == theirs { :agrees } else { :disagrees }
}

// Plays the history again from its first wrong guess, and returns how many frames that took.
fn Session.replay(edit self, edit events: List<Event>) -> Size {
  var previous = @confirmed, count = 0
  for at in 0..@history.size {
    frame = @frames_confirmed() + at
    row = @log.best_row(frame, previous.row)
    if count > 0 or row != @history[at].row {
      next = previous.world.step(row)
      report_played(edit events, frame, @history[at].world.latest, next.latest)
      @history[at] = Played { row, world: next }
      count += 1
    }

    previous = @history[at]
  }

  count
}

fn Session.play(edit self, edit events: List<Event>) {
  previous = @present()
  row = @log.best_row(@frames_played(), previous.row)
  next = previous.world.step(row)
  report_played(edit events, @frames_played(), Happenings {}, next.latest)
  @history.push(Played { row, world: next })
}

// Confirms the frames whose inputs are all known. The history has to have been replayed first.
fn Session.confirm(edit self, edit events: List<Event>) {
  count = min(@log.complete.size - @frames_confirmed(), @history.size)
  for at in 0..count {
    @confirmed = @history[at]
    report_confirmed(edit events, @frames_confirmed(), @confirmed.world.latest)
    @checksums.push(next_checksum(@checksums.last() else 0, @confirmed.row, @confirmed.world))
  }

  @history.remove_range(0, count)
}

fn Session.frames_confirmed(self) -> Size { @checksums.size }

fn Session.present(self) -> Played { @history.last() else @confirmed }

fn Session.update(
  self,
  take events: List<Event>,
  frames_replayed: Size,
  take waiting_for: List<Seat>,
) -> Update {
  Update {
    world: @present().world,
    events,
    frames_played: @frames_played(),
    frames_confirmed: @frames_confirmed(),
    checksum: @checksums.last().map(value => Checksum { frame: @checksums.size - 1, value }),
    frames_replayed,
    waiting_for,
  }
}
