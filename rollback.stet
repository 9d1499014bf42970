// Runs a small networked ball game. It guesses the inputs that haven't arrived, and replays from
// the first wrong guess when they do. The caller keeps the sockets, the clock, sound and drawing.
//
// The calls are here. played.stet has a frame of the history, history.stet changes that history,
// and outcome.stet ends a match. proofs/ has the claims' terms, and the theorems.

must only panic explicitly

import ./checksums { Checksum, Verdict, next_checksum }
import ./events {
  Event, are_in_order, can_add_changes, can_add_confirmations, is_news, once_if, report_confirmed,
  report_played,
}
import ./inputs { BadInput, Input, InputLog }
import ./pitch { Team }
import ./roster { BadNotice, Notice, Roster, drop_is_shared }
import ./world {
  Effect, Happenings, PlayerCount, Row, Score, Seat, Seats, WinningScore, World, max_players,
  nobody,
}

part history, outcome, played, proofs/agreement, proofs/updates

// What a call of `advance` or `settle` came to.
pub data Update {
  // The present state, to draw. It rests on guesses unless every frame is confirmed.
  world: World,
  // What has changed since the last update. Act on all of them, in order.
  events: List<Event>,
  // How many frames have been played, which is also the number of the next one.
  frames_played: Size,
  // How many of those are final. None after a match's last frame ever is.
  frames_confirmed: Size,
  // The checksum of the last confirmed frame, if there is one, for friends to `compare`.
  checksum: Checksum?,
  // How many frames this call played again, to mend a wrong guess.
  frames_replayed: Size,
  // If `advance` had to wait, the players that it's waiting for. Otherwise it's empty.
  waiting_for: List<Seat>,
  // The match's result, once the winning goal is confirmed.
  outcome: Outcome?,
}

// The result of a match that a team has won. The winning goal was scored in `last_frame`.
pub data Outcome { winner: Team, score: Score, last_frame: Size }

// One client's view of a match.
pub type Session {
  log: InputLog,
  history_limit: Size,
  winning_score: WinningScore?,
  // There's one for each confirmed frame.
  checksums: List<u64> = [],
  // The last confirmed frame, or the start of the match. No replay goes back further.
  confirmed: Played,
  // The frames that have been played since then.
  history: List<Played> = [],
  // The start of the match, and each confirmed frame.
  past: ProofOnly<List<Played>>,
}
  claim @checksums.size <= @log.frames_complete and @past.size == @checksums.size + 1
  claim @checksums.size + @history.size <= @log.frames_complete + @history_limit
  // The confirmed frames come from the real inputs and the agreed drops alone.
  claim @past[0] == Played { row: no_buttons, world: World { player_count: @log.player_count } }
  claim every frame in 0..@checksums.size { @past[frame + 1].is_real(@log, frame) }
  claim every frame in 0..@checksums.size { @past[frame + 1].follows(@past[frame], @winning_score) }
  claim @confirmed == @past[@checksums.size]
  claim every frame, value in @checksums {
    value == next_checksum(
      @checksums.get(frame - 1) else 0,
      @past[frame + 1].row,
      @past[frame + 1].world,
    )
  }
  // Each later frame follows from the one before.
  claim every at, played in @history {
    played.follows(before(@confirmed, @history, at), @winning_score)
  }
  // No team ever has more than the winning score, even in a guess.
  claim @confirmed.world.keeps_to(@winning_score)
  claim every played in @history { played.world.keeps_to(@winning_score) }
  // No call takes back an input, a notice, a drop or a frame, even one that's added later.
  claim every pub method {
    @log.keeps_all_of(old @log)
      and (old @past).is_prefix_of(@past)
      and @checksums.size + @history.size >= old (@checksums.size + @history.size)
      and @winning_score == old @winning_score
  }

// Starts a match. `history_limit` is how many frames may be played beyond the confirmed ones, so
// with 0 nothing is ever guessed. Clients have to agree on `player_count`, but not on the limit.
export fn Session.new(player_count: PlayerCount, history_limit: Size) -> Session {
  claim result.is_new(player_count, history_limit) and result.winning_score is none

  new_session(player_count, history_limit, none)
}

// Starts a match that ends when a team reaches `winning_score`. Clients have to agree on that too.
export fn Session.with_winning_score(
  player_count: PlayerCount,
  history_limit: Size,
  winning_score: WinningScore,
) -> Session {
  claim result.is_new(player_count, history_limit) and result.winning_score == winning_score

  new_session(player_count, history_limit, winning_score)
}

fn new_session(
  player_count: PlayerCount,
  history_limit: Size,
  winning_score: WinningScore?,
) -> Session {
  start = Played { row: no_buttons, world: World { player_count } }
  Session {
    log: InputLog(player_count),
    history_limit,
    winning_score,
    confirmed: start,
    past: proof_only([start]),
  }
}

// Records an input, whether it's this client's own or a friend's. Inputs may come in any order, and
// more than once. The next `advance` or `settle` acts on them.
export fn Session.add_input(edit self, input: Input) fails BadInput {
  claim fails == (old @log).must_refuse(input)
  claim if succeeds { @log.is_with(old @log, input) } else { identical(@log, old @log) }
  claim identical(self, Session { ..old self, log: @log }) and @log.roster == old @log.roster
  claim terminates

  @log.add(input)
}

// Returns an input that was accepted, to pass to a friend who lacks it.
export fn Session.input(self, frame: Size, player: Seat) -> Input? {
  claim result?.buttons == @log.accepted(frame, player)
  claim if result is some(found) { found.frame == frame and found.player == player }

  Input { frame, player, buttons: try @log.get(frame, player) }
}

// Returns the first frame that lacks this player's input, which is where they should resend from.
export fn Session.first_missing(self, player: Seat) -> Size fails BadInput {
  claim fails == (player >= @log.player_count)
  claim if succeeds { @log.is_first_missing(result, player) }
  claim terminates

  // A player whom the world may have to wait for is asked for the very frame that holds it up.
  claim if succeeds
      and @log.roster.needs(@log.frames_complete, player)
      and @log.accepted(@log.frames_complete, player) is none {
    result == @log.frames_complete
  }

  if player >= @log.player_count { fail :no_such_player }
  @log.first_missing(player)
}

// Gives notice that this client's player, the giver, gives up on the leaver. Send it to everyone.
// It can't be taken back, and asking again returns the same one. Until the drop is agreed, nothing
// is confirmed from the notice's frame on.
export fn Session.give_notice(edit self, giver: Seat, leaver: Seat) -> Notice fails BadNotice {
  spec earlier = old @log.roster
  claim fails == earlier.must_not_give((old @log).fresh_notice(giver, leaver), @checksums.size)
  claim if succeeds { @log.roster.is_with_own(earlier, result) } else { identical(@log, old @log) }
  claim if succeeds {
    result.giver == giver and result.leaver == leaver and match earlier.given[leaver] {
      some(frame) => result.frame == frame
      none => @log.is_first_missing(result.frame, leaver)
    }
  }

  claim identical(self, Session { ..old self, log: @log }) and @log.has_same_inputs(old @log)
  claim terminates

  @log.give_notice(giver, leaver, @frames_confirmed())
}

// Records a friend's notice. Notices may come in any order, and more than once. The next `advance`
// or `settle` acts on any drop that this completes.
export fn Session.add_notice(edit self, notice: Notice) fails BadNotice {
  claim fails == (old @log.roster).must_refuse(notice, @checksums.size)
  claim if succeeds {
    @log.roster == (old @log.roster).after(notice)
  } else {
    identical(@log, old @log)
  }

  claim identical(self, Session { ..old self, log: @log }) and @log.has_same_inputs(old @log)
  claim terminates

  @log.add_notice(notice, @frames_confirmed())
}

// Returns the first frame that's played without this player, if they've been dropped.
export fn Session.drop_frame(self, player: Seat) -> Size? {
  claim result == @log.roster.drops[player]

  @log.roster.drops[player]
}

// Call this once a tick. It mends wrong guesses, plays one more frame unless that would outrun the
// history or the match is over, and confirms the frames whose inputs are all known.
export fn Session.advance(edit self) -> Update {
  claim is_sound_update(old self, self, result)
  claim terminates

  // Until the match's last frame has been played, it waits exactly when one more frame would be too
  // many to undo.
  spec has_ended = result.outcome is some(end) and end.last_frame < (old self).frames_played()
  spec must_wait =
    not has_ended and old (@frames_played() + 1 - @log.frames_complete > @history_limit)
  claim result.frames_played
    == (old self).frames_played() + if must_wait or has_ended { 0 } else { 1 }
  claim result.waiting_for.is_empty() == not must_wait
  claim if must_wait { result.waiting_for == @log.late_players() }
  claim result.frames_played - result.frames_confirmed
    <= if has_ended { old @history.size } else { @history_limit }

  // The new frame is played with the buttons that were given for it, whoever else is late.
  claim must_wait
    or has_ended
    or before(@confirmed, @history, @history.size).is_after_win
    or every seat: Seat {
      if Size.of(result.frames_played - 1) is some(frame)
          and @log.roster.needs(frame, seat)
          and @log.accepted(frame, seat) is some(buttons) {
        before(@confirmed, @history, @history.size).row[seat] == buttons
      }
    }

  var events = List<Event>()
  frames_replayed = @replay(edit events)
  var waiting_for = List<Seat>()
  if not @is_decided() {
    has_room = @frames_played() < @log.frames_complete + @history_limit
    if has_room { @play(edit events) } else { waiting_for = @log.late_players() }
  }

  @confirm(edit events)
  proof ordered_reports_can_be_obeyed(old self, self, events)
  proof win_stands(self, 0, @history.size)
  @update(events, frames_replayed, waiting_for)
}

// Does all that `advance` does except play a new frame. Use it in a pause, or to end a match.
export fn Session.settle(edit self) -> Update {
  claim is_sound_update(old self, self, result)
  claim terminates

  // It never plays a new frame, or waits.
  claim result.frames_played == (old self).frames_played() and result.waiting_for.is_empty()

  var events = List<Event>()
  frames_replayed = @replay(edit events)
  @confirm(edit events)
  proof ordered_reports_can_be_obeyed(old self, self, events)
  proof win_stands(self, 0, @history.size)
  @update(events, frames_replayed, [])
}

// Returns how many frames have been played, which is also the number of the next one.
export fn Session.frames_played(self) -> Size {
  claim result == @checksums.size + @history.size

  @frames_confirmed() + @history.size
}

// Returns the world after the last confirmed frame. No later input can change it.
export fn Session.confirmed_world(self) -> World {
  claim result == @past[@checksums.size].world

  @confirmed.world
}

// Returns the checksum of any confirmed frame, so that clients can find where they first disagreed.
export fn Session.checksum(self, frame: Size) -> Checksum? {
  claim (result is none) == (frame >= @checksums.size)
  claim if result is some(found) { found.frame == frame and found.value == @checksums[frame] }

  Checksum { frame, value: try @checksums.get(frame) }
}

// Compares a friend's checksum with this client's for the same frame. One for a frame after the
// match's last disagrees, since their match has gone on.
export fn Session.compare(self, theirs: Checksum) -> Verdict {
  claim (result is :too_soon) == (theirs.frame >= @checksums.size and not @is_over())
  claim (result is :agrees) == (@checksums.get(theirs.frame) == theirs.value)

  ours = @checksum(theirs.frame) else return if @outcome() is none { :too_soon } else { :disagrees }
  if ours == theirs { :agrees } else { :disagrees }
}

fn Session.frames_confirmed(self) -> Size { @checksums.size }

fn Session.present(self) -> Played { @history.last() else @confirmed }

fn Session.update(
  self,
  take events: List<Event>,
  frames_replayed: Size,
  take waiting_for: List<Seat>,
) -> Update {
  Update {
    world: @present().world,
    events,
    frames_played: @frames_played(),
    frames_confirmed: @frames_confirmed(),
    checksum: @checksums.last().map(value => Checksum { frame: @checksums.size - 1, value }),
    frames_replayed,
    waiting_for,
    outcome: @outcome(),
  }
}
