// Keeps the notices that players have given on each other, and settles who is dropped, and where.

import ./world { PlayerCount, Seat, Seats, max_players, nobody }

// Says that one player has given up on another, whose input they first lack for `frame`.
pub data Notice { giver: Seat, leaver: Seat, frame: Size }

// A player, and the first frame that's played without them.
pub data Dropout { player: Seat, frame: Size }

// Why a notice was refused.
pub type BadNotice =
  // The match has too few players to have its giver, or its leaver.
  | no_such_player
  | about_its_giver
  // A notice with the same players and another frame has already been accepted.
  | conflict
  // This client can't give notice, since its notice about another player isn't agreed yet.
  | one_at_a_time
  // This client can't give notice, since a drop must leave two players.
  | only_two_left
  // It would complete this drop, at a frame that this client has confirmed. A client's own notice
  // rules that out for anyone else's drop, so this is how a leaver may learn of their own.
  | too_late(Dropout)

BadNotice is Shown {
  fn text(self) -> Text {
    match self {
      :no_such_player => "that player isn't in this match"
      :about_its_giver => "a player can't give notice about themselves"
      :conflict => "that notice was already given with a different frame"
      :one_at_a_time => "an earlier notice hasn't been agreed yet"
      :only_two_left => "a drop must leave two players"
      :too_late(drop) =>
        "player {drop.player} would go out in frame {drop.frame}, which is confirmed"
    }
  }
}

// A frame, or none, for each player.
type Frames = [Size?; max_players]

// The frame that each accepted notice names, by its leaver and then its giver.
type Notices = [Frames; max_players]

const no_frames: Frames = [none; max_players]

pub type Roster {
  pub readonly player_count: PlayerCount,
  pub readonly notices: Notices = [no_frames; max_players],
  // The frame that this client's own notice names, by its leaver.
  pub readonly given: Frames = no_frames,
  pub readonly drops: Frames = no_frames,
  // Who was dropped first. Their notices don't count in the second drop, and there's never a third.
  pub readonly first_out: Seat? = none,
}
  claim are_agreed(@notices, @drops, @player_count, @first_out)
  claim players_left(@drops, @player_count) >= 2
  claim every seat in @player_count..max_players { @given[seat] is none }
  // No drop is left unmade.
  claim players_left(@drops, @player_count) == 2 or every leaver in 0..@player_count {
    @drops[leaver] is not none or lacks_a_notice(@notices, @drops, @player_count, leaver)
  }

pub fn Roster.new(player_count: PlayerCount) -> Roster { Roster { player_count } }

// Accepts a notice, and makes any drop that it completes.
pub fn Roster.add(edit self, notice: Notice, frames_confirmed: Size) fails BadNotice {
  claim fails == (old self).must_refuse(notice, frames_confirmed)
  claim identical(self, if succeeds { (old self).after(notice) } else { old self })

  @check_players(notice)
  if @notices[notice.leaver][notice.giver] is some(known) and known != notice.frame {
    fail :conflict
  }

  next = @after(notice)
  for player in 0..max_players {
    if @drops[player] is none and next.drops[player] is some(frame) and frame < frames_confirmed {
      fail :too_late(Dropout { player, frame })
    }
  }

  self = next
}

// Gives this client's own notice, or returns the one that it has already given about that leaver.
pub fn Roster.give(edit self, wanted: Notice, frames_confirmed: Size) -> Notice fails BadNotice {
  claim fails == (old self).must_not_give(wanted, frames_confirmed)
  claim @player_count == old @player_count and @keeps_all_of(old self)
  claim if succeeds {
    result == (old self).own_notice(wanted) and @is_with_own(old self, result)
  } else {
    identical(self, old self)
  }

  @check_players(wanted)
  if @given[wanted.leaver] is none {
    if count_left(@drops, @player_count) == 2 { fail :only_two_left }
    for seat in 0..max_players {
      if @is_pending(seat) { fail :one_at_a_time }
    }
  }

  notice = Notice { ..wanted, frame: @given[wanted.leaver] else wanted.frame }
  @add(notice, frames_confirmed)
  @given[notice.leaver] = notice.frame
  notice
}

// Says that a player is in the match, and hasn't been dropped at this frame or an earlier one.
pub fn Roster.plays_in(self, frame: Size, seat: Seat) -> Bool {
  seat < @player_count and not (@drops[seat] is some(drop) and drop <= frame)
}

// Returns the players whose drop frame this is.
pub fn Roster.leaving_in(self, frame: Size) -> Seats {
  // This is asked of every unconfirmed frame on every tick, and most matches have no drop.
  if @first_out is none { return nobody }

  var leaving = nobody
  for seat in 0..max_players { leaving[seat] = @drops[seat] == frame }
  leaving
}

// Says that this client has given notice about a player, and doesn't know that it's agreed.
pub fn Roster.is_pending(self, seat: Seat) -> Bool {
  @given[seat] is not none and @drops[seat] is none
}

fn Roster.check_players(self, notice: Notice) fails BadNotice {
  if notice.giver >= @player_count or notice.leaver >= @player_count { fail :no_such_player }
  if notice.giver == notice.leaver { fail :about_its_giver }
}

// Returns the roster as it would be with a notice. One that it already has stands.
pub fn Roster.after(self, notice: Notice) -> Roster {
  claim result.player_count == @player_count and result.given == @given
  claim result.keeps_all_of(self)
  claim never panics
  claim terminates
  claim every leaver: Seat {
    every giver: Seat {
      result.notices[leaver][giver]
        == if leaver == notice.leaver and giver == notice.giver {
          some(@notices[leaver][giver] else notice.frame)
        } else {
          @notices[leaver][giver]
        }
    }
  }

  var notices = @notices, drops = @drops, first_out = @first_out
  notices[notice.leaver][notice.giver] = @notices[notice.leaver][notice.giver] else notice.frame

  // One drop can complete another, whose notices overtook its own.
  while next_drop(notices, drops, @player_count, first_out) is some(drop) {
    decreases players_left(drops, @player_count)
    invariant are_agreed(notices, drops, @player_count, first_out)
    invariant players_left(drops, @player_count) >= 2
    invariant every seat: Seat { @drops[seat] is none or drops[seat] == @drops[seat] }

    drops[drop.player] = drop.frame
    if first_out is none { first_out = drop.player }
  }

  Roster { ..self, notices, drops, first_out }
}

fn next_drop(
  notices: Notices,
  drops: Frames,
  player_count: PlayerCount,
  first_out: Seat?,
) -> Dropout? {
  if count_left(drops, player_count) <= 2 { return none }
  for player in 0..player_count {
    if drops[player] is none
        and agreed_frame(notices, player, player_count, first_out) is some(frame) {
      return Dropout { player, frame }
    }
  }

  none
}

// Returns the highest frame that's named, if everyone else who's left has given notice.
fn agreed_frame(
  notices: Notices,
  leaver: Seat,
  player_count: PlayerCount,
  first_out: Seat?,
) -> Size? {
  var highest: Size = 0
  for giver in 0..player_count {
    if giver != leaver and giver != first_out { highest = max(highest, try notices[leaver][giver]) }
  }

  highest
}

fn count_left(drops: Frames, player_count: PlayerCount) -> Int {
  drops[..player_count].count(drop => drop is none)
}

// Claims use this and the code uses `count_left`, so that one slip can't change both.
spec fn players_left(drops: Frames, player_count: Int) -> Int {
  player_count - one_if(drops[0]) - one_if(drops[1]) - one_if(drops[2]) - one_if(drops[3])
}

spec fn one_if(drop: Size?) -> Int {
  if drop is none { 0 } else { 1 }
}

// Says that each drop has a notice from every other player who was left, and is at the highest
// frame that they name.
spec fn are_agreed(notices: Notices, drops: Frames, player_count: Int, first_out: Seat?) -> Bool {
  (if first_out is some(first) { drops[first] is not none } else { drops == no_frames })
    and every leaver: Seat {
      if drops[leaver] is some(frame) {
        leaver < player_count
          and (every giver in 0..max_players {
            if giver < player_count and giver != leaver and first_out != giver {
              notices[leaver][giver] is some(named) and named <= frame
            }
          })
          and any giver in 0..max_players {
            giver < player_count
              and giver != leaver
              and first_out != giver
              and notices[leaver][giver] == frame
          }
      }
    }
}

spec fn lacks_a_notice(
  notices: Notices,
  drops: Frames,
  player_count: PlayerCount,
  leaver: Seat,
) -> Bool {
  any giver in 0..player_count {
    giver != leaver and drops[giver] is none and notices[leaver][giver] is none
  }
}

// Says that a frame depends on a player's input. Claims use this and the code uses `plays_in`, so
// that one slip can't change both.
pub spec fn Roster.needs(self, frame: Int, seat: Seat) -> Bool {
  seat < @player_count and if @drops[seat] is some(drop) { frame < drop } else { true }
}

// Says that this client's own notice may yet take a player out of this frame.
pub spec fn Roster.is_in_doubt(self, frame: Int, seat: Seat) -> Bool {
  @drops[seat] is none and @given[seat] is some(named) and named <= frame
}

pub spec fn Roster.are_leaving(self, leaving: Seats, frame: Int) -> Bool {
  every seat in 0..max_players {
    leaving[seat] == (@drops[seat] is some(drop) and drop == frame)
  }
}

pub spec fn Roster.must_refuse(self, notice: Notice, frames_confirmed: Size) -> Bool {
  max(notice.giver, notice.leaver) >= @player_count
    or notice.giver == notice.leaver
    or (@notices[notice.leaver][notice.giver] is some(known) and known != notice.frame)
    or any seat in 0..max_players {
      @drops[seat] is none
        and @after(notice).drops[seat] is some(frame)
        and frame < frames_confirmed
    }
}

pub spec fn Roster.must_not_give(self, wanted: Notice, frames_confirmed: Size) -> Bool {
  is_busy = any seat in 0..max_players { @given[seat] is not none and @drops[seat] is none }
  (@given[wanted.leaver] is none and (is_busy or players_left(@drops, @player_count) == 2))
    or @must_refuse(@own_notice(wanted), frames_confirmed)
}

pub spec fn Roster.own_notice(self, wanted: Notice) -> Notice {
  if @given[wanted.leaver] is some(frame) { Notice { ..wanted, frame } } else { wanted }
}

// Says that this roster is the earlier one, with a notice that this client has given.
pub spec fn Roster.is_with_own(self, earlier: Roster, notice: Notice) -> Bool {
  next = earlier.after(notice)
  @player_count == next.player_count
    and @notices == next.notices
    and @drops == next.drops
    and @first_out == next.first_out
    and every seat: Seat {
      @given[seat] == if seat == notice.leaver { some(notice.frame) } else { earlier.given[seat] }
    }
}

// Says that this roster has every notice and drop that the earlier one has, unchanged.
pub spec fn Roster.keeps_all_of(self, earlier: Roster) -> Bool {
  (earlier.first_out is none or @first_out == earlier.first_out) and every seat: Seat {
    (earlier.drops[seat] is none or @drops[seat] == earlier.drops[seat])
      and (earlier.given[seat] is none or @given[seat] == earlier.given[seat])
      and every giver: Seat {
        earlier.notices[seat][giver] is none
          or @notices[seat][giver] == earlier.notices[seat][giver]
      }
  }
}

// Says that this is the roster of a player who stays, and that the other has no notice in that
// player's name except those that they gave.
pub spec fn Roster.is_stayer_to(self, seat: Seat, other: Roster) -> Bool {
  seat < other.player_count and other.drops[seat] is none and every leaver: Seat {
    other.notices[leaver][seat] is none or other.notices[leaver][seat] == @given[leaver]
  }
}

// Says that no two notices differ only in their frames, and that the first drops, if both have made
// one, are of the same player.
pub spec fn Roster.is_compatible(self, other: Roster) -> Bool {
  @player_count == other.player_count
    and (@first_out is none or other.first_out is none or @first_out == other.first_out)
    and every leaver: Seat {
      every giver: Seat {
        @notices[leaver][giver] is none
          or other.notices[leaver][giver] is none
          or @notices[leaver][giver] == other.notices[leaver][giver]
      }
    }
}

// A drop that one client has made is at the same frame for a friend who stays, or else that friend
// is still holding back from a frame that's no later.
pub proof fn drop_is_shared(ours: Roster, theirs: Roster, friend: Seat, leaver: Seat) {
  require ours.is_compatible(theirs) and theirs.is_stayer_to(friend, ours)
  claim if ours.drops[leaver] is some(frame) {
    theirs.drops[leaver] == frame or theirs.is_in_doubt(frame, leaver)
  }
}
