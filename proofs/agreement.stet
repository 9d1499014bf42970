// The theorems that friends agree, and that a drop never undoes what one who stays has confirmed.

part of rollback

// Two clients that were never given different buttons for the same player and frame, and have the
// same drops in the frames that they've confirmed, have the same worlds and checksums for those.
// Nothing is asked of when the inputs came, of history limits or of winning scores.
pub proof fn clients_agree(a: Session, b: Session, frames: Size) {
  require a.log.is_compatible(b.log)
  require frames <= a.checksums.size and frames <= b.checksums.size
  require every seat: Seat {
    min(a.log.roster.drops[seat] else frames, frames)
      == min(b.log.roster.drops[seat] else frames, frames)
  }

  decreases frames

  claim a.past[frames] == b.past[frames]
  claim frames == 0 or a.checksums[frames - 1] == b.checksums[frames - 1]

  if frames > 0 {
    clients_agree(a, b, frames - 1)

    prove a.past[frames].row == b.past[frames].row
    prove a.past[frames].leaving == b.past[frames].leaving
  }
}

// Two players who stay have the same drops in all the frames that both have confirmed, so they have
// the same worlds and checksums, even if one knows of a drop and the other doesn't yet.
pub proof fn stayers_agree(a: Session, a_seat: Seat, b: Session, b_seat: Seat, frames: Size) {
  spec ours = a.log.roster
  spec theirs = b.log.roster

  require a.log.is_compatible(b.log) and ours.is_compatible(theirs)
  require ours.is_stayer_to(a_seat, theirs) and theirs.is_stayer_to(b_seat, ours)
  require frames <= a.checksums.size and frames <= b.checksums.size

  claim every seat: Seat {
    ours.drops[seat] is none or theirs.drops[seat] is none or ours.drops[seat] == theirs.drops[seat]
  }

  claim a.past[frames] == b.past[frames]
  claim frames == 0 or a.checksums[frames - 1] == b.checksums[frames - 1]

  prove every seat: Seat {
    (ours.drops[seat] is none
        or theirs.drops[seat] is none
        or ours.drops[seat] == theirs.drops[seat])
      and min(ours.drops[seat] else frames, frames) == min(theirs.drops[seat] else frames, frames)
  } by {
    // A drop that `a` has made is at the same frame for `b`, or still in doubt.
    drop_is_shared(ours, theirs, b_seat, seat)

    // The same goes for a drop that only `b` has made.
    drop_is_shared(theirs, ours, a_seat, seat)

    // Whoever hasn't made the drop yet has stopped short of it.
    confirms_nothing_in_doubt(a, seat)

    // That may be either of them.
    confirms_nothing_in_doubt(b, seat)
  }

  clients_agree(a, b, frames)
}

// If one player who stays has a result, another with the same winning score gets that same result
// as soon as they've confirmed as many frames, and none before.
pub proof fn results_agree(a: Session, a_seat: Seat, b: Session, b_seat: Seat) {
  spec ours = a.log.roster
  spec theirs = b.log.roster

  require a.log.is_compatible(b.log) and ours.is_compatible(theirs)
  require ours.is_stayer_to(a_seat, theirs) and theirs.is_stayer_to(b_seat, ours)
  require a.winning_score == b.winning_score and a.is_over()

  claim b.checksums.size <= a.checksums.size
  claim b.outcome() == if b.checksums.size == a.checksums.size { a.outcome() } else { none }

  stayers_agree(a, a_seat, b, b_seat, min(a.checksums.size, b.checksums.size))
}

// From giving its notice until the drop is agreed, a client confirms nothing from that frame on.
pub proof fn confirms_nothing_in_doubt(session: Session, leaver: Seat) {
  spec roster = session.log.roster
  claim if roster.drops[leaver] is none and roster.given[leaver] is some(frame) {
    session.checksums.size <= frame
  }
}

// A player who stays is never told that a friend's notice has come too late, so they never have to
// choose between the drop and a frame that they've confirmed.
pub proof fn stayer_is_never_too_late(session: Session, seat: Seat, notice: Notice, leaver: Seat) {
  spec roster = session.log.roster
  spec next = roster.after(notice)

  require roster.is_stayer_to(seat, next)

  claim if roster.drops[leaver] is none and next.drops[leaver] is some(frame) {
    session.checksums.size <= frame
  }

  confirms_nothing_in_doubt(session, leaver)
}
