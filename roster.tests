import random

fn notice(giver: Seat, leaver: Seat, frame: Size) -> Notice { Notice { giver, leaver, frame } }

fn roster_of(player_count: PlayerCount, notices: [Notice]) -> Roster {
  var roster = Roster(player_count)
  for one in notices { roster.add(one, 0) }
  roster
}

test "a drop needs every other player's notice, and is at the highest frame that they name" {
  var roster = roster_of(4, [notice(0, 3, 10), notice(1, 3, 14), notice(1, 3, 14)])
  expect roster.drops == no_frames
  roster.add(notice(2, 3, 12), 0)
  expect roster.drops == [none, none, none, 14]
}

test "a dropped player's notice counts for nothing in a later drop, whenever it comes" {
  var notices: List<Notice> = [
    notice(0, 3, 5),
    notice(1, 3, 5),
    notice(2, 3, 5),
    notice(0, 2, 4),
    notice(1, 2, 3),
  ]
  notices.insert(each(0..=5), notice(3, 2, 99))
  expect roster_of(4, notices).drops == [none, none, 4, 5]
}

test "a drop whose notices overtook those of the one before is made along with it" {
  var roster = roster_of(4, [notice(0, 2, 20), notice(1, 2, 21), notice(0, 3, 5), notice(1, 3, 5)])
  expect roster.drops == no_frames
  roster.add(notice(2, 3, 6), 0)
  expect roster.drops == [none, none, 21, 6]
}

test "no notice drops either of the last two players" {
  expect roster_of(2, [notice(0, 1, 0), notice(1, 0, 0)]).drops == no_frames
  expect roster_of(3, [notice(0, 2, 7), notice(1, 2, 7), notice(0, 1, 9)]).drops
    == [none, none, 7, none]
}

test "a bad notice is refused, and changes nothing" {
  before = roster_of(3, [notice(0, 2, 10)])
  var roster = copy before
  expect roster.add(notice(1, 1, 0), 0) fails :about_its_giver
  expect roster.add(notice(3, 1, 0), 0) fails :no_such_player
  expect roster.add(notice(1, 3, 0), 0) fails :no_such_player
  expect roster.add(notice(0, 2, 11), 0) fails :conflict
  expect roster.add(notice(1, 2, 14), 15) fails :too_late(Dropout { player: 2, frame: 14 })
  expect roster.give(notice(1, 1, 0), 0) fails :about_its_giver
  expect roster.give(notice(1, 3, 0), 0) fails :no_such_player
  expect roster.give(notice(0, 2, 11), 0) fails :conflict
  expect roster == before

  // The first frame that isn't confirmed is in time, and so is a repeat.
  roster.add(notice(1, 2, 14), 14)
  roster.add(notice(1, 2, 14), 100)
  expect roster.drops[2] == 14
}

test "a notice is refused whole if the second drop that it would complete is too late" {
  before = roster_of(4, [notice(0, 2, 3), notice(1, 2, 3), notice(0, 3, 5), notice(2, 3, 5)])
  var roster = copy before
  expect roster.add(notice(1, 3, 5), 5) fails :too_late(Dropout { player: 2, frame: 3 })
  expect roster == before
}

test "asking again returns the same notice, even once no other could be given" {
  var roster = Roster(3)
  expect roster.give(notice(0, 2, 10), 0) == notice(0, 2, 10)
  expect roster.give(notice(0, 2, 30), 0) == notice(0, 2, 10)
  expect roster.give(notice(0, 1, 30), 0) fails :one_at_a_time

  roster.add(notice(1, 2, 14), 0)
  expect roster.give(notice(0, 2, 30), 20) == notice(0, 2, 10)
  expect roster.give(notice(0, 1, 30), 20) fails :only_two_left
}

test "all who stay make the same drops, whoever gives notice on whom and in whatever order" {
  var second_drops = 0, stray_notices = 0
  for seed in 0..3_000 {
    var rng = random.new(seed), rosters = List.filled(4, Roster(4)), sent = List<Notice>()
    suspects = [rng.below(4), rng.below(4)]
    for _ in 0..150 {
      seat = rng.below(4)
      if rng.below(3) > 0 and rng.choice(sent) is some(heard) {
        rosters[seat].add(heard, 0)
      } else {
        // Most give up on the same players, and the leavers on anyone.
        turn = if rosters[seat].drops == no_frames { 0 } else { 1 }
        leaver = if suspects[turn] == seat or rng.below(20) == 0 {
          rng.below(4)
        } else {
          suspects[turn]
        }

        sent.push_unique(rosters[seat].give(notice(seat, leaver, rng.below(50)), 0) catch _ {
          continue
        })
      }
    }

    for edit roster in rosters {
      rng.shuffle(edit sent)
      for heard in sent { roster.add(heard, 0) }
    }

    // A player stays if their own client never drops them.
    var stayers = List<Roster>()
    for seat, roster in rosters {
      if roster.drops[seat] is none { stayers.push(roster) }
    }

    expect stayers.size == count_left(stayers[0].drops, 4)
    expect stayers.all(roster => roster.drops == stayers[0].drops)
    if stayers.size == 2 { second_drops += 1 }
    if rosters.any(roster => roster.drops != stayers[0].drops) { stray_notices += 1 }
  }

  // The runs have to reach the orders that could mislead a client.
  expect second_drops > 100 and stray_notices > 10
}
