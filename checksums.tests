import ./pitch { Body, Player }
import ./world { Happenings, Score }

test "a change to any part of a frame changes its checksum" {
  start = World { player_count: 4 }
  var tired = start
  tired.players[3].cooldown = 1
  last = [false, false, false, true]
  worlds = [
    start,
    tired,
    World { player_count: 3 },
    World { ..start, ball: Body { dy: 1 } },
    World { ..start, score: Score { right: 1 } },
    World { ..start, kickoff_in: 1 },
    World { ..start, gone: [false, false, true, false] },
    World { ..start, gone: last },
    World { ..start, gone: last, latest: Happenings { departures: last } },
  ]

  var sums = worlds.map(world => next_checksum(0, [0; 4], world))
  sums.push(next_checksum(1, [0; 4], start))
  sums.push(next_checksum(0, [0, 0, 0, 1], start))
  expect Set.of(sums).size == 11
}
