// Compares sessions with a model that saves nothing, and plays the whole match again each time. The
// two share only the game's rules.

import random
import /checksums { Checksum }
import /events { Event }
import /inputs { Input }
import /pitch { Buttons, button_down, button_kick, button_left, button_right, button_up }
import /rollback { Outcome, Session, Update }
import /roster { Notice }
import /world { Effect, PlayerCount, Row, Seat, WinningScore, World }

const match_frames = 240
const seats: List<Seat> = [0, 1, 2, 3]

type Model {
  player_count: PlayerCount,
  limit: Size,
  winning_score: WinningScore?,
  known: List<[Buttons?; 4]> = List.filled(match_frames + 1, [none; 4]),
  heard: Set<Notice> = Set(),
  drops: [Size?; 4] = [none; 4],
  // This client's own notice, until it's agreed.
  pending: Notice? = none,
  played: Size = 0,
  outcome: Outcome? = none,
  // What a caller who obeyed the events would have started, and kept.
  started: Set<(Int, Effect)> = Set(),
  kept: Set<(Int, Effect)> = Set(),
}

fn Model.new_session(self) -> Session {
  goals = @winning_score else return Session(@player_count, @limit)
  Session.with_winning_score(@player_count, @limit, goals)
}

fn Model.is_out(self, frame: Size, seat: Seat) -> Bool {
  @drops[seat] is some(drop) and frame >= drop
}

fn Model.absent(self, frame: Size) -> List<Seat> {
  seats.filter(
    seat => seat < @player_count and not @is_out(frame, seat) and @known[frame][seat] is none
  )
}

fn Model.hear(edit self, notice: Notice) {
  @heard.add(notice)
  for _ in 0..2 {
    for leaver in 0..@player_count {
      left = seats.filter(seat => seat < @player_count and @drops[seat] is none)
      counted = @heard.keys().filter(one => one.leaver == leaver and left.has(one.giver))
      if left.has(leaver) and left.size > 2 and counted.size == left.size - 1 {
        @drops[leaver] = counted.map(one => one.frame).max()
        if @pending?.leaver == leaver { @pending = none }
      }
    }
  }
}

fn Model.obey(edit self, event: Event) {
  key = (event.frame, event.effect)
  expect not @kept.has(key) and @started.has(key) == (event.status is not :tentative)
  if event.status is :tentative { @started.add(key) } else { _ = @started.swap_remove(key) }
  if event.status is :confirmed { @kept.add(key) }
}

fn effects_between(before: World, after: World) -> List<Effect> {
  var effects = List<Effect>()
  if after.score.left > before.score.left { effects.push(:goal(:left)) }
  if after.score.right > before.score.right { effects.push(:goal(:right)) }
  if before.kickoff_in == 1 { effects.push(:kickoff) }
  if after.latest.bounce { effects.push(:bounce) }
  for seat in 0..4 {
    if after.gone[seat] and not before.gone[seat] { effects.push(:departure(seat)) }
    if after.players[seat].cooldown > before.players[seat].cooldown { effects.push(:kick(seat)) }
  }

  effects
}

// What comes of playing the frames so far, or those up to a winning goal.
data Replay { world: World, effects: List<(Int, Effect)>, win: Outcome? = none }

fn Model.replay(self) -> Replay {
  var now = World { player_count: @player_count }, held: Row = [0; 4]
  var effects = List<(Int, Effect)>()
  for frame in 0..@played {
    for seat in 0..4 {
      held[seat] = if @is_out(frame, seat) { 0 } else { @known[frame][seat] else held[seat] }
    }

    next = now.step(held, [
      @drops[0] == frame,
      @drops[1] == frame,
      @drops[2] == frame,
      @drops[3] == frame,
    ])
    for effect in effects_between(now, next) { effects.push((frame, effect)) }
    now = next
    if now.latest.goal is some(winner)
        and (if winner is :left { now.score.left } else { now.score.right }) == @winning_score {
      return Replay {
        world: now,
        effects,
        win: Outcome { winner, score: now.score, last_frame: frame },
      }
    }
  }

  Replay { world: now, effects }
}

fn Model.check(edit self, update: Update, was_advance: Bool) {
  var gap = 0
  while @absent(gap).is_empty() and @pending?.frame != gap { gap += 1 }
  is_over = @winning_score is not none and @replay().win is some(win) and win.last_frame < gap
  must_wait = was_advance and not is_over and @played + 1 - gap > @limit
  if was_advance and not is_over and not must_wait { @played += 1 }
  late = seats.filter(seat => @absent(gap).has(seat) or @pending?.leaver == seat)
  expect update.waiting_for == if must_wait { late } else { [] }

  replay = @replay()
  if replay.win is some(end) and end.last_frame < gap { @outcome = end }
  expect update.world == replay.world and update.outcome == @outcome
  expect update.frames_played == @played
  expect update.frames_confirmed == min(gap, @outcome.map(end => end.last_frame + 1) else @played)

  for event in update.events { @obey(event) }
  expect @started == Set.of(replay.effects.filter(((frame, _)) => frame >= gap))
  expect @kept == Set.of(replay.effects.filter(((frame, _)) => frame < gap))
}

// Returns the inputs of a match in which one player at a time chases the ball, and the others
// wander. Buttons that were all random would seldom score.
fn lively_match(edit rng: random.Rng, player_count: PlayerCount) -> List<Input> {
  var inputs = List<Input>(), now = World { player_count }, held: Row = [0; 4]
  var striker = rng.below(2)
  for frame in 0..match_frames {
    if rng.below(100) == 0 { striker = rng.below(player_count) }
    for player in 0..player_count {
      if player == striker {
        held[player] = chase(now, player)
      } else if rng.below(8) == 0 {
        held[player] = u8(rng.below(32))
      }

      inputs.push(Input { frame, player, buttons: held[player] })
    }

    now = now.step(held)
  }

  inputs
}

fn chase(now: World, seat: Seat) -> Buttons {
  body = now.players[seat].body
  across = if now.ball.x < body.x { button_left } else { button_right }
  down = if now.ball.y < body.y { button_up } else if now.ball.y > body.y { button_down } else { 0 }
  across | down | button_kick
}

// Returns when each input arrives, last first. It may be early or late, and may come twice.
fn arrivals(edit rng: random.Rng, inputs: [Input], spread: Int) -> List<(Int, Input)> {
  var timed = List<(Int, Input)>()
  for input in inputs {
    for _ in 0..=rng.below(2) {
      timed.push((input.frame + rng.below(spread) - spread / 4, input))
    }
  }

  timed.sorted_by(((tick, _)) => -tick)
}

// A session, the model that checks it, and what's on its way to them.
type Client {
  session: Session,
  model: Model,
  inputs: List<(Int, Input)>,
  notices: List<(Int, Notice)> = [],
  // The checksum of each frame, as it was when the frame was confirmed.
  checksums: List<Checksum?> = [],
}

fn Client.new(take model: Model, take inputs: List<(Int, Input)>) -> Client {
  Client { session: model.new_session(), model, inputs }
}

fn Client.add_input(edit self, input: Input) {
  @session.add_input(input)
  @model.known[input.frame][input.player] = input.buttons
}

fn Client.give_notice(edit self, giver: Seat, leaver: Seat) -> Notice {
  notice = @session.give_notice(giver, leaver)
  expect @model.known.find_where(row => row[leaver] is none) == notice.frame
  @model.pending = notice
  @model.hear(notice)
  notice
}

// Delivers what's due, checks the update that follows, and adds what was reported to `seen`.
fn Client.tick(edit self, tick: Int, edit seen: List<Event>) {
  while @inputs.last() is some((at, input)) and at <= tick {
    @add_input(input)
    _ = @inputs.pop()
  }

  for (_, notice) in @notices.filter(((at, _)) => at == tick) {
    @session.add_notice(notice)
    @model.hear(notice)
  }

  advances = @model.played < match_frames and tick % 7 != 0
  update = if advances { @session.advance() } else { @session.settle() }
  @model.check(update, advances)
  for seat in 0..4 { expect @session.drop_frame(seat) == @model.drops[seat] }
  for seat in 0..@model.player_count {
    expect @model.known.find_where(row => row[seat] is none) == @session.first_missing(seat)
  }

  for frame in @checksums.size..update.frames_confirmed {
    @checksums.push(@session.checksum(frame))
  }

  seen += update.events
}

// Plays a match to its end, checking each update, and adds what was reported to `seen`.
fn play_out(
  take due: List<(Int, Input)>,
  player_count: PlayerCount,
  limit: Size,
  edit seen: List<Event>,
  winning_score: WinningScore? = none,
) -> Session {
  var client = Client(Model { player_count, limit, winning_score }, due), tick = 0
  while not client.inputs.is_empty()
      or (client.model.played < match_frames and client.model.outcome is none) {
    client.tick(tick, edit seen)
    tick += 1
  }

  client.session
}

test "clients agree with the model and each other, whatever order their inputs arrive in" {
  set_time_limit(120s)
  var seen = List<Event>()
  for seed in 0..12 {
    var rng = random.new(seed)
    player_count = 2 + seed % 3
    inputs = lively_match(edit rng, player_count)
    in_order = play_out(arrivals(edit rng, inputs, 1), player_count, 0, edit seen)
    for (spread, limit) in [(4, 1), (20, 8), (120, 60), (600, 1_000)] {
      session = play_out(arrivals(edit rng, inputs, spread), player_count, limit, edit seen)
      expect session.confirmed_world() == in_order.confirmed_world()
      for frame in 0..match_frames {
        expect session.compare(in_order.checksum(frame) else panic("it's confirmed")) == :agrees
      }
    }
  }

  // The matches have to be lively enough to try what matters.
  expect seen.any(event => event.effect is :goal(_) and event.status is :confirmed)
  expect seen.any(event => event.effect is :goal(_) and event.status is :canceled)
  expect seen.any(event => event.effect is :kickoff) and seen.any(event => event.effect is :bounce)
}

test "clients end a match as the model does, and until then agree with one that has no end" {
  set_time_limit(120s)
  var seen = List<Event>(), wins = 0
  for seed in 0..12 {
    var rng = random.new(seed), ignored = List<Event>()
    player_count = 2 + seed % 3
    inputs = lively_match(edit rng, player_count)
    endless = play_out(arrivals(edit rng, inputs, 1), player_count, 0, edit ignored)
    for (spread, limit) in [(1, 0), (4, 1), (20, 8), (120, 60), (600, 1_000)] {
      var session = play_out(arrivals(edit rng, inputs, spread), player_count, limit, edit seen, 1)
      last = session.settle()
      expect endless.compare(last.checksum else panic("it's confirmed")) == :agrees
      if last.outcome is not none { wins += 1 }
    }
  }

  expect wins >= 10
  expect seen.any(event => event.effect is :goal(_) and event.status is :canceled)
}

// A match that's won goes on taking notices, until its leavers have been dropped.
fn Client.has_finished(self, leavers: [Seat]) -> Bool {
  @checksums.size == match_frames
    or (@model.outcome is not none and leavers.all(leaver => @model.drops[leaver] is not none))
}

fn send(edit rng: random.Rng, notice: Notice, tick: Int, edit stayers: List<Client>) {
  for edit stayer in stayers {
    for _ in 0..=rng.below(2) { stayer.notices.push((tick + 1 + rng.below(60), notice)) }
  }
}

// Plays a match in which the leavers are dropped in turn. Each client hears a different amount from
// them, some of it after giving notice, and gets the rest of what it needs from a friend.
fn play_with_drops(
  edit rng: random.Rng,
  player_count: PlayerCount,
  leavers: [Seat],
  edit seen: List<Event>,
  winning_score: WinningScore? = none,
) -> List<Client> {
  inputs = lively_match(edit rng, player_count)
  quits_at = [20 + rng.below(150), 20 + rng.below(150)]
  staying_seats = seats.filter(seat => seat < player_count and not leavers.has(seat))
  var stayers = List<Client>()
  for _ in staying_seats {
    limit = [0, 1, 8, 60][rng.below(4)]
    heard_to = [quits_at[0] + rng.below(40), quits_at[1] + rng.below(40)]
    sent = inputs.filter(
      input => not (leavers.find(input.player) is some(turn) and input.frame >= heard_to[turn])
    )
    stayers.push(Client(Model { player_count, limit, winning_score }, arrivals(edit rng, sent, 40)))
  }

  // The second leaver's notice counts in the first drop, and the first's counts for nothing.
  if leavers is [first, second] {
    send(
      edit rng,
      Notice { giver: second, leaver: first, frame: quits_at[0] },
      quits_at[0],
      edit stayers,
    )
    send(
      edit rng,
      Notice { giver: first, leaver: second, frame: 239 },
      rng.below(240),
      edit stayers,
    )
  }

  for tick in 0..2_000 {
    for at, seat in staying_seats {
      turn = stayers[at].model.drops.count(drop => drop is not none)
      if leavers.get(turn) is some(leaver)
          and stayers[at].model.pending is none
          and tick > quits_at[turn]
          and rng.below(20) == 0 {
        notice = stayers[at].give_notice(seat, leaver)
        send(edit rng, notice, tick, edit stayers)
      }

      for leaver in leavers {
        frame = stayers[at].session.first_missing(leaver)
        is_needed = stayers[at].model.drops[leaver] is some(drop) and frame < drop
        if is_needed
            and stayers[rng.below(stayers.size)].session.input(frame, leaver) is some(input) {
          stayers[at].add_input(input)
        }
      }

      stayers[at].tick(tick, edit seen)
    }

    if stayers.all(stayer => stayer.has_finished(leavers)) { return stayers }
  }

  panic("the match is stuck")
}

test "those who stay agree with the model and each other, whatever order notices arrive in" {
  set_time_limit(120s)
  var seen = List<Event>()
  for seed in 0..18 {
    var rng = random.new(seed)
    (player_count, leaving) = [(3, 1), (4, 1), (4, 2)][seed % 3]
    var order = copy seats[..player_count]
    rng.shuffle(edit order)
    stayers = play_with_drops(edit rng, player_count, order[..leaving], edit seen)
    for stayer in stayers {
      expect stayer.model.drops == stayers[0].model.drops
      expect stayer.session.confirmed_world().gone.count(gone => gone) == leaving
      expect stayer.session.confirmed_world() == stayers[0].session.confirmed_world()
      for frame, first_seen in stayer.checksums {
        expect first_seen == stayer.session.checksum(frame)
          and first_seen == stayers[0].checksums[frame]
      }
    }
  }

  // A drop is agreed before it's played, so only other effects are canceled.
  expect seen.any(event => event.status is :canceled)
  expect not seen.any(event => event.effect is :departure(_) and event.status is :canceled)
}

test "those who stay get the same result, whether a drop comes before the winning goal or after" {
  set_time_limit(120s)
  var seen = List<Event>(), gone_at_the_end = Set<Int>()
  for seed in 0..30 {
    var rng = random.new(seed)
    (player_count, leaving) = [(3, 1), (4, 1), (4, 2)][seed % 3]
    var order = copy seats[..player_count]
    rng.shuffle(edit order)
    stayers = play_with_drops(edit rng, player_count, order[..leaving], edit seen, 1)
    for stayer in stayers {
      expect stayer.model.outcome == stayers[0].model.outcome
      expect stayer.checksums == stayers[0].checksums
      if stayer.model.outcome is not none {
        gone_at_the_end.add(stayer.session.confirmed_world().gone.count(gone => gone))
      }
    }
  }

  expect gone_at_the_end.has(0) and gone_at_the_end.has(1)
}
