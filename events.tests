test "a frame's events go by effect, whether they start it or cancel it" {
  before = Happenings { kicks: [true, false, true, false], bounce: true, goal: :right }
  after = Happenings { kicks: [false, true, false, true], goal: :left, kickoff: true }
  var events = List<Event>()
  report_played(edit events, 7, before, after)
  report_confirmed(edit events, 7, after)

  expected: List<(Effect, Status)> = [
    (:kickoff, :tentative),
    (:kick(0), :canceled),
    (:kick(1), :tentative),
    (:kick(2), :canceled),
    (:kick(3), :tentative),
    (:bounce, :canceled),
    (:goal(:left), :tentative),
    (:goal(:right), :canceled),
    (:kickoff, :confirmed),
    (:kick(1), :confirmed),
    (:kick(3), :confirmed),
    (:goal(:left), :confirmed),
  ]

  expect events == expected.map(((effect, status)) => Event { frame: 7, effect, status })
}

test "departures come first in their frame, by seat" {
  happened = Happenings { kickoff: true, departures: [false, true, false, true] }
  var events = List<Event>()
  report_played(edit events, 7, Happenings {}, happened)
  expect events.map(event => event.effect) == [:departure(1), :departure(3), :kickoff]
}
