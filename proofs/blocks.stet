// The geometry behind the claims of `Player.block`.

part of pitch

// Returns how far something at this speed has gone after some steps of its move.
spec fn gone(speed: Int, steps: Int) -> Int { speed * steps / steps_per_move }

spec fn View.is_outside_after(self, steps: Int) -> Bool {
  is_beyond(800, @x + gone(@dx, steps), @y + gone(@dy, steps))
}

proof fn far_off_stays_outside(seen: View) {
  claim if seen.is_far_off() { is_beyond(800, seen.x + seen.dx, seen.y + seen.dy) }
}

proof fn one_step_is_shallow(seen: View, step: Step) {
  require seen.is_outside_after(step - 1)
  claim is_beyond(650, seen.x + gone(seen.dx, step), seen.y + gone(seen.dy, step))

  square_shrinks_little(seen.x + gone(seen.dx, step - 1), seen.x + gone(seen.dx, step))
  square_shrinks_little(seen.y + gone(seen.dy, step - 1), seen.y + gone(seen.dy, step))
}

proof fn square_shrinks_little(from: Int, to: Int) {
  require (to - from).abs() <= 76
  claim 6 * from * from <= 7 * to * to + 42 * 76 * 76

  prove (7 * to - 6 * from) * (7 * to - 6 * from) >= 0
}

proof fn short_along_each_axis(x: Speed, y: Speed) {
  require length(x, y) < 8
  claim x.abs() < 8 and y.abs() < 8
}
