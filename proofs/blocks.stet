// The geometry behind the claims of `Player.block`.

part of pitch

// The most that the ball can travel along an axis in one step, as a player sees it. That's its
// share of the fastest move, and a millimeter for rounding, which makes 76.
const longest_step = top_change / steps_per_move + 1

// Returns how far something at this speed has traveled after some steps of its move.
spec fn travel(speed: Int, steps: Int) -> Int { speed * steps / steps_per_move }

spec fn View.is_outside_after(self, steps: Int) -> Bool {
  is_beyond(800, @x + travel(@dx, steps), @y + travel(@dy, steps))
}

proof fn far_off_stays_outside(seen: View) {
  claim if seen.is_far_off() { is_beyond(800, seen.x + seen.dx, seen.y + seen.dy) }
}

// Adding up `square_shrinks_little` for the two axes, a ball that was over 800 mm away is a step
// later at a distance d with 6 * 800² < 7 * d² + 2 * 42 * 76². So d is over 692, which is
// beyond 650.
proof fn one_step_is_shallow(seen: View, step: Step) {
  require seen.is_outside_after(step - 1)
  claim is_beyond(650, seen.x + travel(seen.dx, step), seen.y + travel(seen.dy, step))

  square_shrinks_little(seen.x + travel(seen.dx, step - 1), seen.x + travel(seen.dx, step))
  square_shrinks_little(seen.y + travel(seen.dy, step - 1), seen.y + travel(seen.dy, step))
}

// Bounds how much a step can shrink a coordinate's square, so that distances need no square root.
//
// For any n > 0, n * from² <= (n + 1) * to² + n * (n + 1) * (to - from)², since the two sides
// differ by ((n + 1) * to - n * from)². The 6, 7 and 42 are n, n + 1 and their product. Of all
// whole numbers, n = 6 gives the best bound for a ball that starts 800 mm away.
proof fn square_shrinks_little(from: Int, to: Int) {
  require (to - from).abs() <= longest_step
  claim 6 * from * from <= 7 * to * to + 42 * longest_step * longest_step

  prove (7 * to - 6 * from) * (7 * to - 6 * from) >= 0
}

proof fn short_along_each_axis(x: Speed, y: Speed) {
  require length(x, y) < 8
  claim x.abs() < 8 and y.abs() < 8
}
