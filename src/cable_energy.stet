// Why a swing can't grow. With an offset x, a speed v, a stiffness k and a damping d, its energy is
// (1 - d/2)v²/k + x(x - v). That's x² at rest, and never much less. A rise in k can only lower it,
// and so would a tick if nothing were rounded.
part of cable

// The energy, times twice the stiffness.
spec fn energy(x: Int, v: Int, k: Int, d: Int) -> Int {
  (2 * one - d) * v * v + 2 * k * x * (x - v)
}

// Returns true if the energy of a swing under a still gantry is at most `most`, in nm².
pub spec fn Swing.is_calm(self, gantry: Int, rope: Cable, most: Int) -> Bool {
  opaque

  energy(@position - gantry, @speed, rope.stiffness, rope.damping) <= 2 * rope.stiffness * most
}

pub proof fn calm_at_rest(swing: Swing, gantry: Int, rope: Cable, offset: Int, most: Int) {
  require swing.speed == 0, -offset <= swing.position - gantry <= offset, offset * offset <= most
  claim swing.is_calm(gantry, rope, most)
}

pub proof fn calm_when_shortened(swing: Swing, gantry: Int, long: Cable, short: Cable, most: Int) {
  require swing.is_calm(gantry, long, most), short.is_no_longer_than(long)
  claim swing.is_calm(gantry, short, most)
}

// After a tick the swing is within `widest`. If it's then `after`, it has gained little energy.
pub proof fn calm_after_tick(
  before: Swing,
  after: Swing,
  gantry: Motor,
  rope: Cable,
  most: Int,
  widest: Size,
) {
  spec speed = before.speed + before.acceleration(gantry, rope)

  require gantry.speed == 0, before.is_calm(gantry.position, rope, most)
  require 300 * (most + rounding_gain) <= 299 * widest * widest

  claim -widest <= before.position + speed - gantry.position <= widest
  claim if after.speed == speed and after.position == before.position + speed {
    after.is_calm(gantry.position, rope, most + rounding_gain)
  }

  (x, k, d) = (before.position - gantry.position, rope.stiffness, rope.damping)
  tick_adds_little(x, before.speed, speed - before.speed, k, d)
  little_energy_is_near(x + speed, speed, k, d, most + rounding_gain, widest)
}

proof fn tick_adds_little(x: Int, v: Int, a: Int, k: Stiffness, d: Damping) {
  require -one < a * one + x * k + v * d < one
  claim energy(x + v + a, v + a, k, d) <= energy(x, v, k, d) + 2 * k * rounding_gain

  (error, sum) = (a * one + x * k + v * d, 2 * v + a)

  // Rounding adds in proportion to the speed, but damping takes in proportion to its square.
  prove energy(x + v + a, v + a, k, d) == energy(x, v, k, d) + 2 * error * sum - d * sum * sum
  damping_wins(error, sum, d)
}

proof fn damping_wins(error: Int, sum: Int, d: Damping) {
  require -one < error < one
  claim 2 * error * sum - d * sum * sum <= 2 * least_stiffness * rounding_gain

  prove error * sum <= one * sum.abs()
}

proof fn little_energy_is_near(x: Int, v: Int, k: Stiffness, d: Damping, most: Int, widest: Size) {
  require energy(x, v, k, d) <= 2 * k * most, 300 * most <= 299 * widest * widest
  claim -widest <= x <= widest

  energy_is_most_of_square(x, v, k, d)
  prove 299 * x * x * k <= 300 * most * k
}

proof fn energy_is_most_of_square(x: Int, v: Int, k: Stiffness, d: Damping) {
  claim 150 * energy(x, v, k, d) >= 299 * k * x * x

  square_is_nonnegative(x - 150 * v)
}

proof fn square_is_nonnegative(n: Int) { claim n * n >= 0 }
