// The claw as a damped pendulum below the gantry. The angles are taken to be small, so each
// direction swings by itself, and the claw's height doesn't depend on its swing.
part cable_energy

import ./motor { Motor }
import ./space { cell_size, gravity, tick_ms }

// The fixed-point 1, for factors.
const one = 1 << 24

// A cable is 100 to 2000 mm long, and its half-life is 100 ms to 20 s. `widest_swing` needs these
// limits.
const least_stiffness = 7000
const least_damping = 11_600
type Stiffness = Int where least_stiffness <= it < one / 100
type Damping = Int where least_damping <= it < one / 4

// Multiplying a stiffness by one of these, rounded up, gives exactly what dividing would. The error
// is under 2^18 / 2^43, and a quotient by less than 2^25 is never that close below a whole number.
const reciprocal_one = 1 << 43
type Reciprocal = Int where 0 <= it <= reciprocal_one

// The factors that turn an offset and a speed into an acceleration.
pub type Cable { stiffness: Stiffness, damping: Damping, per_centering: Reciprocal }

// `length` is in nanometers. A swing's size halves in each `half_life_ms`.
pub fn Cable.new(length: Int, half_life_ms: Int) -> Cable {
  require length > 0, half_life_ms > 0

  twice_ln_2 = one * 1_386_294 / 1_000_000
  damping = twice_ln_2 * tick_ms / half_life_ms

  // Dividing by this damps the mean of the speeds before and after a tick. Damping the earlier one
  // alone would make the swing too quick.
  centering = one + damping / 2
  per_centering = reciprocal_one.mul_div(one, centering, :ceiling) else panic("it's at most 1")
  Cable {
    stiffness: least_stiffness,
    damping: damping * one / centering,
    per_centering,
  }.with_length(length)
}

pub fn Cable.with_length(self, length: Int) -> Cable {
  require length >= 100 * space.mm
  claim result.has_length(self, length)

  Cable { ..self, stiffness: gravity * one / length * @per_centering / reciprocal_one }
}

spec fn Cable.stiffness_at(self, length: Int) -> Int {
  opaque

  gravity * one / max(length, 1) * @per_centering / reciprocal_one
}

pub spec fn Cable.is_no_longer_than(self, other: Cable) -> Bool {
  @stiffness >= other.stiffness and @damping == other.damping
}

// Returns true if this is what `rope.with_length(length)` gives.
pub spec fn Cable.has_length(self, rope: Cable, length: Int) -> Bool {
  @stiffness == rope.stiffness_at(length) and @damping == rope.damping
}

pub proof fn shorter_is_stiffer(rope: Cable, long: Cable, more: Int, short: Cable, less: Int) {
  require long.has_length(rope, more), short.has_length(rope, less), 0 < less <= more
  claim short.is_no_longer_than(long)
}

// The most that one tick's rounding adds to a swing's energy, in nm².
pub const rounding_gain = 1_750_000

// Returns how much the rounding of some ticks can widen a swing.
pub fn drift(ticks: Size) -> Size {
  claim result * result >= rounding_gain * ticks

  (rounding_gain * ticks).isqrt() + 1
}

// Returns the farthest that a claw can swing from under a still gantry, if it starts at rest within
// `offset` and its cable never gets longer. cable_energy.stet has the reasons.
pub fn widest_swing(offset: Size, drifted: Size) -> Size {
  claim 300 * (offset * offset + drifted * drifted) <= 299 * result * result

  root = offset + drifted
  root + root / 512 + 1
}

// Returns how many ticks a swing takes to go there and back.
pub fn period(length: Int) -> Int {
  four_pi_squared_thousandths = 39_478
  (length * four_pi_squared_thousandths / (1000 * gravity)).isqrt()
}

// Returns a time in milliseconds that's enough for a swing to halve, in the long run. A heavily
// damped claw doesn't swing but creeps, and then the more damping there is, the longer it takes:
// up to 2 (ln 2)² length / (gravity × half-life), where 2 (ln 2)² is a little under 1.
pub fn halving_ms(length: Int, half_life_ms: Int) -> Int {
  max(half_life_ms, length * tick_ms * tick_ms / (gravity * half_life_ms))
}

// The claw's place and speed in one direction, measured against the cabinet.
pub data Swing { position: i32, speed: i32 = 0 }

pub fn Swing.at_rest_in(cell: Int) -> Swing { Swing { position: i32(cell * cell_size) } }

pub fn Swing.is_in(self, cell: Int) -> Bool {
  claim result == (space.nearest_cell(@position) == cell)

  0 <= @position - cell * cell_size + cell_size / 2 < cell_size
}

// Runs for one tick, and returns the acceleration. Changing the speed before the position keeps a
// swing from gaining energy.
pub fn Swing.advance(edit self, gantry: Motor, cable: Cable) -> i32 {
  claim result == (old self).acceleration(gantry, cable)
  claim @speed == old @speed + result and @position == old @position + @speed

  (offset, lag) = (Int(gantry.position) - @position, Int(gantry.speed) - @speed)
  acceleration = i32((offset * cable.stiffness + lag * cable.damping) / one)
  @speed += acceleration
  @position += @speed
  acceleration
}

pub spec fn Swing.acceleration(self, gantry: Motor, cable: Cable) -> Int {
  opaque

  ((gantry.position - @position) * cable.stiffness + (gantry.speed - @speed) * cable.damping) / one
}

pub const lanes = 64
pub type Lanes = [i32; lanes]

// Many swings in one direction, each measured from its own still gantry.
pub data Flock { offsets: Lanes = [0; lanes], speeds: Lanes = [0; lanes] }

// A flock after some ticks, with the least and the greatest offset that each swing had on the way.
pub data Flight { end: Flock = Flock {}, least: Lanes = [0; lanes], greatest: Lanes = [0; lanes] }

// Does `Swing.advance` in every lane, for a tick with each of the cables.
pub simd fn Flock.fly(self, cables: [Cable], edit flight: Flight) {
  var offsets = @offsets, speeds = @speeds, least = @offsets, greatest = @offsets
  for cable in cables {
    (stiffness, damping) = (i32(cable.stiffness), i32(cable.damping))
    for k in 0..lanes {
      speeds[k] -= i32((Int(offsets[k]) * Int(stiffness) + Int(speeds[k]) * Int(damping)) / one)
      offsets[k] += speeds[k]
      least[k] = min(least[k], offsets[k])
      greatest[k] = max(greatest[k], offsets[k])
    }
  }

  flight = Flight { end: Flock { offsets, speeds }, least, greatest }
}
