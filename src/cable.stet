// The claw as a damped pendulum below the gantry. The angles are taken to be small, so each
// direction swings by itself, and the claw's height doesn't depend on its swing.
import ./motor { Motor }
import ./space { cell_size, gravity, tick_ms }

// The fixed-point 1, for factors.
const one = 1 << 24

// A cable is at least 100 mm long, and its half-life at least 100 ms.
type Stiffness = Int where 0 <= it < one / 64
type Damping = Int where 0 <= it < one / 4

// Multiplying a stiffness by one of these, rounded up, gives exactly what dividing would. The error
// is under 2^18 / 2^43, and a quotient by less than 2^25 is never that close below a whole number.
const reciprocal_one = 1 << 43
type Reciprocal = Int where 0 <= it <= reciprocal_one

// The factors that turn an offset and a speed into an acceleration.
pub type Cable { stiffness: Stiffness, damping: Damping, per_centering: Reciprocal }

// `length` is in nanometers. A swing's size halves in each `half_life_ms`.
pub fn Cable.new(length: Int, half_life_ms: Int) -> Cable {
  require length > 0, half_life_ms > 0

  twice_ln_2 = one * 1_386_294 / 1_000_000
  damping = twice_ln_2 * tick_ms / half_life_ms

  // Dividing by this damps the mean of the speeds before and after a tick. Damping the earlier one
  // alone would make the swing too quick.
  centering = one + damping / 2
  per_centering = reciprocal_one.mul_div(one, centering, :ceiling) else panic("it's at most 1")
  Cable { stiffness: 0, damping: damping * one / centering, per_centering }.with_length(length)
}

pub fn Cable.with_length(self, length: Int) -> Cable {
  require length >= 100 * space.mm

  Cable { ..self, stiffness: gravity * one / length * @per_centering / reciprocal_one }
}

// Returns the farthest that a claw can swing from under a still gantry in some ticks, if it starts
// at rest and its cable never gets longer.
//
// With an offset x, a speed v, a stiffness k and a damping d, a tick can only lower the energy
// (1 - d/2)v²/k + x(x - v), and so can a rise in k. The settings keep k from 0.00045 to 0.01. So x
// is at most 1.0014 times the energy's root, and a tick's rounding adds under 50 nm to that root.
pub fn widest_swing(offset: Int, ticks: Int) -> Int { offset + offset / 512 + 50 * ticks }

// Returns how many ticks a swing takes to go there and back.
pub fn period(length: Int) -> Int {
  four_pi_squared_thousandths = 39_478
  (length * four_pi_squared_thousandths / (1000 * gravity)).isqrt()
}

// The claw's place and speed in one direction, measured against the cabinet.
pub data Swing { position: i32, speed: i32 = 0 }

pub fn Swing.at_rest_in(cell: Int) -> Swing { Swing { position: i32(cell * cell_size) } }

pub fn Swing.is_in(self, cell: Int) -> Bool {
  claim result == (space.nearest_cell(@position) == cell)

  0 <= @position - cell * cell_size + cell_size / 2 < cell_size
}

// Runs for one tick, and returns the acceleration. Changing the speed before the position keeps a
// swing from gaining energy.
pub fn Swing.advance(edit self, gantry: Motor, cable: Cable) -> i32 {
  claim result == (old self).acceleration(gantry, cable)
  claim @speed == old @speed + result and @position == old @position + @speed

  (offset, lag) = (Int(gantry.position) - @position, Int(gantry.speed) - @speed)
  acceleration = i32((offset * cable.stiffness + lag * cable.damping) / one)
  @speed += acceleration
  @position += @speed
  acceleration
}

pub spec fn Swing.acceleration(self, gantry: Motor, cable: Cable) -> Int {
  opaque

  ((gantry.position - @position) * cable.stiffness + (gantry.speed - @speed) * cable.damping) / one
}

pub const lanes = 64
pub type Lanes = [i32; lanes]

// Many swings in one direction, each measured from its own still gantry.
pub data Flock { offsets: Lanes = [0; lanes], speeds: Lanes = [0; lanes] }

// A flock after some ticks, with the least and the greatest offset that each swing had on the way.
pub data Flight { end: Flock = Flock {}, least: Lanes = [0; lanes], greatest: Lanes = [0; lanes] }

// Does `Swing.advance` in every lane, for a tick with each of the cables.
pub simd fn Flock.fly(self, cables: [Cable], edit flight: Flight) {
  var offsets = @offsets, speeds = @speeds, least = @offsets, greatest = @offsets
  for cable in cables {
    (stiffness, damping) = (i32(cable.stiffness), i32(cable.damping))
    for k in 0..lanes {
      speeds[k] -= i32((Int(offsets[k]) * Int(stiffness) + Int(speeds[k]) * Int(damping)) / one)
      offsets[k] += speeds[k]
      least[k] = min(least[k], offsets[k])
      greatest[k] = max(greatest[k], offsets[k])
    }
  }

  flight = Flight { end: Flock { offsets, speeds }, least, greatest }
}
