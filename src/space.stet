// The units of the simulation, and boxes on its grid.
//
// Motion is in fixed point: a length is a whole number of nanometers, and time passes in ticks.
// Contact is tested on a coarser grid of cells. The origin is the front left corner of the floor,
// x runs to the right, y to the back and z up.

pub const mm = 1_000_000
pub const cell_mm = 5
pub const cell_size = cell_mm * mm

// Farther than anything can move, in cells.
pub const far = 1 << 20

pub const tick_ms = 10

// One mm/s in nanometers per tick, and one mm/s² in nanometers per tick per tick. Both are exact.
pub const mm_per_second = 10_000
pub const mm_per_second_squared = 100

pub const gravity = 9810 * mm_per_second_squared

// Rounds a length to a whole number of cells.
pub fn nearest_cell(length: Int) -> Int { (length + cell_size / 2).floor_div(cell_size) }

pub data Vector { x: Int = 0, y: Int = 0, z: Int = 0 }

pub fn Vector.plus(self, other: Vector) -> Vector {
  Vector { x: @x + other.x, y: @y + other.y, z: @z + other.z }
}

pub fn Vector.minus(self, other: Vector) -> Vector {
  Vector { x: @x - other.x, y: @y - other.y, z: @z - other.z }
}

pub fn Vector.times(self, factor: Int) -> Vector {
  Vector { x: @x * factor, y: @y * factor, z: @z * factor }
}

pub fn Vector.raised(self, by: Int) -> Vector { Vector { ..self, z: @z + by } }

// The cells from `low` up to, but not including, `high`.
pub data Bounds { low: Vector, high: Vector }

pub fn Bounds.of_cell(cell: Vector) -> Bounds {
  Bounds { low: cell, high: cell.plus(Vector { x: 1, y: 1, z: 1 }) }
}

pub fn Bounds.size(self) -> Vector { @high.minus(@low) }

// Returns x and y, rounded down to whole millimeters.
pub fn Bounds.middle_mm(self) -> (Int, Int) {
  ((@low.x + @high.x) * cell_mm / 2, (@low.y + @high.y) * cell_mm / 2)
}

pub fn Bounds.moved(self, by: Vector) -> Bounds {
  Bounds { low: @low.plus(by), high: @high.plus(by) }
}

pub fn Bounds.and_above(self) -> Bounds { Bounds { ..self, high: Vector { ..@high, z: far } } }

pub fn Bounds.is_empty(self) -> Bool { @high.z <= @low.z or @high.x <= @low.x or @high.y <= @low.y }

// Neither may be empty. Heights are compared first, since the claw is usually above everything.
pub fn Bounds.meets(self, other: Bounds) -> Bool {
  @low.z < other.high.z
    and other.low.z < @high.z
    and (@low.x < other.high.x)
      & (other.low.x < @high.x)
      & (@low.y < other.high.y)
      & (other.low.y < @high.y)
}

pub fn Bounds.common(self, other: Bounds) -> Bounds {
  Bounds { low: highest(@low, other.low), high: lowest(@high, other.high) }
}

// Returns the smallest box that holds both.
pub fn Bounds.around(self, other: Bounds) -> Bounds {
  Bounds { low: lowest(@low, other.low), high: highest(@high, other.high) }
}

fn lowest(a: Vector, b: Vector) -> Vector {
  Vector { x: min(a.x, b.x), y: min(a.y, b.y), z: min(a.z, b.z) }
}

fn highest(a: Vector, b: Vector) -> Vector {
  Vector { x: max(a.x, b.x), y: max(a.y, b.y), z: max(a.z, b.z) }
}
