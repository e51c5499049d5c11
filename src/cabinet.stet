// Everything about a machine that play can't change: its walls, chute, motors and claw, and which
// prizes it was stocked with.
//
// The chute is a square hole in the front left corner of the floor. A guard runs along its other
// two sides.
import ./claw { Claw }
import ./motor { Limits, Motor }
import ./prize { Prize }
import ./setup { Force, Settings }
import ./shape { Shape }
import ./space { Bounds, Vector, cell_mm, cell_size, far, mm, mm_per_second, mm_per_second_squared }
import ./timer { Timer }

// How far below the floor a whole prize has to be before it can be won, in cells.
pub const chute_depth = 20

// `start` is the cell where the prize's origin is before the first attempt.
pub data Stocked { prize: Prize, start: Vector }

pub fn Stocked.bounds(self) -> Bounds { @prize.shape.bounds.moved(@start) }

// Lengths are in cells, unless they say otherwise.
pub type Cabinet {
  pub readonly size: Vector,  // its height is the gantry's
  pub readonly chute_width: Int,
  pub readonly guard_height: Int,
  pub readonly claw: Claw,
  pub readonly home: Vector,        // where the claw waits, above the chute
  pub readonly rail_start: Vector,  // the claw's nearest place to the front left corner
  pub readonly rail_end: Vector,
  pub readonly gantry: Limits,
  pub readonly winch: Limits,
  pub readonly shortest_cable: Int,  // in nanometers
  pub readonly swing_half_life_ms: Int,
  pub readonly finger_speed: Int,   // in nanometers per tick
  pub readonly finger_force: Size,  // in millinewtons
  pub readonly release_delay_ticks: Int,
  pub readonly timer: Timer,
  pub readonly stock: List<Stocked>,
  pub readonly solids: [Bounds; 4],  // the floor and the guard
}
  claim every solid in @solids { solid.high.z <= @guard_height }

pub table Misfit   | message: Str {
  chute_too_wide   | "the chute has to be smaller than the cabinet's width and depth"
  chute_too_narrow | "the open claw has to fit in the chute: raise chute_width or lower finger_reach"
  claw_too_low     | "the claw has to hang above the guard: raise height, or shorten cable_length"
  prize_outside    | "it isn't inside the cabinet's walls"
  prize_in_chute   | "it would fall down the chute"
  prize_too_high   | "it would stick up into the claw's path"
}

// Returns a cabinet with no prizes.
pub fn Cabinet.new(settings: Settings) -> Cabinet {
  claim if succeeds {
    every ms: Int {
      result.timer.is_late(ms) == (0 < settings.get(:time_limit) < ms)
    }
  }

  size = Vector {
    x: settings.get(:width) / cell_mm,
    y: settings.get(:depth) / cell_mm,
    z: settings.get(:height) / cell_mm,
  }

  chute_width = settings.get(:chute_width) / cell_mm
  guard_height = settings.get(:guard_height) / cell_mm
  grabber = Claw.new(settings.get(:finger_length) / cell_mm, settings.get(:finger_reach) / cell_mm)
  home = Vector {
    x: chute_width / 2,
    y: chute_width / 2,
    z: size.z - settings.get(:cable_length) / cell_mm - grabber.bounds.high.z,
  }

  parked = grabber.bounds.moved(home)
  if chute_width >= min(size.x, size.y) { fail Misfit.chute_too_wide }
  if not is_over_chute(parked, chute_width) { fail Misfit.chute_too_narrow }
  if home.z <= guard_height { fail Misfit.claw_too_low }

  Cabinet {
    size,
    chute_width,
    guard_height,
    home,
    rail_start: Vector { x: -grabber.bounds.low.x, y: -grabber.bounds.low.y },
    rail_end: Vector { x: size.x - grabber.bounds.high.x, y: size.y - grabber.bounds.high.y },
    claw: grabber,
    gantry: limits(settings.get(:gantry_speed), settings.get(:gantry_acceleration)),
    winch: limits(settings.get(:winch_speed), settings.get(:winch_acceleration)),
    shortest_cable: settings.get(:cable_length) * mm,
    swing_half_life_ms: settings.get(:swing_half_life),
    finger_speed: settings.get(:finger_speed) * mm_per_second,
    finger_force: settings.get(:finger_force),
    release_delay_ticks: settings.get(:release_delay).ceil_div(space.tick_ms),
    timer: Timer.of_ms(settings.get(:time_limit)),
    stock: [],
    solids: floor_and_guard(chute_width, guard_height),
  }
}

// Nothing else in a cabinet is worked out from the force, so this is as if its file gave it.
pub fn Cabinet.with_force(take self, force: Force) -> Cabinet {
  Cabinet { ..self, finger_force: force }
}

// Lowers a prize straight down, with its middle over the given point in millimeters, until it rests
// on the floor, the guard or an earlier prize.
pub fn Cabinet.add_prize(edit self, take prize: Prize, x: Int, y: Int) {
  size = prize.shape.bounds.size()
  var at = Vector {
    x: space.nearest_cell(x * mm - size.x * cell_size / 2),
    y: space.nearest_cell(y * mm - size.y * cell_size / 2),
    z: @home.z,
  }

  bounds = prize.shape.bounds.moved(at)
  if not @is_within_walls(bounds) { fail Misfit.prize_outside }

  // Nothing can stop the prize until it's level with the top of something under it.
  shaft = Bounds { ..bounds, low: Vector { ..at, z: -far } }
  var under = List<Int>(), top = if @is_near_guard(shaft) { @guard_height } else { 0 }
  for id, other in @stock {
    if not other.bounds().meets(shaft) { continue }
    under.push(id)
    top = max(top, other.bounds().high.z)
  }

  at.z = top
  loop {
    below = at.raised(-1)
    if @blocks(prize.shape, below) { break }
    if under.any(id => prize.shape.meets(below, @prize(id).shape, @stock[id].start)) { break }
    if below.z + size.z <= 0 { fail Misfit.prize_in_chute }
    at = below
  }

  if at.z + size.z > @home.z { fail Misfit.prize_too_high }
  @stock.push(Stocked { prize, start: at })
}

pub fn Cabinet.prize(self, id: Int) -> read Prize { @stock[id].prize }

// Returns true if the shape would be in a wall, the floor or the guard.
pub fn Cabinet.blocks(self, shape: Shape, at: Vector) -> Bool {
  @blocks_part(shape, shape.bounds, at)
}

// Counts only the shape's cells in `part`, though none of that box may be in a wall.
pub inline fn Cabinet.blocks_part(self, shape: Shape, part: Bounds, at: Vector) -> Bool {
  bounds = part.moved(at)
  if @is_open(bounds) { return false }
  not @is_within_walls(bounds) or @solids.any(solid => shape.meets_box(at, solid.common(bounds)))
}

// Returns true if the box is clear of the walls, the floor and the guard.
pub inline fn Cabinet.is_open(self, bounds: Bounds) -> Bool {
  (@is_within_walls(bounds) and bounds.low.z >= 0 and not @is_near_guard(bounds))
    or is_over_chute(bounds, @chute_width)
}

pub fn Cabinet.is_near_guard(self, bounds: Bounds) -> Bool {
  bounds.low.z < @guard_height and bounds.low.x <= @chute_width and bounds.low.y <= @chute_width
}

pub fn Cabinet.is_within_walls(self, bounds: Bounds) -> Bool {
  bounds.low.x >= 0 and bounds.low.y >= 0 and bounds.high.x <= @size.x and bounds.high.y <= @size.y
}

// Returns true if the open claw is within the walls at this cell.
pub fn Cabinet.is_on_rails(self, at: Vector) -> Bool {
  @rail_start.x <= at.x <= @rail_end.x and @rail_start.y <= at.y <= @rail_end.y
}

// In nanometers. The winch's position is the height of the fingertips.
pub fn Cabinet.cable_length(self, winch: Motor) -> Int {
  @shortest_cable + @home.z * cell_size - winch.position
}

pub fn is_over_chute(bounds: Bounds, chute_width: Int) -> Bool {
  min(bounds.low.x, bounds.low.y) >= 0 and max(bounds.high.x, bounds.high.y) <= chute_width
}

fn limits(speed: Int, acceleration: Int) -> Limits {
  Limits { speed: speed * mm_per_second, acceleration: acceleration * mm_per_second_squared }
}

// The floor has no underside, so its edges are also the chute's walls.
fn floor_and_guard(chute: Int, guard: Int) -> [Bounds; 4] {
  [
    Bounds { low: Vector { x: chute, z: -far }, high: Vector { x: far, y: far } },
    Bounds { low: Vector { y: chute, z: -far }, high: Vector { x: far, y: far } },
    Bounds { low: Vector { x: chute }, high: Vector { x: chute + 1, y: chute + 1, z: guard } },
    Bounds { low: Vector { y: chute }, high: Vector { x: chute + 1, y: chute + 1, z: guard } },
  ]
}
