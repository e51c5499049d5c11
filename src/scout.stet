// An empty claw in the freshly stocked cabinet, with the gantry at rest. It moves just as a
// Machine's does, but far more cheaply, because no prize can move until one is gripped. Most
// attempts never get that far.
import arrays
import ./cabinet { Cabinet }
import ./cable { Cable, Swing }
import ./claw { finger_count }
import ./feeler { Feeler }
import ./grip { Pull }
import ./machine { Catch }
import ./motor { Motor }
import ./pile { Forces, Hold }
import ./skyline { Skyline }
import ./space { Bounds, Vector, cell_size, nearest_cell }
import ./terrain { Openings, Terrain, hub }

// What all the scouts of a survey share.
pub data Chart {
  built: read Cabinet,
  land: Terrain,
  contact: Skyline,
  grips: Skyline,
  rope: Cable,
  longest_lift: Int,
}

pub fn Chart.new(built: Cabinet) -> Chart {
  land = Terrain.new(built)
  winch = built.winch
  Chart {
    built,
    contact: Skyline.of_contact(built, land),
    grips: Skyline.of_grips(built, land),
    land,
    rope: Cable.new(built.shortest_cable, built.swing_half_life_ms),
    longest_lift: built.home.z * cell_size / winch.speed + 2 * winch.speed / winch.acceleration + 4,
  }
}

pub data Scout { gantry: Vector, swing_x: Swing, swing_y: Swing, at: Vector }

// One bit for each finger's opening.
type Pose = [Openings; finger_count]

pub type Lift = empty | too_weak(Hold, Forces) | caught(Catch)

// Runs a drop for a tick with each of the cables, to the cell in `heights` that goes with it.
// Returns false if the claw is stopped.
pub fn Scout.lower(
  edit self,
  chart: Chart,
  edit fingers: Feeler,
  cables: [Cable],
  heights: [Int],
) -> Bool {
  for tick, rope in cables {
    if not @lower_to(chart, edit fingers, rope, heights[tick]) { return false }
  }

  true
}

inline fn Scout.lower_to(
  edit self,
  chart: Chart,
  edit fingers: Feeler,
  rope: Cable,
  z: Int,
) -> Bool {
  pose: Pose = [u32(1) << chart.built.claw.open; finger_count]
  _ = @swing(
    chart,
    rope,
    at => at.z < chart.contact.at(at.x, at.y)
      and is_blocked(fingers.contacts(chart.land, at), pose),
  )
  top = chart.contact.at(@at.x, @at.y)
  if @at.z >= top {
    @at.z = max(z, top)
    return z >= top
  }

  while @at.z > z {
    if is_blocked(fingers.contacts(chart.land, @at.raised(-1)), pose) { return false }
    @at.z -= 1
  }

  true
}

// Closes a claw that has touched down, and raises it until it grips a prize or no longer could. A
// miss with no support at all counts as empty.
pub fn Scout.lift(edit self, chart: Chart, edit fingers: Feeler) -> Lift {
  (built, land) = (chart.built, chart.land)
  last_chance = chart.grips.highest(@range(chart))
  if @at.z >= last_chance { return :empty }

  var (pose, finger_travel) = close(built, fingers.contacts(land, @at))
  var winch = Motor.at_rest(@at.z * cell_size), best = Lift.empty
  (@swing_x.speed, @swing_y.speed) = (0, 0)
  while @at.z < last_chance {
    before = winch.speed
    winch.seek(built.home.z * cell_size, built.winch)
    rope = chart.rope.with_length(built.cable_length(winch))
    (x, y) = @swing(chart, rope, at => is_blocked(fingers.contacts(land, at), pose))
    while winch.position >= (@at.z + 1) * cell_size {
      (here, above) = (fingers.contacts(land, @at), fingers.contacts(land, @at.raised(1)))
      if touching(here, above, pose) >= 2 and not is_blocked(here, pose) {
        pull = Pull { upward: winch.speed - before, sideways: (x * x + y * y).isqrt() }
        openings = arrays.map(pose, bit => bit.trailing_zeros())
        for hold in fingers.holds(built, land, @at, openings) {
          forces = hold.forces(built, pull)
          if forces.load <= forces.support {
            return :caught(Catch {
              gantry: @gantry,
              swing_x: @swing_x,
              swing_y: @swing_y,
              at: @at,
              winch,
              openings,
              finger_travel,
              hold,
              pull,
            })
          }

          if best is :too_weak(_, earlier) and not forces.is_better_than(earlier) { continue }
          if forces.support > 0 { best = :too_weak(hold, forces) }
        }
      }

      @at.z += 1
      for finger in 0..finger_count {
        pose[finger] = pried(pose[finger], above[finger], built.claw.open)
      }
    }

    finger_travel += built.finger_speed
    if finger_travel >= cell_size {
      finger_travel -= cell_size
      here = fingers.contacts(land, @at)
      for finger, edit bit in pose { bit >>= Int((bit >> 1) & (here[finger] | hub) == 0) }
    }
  }

  best
}

// Returns the accelerations along x and y.
inline fn Scout.swing(
  edit self,
  chart: Chart,
  rope: Cable,
  is_in_something: fn(Vector) -> Bool,
) -> (Int, Int) {
  x = @swing_x.advance(Motor.at_rest(@gantry.x), rope)
  y = @swing_y.advance(Motor.at_rest(@gantry.y), rope)
  if not shift(
    edit @at,
    chart.built,
    Vector { x: 1 },
    nearest_cell(@swing_x.position) - @at.x,
    is_in_something,
  ) {
    @swing_x = Swing.at_rest_in(@at.x)
  }

  if not shift(
    edit @at,
    chart.built,
    Vector { y: 1 },
    nearest_cell(@swing_y.position) - @at.y,
    is_in_something,
  ) {
    @swing_y = Swing.at_rest_in(@at.y)
  }

  (x, y)
}

inline fn shift(
  edit at: Vector,
  built: Cabinet,
  axis: Vector,
  cells: Int,
  is_in_something: fn(Vector) -> Bool,
) -> Bool {
  for _ in 0..cells.abs() {
    next = at.plus(axis.times(cells.sign()))
    if not built.is_on_rails(next) or (is_in_something(next) and not is_in_something(at)) {
      return false
    }

    at = next
  }

  true
}

// Returns an area that the claw stays over for a whole lift.
fn Scout.range(self, chart: Chart) -> Bounds {
  (start, end) = (chart.built.rail_start, chart.built.rail_end)
  (left, right) = cells_in_reach(@swing_x.position, @gantry.x, start.x, end.x, chart.longest_lift)
  (front, back) = cells_in_reach(@swing_y.position, @gantry.y, start.y, end.y, chart.longest_lift)
  Bounds { low: Vector { x: left, y: front }, high: Vector { x: right + 1, y: back + 1 } }
}

// A claw that hits something starts again from the middle of its cell, which may be farther out
// than it has swung yet. So this widens the range until that makes no difference.
fn cells_in_reach(position: Int, gantry: Int, start: Int, end: Int, ticks: Int) -> (Int, Int) {
  var offset = (position - gantry).abs()
  loop {
    reach = cable.widest_swing(offset, ticks)
    (low, high) = (max(nearest_cell(gantry - reach), start), min(nearest_cell(gantry + reach), end))
    restart = max(gantry - low * cell_size, high * cell_size - gantry)
    if restart <= offset { return (low, high) }
    offset = restart
  }
}

// Returns the pose in which the fingers stall, and how far their motors are toward the next cell.
fn close(built: Cabinet, contacts: [Openings; finger_count]) -> (Pose, Int) {
  narrower = (u32(1) << built.claw.open) - 1
  openings = arrays.map(contacts, blocked => ((blocked | hub) & narrower).bit_width())
  travel = (built.claw.open + 1 - min(min(openings[0], openings[1]), openings[2])) * cell_size
  (arrays.map(openings, opening => u32(1) << opening), travel.round_up(built.finger_speed) - travel)
}

// Returns the first opening from this one that's free, or else the widest. The sum's carry finds
// it.
inline fn pried(bit: Openings, contacts: Openings, widest: Int) -> Openings {
  blocked = contacts & ~(u32(1) << widest)
  (blocked + bit) & ~blocked
}

inline fn is_blocked(contacts: [Openings; finger_count], pose: Pose) -> Bool {
  (contacts[0] & (pose[0] | hub)) | (contacts[1] & pose[1]) | (contacts[2] & pose[2]) != 0
}

// Returns how many fingers something keeps from closing or from rising.
inline fn touching(
  here: [Openings; finger_count],
  above: [Openings; finger_count],
  pose: Pose,
) -> Int {
  var count = 0
  for finger, bit in pose {
    count += Int((here[finger] & ~hub & (bit >> 1)) | (above[finger] & bit) != 0)
  }

  count
}
