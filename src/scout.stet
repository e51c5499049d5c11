// An empty claw in the freshly stocked cabinet, with the gantry at rest. It moves just as a
// Machine's does, but far more cheaply, because no prize can move until one is gripped. Most
// attempts never get that far.
part scout_range

import ./cabinet { Cabinet }
import ./cable { Cable, Swing, rounding_gain }
import ./claw { finger_count, for_each_finger }
import ./feeler { Contacts, Feeler }
import ./grip { Pull }
import ./machine { Catch, Misses }
import ./motor { Motor }
import ./pile { Hold }
import ./skyline { Skyline }
import ./space { Bounds, Vector, cell_size, nearest_cell }
import ./terrain { Openings, Terrain, hub }

// What all the scouts of a survey share.
pub type Chart {
  pub readonly built: read Cabinet,
  pub readonly land: Terrain,
  pub readonly contact: Skyline,
  pub readonly rope: Cable,
  grips: Skyline,
  drift: Size,  // how much rounding can widen a swing in one lift
}
  claim @drift * @drift >= rounding_gain * longest_lift(@built)

// In ticks.
spec fn longest_lift(built: Cabinet) -> Int { built.home.z * cell_size / built.winch.crawl() + 1 }

pub fn Chart.new(built: Cabinet) -> Chart {
  land = Terrain.new(built)
  Chart {
    built,
    contact: Skyline.of_contact(built, land),
    grips: Skyline.of_grips(built, land),
    land,
    rope: Cable.new(built.shortest_cable, built.swing_half_life_ms),
    drift: cable.drift(built.home.z * cell_size / built.winch.crawl() + 1),
  }
}

// The claw in one direction. `cell` is the nearest to its swing's position.
pub data Axis { gantry: i32, swing: Swing, cell: u16 }

pub fn Axis.new(gantry: Int, swing: Swing) -> Axis {
  Axis { gantry: i32(gantry), swing, cell: u16(nearest_cell(swing.position)) }
}

pub data Scout { x: Axis, y: Axis, z: u16 }

// One bit for each finger's opening.
type Pose = [Openings; finger_count]

pub data Lift { misses: Misses = [], caught: Catch? = none }

// Runs a drop for a tick with each of the cables, to the cell in `heights` that goes with it.
// Returns false if the claw is stopped.
pub fn Scout.lower(
  edit self,
  chart: Chart,
  edit fingers: Feeler,
  cables: [Cable],
  heights: [u16],
) -> Bool {
  (start, end) = (chart.built.rail_start, chart.built.rail_end)
  var x = copy @x, y = copy @y, z = @z, is_free = true
  for tick, rope in cables {
    _ = x.advance(
      rope,
      start.x,
      end.x,
      next => chart.is_open_claw_free(edit fingers, next, y.cell, z),
    )
    _ = y.advance(
      rope,
      start.y,
      end.y,
      next => chart.is_open_claw_free(edit fingers, x.cell, next, z),
    )
    while z > heights[tick] and chart.is_open_claw_free(edit fingers, x.cell, y.cell, z - 1) {
      z -= 1
    }

    is_free = z == heights[tick]
    if not is_free { break }
  }

  self = Scout { x, y, z }
  is_free
}

// The cell just under the skyline is always blocked, so only those under an overhang have to be
// felt.
inline fn Chart.is_open_claw_free(self, edit fingers: Feeler, x: u16, y: u16, z: u16) -> Bool {
  top = @contact.at(x, y)
  z >= top
    or (z < top - 1
      and not is_blocked(fingers.contacts(x, y, z), [u32(1) << @built.claw.open; finger_count]))
}

// Closes a claw that has touched down, and raises it until it grips a prize or no longer could.
pub fn Scout.lift(self, chart: Chart, edit fingers: Feeler) -> Lift {
  // It only gives up at the top, or once it's above the skyline of grips throughout its range.
  claim last Scout.lift_to(_, _, _, height, range) returned lifted
    and lifted == result
    and every x in range.x.low..=range.x.high {
      every y in range.y.low..=range.y.high {
        height == chart.built.home.z or chart.grips.is_at_most(x, y, height)
      }
    }

  range = @range(chart)
  last_chance = min(chart.grips.highest(range.area()), chart.built.home.z)
  @lift_to(chart, edit fingers, last_chance, proof_only(range))
}

fn Scout.lift_to(
  self,
  chart: Chart,
  edit fingers: Feeler,
  height: Int,
  range: ProofOnly<Range>,
) -> Lift {
  proved require height <= chart.built.home.z and range.fits(self, chart)

  // However high it's asked to go, it feels for grips only within its range.
  claim before Feeler.find_hold(_, at, _, _) { range.x.has(at.x) and range.y.has(at.y) }

  if @z >= height { return Lift {} }

  built = chart.built
  (start, end, top) = (built.rail_start, built.rail_end, built.home.z * cell_size)
  widest = u32(1) << built.claw.open
  var x = copy @x, y = copy @y, z = @z, here = fingers.contacts(x.cell, y.cell, z)
  var (pose, finger_travel) = close(built, here)
  var winch = Motor.at_rest(Int(z) * cell_size), lift = Lift {}
  var rope = chart.rope.with_length(built.cable_length(winch))
  (x.swing.speed, y.swing.speed) = (0, 0)
  spec var ticks = 0

  while z < height {
    invariant winch.position < (z + 1) * cell_size and ticks >= 0

    // The winch rises at every tick, so a lift has at most `longest_lift` of them.
    invariant winch.position >= top
      or (winch.position >= ticks * built.winch.crawl()
        and (winch.speed == 0 or winch.speed >= built.winch.crawl()))

    // The swing only has the energy that it began with, and what rounding has added since.
    invariant range.x.holds(x, rope, ticks) and range.y.holds(y, rope, ticks)

    spec (last_x, last_y, long, length) = (x, y, rope, built.shortest_cable + top - winch.position)
    before = winch.speed
    winch.seek(top, built.winch)
    rope = chart.rope.with_length(built.cable_length(winch))
    along_x = x.advance(
      rope,
      start.x,
      end.x,
      next => enter(edit here, fingers.contacts(next, y.cell, z), pose),
    )
    along_y = y.advance(
      rope,
      start.y,
      end.y,
      next => enter(edit here, fingers.contacts(x.cell, next, z), pose),
    )
    proof {
      cable.shorter_is_stiffer(
        chart.rope,
        long,
        length,
        rope,
        built.shortest_cable + top - winch.position,
      )
      tick = Tick { ticks, long, short: rope, drift: chart.drift }
      holds_after_tick(range.x, last_x, x, start.x, end.x, tick)
      holds_after_tick(range.y, last_y, y, start.y, end.y, tick)
    }

    spec ticks += 1
    while winch.position >= (Int(z) + 1) * cell_size {
      above = fingers.contacts(x.cell, y.cell, z + 1)
      if touching(here, above, pose) >= 2 and not is_blocked(here, pose) {
        at = Vector { x: x.cell, y: y.cell, z }
        pull = Pull {
          upward: winch.speed - before,
          sideways: (along_x * along_x + along_y * along_y).isqrt(),
        }

        openings = for_each_finger(finger => pose[finger].trailing_zeros())
        if fingers.find_hold(at, openings, it => lift.try_hold(built, it, pull)) is some(hold) {
          gantry = Vector { x: x.gantry, y: y.gantry }
          lift.caught = Catch {
            gantry,
            swing_x: x.swing,
            swing_y: y.swing,
            at,
            winch,
            openings,
            finger_travel,
            hold,
            pull,
          }

          return lift
        }
      }

      (z, here) = (z + 1, copy above)
      for finger, edit bit in pose { bit = pried(bit, here[finger] & ~widest) }
    }

    finger_travel += built.finger_speed
    if finger_travel >= cell_size {
      finger_travel -= cell_size
      for finger, edit bit in pose { bit >>= Int((bit >> 1) & (here[finger] | hub) == 0) }
    }
  }

  lift
}

// Returns true if the hold bears its load. If not, it may become its prize's best miss.
fn Lift.try_hold(edit self, built: Cabinet, hold: Hold, pull: Pull) -> Bool {
  forces = hold.forces(built, pull)
  if forces.load <= forces.support { return true }
  machine.note_miss(edit @misses, hold, forces)
  false
}

// Swings for a tick between the cells `start` and `end`, and returns the acceleration.
inline fn Axis.advance(
  edit self,
  rope: Cable,
  start: Int,
  end: Int,
  may_enter: fn(u16) -> Bool,
) -> Int {
  claim @follows(old self, rope, start, end)

  acceleration = @swing.advance(Motor.at_rest(@gantry), rope)
  loop {
    if @swing.is_in(@cell) { return acceleration }
    next = Int(@cell) + if @swing.position < Int(@cell) * cell_size { -1 } else { 1 }
    if start <= next <= end and may_enter(u16(next)) {
      @cell = u16(next)
    } else {
      @swing = Swing.at_rest_in(@cell)
    }
  }
}

// Moves sideways, unless that's blocked. A claw that's already in something can go anywhere.
inline fn enter(edit here: Contacts, there: Contacts, pose: Pose) -> Bool {
  if is_blocked(there, pose) and not is_blocked(here, pose) { return false }
  here = there
  true
}

// Returns the pose in which the fingers stall, and how far their motors are toward the next cell.
fn close(built: Cabinet, contacts: Contacts) -> (Pose, Int) {
  narrower = (u32(1) << built.claw.open) - 1
  openings = for_each_finger(finger => ((contacts[finger] | hub) & narrower).bit_width())
  travel = (built.claw.open + 1 - min(min(openings[0], openings[1]), openings[2])) * cell_size
  (
    for_each_finger(finger => u32(1) << openings[finger]),
    travel.round_up(built.finger_speed) - travel,
  )
}

// Returns the first opening from this one that's free. The sum's carry finds it.
inline fn pried(bit: Openings, blocked: Openings) -> Openings { (blocked + bit) & ~blocked }

inline fn is_blocked(contacts: Contacts, pose: Pose) -> Bool {
  (contacts[0] & (pose[0] | hub)) | (contacts[1] & pose[1]) | (contacts[2] & pose[2]) != 0
}

// Returns how many fingers something keeps from closing or from rising.
inline fn touching(here: Contacts, above: Contacts, pose: Pose) -> Int {
  var count = 0
  for finger, bit in pose {
    count += Int((here[finger] & ~hub & (bit >> 1)) | (above[finger] & bit) != 0)
  }

  count
}
