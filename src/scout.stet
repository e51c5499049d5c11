// An empty claw in the freshly stocked cabinet, with the gantry at rest. It moves just as a
// Machine's does, but far more cheaply, because no prize can move until one is gripped. Most
// attempts never get that far.
part scout_ascent, scout_range

import ./cabinet { Cabinet }
import ./cable { Cable, Swing, rounding_gain }
import ./claw { finger_count, for_each_finger }
import ./feeler { Contacts, Feeler }
import ./grip { Pull }
import ./machine { Catch }
import ./miss { Miss, Misses }
import ./motor { Motor }
import ./pile { Hold }
import ./skyline { Skyline }
import ./space { Bounds, Vector, cell_size, nearest_cell }
import ./terrain { Openings, Terrain, hub }

// What all the scouts of a survey share.
pub type Chart {
  pub readonly built: read Cabinet,
  pub readonly land: Terrain,
  pub readonly contact: Skyline,
  pub readonly rope: Cable,
  grips: Skyline,
  drift: Size,  // how much rounding can widen a swing in one lift
}
  claim @drift * @drift >= rounding_gain * longest_lift(@built)

// In ticks.
spec fn longest_lift(built: Cabinet) -> Int { built.home.z * cell_size / built.winch.crawl() + 1 }

pub fn Chart.new(built: Cabinet) -> Chart {
  land = Terrain.new(built)
  Chart {
    built,
    contact: Skyline.of_contact(built, land),
    grips: Skyline.of_grips(built, land),
    land,
    rope: Cable.new(built.shortest_cable, built.swing_half_life_ms),
    drift: cable.drift(built.home.z * cell_size / built.winch.crawl() + 1),
  }
}

// The claw in one direction. `cell` is the nearest to its swing's position.
pub data Axis { gantry: i32, swing: Swing, cell: u16 }

pub fn Axis.new(gantry: Int, swing: Swing) -> Axis {
  Axis { gantry: i32(gantry), swing, cell: u16(nearest_cell(swing.position)) }
}

pub data Scout { x: Axis, y: Axis, z: u16 }

pub data Lift { misses: Misses = Misses.new(), caught: Catch? = none }

// Runs a drop for a tick with each of the cables, to the cell in `heights` that goes with it.
// Returns false if the claw is stopped.
pub fn Scout.lower(
  edit self,
  chart: Chart,
  edit fingers: Feeler,
  cables: [Cable],
  heights: [u16],
) -> Bool {
  (start, end) = (chart.built.rail_start, chart.built.rail_end)
  var x = copy @x, y = copy @y, z = @z, is_free = true
  for tick, rope in cables {
    _ = x.advance(
      rope,
      start.x,
      end.x,
      next => chart.is_open_claw_free(edit fingers, next, y.cell, z),
    )
    _ = y.advance(
      rope,
      start.y,
      end.y,
      next => chart.is_open_claw_free(edit fingers, x.cell, next, z),
    )
    while z > heights[tick] and chart.is_open_claw_free(edit fingers, x.cell, y.cell, z - 1) {
      z -= 1
    }

    is_free = z == heights[tick]
    if not is_free { break }
  }

  self = Scout { x, y, z }
  is_free
}

// The cell just under the skyline is always blocked, so only those under an overhang have to be
// felt.
inline fn Chart.is_open_claw_free(self, edit fingers: Feeler, x: u16, y: u16, z: u16) -> Bool {
  top = @contact.at(x, y)
  z >= top
    or (z < top - 1
      and not is_blocked(fingers.contacts(x, y, z), [u32(1) << @built.claw.open; finger_count]))
}

// Closes a claw that has touched down, and raises it until it grips a prize or no longer could.
pub fn Scout.lift(self, chart: Chart, edit fingers: Feeler) -> Lift {
  // It only gives up at the top, or once it's above the skyline of grips throughout its range.
  claim last Scout.lift_to(_, _, _, height, range) returned lifted
    and lifted == result
    and every x in range.x.low..=range.x.high {
      every y in range.y.low..=range.y.high {
        height == chart.built.home.z or chart.grips.is_at_most(x, y, height)
      }
    }

  range = @range(chart)
  last_chance = min(chart.grips.highest(range.area()), chart.built.home.z)
  @lift_to(chart, edit fingers, last_chance, proof_only(range))
}

fn Scout.lift_to(
  self,
  chart: Chart,
  edit fingers: Feeler,
  height: Int,
  range: ProofOnly<Range>,
) -> Lift {
  proved require height <= chart.built.home.z and range.fits(self, chart)

  // However high it's asked to go, it feels for grips only within its range.
  claim before Feeler.find_hold(_, at, _, _) { range.x.has(at.x) and range.y.has(at.y) }

  if @z >= height { return Lift {} }

  var rising = Ascent.new(self, chart, edit fingers), lift = Lift {}
  spec var ticks = 0
  while rising.z < height {
    invariant not rising.is_behind_winch() and range.holds(rising, chart, ticks)

    spec before = rising
    jolt = rising.swing(chart, edit fingers)
    proof still_holds(range, before, rising, chart, ticks)
    spec ticks += 1

    while rising.is_behind_winch() {
      above = fingers.contacts(rising.x.cell, rising.y.cell, rising.z + 1)
      if rising.could_grip(above)
          and rising.try_to_grip(chart.built, edit fingers, jolt, edit lift) {
        return lift
      }

      rising.rise(chart.built, above)
    }

    rising.close_fingers(chart.built)
  }

  lift
}

// Swings for a tick between the cells `start` and `end`, and returns the acceleration.
inline fn Axis.advance(
  edit self,
  rope: Cable,
  start: Int,
  end: Int,
  may_enter: fn(u16) -> Bool,
) -> i32 {
  claim @follows(old self, rope, start, end)

  acceleration = @swing.advance(Motor.at_rest(@gantry), rope)
  loop {
    if @swing.is_in(@cell) { return acceleration }
    next = Int(@cell) + if @swing.position < Int(@cell) * cell_size { -1 } else { 1 }
    if start <= next <= end and may_enter(u16(next)) {
      @cell = u16(next)
    } else {
      @swing = Swing.at_rest_in(@cell)
    }
  }
}
