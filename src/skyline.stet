// How high the claw has to be in the freshly stocked cabinet for something to be impossible.
import ./cabinet { Cabinet, Stocked }
import ./claw { finger_count }
import ./space { Bounds, Vector }
import ./terrain { Terrain }

// A height in cells for each corner of the floor, a row at a time.
pub type Skyline { stride: Int, heights: List<i16> }

fn Skyline.flat(size: Vector) -> Skyline {
  Skyline { stride: size.x + 1, heights: List.filled((size.x + 1) * (size.y + 1), i16(0)) }
}

// From these heights up, the open claw isn't in anything.
pub fn Skyline.of_contact(built: Cabinet, land: Terrain) -> Skyline {
  var tops = Skyline.flat(built.size), clear = Skyline.flat(built.size)
  for site, edit height in tops.heights { height = land.top(site) }

  rails = Bounds { low: built.rail_start, high: built.rail_end.plus(Vector { x: 1, y: 1 }) }
  for post in built.claw.hub_posts { clear.raise(rails, tops, post.foot) }
  for finger in 0..finger_count {
    for post in built.claw.finger_posts(finger, built.claw.open) {
      clear.raise(rails, tops, post.foot)
    }
  }

  clear
}

// From these heights up, no two fingers can touch the same prize, so none can be gripped.
pub fn Skyline.of_grips(built: Cabinet, land: Terrain) -> Skyline {
  var clear = Skyline.flat(built.size)
  for stocked in built.stock { clear.add_grips_on(built, land, stocked) }
  clear
}

fn Skyline.add_grips_on(edit self, built: Cabinet, land: Terrain, stocked: Stocked) {
  size = stocked.prize.shape.bounds.high
  var tops = Skyline.flat(size)
  terrain.each_run(stocked.prize.shape, (x, y, _, high) => {
    tops.heights[y * tops.stride + x] = i16(stocked.start.z + high)
  })

  // Each finger gets a small skyline, whose origin is `margin` before the prize's.
  margin = Vector { ..built.claw.bounds.high, z: 0 }
  reach = size.plus(built.claw.bounds.size())
  var fingers = List.filled(finger_count, Skyline.flat(reach))
  for finger, edit touched in fingers {
    for probe in land.probes[finger] {
      shift = probe.corner.minus(margin)
      touched.raise(corners(size).moved(shift.times(-1)), tops, shift)
    }
  }

  var second = Skyline.flat(reach)
  for site, edit height in second.heights {
    (a, b, c) = (fingers[0].heights[site], fingers[1].heights[site], fingers[2].heights[site])
    height = max(min(a, b), min(max(a, b), c))
  }

  origin = Vector { ..stocked.start.minus(margin), z: 0 }
  @raise(corners(reach).moved(origin).common(corners(built.size)), second, origin.times(-1))
}

// Returns the highest in the square behind and to the right of each corner. `width` is a power
// of 2.
pub fn Skyline.over_squares(self, width: Int) -> Skyline {
  whole = Vector { x: @stride, y: @heights.size / @stride }
  var spread = copy self, done = 1
  while done < width {
    for shift in [Vector { x: done }, Vector { y: done }] {
      spread.raise(Bounds { low: Vector {}, high: whole.minus(shift) }, copy spread, shift)
    }

    done *= 2
  }

  spread
}

fn corners(size: Vector) -> Bounds {
  Bounds { low: Vector {}, high: size.plus(Vector { x: 1, y: 1 }) }
}

// Raises each height in the area until the point that's `shift` from it is up to the other skyline.
simd fn Skyline.raise(edit self, area: Bounds, other: Skyline, shift: Vector) {
  (width, lift) = (area.size().x, i16(shift.z))
  for y in area.low.y..area.high.y {
    (to, from) = (y * @stride + area.low.x, (y + shift.y) * other.stride + area.low.x + shift.x)
    theirs = other.heights[from..from + width]
    for x, edit height in @heights[to..to + width] { height = max(height, theirs[x] - lift) }
  }
}

pub inline fn Skyline.at(self, x: Int, y: Int) -> Int { @heights[y * @stride + x] }

// The area's own heights don't matter.
pub fn Skyline.highest(self, area: Bounds) -> Int {
  var top: i16 = 0
  for y in area.low.y..area.high.y {
    for height in @heights[y * @stride + area.low.x..y * @stride + area.high.x] {
      top = max(top, height)
    }
  }

  top
}
