// How high the claw has to be in the freshly stocked cabinet for something to be impossible.
import masks
import parallel
import ./cabinet { Cabinet, Stocked }
import ./cable { Lanes, lanes }
import ./claw { finger_count }
import ./space { Bounds, Vector }
import ./terrain { Terrain }

// Heights are read this many at a time.
const block = 16

// A height in cells for each corner of the floor, a row at a time, and then a spare block.
pub type Skyline { stride: u16, heights: List<i16> }

fn Skyline.flat(size: Vector) -> Skyline {
  Skyline {
    stride: u16(size.x + 1),
    heights: List.filled((size.x + 1) * (size.y + 1) + block, i16(0)),
  }
}

// From these heights up, the open claw isn't in anything. One cell lower it is, unless that's below
// the floor.
pub fn Skyline.of_contact(built: Cabinet, land: Terrain) -> Skyline {
  var tops = Skyline.flat(built.size), clear = Skyline.flat(built.size)
  for site, edit height in tops.heights[..tops.heights.size - block] { height = land.top(site) }

  rails = Bounds { low: built.rail_start, high: built.rail_end.plus(Vector { x: 1, y: 1 }) }
  for post in built.claw.hub_posts { clear.raise(rails, tops, post.foot) }
  for finger in 0..finger_count {
    for post in built.claw.finger_posts(finger, built.claw.open) {
      clear.raise(rails, tops, post.foot)
    }
  }

  clear
}

// From these heights up, no two fingers can touch the same prize, so none can be gripped.
pub fn Skyline.of_grips(built: Cabinet, land: Terrain) -> Skyline {
  parallel.fold(
    built.stock.size,
    4,
    Skyline.flat(built.size),
    (edit clear, id) => clear.add_grips_on(built, land, built.stock[id]),
    (edit clear, take other) => clear.raise(corners(built.size), other, Vector {}),
  )
}

fn Skyline.add_grips_on(edit self, built: Cabinet, land: Terrain, stocked: Stocked) {
  size = stocked.prize.shape.bounds.high
  var tops = Skyline.flat(size)
  terrain.each_run(stocked.prize.shape, (x, y, _, high) => {
    tops.heights[y * tops.stride + x] = i16(stocked.start.z + high)
  })

  // Each finger gets a small skyline, whose origin is `margin` before the prize's.
  margin = Vector { ..built.claw.bounds.high, z: 0 }
  reach = size.plus(built.claw.bounds.size())
  var fingers = List.filled(finger_count, Skyline.flat(reach))
  for finger, edit touched in fingers {
    for probe in land.probes[finger] {
      shift = probe.corner().minus(margin)
      touched.raise(corners(size).moved(shift.times(-1)), tops, shift)
    }
  }

  var second = Skyline.flat(reach)
  for site, edit height in second.heights {
    (a, b, c) = (fingers[0].heights[site], fingers[1].heights[site], fingers[2].heights[site])
    height = max(min(a, b), min(max(a, b), c))
  }

  origin = Vector { ..stocked.start.minus(margin), z: 0 }
  @raise(corners(reach).moved(origin).common(corners(built.size)), second, origin.times(-1))
}

// Returns the highest in the square behind and to the right of each corner. `width` is a power
// of 2.
pub fn Skyline.over_squares(self, width: Int) -> Skyline {
  whole = Vector { x: @stride, y: (@heights.size - block) / @stride }
  var spread = copy self, done = 1
  while done < width {
    for shift in [Vector { x: done }, Vector { y: done }] {
      spread.raise(Bounds { low: Vector {}, high: whole.minus(shift) }, copy spread, shift)
    }

    done *= 2
  }

  spread
}

fn corners(size: Vector) -> Bounds {
  Bounds { low: Vector {}, high: size.plus(Vector { x: 1, y: 1 }) }
}

// Raises each height in the area until the point that's `shift` from it is up to the other skyline.
simd fn Skyline.raise(edit self, area: Bounds, other: Skyline, shift: Vector) {
  (width, lift) = (area.size().x, i16(shift.z))
  for y in area.low.y..area.high.y {
    (to, from) = (y * @stride + area.low.x, (y + shift.y) * other.stride + area.low.x + shift.x)
    for first in 0..width by block {
      (theirs, count) = (other.heights[from + first..from + first + block], i16(width - first))
      edit mine = @heights[to + first..to + first + block]
      var raised = [i16(0); block]
      for x in 0..block {
        raised[x] = max(mine[x], if i16(x) < count { theirs[x] - lift } else { 0 })
      }

      mine.copy_from(raised)
    }
  }
}

pub inline fn Skyline.at(self, x: u16, y: u16) -> Int { @heights[Int(y) * @stride + x] }

pub spec fn Skyline.is_at_most(self, x: Int, y: Int, z: Int) -> Bool {
  @heights.get(y * @stride + x) is some(height) and height <= z
}

// Returns a bit for each corner that's higher than `z`. The bits of those off the floor mean
// nothing.
pub inline fn Skyline.higher_than(self, z: i16, xs: Lanes, ys: Lanes) -> u64 {
  var found = [i16(0); lanes]
  for k in 0..lanes { found[k] = @heights.get(Int(ys[k]) * @stride + xs[k]) else 0 }
  masks.bitmask_x64(k => found[k] > z)
}

// The area's own heights don't matter.
pub simd fn Skyline.highest(self, area: Bounds) -> Int {
  claim every x in area.low.x..area.high.x {
    every y in area.low.y..area.high.y { @is_at_most(x, y, result) }
  }

  var tops = [i16(0); block]
  for left in u16(area.low.x)..u16(area.high.x) by block {
    spec earlier = tops
    count = i16(area.high.x - left)
    for y in u16(area.low.y)..u16(area.high.y) {
      invariant every lane in 0..block { tops[lane] >= earlier[lane] }
      invariant every x in Int(left)..min(left + block, area.high.x) {
        every done in area.low.y..y { @is_at_most(x, done, tops[x - left]) }
      }

      first = Int(y) * @stride + left
      row = @heights[first..first + block]
      for x in 0..block {
        tops[x] = max(tops[x], if i16(x) < count { row[x] } else { 0 })
      }
    }
  }

  var top: i16 = 0
  for height in tops { top = max(top, height) }
  top
}
