// How far the claw and its load can go sideways, and then as high as they like, and touch nothing.
import ./space { Bounds, Vector }

// In cells.
pub data Leeway { left: Int, right: Int, front: Int, back: Int }

pub fn Leeway.of(cells: Int) -> Leeway {
  Leeway { left: cells, right: cells, front: cells, back: cells }
}

// Returns everywhere that the box could get to.
pub fn Leeway.sweep(self, box: Bounds) -> Bounds {
  Bounds {
    low: box.low.minus(Vector { x: @left, y: @front }),
    high: box.high.plus(Vector { x: @right, y: @back }),
  }.and_above()
}

// Shrinks so that the box stays inside a cabinet of this size.
pub fn Leeway.keep_within(edit self, box: Bounds, size: Vector) {
  (@left, @right) = (min(@left, box.low.x), min(@right, size.x - box.high.x))
  (@front, @back) = (min(@front, box.low.y), min(@back, size.y - box.high.y))
}

// Shrinks so that the box can't reach the obstacle. Returns false if it could just by rising.
pub inline fn Leeway.avoid(edit self, box: Bounds, obstacle: Bounds) -> Bool {
  if not @sweep(box).meets(obstacle) { return true }
  (left, right) = (box.low.x - obstacle.high.x, obstacle.low.x - box.high.x)
  (front, back) = (box.low.y - obstacle.high.y, obstacle.low.y - box.high.y)
  gap = max(max(left, right), max(front, back))
  if gap < 0 {
    self = Leeway.of(0)
  } else if gap == left {
    @left = gap
  } else if gap == right {
    @right = gap
  } else if gap == front {
    @front = gap
  } else {
    @back = gap
  }

  gap >= 0
}
