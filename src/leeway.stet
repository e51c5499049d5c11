// How far the claw and its load can go sideways, and then as high as they like, and touch nothing.
import ./space { Bounds, Vector }

// In cells.
pub data Leeway { left: Size, right: Size, front: Size, back: Size }

pub spec fn Leeway.allows(self, step: Vector) -> Bool {
  -@left <= step.x <= @right and -@front <= step.y <= @back and step.z >= 0
}

pub spec fn Leeway.is_within(self, other: Leeway) -> Bool {
  @left <= other.left and @right <= other.right and @front <= other.front and @back <= other.back
}

pub spec fn Leeway.is_straight_up(self) -> Bool { @left + @right + @front + @back == 0 }

// Returns true if some step could take the box into the obstacle.
pub spec fn Leeway.reaches(self, box: Bounds, obstacle: Bounds) -> Bool {
  box.low.x - @left < obstacle.high.x
    and obstacle.low.x < box.high.x + @right
    and box.low.y - @front < obstacle.high.y
    and obstacle.low.y < box.high.y + @back
    and box.low.z < obstacle.high.z
    and obstacle.low.z < space.far
}

pub spec fn Leeway.stays_inside(self, box: Bounds, size: Vector) -> Bool {
  @left <= box.low.x
    and box.high.x + @right <= size.x
    and @front <= box.low.y
    and box.high.y + @back <= size.y
}

pub fn Leeway.of(cells: Int) -> Leeway {
  Leeway { left: cells, right: cells, front: cells, back: cells }
}

// Returns everywhere that the box could get to.
pub fn Leeway.sweep(self, box: Bounds) -> Bounds {
  Bounds {
    low: box.low.minus(Vector { x: @left, y: @front }),
    high: box.high.plus(Vector { x: @right, y: @back }),
  }.and_above()
}

// Shrinks so that the box stays inside a cabinet of this size.
pub fn Leeway.keep_within(edit self, box: Bounds, size: Vector) {
  claim @is_within(old self) and @stays_inside(box, size)

  (@left, @right) = (min(@left, box.low.x), min(@right, size.x - box.high.x))
  (@front, @back) = (min(@front, box.low.y), min(@back, size.y - box.high.y))
}

// Shrinks so that the box can't reach the obstacle. Returns false if it could just by rising.
pub inline fn Leeway.avoid(edit self, box: Bounds, obstacle: Bounds) -> Bool {
  claim @is_within(old self)
  claim if result { not @reaches(box, obstacle) } else { @is_straight_up() }

  if not @sweep(box).meets(obstacle) { return true }
  (left, right) = (box.low.x - obstacle.high.x, obstacle.low.x - box.high.x)
  (front, back) = (box.low.y - obstacle.high.y, obstacle.low.y - box.high.y)
  gap = max(max(left, right), max(front, back))
  if gap < 0 {
    self = Leeway.of(0)
  } else if gap == left {
    @left = gap
  } else if gap == right {
    @right = gap
  } else if gap == front {
    @front = gap
  } else {
    @back = gap
  }

  gap >= 0
}
