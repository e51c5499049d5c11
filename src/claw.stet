// The shape of the claw: a hub, and three fingers that are drawn once for each opening.
//
// The claw's origin is on its axis, level with its fingertips. A finger runs from the hub out to a
// knuckle and down to its tip, and its linkage keeps the tip at one height as it closes.
import ./shape { Shape }
import ./space { Bounds, Vector, cell_size }

pub const finger_count = 3

// An opening is the distance in cells from the axis to a fingertip.
pub const closed = 1

const hub_radius = 3
pub const hub_height = 4

// The fingers point to the back, the front left and the front right. These are unit vectors, in
// thousandths.
const directions = [Vector { y: 1000 }, Vector { x: -866, y: -500 }, Vector { x: 866, y: -500 }]

pub type Claw {
  pub readonly length: Int,     // from the fingertips up to the hub, in cells
  pub readonly open: Int,       // the widest opening
  pub readonly bounds: Bounds,  // holds the claw at every opening
  pub readonly hub: Shape,
  poses: List<Shape>,
}

pub fn Claw.new(length: Int, open: Int) -> Claw {
  require length > 0, open > hub_radius

  hub = Shape.of(
    Bounds {
      low: Vector { x: -hub_radius, y: -hub_radius, z: length },
      high: Vector { x: hub_radius, y: hub_radius, z: length + hub_height },
    }.cells_where(_ => true)
  )
  var claw = Claw { length, open, bounds: hub.bounds, hub, poses: [] }
  for opening in closed..=open {
    for finger in 0..finger_count {
      pose = draw_finger(claw.joints(finger, opening))
      claw.bounds = claw.bounds.around(pose.bounds)
      claw.poses.push(pose)
    }
  }

  claw
}

pub fn Claw.finger(self, finger: Int, opening: Int) -> read Shape {
  @poses[(opening - closed) * finger_count + finger]
}

// Returns a finger's hinge, knuckle and tip, in nanometers.
pub fn Claw.joints(self, finger: Int, opening: Int) -> [Vector; 3] {
  height = @length * cell_size
  [
    along(finger, hub_radius * cell_size).raised(height),
    along(finger, (@open + opening) * cell_size / 2).raised(height * 3 / 5),
    tip(finger, opening),
  ]
}

// In nanometers.
pub fn tip(finger: Int, opening: Int) -> Vector { along(finger, opening * cell_size) }

fn along(finger: Int, distance: Int) -> Vector {
  Vector { x: directions[finger].x * distance / 1000, y: directions[finger].y * distance / 1000 }
}

// A finger is two cells thick, so that a thin prize can't pass through it on a diagonal.
fn draw_finger(joints: [Vector; 3]) -> Shape {
  samples = 256  // Even the longest finger gets several in each cell.
  var cells = List<Vector>(), previous: Vector? = none
  for bone in 0..2 {
    for sample in 0..=samples {
      sum = joints[bone].times(samples - sample).plus(joints[bone + 1].times(sample))
      corner = Vector {
        x: space.nearest_cell(sum.x / samples),
        y: space.nearest_cell(sum.y / samples),
        z: sum.z / samples / cell_size,
      }

      if corner == previous { continue }
      previous = corner
      for (x, y) in [(0, 0), (0, 1), (1, 0), (1, 1)] { cells.push(corner.minus(Vector { x, y })) }
    }
  }

  Shape.of(cells)
}
