// The shape of the claw: a hub, and three fingers that are drawn once for each opening.
//
// The claw's origin is on its axis, level with its fingertips. A finger runs from the hub out to a
// knuckle and down to its tip, and its linkage keeps the tip at one height as it closes.
import ./shape { Shape }
import ./space { Bounds, Vector, cell_size }

pub const finger_count = 3

pub inline fn for_each_finger<T>(make: fn(Int) -> T) -> [T; finger_count] {
  [make(0), make(1), make(2)]
}

// An opening is the distance in cells from the axis to a fingertip.
pub const closed = 1

const hub_radius = 3
pub const hub_height = 4

// The fingers point to the back, the front left and the front right. These are unit vectors, in
// thousandths.
const directions = [Vector { y: 1000 }, Vector { x: -866, y: -500 }, Vector { x: 866, y: -500 }]

// The four columns of cells around a corner, from `foot` up to but not including the height `top`.
pub data Post { foot: Vector, top: Int }

pub type Claw {
  pub readonly length: Int,     // from the fingertips up to the hub, in cells
  pub readonly open: Int,       // the widest opening
  pub readonly bounds: Bounds,  // holds the claw at every opening
  pub readonly hub: Shape,
  pub readonly hub_posts: List<Post>,
  poses: List<Shape> = [],
  posts: List<List<Post>> = [],  // for each pose
}

pub fn Claw.new(length: Int, open: Int) -> Claw {
  require length > 0, open > hub_radius

  var hub_posts = List<Post>()
  for y in 1 - hub_radius..hub_radius by 2 {
    for x in 1 - hub_radius..hub_radius by 2 {
      hub_posts.push(Post { foot: Vector { x, y, z: length }, top: length + hub_height })
    }
  }

  hub = shape_of(hub_posts)
  var claw = Claw { length, open, bounds: hub.bounds, hub, hub_posts }
  for opening in closed..=open {
    for finger in 0..finger_count {
      posts = draw_finger(claw.joints(finger, opening))
      pose = shape_of(posts)
      claw.bounds = claw.bounds.around(pose.bounds)
      claw.poses.push(pose)
      claw.posts.push(posts)
    }
  }

  claw
}

pub fn Claw.finger(self, finger: Int, opening: Int) -> read Shape {
  @poses[(opening - closed) * finger_count + finger]
}

pub fn Claw.finger_posts(self, finger: Int, opening: Int) -> [Post] {
  @posts[(opening - closed) * finger_count + finger]
}

// Returns a finger's hinge, knuckle and tip, in nanometers.
pub fn Claw.joints(self, finger: Int, opening: Int) -> [Vector; 3] {
  height = @length * cell_size
  [
    along(finger, hub_radius * cell_size).raised(height),
    along(finger, (@open + opening) * cell_size / 2).raised(height * 3 / 5),
    tip(finger, opening),
  ]
}

// In nanometers.
pub fn tip(finger: Int, opening: Int) -> Vector { along(finger, opening * cell_size) }

fn along(finger: Int, distance: Int) -> Vector {
  Vector { x: directions[finger].x * distance / 1000, y: directions[finger].y * distance / 1000 }
}

// A finger is two cells thick, so that a thin prize can't pass through it on a diagonal.
fn draw_finger(joints: [Vector; 3]) -> List<Post> {
  samples = 256  // Even the longest finger gets several in each cell.
  var posts = List<Post>()
  for bone in 0..2 {
    for sample in 0..=samples {
      sum = joints[bone].times(samples - sample).plus(joints[bone + 1].times(sample))
      corner = Vector {
        x: space.nearest_cell(sum.x / samples),
        y: space.nearest_cell(sum.y / samples),
        z: sum.z / samples / cell_size,
      }

      // A finger only ever goes down.
      if posts.last() is some(last) and last.foot.x == corner.x and last.foot.y == corner.y {
        posts[posts.size - 1].foot = corner
      } else {
        posts.push(Post { foot: corner, top: corner.z + 1 })
      }
    }
  }

  posts
}

fn shape_of(posts: [Post]) -> Shape {
  var cells = List<Vector>()
  for post in posts {
    for z in post.foot.z..post.top {
      for (x, y) in [(0, 0), (0, 1), (1, 0), (1, 1)] {
        cells.push(Vector { x: post.foot.x - x, y: post.foot.y - y, z })
      }
    }
  }

  Shape.of(cells)
}
