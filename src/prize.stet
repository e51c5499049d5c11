// What never changes about a prize: its shape, its weight and its surface.
import ./lines { Name }
import ./shape { Shape }
import ./space { Bounds, Vector, cell_size }

pub type Grams = Int where 1 <= it <= 100_000

// The coefficient of friction between a finger and a prize, in hundredths.
pub type Friction = Int where 0 <= it <= 200

pub table Side | step: Vector {
  left         | Vector { x: -1 }
  right        | Vector { x: 1 }
  front        | Vector { y: -1 }
  back         | Vector { y: 1 }
}

// A prize's origin is the lower front left corner of its bounds.
pub type Prize {
  pub readonly name: Name,
  pub readonly grams: Grams,
  pub readonly friction: Friction,
  pub readonly shape: Shape,
  pub readonly center_of_mass: Vector,  // in nanometers
}

// The shape may be anywhere. The weight is spread evenly among its cells.
pub fn Prize.new(take name: Name, grams: Grams, friction: Friction, take drawn: Shape) -> Prize {
  to_origin = drawn.bounds.low.times(-1)
  body = drawn.moved(to_origin)
  center_of_mass = mean_position(body)
  Prize { name, grams, friction, shape: body, center_of_mass }
}

// Returns the part of the prize on one side of its center of mass. The prize tips to that side if
// nothing holds the part up.
pub fn Prize.half(self, side: Side) -> Bounds {
  // A cell that the center of mass passes through or touches is on both sides.
  var half = @shape.bounds
  match side {
    :left => half.high.x = @center_of_mass.x / cell_size + 1
    :right => half.low.x = (@center_of_mass.x - 1) / cell_size
    :front => half.high.y = @center_of_mass.y / cell_size + 1
    :back => half.low.y = (@center_of_mass.y - 1) / cell_size
  }

  half
}

fn mean_position(body: Shape) -> Vector {
  var sum = Vector {}, count = 0
  for z in 0..body.bounds.high.z {
    for y in 0..body.bounds.high.y {
      var row = body.row(y, z)
      while row != 0 {
        (first, run) = shape.take_run(edit row)
        sum = sum.plus(Vector { x: run * (2 * first + run - 1) / 2, y: run * y, z: run * z })
        count += run
      }
    }
  }

  Vector {
    x: sum.x * cell_size / count + cell_size / 2,
    y: sum.y * cell_size / count + cell_size / 2,
    z: sum.z * cell_size / count + cell_size / 2,
  }
}
