// What never changes about a prize: its shape, its weight and its surface.
import ./shape { Shape }
import ./space { Vector, cell_size }

pub type Grams = Int where 1 <= it <= 100_000

// The coefficient of friction between a finger and a prize, in hundredths.
pub type Friction = Int where 0 <= it <= 200

pub table Side | step: Vector {
  left         | Vector { x: -1 }
  right        | Vector { x: 1 }
  front        | Vector { y: -1 }
  back         | Vector { y: 1 }
}

// A prize's origin is the lower front left corner of its bounds.
pub type Prize {
  pub readonly name: Text,
  pub readonly grams: Grams,
  pub readonly friction: Friction,
  pub readonly shape: Shape,
  pub readonly center_of_mass: Vector,  // in nanometers
  halves: List<Shape>,
}

// The cells may be anywhere, since only their arrangement matters. The weight is spread evenly
// among them.
pub fn Prize.new(name: Str, grams: Grams, friction: Friction, drawn: [Vector]) -> Prize {
  outline = Shape.of(drawn)
  cells = outline.cells().map(cell => cell.minus(outline.bounds.low))
  center_of_mass = Vector {
    x: mean_position(cells, cell => cell.x),
    y: mean_position(cells, cell => cell.y),
    z: mean_position(cells, cell => cell.z),
  }

  halves = Side.all.map(side => Shape.of(cells.filter(cell => is_on(side, cell, center_of_mass))))
  Prize { name, grams, friction, shape: Shape.of(cells), center_of_mass, halves }
}

// Returns the part of the prize on one side of its center of mass. The prize tips to that side if
// nothing holds the part up.
pub fn Prize.half(self, side: Side) -> read Shape { @halves[Int(side)] }

fn mean_position(cells: [Vector], coordinate: fn(Vector) -> Int) -> Int {
  cells.sum(cell => coordinate(cell)) * cell_size / cells.size + cell_size / 2
}

// A cell that the center of mass passes through or touches is on both sides.
fn is_on(side: Side, cell: Vector, center: Vector) -> Bool {
  match side {
    :left => cell.x * cell_size <= center.x
    :right => (cell.x + 1) * cell_size >= center.x
    :front => cell.y * cell_size <= center.y
    :back => (cell.y + 1) * cell_size >= center.y
  }
}
