// Shapes and boxes a cell at a time, for the tests that compare masks with plain lists.
import ./shape { Shape }
import ./space { Bounds, Vector }

pub fn cells_where(box: Bounds, is_wanted: fn(Vector) -> Bool) -> List<Vector> {
  var found = List<Vector>()
  for z in box.low.z..box.high.z {
    for y in box.low.y..box.high.y {
      for x in box.low.x..box.high.x {
        if is_wanted(Vector { x, y, z }) { found.push(Vector { x, y, z }) }
      }
    }
  }

  found
}

pub fn has_cell(body: Shape, cell: Vector) -> Bool {
  body.meets_box(Vector {}, Bounds.of_cell(cell))
}

pub fn cells_in(body: Shape) -> List<Vector> {
  cells_where(body.bounds, cell => has_cell(body, cell))
}
