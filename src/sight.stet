// Which prizes a player can see from above.
import ./pile { Pile, Spot }
import ./space { Bounds, Vector, cell_mm }

// Returns the prizes that are neither won nor buried, in the cabinet's order.
pub fn in_view(prizes: Pile) -> List<Int> {
  var found = List<Int>()
  for id, spot in prizes.spots {
    if spot.place is not :won and not is_buried(prizes, spot.bounds) { found.push(id) }
  }

  found
}

fn is_buried(prizes: Pile, bounds: Bounds) -> Bool {
  (x, y) = bounds.middle_mm()
  sky = Bounds.of_cell(Vector { x: x / cell_mm, y: y / cell_mm, z: bounds.high.z }).and_above()
  prizes.find_near(sky, id => covers(prizes.spots[id], x, y)) is not none
}

// The point is in millimeters. One on the edge of the prize's box isn't covered.
fn covers(spot: Spot, x: Int, y: Int) -> Bool {
  spot.place is not :won
    and spot.bounds.low.x * cell_mm < x < spot.bounds.high.x * cell_mm
    and spot.bounds.low.y * cell_mm < y < spot.bounds.high.y * cell_mm
}
