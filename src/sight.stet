// Which prizes a player can see from above.
import ./pile { Pile, Spot }
import ./space { Bounds, Vector, cell_mm }

// Returns the prizes that are neither won nor buried, in the cabinet's order.
pub fn in_view(prizes: Pile) -> List<Int> {
  claim every id: Int { result.has(id) == is_in_view(prizes.spots, id) }
  claim every index in 1..result.size { result[index - 1] < result[index] }

  var found = List<Int>()
  for id, spot in prizes.spots {
    invariant every other: Int {
      found.has(other) == (other < id and is_in_view(prizes.spots, other))
    }

    if spot.place is not :won and not is_buried(prizes, spot.bounds) { found.push(id) }
  }

  found
}

pub spec fn is_in_view(spots: [Spot], id: Int) -> Bool {
  spots.get(id) is some(spot)
    and spot.place is not :won
    and not any other in spots { buries(other, spot.bounds) }
}

spec fn buries(other: Spot, bounds: Bounds) -> Bool {
  (low, high) = (other.bounds.low, other.bounds.high)
  other.place is not :won
    and high.z > bounds.high.z
    and 5 * low.x < 5 * (bounds.low.x + bounds.high.x) / 2 < 5 * high.x
    and 5 * low.y < 5 * (bounds.low.y + bounds.high.y) / 2 < 5 * high.y
    and low.z < space.far  // That's 5 km up, where no prize can be.
}

fn is_buried(prizes: Pile, bounds: Bounds) -> Bool {
  claim result == any other in prizes.spots { buries(other, bounds) }

  (x, y) = bounds.middle_mm()
  top = Vector { x: x.floor_div(cell_mm), y: y.floor_div(cell_mm), z: bounds.high.z }
  sky = Bounds.of_cell(top).and_above()
  prizes.find_near(sky, id => covers(prizes.spots[id], x, y)) is not none
}

// The point is in millimeters. One on the edge of the prize's box isn't covered.
fn covers(spot: Spot, x: Int, y: Int) -> Bool {
  spot.place is not :won
    and spot.bounds.low.x * cell_mm < x < spot.bounds.high.x * cell_mm
    and spot.bounds.low.y * cell_mm < y < spot.bounds.high.y * cell_mm
}
