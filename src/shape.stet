// Solid shapes as stacks of bit masks. Prizes and fingers are both shapes, so all contact comes
// down to shifting two rows into line and ANDing them, which tests up to 64 cells at once.
import ./space { Bounds, Vector }

// A row of cells has to fit in one mask.
pub const max_cells_across = 64

// `bounds` is the smallest box around the filled cells. The masks are stored a layer at a time from
// the bottom, and within a layer from the front. Bit 0 of a mask is the box's leftmost cell.
pub type Shape { pub readonly bounds: Bounds, masks: List<u64> }

// The cells may repeat.
pub fn Shape.of(cells: [Vector]) -> Shape {
  require not cells.is_empty()

  var bounds = Bounds.of_cell(cells[0])
  for cell in cells { bounds = bounds.around(Bounds.of_cell(cell)) }
  size = bounds.size()
  if size.x > max_cells_across { panic("a shape is too wide for its masks") }

  var masks = List.filled(size.y * size.z, u64(0))
  for cell in cells {
    inside = cell.minus(bounds.low)
    masks[inside.z * size.y + inside.y] |= u64(1) << inside.x
  }

  Shape { bounds, masks }
}

// `row` is given a y and a z in the box, and bit 0 of its answer is the box's leftmost cell. At
// least one cell has to be filled.
pub fn Shape.of_rows(box: Bounds, row: fn(Int, Int) -> u64) -> Shape {
  size = box.size()
  var masks = List.filled(size.y * size.z, u64(0)), columns: u64 = 0
  var filled = Bounds { low: box.high, high: box.low }
  for z in box.low.z..box.high.z {
    for y in box.low.y..box.high.y {
      mask = row(y, z)
      if mask == 0 { continue }
      masks[(z - box.low.z) * size.y + y - box.low.y] = mask
      columns |= mask
      filled = filled.around(Bounds.of_cell(Vector { y, z }))
    }
  }

  if columns == 0 { panic("a shape has no cells") }
  filled.low.x = box.low.x + columns.trailing_zeros()
  filled.high.x = box.low.x + columns.bit_width()
  if filled == box { return Shape { bounds: box, masks } }

  start = filled.low.minus(box.low)
  var kept = 0
  for z in start.z..filled.high.z - box.low.z {
    for y in start.y..filled.high.y - box.low.y {
      masks[kept] = masks[z * size.y + y] >> start.x
      kept += 1
    }
  }

  masks.truncate(kept)
  Shape { bounds: filled, masks }
}

// Returns the mask of `count` cells in a row, from the one at `first`.
pub fn run_of_cells(first: Int, count: Int) -> u64 {
  if count == 0 { 0 } else { (u64.max_value() >> (max_cells_across - count)) << first }
}

// Clears a row's leftmost run of cells, and returns where it began and how many it had.
pub fn take_run(edit row: u64) -> (Int, Int) {
  require row != 0

  first = row.trailing_zeros()
  count = (~(row >> first)).trailing_zeros()
  row ^= run_of_cells(first, count)
  (first, count)
}

// Bit 0 is the leftmost cell of the bounds.
pub fn Shape.row(self, y: Int, z: Int) -> u64 {
  if not (@bounds.low.y <= y < @bounds.high.y and @bounds.low.z <= z < @bounds.high.z) { return 0 }
  @rows(Vector { y, z }.minus(@bounds.low), 1)[0]
}

// Returns the cells that any layer has in this row.
pub fn Shape.row_from_above(self, y: Int) -> u64 {
  var cells: u64 = 0
  for z in @bounds.low.z..@bounds.high.z { cells |= @row(y, z) }
  cells
}

// Returns the cells that any row has in this layer.
pub fn Shape.row_from_front(self, z: Int) -> u64 {
  var cells: u64 = 0
  for y in @bounds.low.y..@bounds.high.y { cells |= @row(y, z) }
  cells
}

pub fn Shape.moved(take self, by: Vector) -> Shape {
  Shape { bounds: @bounds.moved(by), masks: @masks }
}

// Together they have to fit in a mask.
pub fn Shape.joined(self, other: Shape) -> Shape {
  both = @bounds.around(other.bounds)
  (mine, theirs) = (@bounds.low.x - both.low.x, other.bounds.low.x - both.low.x)
  Shape.of_rows(both, (y, z) => (@row(y, z) << mine) | (other.row(y, z) << theirs))
}

// The box has to hold one of the cells.
pub fn Shape.part_in(self, box: Bounds) -> Shape {
  common = @bounds.common(box)
  columns = run_of_cells(0, common.size().x)
  Shape.of_rows(common, (y, z) => (@row(y, z) >> (common.low.x - @bounds.low.x)) & columns)
}

pub fn Shape.has(self, cell: Vector) -> Bool { @meets_box(Vector {}, Bounds.of_cell(cell)) }

pub fn Shape.cells(self) -> List<Vector> { @bounds.cells_where(cell => @has(cell)) }

// Returns true if this shape, moved by `at`, shares a cell with the other, moved by `other_at`.
pub fn Shape.meets(self, at: Vector, other: Shape, other_at: Vector) -> Bool {
  mine = @bounds.moved(at)
  theirs = other.bounds.moved(other_at)
  common = mine.common(theirs)
  if common.is_empty() { return false }

  size = common.size()
  my_start = common.low.minus(mine.low)
  their_start = common.low.minus(theirs.low)
  for layer in 0..size.z {
    my_rows = @rows(my_start.raised(layer), size.y)
    their_rows = other.rows(their_start.raised(layer), size.y)
    var shared: u64 = 0
    for row in 0..size.y {
      shared |= (my_rows[row] >> my_start.x) & (their_rows[row] >> their_start.x)
    }

    if shared != 0 { return true }
  }

  false
}

// Returns true if this shape would meet the other at `at`, or anywhere straight above it.
pub fn Shape.rises_into(self, at: Vector, other: Shape, other_at: Vector) -> Bool {
  mine = @bounds.moved(at)
  theirs = other.bounds.moved(other_at)
  common = mine.and_above().common(theirs)
  if common.is_empty() { return false }

  depth = common.size().y
  my_start = Vector { ..common.low.minus(mine.low), z: -mine.low.z }
  their_start = Vector { ..common.low.minus(theirs.low), z: -theirs.low.z }
  var swept = [u64(0); max_cells_across]
  for z in mine.low.z..theirs.high.z {
    if z < mine.high.z {
      for y, row in @rows(my_start.raised(z), depth) { swept[y] |= row >> my_start.x }
    }

    if z < theirs.low.z { continue }
    var shared: u64 = 0
    for y, row in other.rows(their_start.raised(z), depth) {
      shared |= swept[y] & (row >> their_start.x)
    }

    if shared != 0 { return true }
  }

  false
}

// Returns true if this shape, moved by `at`, has a cell in the box.
pub fn Shape.meets_box(self, at: Vector, box: Bounds) -> Bool {
  mine = @bounds.moved(at)
  common = mine.common(box)
  if common.is_empty() { return false }

  size = common.size()
  start = common.low.minus(mine.low)
  columns = run_of_cells(start.x, size.x)
  for layer in 0..size.z {
    if @rows(start.raised(layer), size.y).any(row => row & columns != 0) { return true }
  }

  false
}

// Returns some neighboring rows of one layer. `start` is counted from the corner of the bounds.
inline fn Shape.rows(self, start: Vector, count: Int) -> [u64] {
  first = start.z * (@bounds.high.y - @bounds.low.y) + start.y
  @masks[first..first + count]
}
