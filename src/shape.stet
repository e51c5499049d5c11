// Solid shapes as stacks of bit masks. Prizes and fingers are both shapes, so all contact comes
// down to shifting two rows into line and ANDing them, which tests up to 64 cells at once.
import ./space { Bounds, Vector }

// A row of cells has to fit in one mask.
pub const max_cells_across = 64

// Rows are compared this many at a time.
const block = 8

// `bounds` is the smallest box around the filled cells. The masks are stored a layer at a time from
// the bottom, and within a layer from the front. Bit 0 of a mask is the box's leftmost cell. An
// empty block follows them, so that a whole one can be read from any row.
pub type Shape { pub readonly bounds: Bounds, masks: List<u64> }

// The cells may repeat.
pub fn Shape.of(cells: [Vector]) -> Shape {
  require not cells.is_empty()

  var bounds = Bounds.of_cell(cells[0])
  for cell in cells { bounds = bounds.around(Bounds.of_cell(cell)) }
  size = bounds.size()
  if size.x > max_cells_across { panic("a shape is too wide for its masks") }

  var masks = List.filled(size.y * size.z + block, u64(0))
  for cell in cells {
    inside = cell.minus(bounds.low)
    masks[inside.z * size.y + inside.y] |= u64(1) << inside.x
  }

  Shape { bounds, masks }
}

// `row` is given a y and a z in the box, and bit 0 of its answer is the box's leftmost cell. At
// least one cell has to be filled.
pub fn Shape.of_rows(box: Bounds, row: fn(Int, Int) -> u64) -> Shape {
  size = box.size()
  var masks = List.filled(size.y * size.z + block, u64(0)), columns: u64 = 0
  var filled = Bounds { low: box.high, high: box.low }
  for z in box.low.z..box.high.z {
    for y in box.low.y..box.high.y {
      mask = row(y, z)
      if mask == 0 { continue }
      masks[(z - box.low.z) * size.y + y - box.low.y] = mask
      columns |= mask
      filled = filled.around(Bounds.of_cell(Vector { y, z }))
    }
  }

  if columns == 0 { panic("a shape has no cells") }
  filled.low.x = box.low.x + columns.trailing_zeros()
  filled.high.x = box.low.x + columns.bit_width()
  if filled == box { return Shape { bounds: box, masks } }

  start = filled.low.minus(box.low)
  var kept = 0
  for z in start.z..filled.high.z - box.low.z {
    for y in start.y..filled.high.y - box.low.y {
      masks[kept] = masks[z * size.y + y] >> start.x
      kept += 1
    }
  }

  masks.truncate(kept)
  masks.grow_by(block, 0)
  Shape { bounds: filled, masks }
}

// Returns the mask of `count` cells in a row, from the one at `first`.
pub fn run_of_cells(first: Int, count: Int) -> u64 {
  if count == 0 { 0 } else { (u64.max_value() >> (max_cells_across - count)) << first }
}

// Clears a row's leftmost run of cells, and returns where it began and how many it had.
pub fn take_run(edit row: u64) -> (Int, Int) {
  require row != 0

  first = row.trailing_zeros()
  count = (~(row >> first)).trailing_zeros()
  row ^= run_of_cells(first, count)
  (first, count)
}

// Bit 0 is the leftmost cell of the bounds.
pub fn Shape.row(self, y: Int, z: Int) -> u64 {
  if not (@bounds.low.y <= y < @bounds.high.y and @bounds.low.z <= z < @bounds.high.z) { return 0 }
  @rows(Vector { y, z }.minus(@bounds.low), 1)[0]
}

// Returns the cells that any layer has in this row, from the layer `lowest` up.
pub fn Shape.row_from_above(self, y: Int, lowest: Int = 0) -> u64 {
  var cells: u64 = 0
  for z in max(lowest, @bounds.low.z)..@bounds.high.z { cells |= @row(y, z) }
  cells
}

// Returns the cells that any row has in this layer.
pub fn Shape.row_from_front(self, z: Int) -> u64 {
  var cells: u64 = 0
  for y in @bounds.low.y..@bounds.high.y { cells |= @row(y, z) }
  cells
}

pub fn Shape.moved(take self, by: Vector) -> Shape {
  Shape { bounds: @bounds.moved(by), masks: @masks }
}

// Together they have to fit in a mask.
pub fn Shape.joined(self, other: Shape) -> Shape {
  both = @bounds.around(other.bounds)
  (mine, theirs) = (@bounds.low.x - both.low.x, other.bounds.low.x - both.low.x)
  Shape.of_rows(both, (y, z) => (@row(y, z) << mine) | (other.row(y, z) << theirs))
}

// Returns true if this shape, moved by `at`, shares a cell with the other, moved by `other_at`.
pub fn Shape.meets(self, at: Vector, other: Shape, other_at: Vector) -> Bool {
  @part_meets(@bounds, at, other, other_at)
}

// Counts only this shape's cells in `part`, which has to be within its bounds.
pub simd fn Shape.part_meets(
  self,
  part: Bounds,
  at: Vector,
  other: Shape,
  other_at: Vector,
) -> Bool {
  common = part.moved(at).common(other.bounds.moved(other_at))
  if common.is_empty() { return false }

  size = common.size()
  (mine, theirs) = (@window(common.low.minus(at)), other.window(common.low.minus(other_at)))
  for front in 0..Int(u8(size.y)) by block {
    var shared: Block = [0; block]
    for layer in 0..u8(size.z) {
      (my_rows, their_rows) = (mine.block(layer, front), theirs.block(layer, front))
      for y in 0..block { shared[y] |= my_rows[y] & their_rows[y] }
    }

    if merged(shared, size.y - front) & run_of_cells(0, size.x) != 0 { return true }
  }

  false
}

// Returns true if this shape would meet the other at `at`, or anywhere straight above it.
pub simd fn Shape.rises_into(self, at: Vector, other: Shape, other_at: Vector) -> Bool {
  placed = @bounds.moved(at)
  common = placed.and_above().common(other.bounds.moved(other_at))
  if common.is_empty() { return false }

  size = common.size()
  mine = @window(Vector { ..common.low.minus(at), z: @bounds.low.z })
  theirs = other.window(common.low.minus(other_at))
  (gap, height) = (common.low.z - placed.low.z, u8(placed.size().z))
  for front in 0..Int(u8(size.y)) by block {
    var swept: Block = [0; block], shared: Block = [0; block], risen: u8 = 0
    for layer in 0..u8(size.z) {
      while risen < height and Int(risen) - layer <= gap {
        my_rows = mine.block(risen, front)
        for y in 0..block { swept[y] |= my_rows[y] }
        risen += 1
      }

      their_rows = theirs.block(layer, front)
      for y in 0..block { shared[y] |= swept[y] & their_rows[y] }
    }

    if merged(shared, size.y - front) != 0 { return true }
  }

  false
}

type Block = [u64; block]

// A shape's masks, as seen from one of its cells.
type Window { masks: [u64], depth: u8, column: Int where 0 <= it < max_cells_across }

inline fn Shape.window(self, cell: Vector) -> Window {
  (start, depth) = (cell.minus(@bounds.low), @bounds.high.y - @bounds.low.y)
  Window { masks: @masks[start.z * depth + start.y..], depth: u8(depth), column: start.x }
}

inline fn Window.block(self, layer: u8, front: Int) -> Block {
  first = Int(layer) * @depth + front
  rows = @masks[first..first + block]
  var shifted: Block = [0; block]
  for y in 0..block { shifted[y] = rows[y] >> @column }
  shifted
}

// Returns the cells that any of the first `count` rows has.
inline fn merged(rows: Block, count: Int) -> u64 {
  var cells: u64 = 0
  for y in 0..block {
    cells |= if y < count { rows[y] } else { 0 }
  }

  cells
}

// Returns true if this shape, moved by `at`, has a cell in the box.
pub fn Shape.meets_box(self, at: Vector, box: Bounds) -> Bool {
  mine = @bounds.moved(at)
  common = mine.common(box)
  if common.is_empty() { return false }

  size = common.size()
  start = common.low.minus(mine.low)
  columns = run_of_cells(start.x, size.x)
  for layer in 0..size.z {
    if @rows(start.raised(layer), size.y).any(row => row & columns != 0) { return true }
  }

  false
}

// Returns some neighboring rows of one layer. `start` is counted from the corner of the bounds.
inline fn Shape.rows(self, start: Vector, count: Int) -> [u64] {
  first = start.z * (@bounds.high.y - @bounds.low.y) + start.y
  @masks[first..first + count]
}
