// Finds the prizes that may meet a box, without looking at each one. Each axis is cut into slabs,
// and a slab has a bit for each prize that starts by it, and for each that reaches as far as it.
import ./space { Bounds }

const slab_cells = 8
const slab_count = 64
const ids_per_page = 64

type Slab = Int where 0 <= it < slab_count

type Axis {
  starts_by: [u64; slab_count] = [0; slab_count],
  reaches: [u64; slab_count] = [0; slab_count],
}

type Page { x: Axis = Axis {}, y: Axis = Axis {}, z: Axis = Axis {}, roaming: u64 = 0 }

pub type Locator { pages: List<Page> }

// No prize is found until it's filed.
pub fn Locator.new(prizes: Size) -> Locator {
  Locator { pages: List.filled(prizes.ceil_div(ids_per_page), Page {}) }
}

// Says where a prize is. One that's nowhere is never found.
pub fn Locator.file(edit self, id: Size, bounds: Bounds?) {
  edit page = @pages[id / ids_per_page]
  bit = u64(1) << (id % ids_per_page)
  page.roaming &= ~bit
  page.x.file(bit, bounds.map(it => (it.low.x, it.high.x)))
  page.y.file(bit, bounds.map(it => (it.low.y, it.high.y)))
  page.z.file(bit, bounds.map(it => (it.low.z, it.high.z)))
}

// The prize is found everywhere until it's filed again, so it's free to move.
pub fn Locator.let_roam(edit self, id: Size) {
  @pages[id / ids_per_page].roaming |= u64(1) << (id % ids_per_page)
}

// Returns the lowest id that's wanted. It asks about every prize that meets the box, and few more.
pub inline fn Locator.find(self, box: Bounds, is_wanted: fn(Int) -> Bool) -> Int? {
  for number, page in @pages {
    var near = page.x.overlapping(box.low.x, box.high.x)
      & page.y.overlapping(box.low.y, box.high.y)
      & page.z.overlapping(box.low.z, box.high.z)
    near |= page.roaming
    while near != 0 {
      id = number * ids_per_page + near.trailing_zeros()
      if is_wanted(id) { return id }
      near &= near - 1
    }
  }

  none
}

fn Axis.file(edit self, bit: u64, span: (Int, Int)?) {
  (first, last) = span.map(((low, high)) => (slab(low), slab(high - 1))) else (slab_count, -1)
  for index in 0..slab_count {
    @starts_by[index] = (@starts_by[index] & ~bit) | if first <= index { bit } else { 0 }
    @reaches[index] = (@reaches[index] & ~bit) | if last >= index { bit } else { 0 }
  }
}

inline fn Axis.overlapping(self, low: Int, high: Int) -> u64 {
  @starts_by[slab(high - 1)] & @reaches[slab(low)]
}

// The first and last slabs go on forever.
inline fn slab(cell: Int) -> Slab { cell.clamp(0, slab_count * slab_cells - 1) / slab_cells }
