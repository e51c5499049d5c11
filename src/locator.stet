// Finds the prizes that may meet a box, without looking at each one. Each axis is cut into slabs,
// and a slab has a bit for each prize that starts by it, and for each that reaches as far as it.
import ./space { Bounds }

const slab_cells = 8
const slab_count = 64
const ids_per_page = 64

type Slab = Int where 0 <= it < slab_count
type Bit = Int where 0 <= it < ids_per_page

type SlabIndex {
  starts_by: [u64; slab_count] = [0; slab_count],
  reaches: [u64; slab_count] = [0; slab_count],
}

type Page {
  x: SlabIndex = SlabIndex {},
  y: SlabIndex = SlabIndex {},
  z: SlabIndex = SlabIndex {},
  roaming: u64 = 0,
}

pub type Locator { pages: List<Page> }

// Returns true if the prize is found wherever it is.
pub spec fn Locator.is_roaming(self, id: Int) -> Bool {
  opaque

  id >= 0
    and @pages.get(id / ids_per_page) is some(page)
    and has_bit(page.roaming, id % ids_per_page)
}

// Returns true if the prize is in each slab that these bounds touch.
pub spec fn Locator.has_filed(self, id: Int, bounds: Bounds) -> Bool {
  opaque

  id >= 0
    and @pages.get(id / ids_per_page) is some(page)
    and page.has_filed(id % ids_per_page, bounds)
}

spec fn Page.has_filed(self, bit: Int, bounds: Bounds) -> Bool {
  @x.has_filed(bit, bounds.low.x, bounds.high.x)
    and @y.has_filed(bit, bounds.low.y, bounds.high.y)
    and @z.has_filed(bit, bounds.low.z, bounds.high.z)
}

spec fn SlabIndex.has_filed(self, bit: Int, low: Int, high: Int) -> Bool {
  every index in 0..slab_count {
    (index < slab_of(low) or has_bit(@starts_by[index], bit))
      and (index > slab_of(high - 1) or has_bit(@reaches[index], bit))
  }
}

// Returns true if `find` asks about the prize when it's given this box.
pub spec fn Locator.offers(self, id: Int, box: Bounds) -> Bool {
  id >= 0 and @pages.get(id / ids_per_page) is some(page) and page.offers(id % ids_per_page, box)
}

spec fn Page.offers(self, bit: Int, box: Bounds) -> Bool {
  has_bit(@roaming, bit)
    or (@x.offers(bit, box.low.x, box.high.x)
      and @y.offers(bit, box.low.y, box.high.y)
      and @z.offers(bit, box.low.z, box.high.z))
}

spec fn SlabIndex.offers(self, bit: Int, low: Int, high: Int) -> Bool {
  has_bit(@starts_by[slab_of(high - 1)], bit) and has_bit(@reaches[slab_of(low)], bit)
}

pub proof fn offers_all_that_meet(filed: Locator, id: Int, bounds: Bounds, box: Bounds) {
  claim if filed.is_roaming(id) or (filed.has_filed(id, bounds) and bounds.meets(box)) {
    filed.offers(id, box)
  }
}

spec fn has_bit(mask: u64, bit: Int) -> Bool { 0 <= bit < 64 and (mask >> bit) & 1 == 1 }

spec fn slab_of(cell: Int) -> Int { min(max(cell, 0) / slab_cells, slab_count - 1) }

// No prize is found until it's filed.
pub fn Locator.new(prizes: Size) -> Locator {
  Locator { pages: List.filled(prizes.ceil_div(ids_per_page), Page {}) }
}

// Says where a prize is. One that's nowhere is never found.
pub fn Locator.file(edit self, id: Size, bounds: Bounds?) {
  claim if bounds is some(place) { @has_filed(id, place) }
  claim every other: Int {
    other == id or @is_roaming(other) == (old self).is_roaming(other)
  }

  claim every other: Int {
    every place: Bounds {
      if other != id and (old self).has_filed(other, place) { @has_filed(other, place) }
    }
  }

  edit page = @pages[id / ids_per_page]
  bit = id % ids_per_page
  page.roaming = with_bit(page.roaming, bit, false)
  page.x.file(bit, bounds.map(it => (it.low.x, it.high.x)))
  page.y.file(bit, bounds.map(it => (it.low.y, it.high.y)))
  page.z.file(bit, bounds.map(it => (it.low.z, it.high.z)))
}

// The prize is found everywhere until it's filed again, so it's free to move.
pub fn Locator.let_roam(edit self, id: Size) {
  claim every other: Int {
    @is_roaming(other) == (other == id or (old self).is_roaming(other))
  }

  claim every other: Int {
    every place: Bounds {
      if (old self).has_filed(other, place) { @has_filed(other, place) }
    }
  }

  edit page = @pages[id / ids_per_page]
  page.roaming = with_bit(page.roaming, id % ids_per_page, true)
}

// Returns the lowest id that's wanted. It asks about every prize that meets the box, and few more.
pub inline fn Locator.find(self, box: Bounds, is_wanted: fn(Int) -> Bool) -> Int? {
  claim if result is some(id) { is_wanted(id) }
  claim if result is none {
    every id in 0..@pages.size * ids_per_page { not (@offers(id, box) and is_wanted(id)) }
  }

  for number, page in @pages {
    invariant every id in 0..number * ids_per_page { not (@offers(id, box) and is_wanted(id)) }

    var near = page.near(box)
    while near != 0 {
      invariant every id in number * ids_per_page..(number + 1) * ids_per_page {
        has_bit(near, id % ids_per_page) or not (@offers(id, box) and is_wanted(id))
      }

      id = number * ids_per_page + take_lowest(edit near)
      if is_wanted(id) { return id }
    }
  }

  none
}

inline fn Page.near(self, box: Bounds) -> u64 {
  claim every bit in 0..ids_per_page { has_bit(result, bit) == @offers(bit, box) }

  filed = @x.overlapping(box.low.x, box.high.x)
    & @y.overlapping(box.low.y, box.high.y)
    & @z.overlapping(box.low.z, box.high.z)
  filed | @roaming
}

// Clears the lowest bit that's set, and returns which it was.
inline fn take_lowest(edit mask: u64) -> Bit {
  require mask != 0
  claim every bit in 0..ids_per_page {
    has_bit(mask, bit) == (bit != result and has_bit(old mask, bit))
  }

  lowest = mask.trailing_zeros()
  mask &= mask - 1
  lowest
}

inline fn with_bit(mask: u64, bit: Bit, is_set: Bool) -> u64 {
  claim every other in 0..ids_per_page {
    has_bit(result, other) == if other == bit { is_set } else { has_bit(mask, other) }
  }

  if is_set { mask | (u64(1) << bit) } else { mask & ~(u64(1) << bit) }
}

fn SlabIndex.file(edit self, bit: Bit, span: (Int, Int)?) {
  claim if span is some((low, high)) { @has_filed(bit, low, high) }
  claim every index in 0..slab_count { @keeps_others(old self, index, bit) }

  (first, last) = span.map(((low, high)) => (slab(low), slab(high - 1))) else (slab_count, -1)
  for index in 0..slab_count {
    @starts_by[index] = with_bit(@starts_by[index], bit, first <= index)
    @reaches[index] = with_bit(@reaches[index], bit, last >= index)
  }
}

spec fn SlabIndex.keeps_others(self, before: SlabIndex, index: Slab, bit: Int) -> Bool {
  every other in 0..ids_per_page {
    other == bit
      or (has_bit(@starts_by[index], other) == has_bit(before.starts_by[index], other)
        and has_bit(@reaches[index], other) == has_bit(before.reaches[index], other))
  }
}

inline fn SlabIndex.overlapping(self, low: Int, high: Int) -> u64 {
  @starts_by[slab(high - 1)] & @reaches[slab(low)]
}

// The first and last slabs go on forever.
inline fn slab(cell: Int) -> Slab { cell.clamp(0, slab_count * slab_cells - 1) / slab_cells }
