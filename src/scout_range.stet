// How far a scout can swing in a lift, and why it stays there.
part of scout

// The cells from `low` to `high` in one direction. The claw only comes to a dead stop within
// `offset` of the gantry, and only swings within `widest`.
data Extent { low: Int, high: Int, offset: Size, widest: Size }

data Range { x: Extent, y: Extent }

fn Range.area(self) -> Bounds {
  Bounds { low: Vector { x: @x.low, y: @y.low }, high: Vector { x: @x.high + 1, y: @y.high + 1 } }
}

// Returns an area that the claw stays over for a whole lift.
fn Scout.range(self, chart: Chart) -> Range {
  claim result.fits(self, chart)

  (start, end) = (chart.built.rail_start, chart.built.rail_end)
  Range { x: @x.extent(start.x, end.x, chart.drift), y: @y.extent(start.y, end.y, chart.drift) }
}

// A claw that hits something starts again from the middle of its cell, which may be farther out
// than it has swung yet. So this widens the range until that makes no difference.
fn Axis.extent(self, start: Int, end: Int, drift: Size) -> Extent {
  require start <= @cell <= end, @swing.is_in(@cell)
  claim result.fits(self, start, end, drift)

  gantry = Int(@gantry)
  var offset = (@swing.position - gantry).abs()
  loop {
    widest = cable.widest_swing(offset, drift)
    (low, high) =
      (max(nearest_cell(gantry - widest), start), min(nearest_cell(gantry + widest), end))
    restart = max(gantry - low * cell_size, high * cell_size - gantry)
    if restart <= offset { return Extent { low, high, offset, widest } }
    offset = restart
  }
}

spec fn Extent.has(self, cell: Int) -> Bool { @low <= cell <= @high }

spec fn Range.fits(self, landed: Scout, chart: Chart) -> Bool {
  (start, end) = (chart.built.rail_start, chart.built.rail_end)
  @x.fits(landed.x, start.x, end.x, chart.drift) and @y.fits(landed.y, start.y, end.y, chart.drift)
}

spec fn Extent.fits(self, landed: Axis, start: Int, end: Int, drift: Int) -> Bool {
  @has(landed.cell)
    and -@offset <= landed.swing.position - landed.gantry <= @offset
    and @covers_swing(drift)
    and @is_closed(landed.gantry, start, end)
}

spec fn Extent.covers_swing(self, drift: Int) -> Bool {
  opaque

  300 * (@offset * @offset + drift * drift) <= 299 * @widest * @widest
}

// Returns true if the widest swing stays in the cells, and a stop in any of them is within
// `offset`.
spec fn Extent.is_closed(self, gantry: Int, start: Int, end: Int) -> Bool {
  (@low <= start or @low * cell_size - cell_size / 2 <= gantry - @widest)
    and (@high >= end or gantry + @widest < @high * cell_size + cell_size / 2)
    and gantry - @offset <= @low * cell_size
    and @high * cell_size <= gantry + @offset
}

// Returns true if the claw is in these cells, with no more energy than these ticks could give it.
spec fn Extent.holds(self, axis: Axis, rope: Cable, ticks: Int) -> Bool {
  @has(axis.cell) and axis.swing.is_calm(axis.gantry, rope, @most_energy(ticks))
}

spec fn Extent.most_energy(self, ticks: Int) -> Int {
  opaque

  @offset * @offset + rounding_gain * ticks
}

// Returns true if the claw swung freely for a tick, or else stopped dead in a cell on its way.
spec fn Axis.follows(self, before: Axis, rope: Cable, start: Int, end: Int) -> Bool {
  opaque

  speed = before.swing.speed + before.swing.acceleration(Motor.at_rest(before.gantry), rope)
  position = before.swing.position + speed
  goal = (position + cell_size / 2).floor_div(cell_size)
  @gantry == before.gantry
    and min(Int(before.cell), max(goal, start)) <= @cell <= max(Int(before.cell), min(goal, end))
    and ((@swing.position == position and @swing.speed == speed)
      or (@swing.position == @cell * cell_size and @swing.speed == 0))
}

// Returns true if all is as it should be after these ticks of a lift. The winch rises at every
// tick, so there are at most `longest_lift` of them. The swing only has the energy that it began
// with, and what rounding has added since.
spec fn Range.holds(self, now: Ascent, chart: Chart, ticks: Int) -> Bool {
  ticks >= 0
    and now.is_winding_in(chart, ticks)
    and @x.holds(now.x, now.rope, ticks)
    and @y.holds(now.y, now.rope, ticks)
}

spec fn Ascent.is_winding_in(self, chart: Chart, ticks: Int) -> Bool {
  (top, crawl) = (chart.built.home.z * cell_size, chart.built.winch.crawl())
  @rope.has_length(chart.rope, @length(chart))
    and (@winch.position >= top
      or (@winch.position >= ticks * crawl and (@winch.speed == 0 or @winch.speed >= crawl)))
}

spec fn Ascent.length(self, chart: Chart) -> Int {
  chart.built.shortest_cable + chart.built.home.z * cell_size - @winch.position
}

proof fn still_holds(range: Range, before: Ascent, after: Ascent, chart: Chart, ticks: Int) {
  spec (start, end) = (chart.built.rail_start, chart.built.rail_end)

  require range.holds(before, chart, ticks), before.winch.position < chart.built.home.z * cell_size
  require range.x.is_closed(before.x.gantry, start.x, end.x), range.x.covers_swing(chart.drift)
  require range.y.is_closed(before.y.gantry, start.y, end.y), range.y.covers_swing(chart.drift)
  require after.is_winding_in(chart, ticks + 1), 0 < after.length(chart) <= before.length(chart)
  require after.x.follows(before.x, after.rope, start.x, end.x)
  require after.y.follows(before.y, after.rope, start.y, end.y)

  claim range.holds(after, chart, ticks + 1)

  (long, short) = (before.rope, after.rope)
  cable.shorter_is_stiffer(chart.rope, long, before.length(chart), short, after.length(chart))
  tick = Tick { ticks, long, short, drift: chart.drift }
  holds_after_tick(range.x, before.x, after.x, start.x, end.x, tick)
  holds_after_tick(range.y, before.y, after.y, start.y, end.y, tick)
}

// The tick after `ticks` others, in which the cable goes from `long` to `short`.
spec data Tick { ticks: Int, long: Cable, short: Cable, drift: Int }

proof fn holds_after_tick(
  extent: Extent,
  before: Axis,
  after: Axis,
  start: Int,
  end: Int,
  tick: Tick,
) {
  require extent.is_closed(before.gantry, start, end), extent.covers_swing(tick.drift)
  require extent.holds(before, tick.long, tick.ticks), tick.short.is_no_longer_than(tick.long)
  require after.follows(before, tick.short, start, end)
  require rounding_gain * (tick.ticks + 1) <= tick.drift * tick.drift, tick.ticks >= 0
  claim extent.holds(after, tick.short, tick.ticks + 1)

  (gantry, most) = (Motor.at_rest(before.gantry), extent.most_energy(tick.ticks))
  cable.calm_when_shortened(before.swing, before.gantry, tick.long, tick.short, most)
  cable.calm_after_tick(before.swing, after.swing, gantry, tick.short, most, extent.widest)
  if after.swing.speed == 0 and after.swing.position == after.cell * cell_size {
    cable.calm_at_rest(after.swing, after.gantry, tick.short, extent.offset, most + rounding_gain)
  }
}
