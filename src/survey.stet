// Makes every attempt of a grid, each in the freshly stocked cabinet.
import parallel
import ./aim { SwingTable }
import ./cabinet { Cabinet }
import ./cable
import ./descent { Descent }
import ./feeler { Feeler }
import ./grid { AttemptId, Grid, Point, Spacing, Timing, drops_per_point }
import ./ledger { Ledger }
import ./machine { Endings, Event }
import ./miss { Misses }
import ./pile { Pile }
import ./recording { Attempt }
import ./scout { Axis, Chart, Scout }
import ./space

// A core takes this many columns at a time, so that one row's drops fill the vector lanes.
const strip_width = cable.lanes / drops_per_point

// What the drops at one point did. Bit n of `winning_drops` is set if drop n won something.
pub data Outcome { winning_drops: u16 = 0, has_lifted: Bool = false }

pub fn Outcome.win_count(self) -> Int { @winning_drops.count_ones() }

fn Outcome.note_all(edit self, drop: Int, events: [Event]) {
  for event in events {
    if event is :won(_) { @winning_drops |= u16(1) << drop }
    if event is :lifted(_) { @has_lifted = true }
  }
}

pub type Survey {
  pub readonly grid: Grid,
  pub readonly ledger: Ledger,  // with each prize's wins in order
  pub readonly attempt_count: Int,
  outcomes: List<Outcome?>,  // for each point, by its number
}

pub fn Survey.run(built: Cabinet, spacing: Spacing) -> Survey {
  claim last Course.try_all returned found and identical(result, found)

  plan = Grid.new(built, spacing)
  Course.new(built, plan).try_all()
}

// Returns none if the point is out of reach.
pub fn Survey.outcome(self, point: Point) -> Outcome? { @outcomes[@grid.number(point)] }

// Returns the time limit, if it puts any point out of reach.
pub fn Survey.reach_limit_ms(self) -> Int? {
  if @attempt_count < @grid.point_count() * drops_per_point { @grid.timer.limit_ms() } else { none }
}

// What's worked out once, for all the attempts.
type Course { plan: read Grid, chart: Chart, drop: Descent, rows: List<SwingTable>, stocked: Pile }
  claim @plan.timer == @chart.built.timer

fn Course.new(built: Cabinet, plan: Grid) -> Course {
  proved require plan.timer == built.timer

  chart = Chart.new(built)
  rows = parallel.filled_by(plan.rows.size, row => SwingTable.of_row(built, plan, row))
  Course { plan, drop: Descent.new(chart), chart, rows, stocked: Pile.new(built) }
}

fn Course.try_all(self) -> Survey {
  // The survey has the events of every strip, and no others.
  claim every event: Event {
    result.ledger.events.has(event)
      == any strip in 0..@strip_count() { @try_strip(strip).ledger.events.has(event) }
  }

  strips = parallel.filled_by(@strip_count(), strip => @try_strip(strip))
  var all = Ledger.new(@chart.built.stock.size)
  for strip in strips { all.merge(strip.ledger) }
  all.sort_wins()

  var outcomes = List<Outcome?>()
  for row in 0..@plan.rows.size {
    for strip in strips { outcomes.extend(strip.outcomes.chunk(row, strip.width)) }
  }

  attempt_count = outcomes.count(outcome => outcome is not none) * drops_per_point
  Survey { grid: @plan, ledger: all, attempt_count, outcomes }
}

fn Course.strip_count(self) -> Int {
  // Every column is in a strip.
  claim every column in 0..@plan.columns.size {
    strip = column / strip_width
    strip < result and @columns_of(strip).0 <= column < @columns_of(strip).1
  }

  @plan.columns.size.ceil_div(strip_width)
}

fn Course.columns_of(self, strip: Int) -> (Int, Int) {
  (strip * strip_width, min((strip + 1) * strip_width, @plan.columns.size))
}

// The outcomes are a row at a time, with `width` in each.
type Strip { ledger: Ledger, width: Int, outcomes: List<Outcome?> }

fn Course.try_strip(self, strip: Int) -> Strip {
  // Every drop is made at each of the strip's points that the gantry can reach in time.
  claim every row in 0..@plan.rows.size {
    every column in @columns_of(strip).0..@columns_of(strip).1 { @is_covered(row, column) }
  }

  // None is made anywhere else.
  claim before Crew.finish(_, row, column, _) { @can_reach(row, column) }
  claim has_just_what_happened(result.ledger)

  (first, end) = @columns_of(strip)
  var crew = Crew.new(self, strip), found = Ledger.new(@chart.built.stock.size)
  var outcomes = List<Outcome?>()
  for row in 0..@plan.rows.size {
    invariant has_just_what_happened(found)

    crew.lower(row)
    for column in first..end {
      invariant every done in first..column { @is_covered(row, done) }

      point = Point { column, row }
      if @plan.arrival(point) is :out_of_reach {
        outcomes.push(none)
        continue
      }

      var outcome = Outcome {}
      for drop in 0..drops_per_point {
        invariant every done in 0..drop { Crew.finish(_, row, column, done) called }

        events = crew.finish(row, column, drop)
        found.note_all(AttemptId { point: u32(@plan.number(point)), drop: u8(drop) }, events)
        outcome.note_all(drop, events)
      }

      outcomes.push(outcome)
    }
  }

  Strip { ledger: found, width: end - first, outcomes }
}

spec fn Course.can_reach(self, row: Int, column: Int) -> Bool {
  @plan.columns.get(column) is some(first)
    and @plan.rows.get(row) is some(second)
    and not @chart.built.timer.is_late((first.ticks + second.ticks) * space.tick_ms)
}

spec fn Course.is_covered(self, row: Int, column: Int) -> Bool {
  if @can_reach(row, column) {
    every drop in 0..drops_per_point { Crew.finish(_, row, column, drop) called }
  }
}

spec fn has_just_what_happened(found: Ledger) -> Bool {
  every event: Event {
    found.events.has(event) == any Crew.finish returned events { events.has(event) }
  }
}

// Makes the attempts of one strip, a row at a time.
type Crew {
  course: read Course,
  first: Int,
  columns: List<SwingTable>,
  fingers: Feeler,
  endings: Endings,
  row: Int? = none,
  scouts: List<Scout> = [],      // one for each of the row's drops from a gantry at rest
  first_scouts: List<Int> = [],  // where each column's begin
  replays: Map<Attempt, List<Event>> = Map(),
}

fn Crew.new(course: Course, strip: Int) -> Crew {
  built = course.chart.built
  (first, end) = course.columns_of(strip)
  Crew {
    course,
    first,
    columns: List.filled_by(
      end - first,
      index => SwingTable.of_column(built, course.plan, first + index),
    ),
    fingers: Feeler.new(built, course.chart.land),
    endings: Endings.new(built, course.stocked),
  }
}

// Lowers all of a row's scouts together, until they touch down.
fn Crew.lower(edit self, row: Int) {
  @row = row
  @scouts.clear()
  @first_scouts.clear()
  for index, column in @columns {
    point = Point { column: @first + index, row }
    @first_scouts.push(@scouts.size)
    if @course.plan.arrival(point) is :at_rest(timing) {
      @course.aim(edit @scouts, point, timing, column)
    }
  }

  @course.drop.lower(@course.chart, edit @fingers, edit @scouts)
}

// Returns an attempt's events after it has touched down. Where a replay tells of one weak grip at
// most, this has the best on each prize, since each gets a verdict of its own.
fn Crew.finish(edit self, row: Int, column: Int, drop: Int) -> List<Event> {
  require @row == row

  point = Point { column, row }
  match @course.plan.arrival(point) {
    :at_rest(_) => @lift(@first_scouts[column - @first] + drop)
    :coasting => @replay(point, drop)  // A scout can't drop from a moving gantry.
    :out_of_reach => panic("a point that's out of reach has no attempts")
  }
}

// Finishes an attempt from where its scout touched down.
fn Crew.lift(edit self, index: Int) -> List<Event> {
  lift = @scouts[index].lift(@course.chart, edit @fingers)
  var events = weak_grips(lift.misses)
  if lift.caught is some(caught) { events.append(@endings.events_after(caught)) }
  events
}

// Finishes an attempt by stepping the whole machine. A point's are the same once they're cut off.
fn Crew.replay(edit self, point: Point, drop: Int) -> List<Event> {
  (built, stocked) = (@course.chart.built, @course.stocked)
  attempt = @course.plan.attempt(point, drop).cut_off(@course.plan.timer)
  @replays.get_or_insert_by(attempt, () => {
    run = attempt.play(built, copy stocked, _ => {})
    weak_grips(run.misses)
      + run.events.filter(event => event is not :touched_down | :too_weak(_, _))
  })
}

fn weak_grips(misses: Misses) -> List<Event> {
  misses.by_prize.filter_map(it => if it.counts_on_map() {
    Event.too_weak(it.hold, it.forces)
  } else {
    none
  })
}

// Adds a scout for each of the point's drops, as it is when the drop begins.
fn Course.aim(self, edit scouts: List<Scout>, point: Point, timing: Timing, column: SwingTable) {
  gantry = @plan.position(point)
  (along_x, along_y) = (column.at(timing), @rows[point.row].at(timing))
  for drop in 0..drops_per_point {
    (x, y) = (Axis.new(gantry.x, along_x[drop]), Axis.new(gantry.y, along_y[drop]))
    scouts.push(Scout { x, y, z: u16(@chart.built.home.z) })
  }
}
