// Makes every attempt of a grid, each in the freshly stocked cabinet.
import parallel
import ./aim { Line }
import ./cabinet { Cabinet }
import ./cable
import ./descent { Descent }
import ./feeler { Feeler }
import ./grid { Grid, Point, Spacing, drops_per_point }
import ./ledger { Record }
import ./machine { Endings, Event }
import ./pile { Pile }
import ./scout { Axis, Chart, Scout }

// A core takes this many columns at a time, so that one row's drops fill the vector lanes.
const strip_width = cable.lanes / drops_per_point

// What the drops at one point did. Bit n of `winning_drops` is set if drop n won something.
pub data Outcome { winning_drops: u16 = 0, has_lifted: Bool = false }

pub fn Outcome.win_count(self) -> Int { @winning_drops.count_ones() }

pub type Survey {
  pub readonly grid: Grid,
  pub readonly records: List<Record>,  // one for each prize, with its wins in order
  outcomes: List<Outcome>,             // a column at a time
}

pub fn Survey.run(built: Cabinet, spacing: Spacing) -> Survey {
  plan = Grid.new(built, spacing)
  course = Course.new(built, plan)
  strips = parallel.filled_by(plan.columns.size.ceil_div(strip_width), strip => {
    first = strip * strip_width
    end = min(first + strip_width, plan.columns.size)
    var records = List.filled(built.stock.size, Record {})
    var outcomes = List.filled((end - first) * plan.rows.size, Outcome {})
    course.try_columns(first, end, (point, drop, event) => {
      ledger.note(edit records, plan.number(point), drop, event)
      edit outcome = outcomes[(point.column - first) * plan.rows.size + point.row]
      if event is :won(_) { outcome.winning_drops |= u16(1) << drop }
      if event is :lifted(_) { outcome.has_lifted = true }
    })

    (records, outcomes)
  })

  var found = Survey { grid: plan, records: List.filled(built.stock.size, Record {}), outcomes: [] }
  for (records, outcomes) in strips {
    for id, record in records { found.records[id].merge(record) }
    found.outcomes.extend(outcomes)
  }

  for edit record in found.records { record.wins.sort_by_int(attempt => attempt) }
  found
}

pub fn Survey.outcome(self, point: Point) -> Outcome {
  @outcomes[point.column * @grid.rows.size + point.row]
}

// What's worked out once, for all the attempts.
type Course { plan: read Grid, chart: Chart, drop: Descent, rows: List<Line>, stocked: Pile }

fn Course.new(built: Cabinet, plan: Grid) -> Course {
  chart = Chart.new(built)
  rows = parallel.filled_by(plan.rows.size, row => Line.of_row(built, plan, row))
  Course { plan, drop: Descent.new(chart), chart, rows, stocked: Pile.new(built) }
}

// Tells `note` of each event in these columns, with its point and drop. It leaves out touching
// down, and grips that had no support.
fn Course.try_columns(self, first: Int, end: Int, note: fn(Point, Int, Event)) {
  require end - first <= strip_width

  built = @chart.built
  columns = List.filled_by(end - first, index => Line.of_column(built, @plan, first + index))
  var fingers = Feeler.new(built, @chart.land), endings = Endings.new(built, @stocked)
  var scouts = List<Scout>()
  for row in 0..@rows.size {
    scouts.clear()
    for index, column in columns {
      @aim(edit scouts, Point { column: first + index, row }, column)
    }

    @drop.lower(@chart, edit fingers, edit scouts)
    for index, landed in scouts {
      (point, drop) =
        (Point { column: first + index / drops_per_point, row }, index % drops_per_point)
      match landed.lift(@chart, edit fingers) {
        :empty => {}
        :too_weak(hold, forces) => note(point, drop, :too_weak(hold, forces))
        :caught(caught) => {
          for event in endings.events_after(caught) { note(point, drop, event) }
        }
      }
    }
  }
}

// Adds a scout for each of the point's drops, as it is when the button is pressed.
fn Course.aim(self, edit scouts: List<Scout>, point: Point, column: Line) {
  (gantry, ticks) = (@plan.position(point), @plan.ticks_to_rest(point))
  (along_x, along_y) = (column.at(ticks), @rows[point.row].at(ticks))
  for drop in 0..drops_per_point {
    (x, y) = (Axis.new(gantry.x, along_x[drop]), Axis.new(gantry.y, along_y[drop]))
    scouts.push(Scout { x, y, z: u16(@chart.built.home.z) })
  }
}
