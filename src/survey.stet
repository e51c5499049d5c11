// Makes every attempt of a grid, each in the freshly stocked cabinet.
import parallel
import ./cabinet { Cabinet }
import ./grid { Grid, Point, Spacing }
import ./ledger { Record }
import ./machine { Event, Machine, Stick }
import ./pile { Pile }

// A core takes this many columns at a time.
const strip_width = 7

// What the drops at one point did. Bit n of `winning_drops` is set if drop n won something.
pub data Outcome { winning_drops: u16 = 0, has_lifted: Bool = false }

pub fn Outcome.win_count(self) -> Int { @winning_drops.count_ones() }

pub type Survey {
  pub readonly grid: Grid,
  pub readonly records: List<Record>,  // one for each prize, with its wins in order
  outcomes: List<Outcome>,             // a column at a time
}

pub fn Survey.run(built: Cabinet, spacing: Spacing) -> Survey {
  plan = Grid.new(built, spacing)
  strips = parallel.filled_by(plan.columns.size.ceil_div(strip_width), strip => {
    first = strip * strip_width
    end = min(first + strip_width, plan.columns.size)
    var records = List.filled(built.stock.size, Record {})
    var outcomes = List.filled((end - first) * plan.rows.size, Outcome {})
    try_columns(built, plan, first, end, (point, drop, event) => {
      ledger.note(edit records, plan.number(point), drop, event)
      edit outcome = outcomes[(point.column - first) * plan.rows.size + point.row]
      if event is :won(_) { outcome.winning_drops |= u16(1) << drop }
      if event is :lifted(_) { outcome.has_lifted = true }
    })

    (records, outcomes)
  })

  var found = Survey { grid: plan, records: List.filled(built.stock.size, Record {}), outcomes: [] }
  for (records, outcomes) in strips {
    for id, record in records { found.records[id].merge(record) }
    found.outcomes.extend(outcomes)
  }

  for edit record in found.records { record.wins.sort() }
  found
}

pub fn Survey.outcome(self, point: Point) -> Outcome {
  @outcomes[point.column * @grid.rows.size + point.row]
}

// Tells `note` of each event in these columns, with its point and drop.
fn try_columns(built: Cabinet, plan: Grid, first: Int, end: Int, note: fn(Point, Int, Event)) {
  for column in first..end {
    var above = Machine.new(built, Pile.new(built))
    for _ in 0..plan.columns[column].ticks {
      above.step(built, Stick { x: plan.columns[column].lean })
    }

    for row, stop in plan.rows {
      point = Point { column, row }
      var run = copy above
      for _ in 0..stop.ticks { run.step(built, Stick { y: stop.lean }) }
      for drop, wait in plan.waits {
        while run.ticks < above.ticks + plan.ticks_to_rest(point) + wait { run.step(built) }
        var branch = copy run
        branch.press_button()
        while not branch.is_decided() { branch.step(built) }
        for event in branch.events[1..] { note(point, drop, event) }
      }
    }
  }
}
