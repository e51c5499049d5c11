// A survey as an SVG picture: the cabinet from above, shaded by how many drops win at each point.
import markup
import ./cabinet { Cabinet }
import ./drawing { margin }
import ./grid { Point, drops_per_point }
import ./report
import ./space { cell_mm, mm }
import ./survey { Outcome, Survey }
import ./verdict { Verdict }

// From one win to all of them.
const greens: [Str; drops_per_point] = [
  "#e2f4c8", "#c7e9ad", "#a6dc92", "#80cb7b", "#59b76a", "#37a05b", "#1c884d", "#0b6f40", "#005532",
]

const lifted_only = "#f6c9a0"
const line_height = 24

// Prizes show through the shade on the points that are out of reach.
const out_of_reach = "#8e4a9e"
const out_of_reach_opacity = "0.3"

// The room for the legend and the verdicts under it. Both say more if some points are out of reach.
const text_width = 720
const text_width_with_reach = 1000

// A prize's name only ever goes in by way of an Html, which escapes it.
pub fn draw<E>(built: Cabinet, found: Survey, verdicts: [Verdict], add: fn([u8]) fails E) {
  legend = Legend.new(found)
  width = max(built.size.x * cell_mm, legend.width) + 2 * margin
  bottom = 2 * margin + built.size.y * cell_mm
  add(drawing.picture_start(width, bottom + 3 * margin + verdicts.size * line_height))
  add(
    "<text x=\"{margin}\" y=\"{margin + 10}\" font-size=\"22\">Winning drop points, from {found.attempt_count.with_commas()} attempts</text>\n"
  )
  add(drawing.scene_start(built, :top, margin, bottom))
  for stocked in built.stock {
    add(
      "<path transform=\"translate({drawing.corner(stocked.start, :top)})\" d=\"{drawing.silhouette(stocked.prize.shape, :top)}\" fill=\"#a8a39a\"/>\n"
    )
  }

  for number in 0..found.grid.point_count() {
    point = found.grid.point(number)
    if found.outcome(point) is some(outcome) and shade(outcome) is some(fill) {
      add(patch(found, point, fill))
    }
  }

  add(reach_shade(found))
  for id, judged in verdicts { add(marks(built, found, id, judged).xml()) }
  add(drawing.scene_end)
  add(legend.draw(bottom + margin).xml())
  for id, judged in verdicts {
    y = bottom + 2 * margin + (id + 1) * line_height
    line: Html = "<text x=\"{margin}\" y=\"{y}\" font-size=\"14\"><tspan font-weight=\"bold\">{built.prize(id).name}</tspan>: {report.summary(built, judged)}</text>\n"
    add(line.xml())
  }

  add(drawing.picture_end)
}

fn shade(outcome: Outcome) -> Str? {
  wins = outcome.win_count()
  if wins > 0 { greens[wins - 1] } else if outcome.has_lifted { lifted_only } else { none }
}

fn patch(found: Survey, point: Point, fill: Str) -> Text {
  area = found.grid.patch(point)
  (left, right, front, back) =
    (area.low.x / mm, area.high.x / mm, area.low.y / mm, area.high.y / mm)
  "<rect x=\"{left}\" y=\"{-back}\" width=\"{right - left}\" height=\"{back - front}\" fill=\"{fill}\" opacity=\"0.8\"/>\n"
}

// Covers the points that are out of reach, with one rectangle for each run of them in a row.
fn reach_shade(found: Survey) -> Text {
  plan = found.grid
  var path = ""
  for row in 0..plan.rows.size {
    points = List.filled_by(plan.columns.size, column => Point { column, row })
    for run in points.chunks_by(point => found.outcome(point) is none) {
      if found.outcome(run[0]) is not none { continue }
      area = plan.patch(run[0]).around(plan.patch(run[run.size - 1]))
      (left, right) = (area.low.x / mm, area.high.x / mm)
      path.add("M{left} {-area.low.y / mm}H{right}V{-area.high.y / mm}H{left}z")
    }
  }

  if path.is_empty() { return "" }
  "<path d=\"{path}\" fill=\"{out_of_reach}\" fill-opacity=\"{out_of_reach_opacity}\"/>\n"
}

// Returns a prize's name, which is red if it's flagged, and a ring on its sweet spot.
fn marks(built: Cabinet, found: Survey, id: Int, judged: Verdict) -> Html {
  bounds = built.prize(id).shape.bounds.moved(built.stock[id].start)
  x = (bounds.low.x + bounds.high.x) * cell_mm / 2
  fill = if judged.flag is none { "#222" } else { "#c1121f" }
  var html: Html = """
    <text x="{x}" y="{18 - bounds.low.y * cell_mm}" text-anchor="middle" fill="{fill}" stroke="#fff" stroke-width="3" paint-order="stroke">{built.prize(id).name}</text>

    """
  if judged.sweet_spot is some(spot) {
    at = found.grid.position(spot.point)
    html.add(
      "<circle cx=\"{at.x / mm}\" cy=\"{-at.y / mm}\" r=\"4\" fill=\"#fff\" stroke=\"#222\" stroke-width=\"2\"/>\n"
    )
  }

  html
}

// The keys to what's drawn, in one row. Each has its own place along it.
type Legend { width: Int, keys: List<Html> }

fn Legend.new(found: Survey) -> Legend {
  note = report.reach_note(found) else return Legend { width: text_width, keys: [drop_keys()] }
  Legend { width: text_width_with_reach, keys: [drop_keys(), reach_key(note)] }
}

fn Legend.draw(self, y: Int) -> Html {
  var html: Html = ""
  for key in @keys {
    html.add("<g transform=\"translate({margin} {y})\">\n{key}\n</g>\n")
  }

  html
}

fn drop_keys() -> Html {
  var swatches = List<Html>()
  for index, fill in greens {
    swatches.push(
      "<rect x=\"{20 + 14 * index}\" y=\"-14\" width=\"14\" height=\"16\" fill=\"{fill}\"/>"
    )
  }

  """
    <text>1</text>{swatches}<text x="154">{drops_per_point} drops win</text>
    <rect x="280" y="-14" width="16" height="16" fill="{lifted_only}"/><text x="304">lifted, never won</text>
    <circle cx="476" cy="-6" r="4" fill="#fff" stroke="#222" stroke-width="2"/><text x="490">sweet spot</text>
    """
}

fn reach_key(note: Str) -> Html {
  """
    <rect x="610" y="-14" width="16" height="16" fill="{out_of_reach}" fill-opacity="{out_of_reach_opacity}"/><text x="634">{note}</text>
    """
}
