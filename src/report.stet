// A survey as text: the map of drop points, and the verdict on each prize.
import unicode
import ./cabinet { Cabinet }
import ./space { Bounds, Vector, cell_size, mm }
import ./survey { Point, Survey, drops_per_point, rushed_drops }
import ./transcript
import ./verdict { Flag, Verdict }

// `verdicts` has one for each prize, in order.
pub fn text(built: Cabinet, found: Survey, verdicts: [Verdict]) -> Text {
  var out = "{found.attempt_count().with_commas()} attempts: {found.columns.size} by {found.rows.size} drop points, {found.spacing} mm apart, "
  out.add("with {rushed_drops} rushed drops and a patient one at each\n\n")
  out.add(drawn_map(built, found))
  out.add("\n1-9 drops that win   - lifted, never won   o over a prize   # over the chute\n\n")
  out.add(measures(built, found, verdicts))

  var tries = List<List<Text>>()
  for id, judged in verdicts {
    spot = judged.sweet_spot else continue
    tries.push(["  " + built.prize(id).name, found.attempt(spot.point, spot.drop).text()])
  }

  if not tries.is_empty() {
    out.add("\nRecordings that win:\n" + unicode.format_table(tries, []))
  }

  if verdicts.any(judged => judged.flag is not none) { out.add("\nFlagged:\n") }
  for id, judged in verdicts {
    if judged.flag is some(flag) { out.add("  {built.prize(id).name}: {flag_text(flag)}\n") }
  }

  out
}

// The back of the cabinet is at the top.
fn drawn_map(built: Cabinet, found: Survey) -> Text {
  var out = ""
  for row in reverse 0..found.rows.size {
    out.add("{millimeters(found.rows[row].position)}".pad_start(4))
    for column in 0..found.columns.size {
      out.add(" {symbol(built, found, found.points[row * found.columns.size + column])}")
    }

    out.add("\n")
  }

  var scale = "    "
  for column in 0..found.columns.size by 5 {
    scale.add(" {millimeters(found.columns[column].position)}".pad_end(10))
  }

  out + scale.trim_end() + "\n"
}

fn symbol(built: Cabinet, found: Survey, point: Point) -> Text {
  if point.win_count() > 0 { return "{point.win_count()}" }
  if point.has_lifted() { return "-" }

  position = found.position(point)
  (x, y) = (position.x / cell_size, position.y / cell_size)
  column = Bounds { low: Vector { x, y }, high: Vector { x: x + 1, y: y + 1, z: built.size.z } }
  if built.stock.any(stocked => stocked.prize.shape.meets_box(stocked.start, column)) { return "o" }
  if cabinet.is_over_chute(column, built.chute_width) { "#" } else { "." }
}

fn measures(built: Cabinet, found: Survey, verdicts: [Verdict]) -> Text {
  var rows: List<List<Text>> = [
    ["prize", "wins", "sweet spot", "area", "aim margin", "rushed wins"],
  ]
  for id, judged in verdicts {
    var row: List<Text> = [built.prize(id).name, judged.wins.with_commas()]
    if judged.sweet_spot is some(spot) {
      position = found.position(spot.point)
      row.push("{millimeters(position.x)}, {millimeters(position.y)}")
      row.push(area_text(judged.area))
      row.push(margin_text(built, spot.margin))
      row.push(rushed_text(judged))
    }

    rows.push(row)
  }

  unicode.format_table(rows, [:left, :right, :right, :right, :right, :right])
}

// Returns a verdict as one sentence.
pub fn summary(built: Cabinet, judged: Verdict) -> Text {
  if judged.flag is some(flag) { return flag_text(flag) }
  if judged.patient_wins == 0 { return "only won by a swinging claw" }
  margin = margin_text(built, judged.sweet_spot?.margin)
  "won over {area_text(judged.area)}; aim margin {margin}; {rushed_text(judged)} of rushed drops win there"
}

fn area_text(square_mm: Int) -> Text { "{square_mm / 100}.{square_mm / 10 % 10} cm²" }

// Gives the margin as a distance, and as the time that the gantry takes to cover it at full speed.
fn margin_text(built: Cabinet, margin: Int?) -> Text {
  distance = margin else return "any"
  if distance == 0 { return "none" }
  "{millimeters(distance)} mm, {distance * space.tick_ms / built.gantry.speed} ms"
}

fn rushed_text(judged: Verdict) -> Text {
  if judged.patient_wins == 0 { return "only these" }
  "{100 * judged.rushed_wins_there / (rushed_drops * judged.patient_wins)}%"
}

fn flag_text(flag: Flag) -> Text {
  match flag {
    :never_lifted(:out_of_reach) => "NEVER LIFTED. The fingers never got a grip on it."
    :never_lifted(:too_heavy(forces)) =>
      "NEVER LIFTED. The best grip had {transcript.forces_text(forces)}."
    :never_lifted(:pinned) => "NEVER LIFTED. It was gripped, but something holds it down."
    :never_won => "NEVER WON. It was lifted, but never cleared the chute."
  }
}

fn millimeters(length: Int) -> Int { (length + mm / 2) / mm }
