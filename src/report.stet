// A survey as text: the map of drop points, and the verdict on each prize.
import unicode
import ./cabinet { Cabinet }
import ./grid { Point, rushed_drops }
import ./space { cell_size, mm }
import ./survey { Outcome, Survey }
import ./transcript
import ./verdict { Flag, Verdict }

// `verdicts` has one for each prize, in order.
pub fn text(built: Cabinet, found: Survey, verdicts: [Verdict]) -> Text {
  var out = "{found.attempt_count.with_commas()} attempts: {found.grid.columns.size} by {found.grid.rows.size} drop points, {found.grid.spacing} mm apart, "
  out.add("with {rushed_drops} rushed drops and a patient one at each\n\n")
  out.add(drawn_map(built, found))
  out.add("\n1-9 drops that win   - lifted, never won   o over a prize   # over the chute")
  if reach_note(found) is some(note) { out.add("   x {note}") }
  out.add("\n\n")
  out.add(measures(built, found, verdicts))

  var tries = List<List<Text>>()
  for id, judged in verdicts {
    spot = judged.sweet_spot else continue
    tries.push(["  " + built.prize(id).name, found.grid.attempt(spot.point, spot.drop).text()])
  }

  if not tries.is_empty() {
    out.add("\nRecordings that win:\n" + unicode.format_table(tries, []))
  }

  if verdicts.any(judged => judged.flag is not none) { out.add("\nFlagged:\n") }
  for id, judged in verdicts {
    if judged.flag is some(flag) { out.add("  {built.prize(id).name}: {flag_text(flag)}\n") }
  }

  out
}

// Explains the points that are out of reach, if there are any.
pub fn reach_note(found: Survey) -> Text? {
  found.reach_limit_ms().map(limit => "out of reach in {limit} ms")
}

// The back of the cabinet is at the top.
fn drawn_map(built: Cabinet, found: Survey) -> Text {
  (plan, scenery) = (found.grid, seen_from_above(built))
  var out = ""
  for row, y in reverse plan.rows {
    out.add("{millimeters(y.position)}".pad_start(4))
    for column, x in plan.columns {
      point = Point { column, row }
      below = scenery[y.position / cell_size * built.size.x + x.position / cell_size]
      out.push(' ')
      out.push(if found.outcome(point) is some(outcome) { symbol(outcome) else below } else { 'x' })
    }

    out.add("\n")
  }

  var scale = "    "
  for column in 0..plan.columns.size by 5 {
    scale.add(" {millimeters(plan.columns[column].position)}".pad_end(10))
  }

  out + scale.trim_end() + "\n"
}

fn symbol(outcome: Outcome) -> u8? {
  if outcome.win_count() > 0 { return '0' + u8(outcome.win_count()) }
  if outcome.has_lifted { '-' } else { none }
}

// Returns a symbol for each cell of the floor, a row at a time. What's down the chute isn't shown.
fn seen_from_above(built: Cabinet) -> List<u8> {
  var symbols = List<u8>.filled(built.size.x * built.size.y, '.')
  for y in 0..built.chute_width {
    symbols.chunk(y, built.size.x)[..built.chute_width].fill('#')
  }

  for stocked in built.stock {
    for y in 0..stocked.prize.shape.bounds.high.y {
      var cells = stocked.prize.shape.row_from_above(y, lowest: -stocked.start.z)
      while cells != 0 {
        symbols[(stocked.start.y + y) * built.size.x + stocked.start.x + cells.trailing_zeros()] =
          'o'
        cells &= cells - 1
      }
    }
  }

  symbols
}

fn measures(built: Cabinet, found: Survey, verdicts: [Verdict]) -> Text {
  var rows: List<List<Text>> = [
    ["prize", "wins", "sweet spot", "area", "aim margin", "rushed wins"],
  ]
  for id, judged in verdicts {
    var row: List<Text> = [built.prize(id).name, judged.wins.with_commas()]
    if judged.sweet_spot is some(spot) {
      position = found.grid.position(spot.point)
      row.push("{millimeters(position.x)}, {millimeters(position.y)}")
      row.push(area_text(judged.area))
      row.push(margin_text(built, spot.margin))
      row.push(rushed_text(judged))
    }

    rows.push(row)
  }

  unicode.format_table(rows, [:left, :right, :right, :right, :right, :right])
}

// Returns a verdict as one sentence.
pub fn summary(built: Cabinet, judged: Verdict) -> Text {
  if judged.flag is some(flag) { return flag_text(flag) }
  if judged.patient_wins == 0 { return "only won by a swinging claw" }
  margin = margin_text(built, judged.sweet_spot?.margin)
  "won over {area_text(judged.area)}; aim margin {margin}; {rushed_text(judged)} of rushed drops win there"
}

fn area_text(square_mm: Int) -> Text { "{square_mm / 100}.{square_mm / 10 % 10} cm²" }

// Gives the margin as a distance, and as the time that the gantry takes to cover it at full speed.
fn margin_text(built: Cabinet, margin: Int?) -> Text {
  distance = margin else return "any"
  if distance == 0 { return "none" }
  "{millimeters(distance)} mm, {distance * space.tick_ms / built.gantry.speed} ms"
}

fn rushed_text(judged: Verdict) -> Text {
  if judged.patient_wins == 0 { return "only these" }
  "{100 * judged.rushed_wins_there / (rushed_drops * judged.patient_wins)}%"
}

fn flag_text(flag: Flag) -> Text {
  reason: Text = match flag.reason {
    :never_lifted(:no_grip) => "NEVER LIFTED. The fingers never got a grip on it."
    :never_lifted(:too_heavy(forces)) =>
      "NEVER LIFTED. The best grip had {transcript.forces_text(forces)}."
    :never_lifted(:pinned) => "NEVER LIFTED. It was gripped, but something holds it down."
    :never_won => "NEVER WON. It was lifted, but never cleared the chute."
  }

  ms = flag.late_reach_ms else return reason
  "{reason} Reaching it one way at a time takes {ms} ms."
}

fn millimeters(length: Int) -> Int { (length + mm / 2) / mm }
