// The plain version of verdict.stet, which judges from every event of every attempt.
import ./cabinet { Cabinet }
import ./grid { Grid, Point, patient }
import ./machine { Event, Stick }
import ./pile { Forces }
import ./plain_machine
import ./space { mm }
import ./verdict { Flag, Obstacle, Reason, SweetSpot, Verdict }

// `drop` says which of a point's drops the event was in.
pub data Finding { drop: Int, event: Event }

pub data Tried { at: Point, findings: List<Finding> }

pub fn distance(plan: Grid, first: Point, second: Point) -> Int {
  gap = plan.position(first).minus(plan.position(second))
  (gap.x * gap.x + gap.y * gap.y).isqrt()
}

// Adds up the two moves that a crowd's player with no error would make to a prize, as it's stocked.
pub fn reach_ms(built: Cabinet, prize: Int) -> Int {
  (x, y) = built.stock[prize].bounds().middle_mm()
  plain_machine.best_hold_ms(built, Stick { x: 1 }, x).abs()
    + plain_machine.best_hold_ms(built, Stick { y: 1 }, y).abs()
}

pub fn judge(built: Cabinet, plan: Grid, points: [Tried], prize: Int) -> Verdict {
  is_safe = points.map(point => winning_drops(point, prize).has(patient))
  patient_wins = is_safe.count(safe => safe)
  var wins = 0, wins_there = 0, area = 0
  for index, point in points {
    here = winning_drops(point, prize).size
    wins += here
    if is_safe[index] {
      patch = plan.patch(point.at).size()
      area += patch.x * patch.y
      wins_there += here
    }
  }

  ms = reach_ms(built, prize)
  is_late = built.timer.limit_ticks is some(limit) and ms > 10 * limit
  late_reach_ms: Int? = if is_late { ms } else { none }
  Verdict {
    wins,
    patient_wins,
    area: area / (mm * mm),
    rushed_wins_there: wins_there - patient_wins,
    sweet_spot: sweet_spot(plan, points, prize, is_safe),
    flag: reason_to_flag(points, prize).map(reason => Flag { reason, late_reach_ms }),
  }
}

fn winning_drops(point: Tried, prize: Int) -> List<Int> {
  point.findings.filter_map(finding => if finding.event == :won(prize) {
    finding.drop
  } else {
    none
  })
}

fn reason_to_flag(points: [Tried], prize: Int) -> Reason? {
  if not points.any(point => point.findings.any(it => it.event == :lifted(prize))) {
    return :never_lifted(obstacle(points, prize))
  }

  if points.any(point => point.findings.any(it => it.event == :won(prize))) {
    none
  } else {
    :never_won
  }
}

fn obstacle(points: [Tried], prize: Int) -> Obstacle {
  var best: Forces? = none
  for point in points {
    for finding in point.findings {
      if finding.event is :gripped(hold, _) and hold.prize == prize { return :pinned }
      if finding.event is :too_weak(hold, forces) and hold.prize == prize {
        if best is some(earlier) and not forces.is_better_than(earlier) { continue }
        best = forces
      }
    }
  }

  if best is some(forces) and forces.support > 0 { :too_heavy(forces) } else { :no_grip }
}

// `is_safe` says for each point whether its patient drop wins.
fn sweet_spot(plan: Grid, points: [Tried], prize: Int, is_safe: [Bool]) -> SweetSpot? {
  edge = losing_edge(plan, points, is_safe)
  var spots = List<SweetSpot>()
  for index, point in points {
    drop = winning_drops(point, prize).max() else continue
    margin: Int? = if is_safe[index] {
      edge.map(loser => distance(plan, point.at, points[loser].at)).min()
    } else {
      0
    }

    spots.push(SweetSpot { point: point.at, drop, margin })
  }

  spots.max_by(
    spot => (
      spot.margin else Int.max_value(),
      spot.drop == patient,
      winning_drops(points[plan.number(spot.point)], prize).size,
    )
  )
}

// Returns the losing points that are next to a winning one. The nearest losing point to any winning
// one is among them.
fn losing_edge(plan: Grid, points: [Tried], is_safe: [Bool]) -> List<Int> {
  width = plan.columns.size
  var edge = List<Int>()
  for index, point in points {
    if is_safe[index] { continue }
    if (point.at.column > 0 and is_safe[index - 1])
        or (point.at.column + 1 < width and is_safe[index + 1])
        or (point.at.row > 0 and is_safe[index - width])
        or (point.at.row + 1 < plan.rows.size and is_safe[index + width]) {
      edge.push(index)
    }
  }

  edge
}
