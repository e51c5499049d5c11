// What a survey says about one prize: whether it can be won, and how much aim and timing matter.
import ./cabinet { Cabinet }
import ./grid { Grid, Point, patient }
import ./ledger { Record }
import ./pile { Forces }
import ./space { Vector, mm, tick_ms }
import ./survey { Survey }

// Why a prize was never lifted. `too_heavy` has the forces of the grip that came closest.
pub type Obstacle = no_grip | too_heavy(Forces) | pinned

pub type Reason = never_lifted(Obstacle) | never_won

pub data Flag {
  reason: Reason,

  // How long the prize takes to reach one way at a time, if that's over the time limit.
  late_reach_ms: Int?,
}

// The winning attempt that's the most forgiving.
pub data SweetSpot {
  point: Point,
  drop: Int,

  // The distance in nanometers to the nearest point where a patient drop loses. It's 0 if only
  // rushed drops win, and none if patient ones win everywhere.
  margin: Int?,
}

pub data Verdict {
  wins: Int,
  patient_wins: Int,
  area: Int,               // where a patient drop wins, in square millimeters
  rushed_wins_there: Int,  // counts only the points where the patient drop wins
  sweet_spot: SweetSpot?,
  flag: Flag?,
}

// The drops that won a prize at one point.
data Wins { number: Int, count: Int, last_drop: Int }

pub fn judge(built: Cabinet, found: Survey, prize: Int) -> Verdict {
  spec events = found.ledger.events
  claim (result.flag?.reason is some(:never_lifted(_))) == not events.has(:lifted(prize))
  claim (result.flag is none) == (events.has(:lifted(prize)) and events.has(:won(prize)))
  claim result.wins == events.count_of(:won(prize))

  (plan, record) = (found.grid, found.ledger.records[prize])
  var by_point = List<Wins>()
  for attempts in record.wins.chunks_by(attempt => attempt.point) {
    last = attempts[attempts.size - 1]
    by_point.push(Wins { number: last.point, count: attempts.size, last_drop: last.drop })
  }

  safe = by_point.filter(wins => wins.last_drop == patient)
  area = safe.sum(wins => {
    patch = plan.patch(plan.point(wins.number)).size()
    patch.x * patch.y
  })

  Verdict {
    wins: record.wins.size,
    patient_wins: safe.size,
    area: area / (mm * mm),
    rushed_wins_there: safe.sum(wins => wins.count - 1),
    sweet_spot: sweet_spot(plan, by_point, losing_edge(plan, safe)),
    flag: reason_to_flag(record)
      .map(reason => Flag { reason, late_reach_ms: late_reach_ms(built, found, prize) }),
  }
}

fn reason_to_flag(record: Record) -> Reason? {
  claim (result is some(:never_lifted(_))) == not record.was_lifted
  claim (result is none) == (record.was_lifted and record.wins.size > 0)

  if not record.was_lifted { return :never_lifted(obstacle(record)) }
  if record.wins.is_empty() { :never_won } else { none }
}

fn obstacle(record: Record) -> Obstacle {
  if record.was_gripped { return :pinned }
  if record.closest is some((_, forces)) { :too_heavy(forces) } else { :no_grip }
}

fn late_reach_ms(built: Cabinet, found: Survey, prize: Int) -> Int? {
  // If every point is in reach then so is the prize, and a slow gantry has many stops to search.
  if found.reach_limit_ms() is none { return none }
  (right, back) = found.grid.rails.ideal_holds_ms(built.stock[prize].bounds())
  ms = right.abs() + back.abs()
  if built.timer.allows(ms / tick_ms) { none } else { ms }
}

fn sweet_spot(plan: Grid, by_point: [Wins], edge: [Vector]) -> SweetSpot? {
  spots = by_point.map(wins => {
    point = plan.point(wins.number)
    margin: Int? = if wins.last_drop == patient {
      distance_to(edge, plan.position(point))
    } else {
      0
    }

    (SweetSpot { point, drop: wins.last_drop, margin }, wins.count)
  })

  best = try spots.max_by(
    ((spot, count)) => (spot.margin else Int.max_value(), spot.drop == patient, count)
  )
  best.0
}

fn distance_to(edge: [Vector], from: Vector) -> Int? {
  if edge.is_empty() { return none }
  var nearest = Int.max_value()
  for loser in edge {
    gap = loser.minus(from)
    nearest = min(nearest, gap.x * gap.x + gap.y * gap.y)
  }

  nearest.isqrt()
}

// Returns where the losing points are that are next to a safe one, whose patient drop wins. The
// nearest losing point to any safe one is among them.
fn losing_edge(plan: Grid, safe: [Wins]) -> List<Vector> {
  var edge = List<Vector>(), is_seen = List.filled(plan.point_count(), false)
  for wins in safe { is_seen[wins.number] = true }
  for wins in safe {
    middle = plan.point(wins.number)
    for (right, back) in [(-1, 0), (1, 0), (0, -1), (0, 1)] {
      point = Point { column: middle.column + right, row: middle.row + back }
      if 0 <= point.column < plan.columns.size
          and 0 <= point.row < plan.rows.size
          and not is_seen[plan.number(point)] {
        is_seen[plan.number(point)] = true
        edge.push(plan.position(point))
      }
    }
  }

  edge
}
