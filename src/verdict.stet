// What a survey says about one prize: whether it can be won, and how much aim and timing matter.
import ./machine { Event }
import ./pile { Forces }
import ./space { mm }
import ./survey { Point, Survey, patient }

// Why a prize was never lifted. `too_heavy` has the forces of the grip that came closest.
pub type Obstacle = out_of_reach | too_heavy(Forces) | pinned

pub type Flag = never_lifted(Obstacle) | never_won

// The winning attempt that's the most forgiving.
pub data SweetSpot {
  point: Point,
  drop: Int,

  // The distance in nanometers to the nearest point where a patient drop loses. It's 0 if only
  // rushed drops win, and none if patient ones win everywhere.
  margin: Int?,
}

pub data Verdict {
  wins: Int,
  patient_wins: Int,
  area: Int,               // where a patient drop wins, in square millimeters
  rushed_wins_there: Int,  // counts only the points where the patient drop wins
  sweet_spot: SweetSpot?,
  flag: Flag?,
}

pub fn judge(found: Survey, prize: Int) -> Verdict {
  is_safe = found.points.map(point => winning_drops(point, prize).has(patient))
  patient_wins = is_safe.count(safe => safe)
  var wins = 0, wins_there = 0, area = 0
  for index, point in found.points {
    here = winning_drops(point, prize).size
    wins += here
    if is_safe[index] {
      patch = found.patch(point).size()
      area += patch.x * patch.y
      wins_there += here
    }
  }

  Verdict {
    wins,
    patient_wins,
    area: area / (mm * mm),
    rushed_wins_there: wins_there - patient_wins,
    sweet_spot: sweet_spot(found, prize, is_safe),
    flag: flag(found.points, prize),
  }
}

fn winning_drops(point: Point, prize: Int) -> List<Int> {
  point.findings.filter_map(finding => if finding.event == :won(prize) {
    finding.drop
  } else {
    none
  })
}

fn flag(points: [Point], prize: Int) -> Flag? {
  claim (result is some(:never_lifted(_))) == not has_happened(points, :lifted(prize))
  claim (result is none)
    == (has_happened(points, :lifted(prize)) and has_happened(points, :won(prize)))

  if not points.any(point => point.findings.any(it => it.event == :lifted(prize))) {
    return :never_lifted(obstacle(points, prize))
  }

  if points.any(point => point.findings.any(it => it.event == :won(prize))) {
    none
  } else {
    :never_won
  }
}

spec fn has_happened(points: [Point], event: Event) -> Bool {
  any point in points {
    any finding in point.findings { finding.event == event }
  }
}

fn obstacle(points: [Point], prize: Int) -> Obstacle {
  var best: Forces? = none
  for point in points {
    for finding in point.findings {
      if finding.event is :gripped(hold, _) and hold.prize == prize { return :pinned }
      if finding.event is :too_weak(hold, forces) and hold.prize == prize {
        if best is some(earlier) and not forces.is_better_than(earlier) { continue }
        best = forces
      }
    }
  }

  if best is some(forces) and forces.support > 0 { :too_heavy(forces) } else { :out_of_reach }
}

// `is_safe` says for each point whether its patient drop wins.
fn sweet_spot(found: Survey, prize: Int, is_safe: [Bool]) -> SweetSpot? {
  edge = losing_edge(found, is_safe)
  var spots = List<SweetSpot>()
  for index, point in found.points {
    drop = winning_drops(point, prize).max() else continue
    margin: Int? = if is_safe[index] {
      edge.map(loser => found.distance(point, found.points[loser])).min()
    } else {
      0
    }

    spots.push(SweetSpot { point, drop, margin })
  }

  spots.max_by(
    spot => (
      spot.margin else Int.max_value(),
      spot.drop == patient,
      winning_drops(spot.point, prize).size,
    )
  )
}

// Returns the losing points that are next to a winning one. The nearest losing point to any winning
// one is among them.
fn losing_edge(found: Survey, is_safe: [Bool]) -> List<Int> {
  width = found.columns.size
  var edge = List<Int>()
  for index, point in found.points {
    if is_safe[index] { continue }
    if (point.column > 0 and is_safe[index - 1])
        or (point.column + 1 < width and is_safe[index + 1])
        or (point.row > 0 and is_safe[index - width])
        or (point.row + 1 < found.rows.size and is_safe[index + width]) {
      edge.push(index)
    }
  }

  edge
}
