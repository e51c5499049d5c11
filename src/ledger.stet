// What a survey remembers about each prize. It's all that a verdict needs.
import ./grid { drops_per_point }
import ./machine { Event }
import ./pile { Forces }

// A grip that was too weak. Attempts are numbered by their point, and then by their drop.
pub data Miss { attempt: Int, forces: Forces }

pub data Record {
  wins: List<u32> = [],  // the attempts that won the prize
  was_gripped: Bool = false,
  was_lifted: Bool = false,
  closest: Miss? = none,  // the best miss that had some support, or the first of those that tie
}

// `records` has one for each prize.
pub fn note(edit records: [Record], point: Int, drop: Int, event: Event) {
  claim every id in 0..records.size {
    records[id].was_lifted == ((old records)[id].was_lifted or event == :lifted(id))
  }

  // A prize gets a win from its own `won` event and no other, and the win names that attempt.
  claim every id, before in old records {
    records[id].wins
      == before.wins + if event == :won(id) { [point * drops_per_point + drop] } else { [] }
  }

  attempt = point * drops_per_point + drop
  match event {
    :gripped(hold, _) => records[hold.prize].was_gripped = true
    :too_weak(hold, forces) => records[hold.prize].note_miss(Miss { attempt, forces })
    :lifted(id) => records[id].was_lifted = true
    :won(id) => records[id].wins.push(u32(attempt))
    :touched_down | :slipped(_, _) | :released(_) | :landed(_) => {}
  }
}

// Adds what was found in another part of the survey.
pub fn Record.merge(edit self, other: Record) {
  claim @was_lifted == (old @was_lifted or other.was_lifted)
  claim @wins == old @wins + other.wins

  @wins.extend(other.wins)
  @was_gripped = @was_gripped or other.was_gripped
  @was_lifted = @was_lifted or other.was_lifted
  if other.closest is some(miss) { @note_miss(miss) }
}

fn Record.note_miss(edit self, miss: Miss) {
  if miss.forces.support == 0 { return }
  if @closest is some(best) and not miss.forces.is_better_than(best.forces) {
    if best.forces.is_better_than(miss.forces) or best.attempt < miss.attempt { return }
  }

  @closest = miss
}
