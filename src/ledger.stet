// What a survey remembers about each prize. It's all that a verdict needs.
import ./grid { AttemptId }
import ./machine { Event }
import ./pile { Forces }

pub data Record {
  wins: List<AttemptId> = [],  // the attempts that won the prize
  was_gripped: Bool = false,
  was_lifted: Bool = false,
  closest: (AttemptId, Forces)? = none,  // the best miss of any attempt
}

// `records` has one for each prize. `events` is all that was noted, which only proofs keep.
pub type Ledger {
  pub readonly records: List<Record>,
  pub readonly events: ProofOnly<List<Event>> = proof_only([]),
}
  claim every id, record in @records { record.was_lifted == @events.has(:lifted(id)) }
  claim every id, record in @records { record.wins.size == @events.count_of(:won(id)) }

pub fn Ledger.new(prizes: Size) -> Ledger { Ledger { records: List.filled(prizes, Record {}) } }

pub fn Ledger.note_all(edit self, attempt: AttemptId, events: [Event]) {
  claim @events == old @events + events

  for event in events { @note(attempt, event) }
}

fn Ledger.note(edit self, attempt: AttemptId, event: Event) {
  claim @events == old @events + [event] and @records.size == old @records.size

  // A prize gets a win from its own `won` event and no other, and the win names that attempt.
  claim every id, before in old @records {
    @records[id].wins == before.wins + if event == :won(id) { [attempt] } else { [] }
  }

  match event {
    :gripped(hold, _) => @records[hold.prize].was_gripped = true
    :too_weak(hold, forces) => @records[hold.prize].keep_closest(attempt, forces)
    :lifted(id) => @records[id].was_lifted = true
    :won(id) => @records[id].wins.push(attempt)
    :time_up | :touched_down | :slipped(_, _) | :released(_) | :landed(_) => {}
  }

  @events = proof_only(@events + [event])
}

// Adds what was found in another part of the survey.
pub fn Ledger.merge(edit self, other: Ledger) {
  require other.records.size == @records.size
  claim @events == old @events + other.events and @records.size == old @records.size

  for id, record in other.records { @records[id].merge(record) }
  @events = proof_only(@events + other.events)
}

// A point's wins are noted together and in order, so they only have to be sorted by point.
pub fn Ledger.sort_wins(edit self) {
  claim @events == old @events and @records.size == old @records.size

  for edit record in @records { record.wins.sort_by_int(attempt => attempt.point) }
}

fn Record.merge(edit self, other: Record) {
  claim @was_lifted == (old @was_lifted or other.was_lifted)
  claim @wins == old @wins + other.wins

  @wins.extend(other.wins)
  @was_gripped = @was_gripped or other.was_gripped
  @was_lifted = @was_lifted or other.was_lifted
  if other.closest is some((attempt, forces)) { @keep_closest(attempt, forces) }
}

// Each attempt's Misses has chosen its own best, so this only chooses among attempts. Strips aren't
// merged in the attempts' order, which is why a tie has to look at which came first.
fn Record.keep_closest(edit self, attempt: AttemptId, forces: Forces) {
  if @closest is some((other, best)) and not forces.is_better_than(best) {
    if best.is_better_than(forces) or other < attempt { return }
  }

  @closest = (attempt, forces)
}
