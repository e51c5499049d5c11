// Plays all the evenings at each finger force, and adds up what happened.
import parallel
import ./cabinet { Cabinet }
import ./evening { Count, Evening, Stall, Turn }
import ./players { Players }
import ./setup { Force }

pub data Score { turns: Int = 0, winning_turns: Int = 0 }

// How many turns aimed at a prize, lifted it and won it, and whether any began with it in view.
pub data Fate { aimed: Int = 0, lifted: Int = 0, won: Int = 0, was_seen: Bool = false }

pub type Tally {
  pub readonly force: Size,
  pub readonly scores: List<Score>,    // one for each player
  pub readonly fates: List<Fate>,      // one for each prize
  pub readonly hauls: List<Int> = [],  // how many prizes each evening won
}

// Returns a tally for each force.
pub fn compare(
  built: Cabinet,
  queue: Players,
  turns: Count,
  evenings: Count,
  forces: [Force],
) -> List<Tally> {
  // No tally depends on the other forces.
  claim result.size == forces.size
  claim every index, force in forces {
    identical(result[index], Tally.at(force, built, queue, turns, evenings))
  }

  forces.map(force => Tally.at(force, built, queue, turns, evenings))
}

// This many evenings are played side by side, and are in memory at once.
const batch_size = 64

fn Tally.at(force: Force, built: Cabinet, queue: Players, turns: Count, evenings: Count) -> Tally {
  stall = Stall.new(built, force, queue, turns)
  var tally = Tally {
    force,
    scores: List.filled(queue.size, Score {}),
    fates: List.filled(built.stock.size, Fate {}),
  }

  while tally.hauls.size < evenings {
    done = tally.hauls.size
    batch = parallel.filled_by(
      min(batch_size, evenings - done),
      index => Evening.play(stall, done + index + 1),
    )
    for night in batch { tally.add(night) }
  }

  tally
}

fn Tally.add(edit self, night: Evening) {
  var haul = 0
  for turn in night.turns {
    wins = turn.events.count(event => event is :won(_))
    @scores[turn.player].turns += 1
    @scores[turn.player].winning_turns += Int(wins > 0)
    note_prizes(edit @fates, turn)
    haul += wins
  }

  for id, is_seen in night.seen {
    if is_seen { @fates[id].was_seen = true }
  }

  @hauls.push(haul)
}

fn note_prizes(edit fates: List<Fate>, turn: Turn) {
  fates[turn.target].aimed += 1
  for event in turn.events {
    if event is :lifted(id) { fates[id].lifted += 1 }
    if event is :won(id) { fates[id].won += 1 }
  }
}
