// Plays all the evenings at each finger force, and adds up what happened.
import parallel
import ./cabinet { Cabinet }
import ./evening { Count, Evening, Stall, Turn, count_events }
import ./machine { Event }
import ./players { Players }
import ./setup { Force }

pub data Score { turns: Int = 0, winning_turns: Int = 0 }

// How many turns aimed at a prize, lifted it and won it, and whether any began with it in view.
pub data Fate { aimed: Int = 0, lifted: Int = 0, won: Int = 0, was_seen: Bool = false }

pub type Tally {
  pub readonly force: Size,
  pub readonly scores: List<Score>,                   // one for each player
  pub readonly fates: List<Fate>,                     // one for each prize
  pub readonly hauls: List<Int> = [],                 // how many prizes each evening won
  nights: ProofOnly<List<Evening>> = proof_only([]),  // all that were added
}
  // Each count is exactly what the evenings' turns did.
  claim every id, fate in @fates {
    fate.aimed == @nights.sum(night => count_aims(night.turns, id))
      and fate.lifted == @nights.sum(night => count_events(night.turns, :lifted(id)))
      and fate.won == @nights.sum(night => count_events(night.turns, :won(id)))
      and fate.was_seen == @nights.any(night => night.seen.get(id) == true)
  }

  claim every player, score in @scores {
    score.turns == @nights.sum(night => count_turns(night.turns, player))
      and score.winning_turns == @nights.sum(night => count_winning_turns(night.turns, player))
  }

  claim @hauls.size == @nights.size
  claim every index, night in @nights { @hauls[index] == night.turns.sum(turn => turn.wins()) }

spec fn count_aims(turns: [Turn], id: Int) -> Int { turns.count(turn => turn.target == id) }

spec fn count_turns(turns: [Turn], player: Int) -> Int {
  turns.count(turn => turn.player == player)
}

spec fn count_winning_turns(turns: [Turn], player: Int) -> Int {
  turns.count(turn => turn.player == player and turn.wins() > 0)
}

// Returns a tally for each force.
pub fn compare(
  built: Cabinet,
  queue: Players,
  turns: Count,
  evenings: Count,
  forces: [Force],
) -> List<Tally> {
  // No tally depends on the other forces.
  claim result.size == forces.size
  claim every index, force in forces {
    identical(result[index], Tally.at(force, built, queue, turns, evenings))
  }

  forces.map(force => Tally.at(force, built, queue, turns, evenings))
}

// This many evenings are played side by side, and are in memory at once.
const batch_size = 64

fn Tally.at(force: Force, built: Cabinet, queue: Players, turns: Count, evenings: Count) -> Tally {
  // Each evening is counted once, and is the one that `--record` prints.
  claim result.force == force and result.nights.size == evenings
  claim every index, night in result.nights {
    identical(night, Evening.play(Stall.new(built, force, queue, turns), index + 1))
  }

  stall = Stall.new(built, force, queue, turns)
  var tally = Tally {
    force,
    scores: List.filled(queue.size, Score {}),
    fates: List.filled(built.stock.size, Fate {}),
  }

  while tally.hauls.size < evenings {
    done = tally.hauls.size
    batch = parallel.filled_by(
      min(batch_size, evenings - done),
      index => Evening.play(stall, done + index + 1),
    )
    for night in batch { tally.add(night) }
  }

  tally
}

fn Tally.add(edit self, night: Evening) {
  claim @force == old @force and identical(@nights, old @nights + [night])

  note_players(edit @scores, night.turns)
  note_prizes(edit @fates, night.turns)
  for id, edit fate in @fates { fate.was_seen = fate.was_seen or night.seen[id] }
  @hauls.push(night.turns.sum(turn => turn.wins()))
  @nights = proof_only(@nights + [night])
}

fn note_players(edit scores: [Score], turns: [Turn]) {
  claim adds_to_scores(old scores, scores, turns)

  for turn in turns {
    scores[turn.player].turns += 1
    scores[turn.player].winning_turns += Int(turn.wins() > 0)
  }
}

spec fn adds_to_scores(before: [Score], after: [Score], turns: [Turn]) -> Bool {
  after.size == before.size and every player, score in before {
    after[player].turns == score.turns + count_turns(turns, player)
      and after[player].winning_turns == score.winning_turns + count_winning_turns(turns, player)
  }
}

fn note_prizes(edit fates: [Fate], turns: [Turn]) {
  claim adds_to_fates(old fates, fates, turns)

  for done, turn in turns {
    invariant adds_to_fates(old fates, fates, turns[..done])

    fates[turn.target].aimed += 1
    note_events(edit fates, turn.events)
  }
}

spec fn adds_to_fates(before: [Fate], after: [Fate], turns: [Turn]) -> Bool {
  after.size == before.size and every id, fate in before {
    after[id].aimed == fate.aimed + count_aims(turns, id)
      and after[id].lifted == fate.lifted + count_events(turns, :lifted(id))
      and after[id].won == fate.won + count_events(turns, :won(id))
      and after[id].was_seen == fate.was_seen
  }
}

fn note_events(edit fates: [Fate], events: [Event]) {
  claim every id, fate in old fates {
    fates[id].lifted == fate.lifted + events.count_of(:lifted(id))
      and fates[id].won == fate.won + events.count_of(:won(id))
      and (fates[id].aimed, fates[id].was_seen) == (fate.aimed, fate.was_seen)
  }

  for event in events {
    if event is :lifted(id) { fates[id].lifted += 1 }
    if event is :won(id) { fates[id].won += 1 }
  }
}
