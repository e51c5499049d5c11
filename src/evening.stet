// One evening at a stall: players take turns at a freshly stocked cabinet.
import ./cabinet { Cabinet }
import ./machine { Event, is_won }
import ./pile { Pile }
import ./players { Player, Players }
import ./rail { Rails }
import ./recording { Attempt }
import ./setup { Force }
import ./sight
import ./space { Bounds }

// How many turns or evenings there are, or which evening it is.
pub type Count = Int where 1 <= it <= 1000

// What's the same every evening.
pub type Stall {
  pub readonly built: Cabinet,
  pub readonly queue: read Players,
  pub readonly turns: Count,
  rails: Rails,
}

pub fn Stall.new(built: Cabinet, force: Force, queue: Players, turns: Count) -> Stall {
  claim result.built.finger_force == force

  Stall { built: built.with_force(force), queue, turns, rails: Rails.new(built) }
}

// `player` is a place in the queue, and `target` is a prize's id.
pub data Turn { player: Int, target: Int, attempt: Attempt, events: List<Event> }

pub fn Turn.wins(self) -> Int { @events.count(event => event is :won(_)) }

pub type Evening {
  pub readonly turns: List<Turn> = [],
  pub readonly seen: List<Bool>,  // for each prize, whether a turn began with it in view
  prizes: Pile,
  chance: Chance,
}
  // The turns have one win for each prize that has cleared the chute, and none for any other.
  claim every id: Int {
    count_events(@turns, :won(id)) == Int(is_won(@prizes.spots, id))
  }

pub spec fn count_events(turns: [Turn], event: Event) -> Int {
  turns.sum(turn => turn.events.count_of(event))
}

pub fn Evening.play(stall: Stall, number: Count) -> Evening {
  var night = Evening {
    seen: List.filled(stall.built.stock.size, false),
    prizes: Pile.new(stall.built),
    chance: Chance { number },
  }

  while night.turns.size < stall.turns and night.prizes.spots.any(spot => spot.place is not :won) {
    night.take_turn(stall)
  }

  night
}

fn Evening.take_turn(edit self, stall: Stall) {
  // Nobody aims at a prize that's won or buried.
  claim @turns.last() is some(turn)
    and @turns == old @turns + [turn]
    and sight.is_in_view(old @prizes.spots, turn.target)

  // The turn is played as `play` would, with the prizes where the last one left them.
  claim before Attempt.play(_, played_in, found, _) {
    identical(played_in, stall.built) and identical(found, old @prizes)
  }

  claim last Attempt.play(played, _, _, _) returned ended
    and @turns.last() is some(turn)
    and turn.attempt == played
    and turn.events == ended.events
    and identical(@prizes, ended.pile)

  choices = sight.in_view(@prizes)
  for id in choices { @seen[id] = true }

  player = @turns.size % stall.queue.size
  target = choices[@chance.below(choices.size)]
  attempt = aim(stall.rails, stall.queue[player], @prizes.spots[target].bounds, edit @chance)
  run = attempt.play(stall.built, @prizes, _ => {})
  @turns.push(Turn { player, target, attempt, events: run.events })
  @prizes = run.pile
}

fn aim(rails: Rails, player: Player, target: Bounds, edit chance: Chance) -> Attempt {
  (ideal_right, ideal_back) = rails.ideal_holds_ms(target)
  right = ideal_right + chance.either_way(player.error_ms)
  back = ideal_back + chance.either_way(player.error_ms)
  Attempt.one_way_at_a_time(right, back, player.wait_ms)
}

// Returns a recording that `play` can read.
pub fn Evening.recording(self, stall: Stall) -> Text {
  var text = ""
  for turn in @turns {
    (player, prize) = (stall.queue[turn.player].name, stall.built.prize(turn.target).name)
    text.add("{turn.attempt.text()} # {player} for {prize}\n")
  }

  text
}

// README.md gives this generator, so that anyone can work out an evening's draws.
type Chance { number: Int where 0 <= it < modulus }

const modulus = 2_147_483_647

fn Chance.below(edit self, limit: Int) -> Int {
  require limit > 0

  @number = @number * 48_271 % modulus
  @number % limit
}

// This makes a draw even if `most` is 0.
fn Chance.either_way(edit self, most: Size) -> Int { @below(2 * most + 1) - most }
