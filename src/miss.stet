// Grips that were too weak for their prizes. Of two, the better is the one that bore the larger
// share of its load, or the earlier if they tie.
import ./pile { Forces, Hold }

pub data Miss { hold: Hold, forces: Forces }

// One attempt's best miss on each prize, in the order that those happened.
pub type Misses { pub readonly by_prize: List<Miss> = [] }

pub fn Misses.new() -> Misses { Misses {} }

pub inline fn Misses.note(edit self, latest: Miss) {
  if @by_prize.find_where(earlier => earlier.hold.prize == latest.hold.prize) is some(index) {
    if not latest.forces.is_better_than(@by_prize[index].forces) { return }
    _ = @by_prize.remove(index)
  }

  @by_prize.push(latest)
}

// Returns the one that a replay tells of. It may have had no support, since a player still wants to
// know what the fingers slid off.
pub fn Misses.best(self) -> Miss? {
  var best = try @by_prize.first()
  for later in @by_prize {
    if later.forces.is_better_than(best.forces) { best = later }
  }

  best
}

// Returns true if the map counts this as a grip on its prize. One with no support says nothing of
// how much more force would lift the prize. Nor could the map find them all, since a lone finger
// supports nothing, and a scout only feels where two could touch.
pub fn Miss.counts_on_map(self) -> Bool { @forces.support > 0 }
