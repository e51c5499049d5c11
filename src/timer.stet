// The limit on each attempt's moves and waits. Times are counted from the start of the attempt.
import ./space { tick_ms }

// `limit_ticks` is none if players may take as long as they like.
pub data Timer { limit_ticks: Size? }

// A limit of 0 means none.
pub fn Timer.of_ms(limit: Size) -> Timer {
  Timer { limit_ticks: if limit == 0 { none } else { limit / tick_ms } }
}

pub fn Timer.limit_ms(self) -> Int? { @limit_ticks.map(limit => limit * tick_ms) }

// Returns true if a player may aim and wait for this long.
pub fn Timer.allows(self, ticks: Int) -> Bool {
  limit = @limit_ticks else return true
  ticks <= limit
}

// Returns when the claw drops for a player who means to aim and wait for this long.
pub fn Timer.cut_short(self, ticks: Int) -> Int {
  if @limit_ticks is some(limit) and ticks > limit { limit } else { ticks }
}

// Returns true if there's a time limit, and these milliseconds are over it.
pub spec fn Timer.is_late(self, ms: Int) -> Bool {
  @limit_ticks is some(limit) and ms > limit * tick_ms
}
