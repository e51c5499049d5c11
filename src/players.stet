// Reads a players file. Each line is `NAME ERROR WAIT`.
import ./lines { Mistake, Name }

const max_error_ms = 5000
const max_wait_ms = 60_000

pub data Player {
  name: Name,
  error_ms: Int where 0 <= it <= max_error_ms,  // how far each move's timing can be off
  wait_ms: Int where 0 <= it <= max_wait_ms,    // from the last move to the drop
}

pub type Players = List<Player> where it.size > 0

pub fn parse(text: Str) -> Players {
  var found = List<Player>(), names = Set<Text>()
  for line in lines.split(text) {
    [word, error, wait] = line.words else fail line.mistake("expected `NAME ERROR WAIT`")
    name = line.read_name(word)
    if names.has(name) { fail line.mistake("another player has this name") }
    names.add(name)
    found.push(Player {
      name,
      error_ms: line.read_number(error, "ERROR", 0, max_error_ms),
      wait_ms: line.read_number(wait, "WAIT", 0, max_wait_ms),
    })
  }

  Players.of(found) else fail Mistake { line: none, message: "there are no players" }
}
