// A crowd's tallies as text: a row for each force, and the prizes that it never won.
import unicode
import ./cabinet { Cabinet }
import ./crowd { Score, Tally }
import ./players { Players }

pub fn text(built: Cabinet, queue: Players, tallies: [Tally]) -> Text {
  var heading: List<Text> = ["force"]
  for player in queue { heading.push(player.name) }
  heading.append(["fewest", "mean", "most"])

  alignments = List.filled(heading.size, unicode.Align.right)
  var out = unicode.format_table([heading] + tallies.map(row), alignments)
  for tally in tallies { out.add(never_won(built, tally)) }
  out
}

fn row(tally: Tally) -> List<Text> {
  (some(fewest), some(most)) =
    (tally.hauls.min(), tally.hauls.max()) else panic("no evening was played")
  var cells: List<Text> = ["{tally.force}"]
  for score in tally.scores { cells.push(share(score)) }
  cells + ["{fewest}", to_tenths(tally.hauls.sum(), tally.hauls.size), "{most}"]
}

fn share(score: Score) -> Text {
  if score.turns == 0 { "-" } else { to_tenths(100 * score.winning_turns, score.turns) + "%" }
}

// Divides, and rounds down.
fn to_tenths(total: Int, count: Int) -> Text {
  tenths = 10 * total / count
  "{tenths / 10}.{tenths % 10}"
}

fn never_won(built: Cabinet, tally: Tally) -> Text {
  var listed = ""
  for id, fate in tally.fates {
    if fate.won > 0 { continue }
    buried = if fate.was_seen { "" } else { ", always buried" }
    listed.add("  {built.prize(id).name}: aimed {fate.aimed}, lifted {fate.lifted}{buried}\n")
  }

  if listed.is_empty() { "" } else { "\nNever won at {tally.force} mN:\n{listed}" }
}
