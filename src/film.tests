import ./plain_film
import ./recording
import ./worlds { Trap, World }

fn expect_drawn_plainly(built: Cabinet, attempts: [recording.Attempt]) {
  var movie = Film.new(built), plain = plain_film.Film.new(built), drawn = List<u8>()
  _ = transcript.replay(built, attempts, now => {
    movie.watch(built, now)
    plain.watch(built, now)
  })

  movie.draw(built, piece => drawn.extend(piece))
  expect drawn.utf8_lossy() == plain.draw(built)
}

test "a heap's film is the plain one" {
  set_time_limit(300s)
  expect_drawn_plainly(worlds.heap(3000), recording.parse(worlds.day).first_items(20))
}

type Press = Int where 0 <= it <= 600

test "any cabinet's film is the plain one, from corner to corner" (
  world: World,
  x: Press,
  y: Press,
) {
  set_time_limit(300s)
  moves = "right:{550 + x} back:{y} drop\nleft+front:900 drop\nright+back:10000 drop"
  expect_drawn_plainly(world.build(), recording.parse(moves))
}

// Returns the captions that a replay's text calls for: each attempt's own, and then one for each
// time at which something happens.
fn captions_for(told: Str) -> List<Text> {
  var captions = List<Text>()
  for index, story in told.split_text("\n\n").filter(part => part.starts_with("attempt ")) {
    captions.push("Attempt {index + 1}")
    lines = story.lines()
    for tick in lines[1..lines.size - 1].chunks_by(line => line.cut_text(" s  ").0) {
      words: List<Text> = tick.filter_map(line => line.cut_text(" s  ").1.map(it => "{it}"))
      in_order = words.filter(it => not it.contains(" comes to rest "))
        + words.filter(it => it.contains(" comes to rest "))
      captions.push("Attempt {index + 1}: {in_order.join("; ")}")
    }
  }

  captions
}

fn expect_all_captioned(built: Cabinet, attempts: [recording.Attempt]) {
  var movie = Film.new(built), drawn = List<u8>()
  told = transcript.replay(built, attempts, now => movie.watch(built, now))
  movie.draw(built, piece => drawn.extend(piece))
  picture = drawn.utf8_lossy()
  shown = picture.lines()
    .filter_map(line => line.cut_text(`visibility="hidden">`).1.map(rest => "{rest.cut('<').0}"))
  expect shown == captions_for(told)
}

test "the captions of a day's play tell all that its text does" {
  set_time_limit(300s)
  expect_all_captioned(
    worlds.heap(1500, each(0, 3000)),
    recording.parse(worlds.day).first_items(60),
  )
}

test "the captions in any cabinet tell all that the text does" (world: World, x: Press, y: Press) {
  set_time_limit(300s)
  expect_all_captioned(world.build(), recording.parse("right:{550 + x} back:{y} drop\n".repeat(2)))
}

test "the captions tell all that the text does when prizes trap each other" (
  trap: Trap,
  wait: Press,
) {
  set_time_limit(300s)
  expect_all_captioned(
    trap.build(),
    recording.parse("right:1500 back:1000 wait:{wait} drop\n".repeat(2)),
  )
}
