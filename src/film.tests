import ./plain_film
import ./recording
import ./worlds { World }

fn expect_drawn_plainly(built: Cabinet, attempts: [recording.Attempt]) {
  var movie = Film.new(built), plain = plain_film.Film.new(built), drawn = List<u8>()
  _ = transcript.replay(built, attempts, now => {
    movie.watch(built, now)
    plain.watch(built, now)
  })

  movie.draw(built, piece => drawn.extend(piece))
  expect drawn.utf8_lossy() == plain.draw(built)
}

test "a heap's film is the plain one" {
  set_time_limit(300s)
  expect_drawn_plainly(worlds.heap(3000), recording.parse(worlds.day).first_items(20))
}

type Press = Int where 0 <= it <= 600

test "so is any other cabinet's, from corner to corner" (world: World, x: Press, y: Press) {
  set_time_limit(300s)
  moves = "right:{550 + x} back:{y} drop\nleft+front:900 drop\nright+back:10000 drop"
  expect_drawn_plainly(world.build(), recording.parse(moves))
}
