import ./cells { cells_in, cells_where }

const heading = "prize toy\ngrams 40\nfriction 70\nat 400 300\n"

fn cells_of(parts: Str) -> List<Vector> { cells_in(parse(heading + parts).prize(0).shape) }

fn complaint(text: Str) -> Text {
  _ = parse(text) catch mistake { return "{mistake.line else 0}: {mistake.message}" }
  "accepted"
}

test "settings and details are read, and comments are skipped" {
  read =
    parse("\u{feff}# A fair\r\nwidth 800 # mm\r\n\r\n" + heading + "box 20 10 5\nfinger_force 9")
  expect read.size.x == 160 and read.finger_force == 9
  expect read.prize(0).name == "toy" and read.prize(0).grams == 40 and read.prize(0).friction == 70
  expect read.stock[0].start == Vector { x: 78, y: 59 }
}

test "each motor gets its own limits, in nanometers and ticks" {
  read = parse("""
    gantry_speed 11\ngantry_acceleration 52\nwinch_speed 13\nwinch_acceleration 54
    {heading}box 5 5 5
    """)
  expect (read.gantry.speed, read.gantry.acceleration) == (110_000, 5200)
  expect (read.winch.speed, read.winch.acceleration) == (130_000, 5400)
}

test "a time limit is a multiple of 10 ms, and 0 means none" {
  toy = heading + "box 5 5 5"
  expect parse(toy).timer.limit_ticks is none
  expect parse("time_limit 0\n{toy}").timer.limit_ticks is none
  expect parse("time_limit 10\n{toy}").timer.limit_ticks == 1
  expect parse("time_limit 600000\n{toy}").timer.limit_ticks == 60_000
  expect complaint("time_limit {each("-10", "5", "600010", "2.5", "soon")}")
    == "1: time_limit has to be a multiple of 10 from 0 to 600000"
  expect complaint("time_limit 0\ntime_limit 0") == "2: time_limit is given twice"
}

test "solids have about the right volume" {
  expect cells_of("box 100 50 200").size == 20 * 10 * 40
  expect (cells_of("ball 100 50 200").size - 4189).abs() < 80
  expect (cells_of("can 100 100 200").size - 12_566).abs() < 120
  expect cells_of("ball 5 5 5").size == 1 and cells_of("ball 10 10 10").size == 8
}

test "parts are placed by the middle of their undersides" {
  expect cells_of("box 15 5 5\nbox 5 5 5 at 5 0 5")
    == [Vector {}, Vector { x: 1 }, Vector { x: 2 }, Vector { x: 2, z: 1 }]
}

test "layers are drawn from above, and stack up" {
  expect cells_of("layer 5 5\no.\n.o\nlayer 5 10\n..\no.")
    == [Vector { x: 1 }, Vector { y: 1 }, Vector { z: 1 }, Vector { z: 2 }]
  expect cells_of("layer 10 5\noo.").size == 8
}

test "a mistake is reported with its line" {
  expect complaint("") == "0: the cabinet has no prizes"
  expect complaint("\nwidth 602") == "2: width has to be a multiple of 5 from 200 to 2000"
  expect complaint("width 600\nwidth 600") == "2: width is given twice"
  expect complaint("width 600 mm") == "1: expected one number, in mm"
  expect complaint("grams 5") == "1: expected a setting or `prize NAME`, but found `grams`"
  expect complaint("width 200").starts_with("0: the chute has to be smaller")
  expect complaint("prize a\u{8}") == "1: a name can't have control characters or direction marks"
  expect complaint(heading.replace("toy", "Bär🧸") + "box 5 5 5") == "accepted"
  expect complaint("prize toy") == "1: this prize needs `grams N`"
  expect complaint("prize toy\ngrams 0") == "2: grams has to be a whole number from 1 to 100000"
  expect complaint(heading) == "1: this prize needs a box, ball, can or layer"
  expect complaint(heading + "prize toy") == "5: another prize has this name"
  expect complaint(heading + "grams 5") == "5: expected `grams N`, once for each prize"
  expect complaint(heading + "cone 5 5 5") == "5: `cone` isn't a setting or part of a prize"
  expect complaint(heading + "box 5 5").starts_with("5: expected `box WIDTH DEPTH HEIGHT`")
  expect complaint(heading + "layer 5 5\n..").starts_with("5: expected rows of o and .")
  expect complaint(heading + "layer 5 5\noo\no") == "7: this row isn't as long as the layer's first"
  expect complaint(heading + "box 320 5 5\nbox 5 5 5 at 160 0 0").starts_with("6: this makes the")
  expect complaint(heading + "box 320 5 5\nbox 5 5 5 at 155 0 0") == "accepted"
  expect complaint("width 400\n" + heading + "box 5 5 5")
    == "2: this prize can't go there: it isn't inside the cabinet's walls"
}

const every_kind_of_line = "depth 400\n" + heading + "can 20 20 10 at 5 -5 0\nlayer 10 5\no.\noo\n"

test "a damaged file is read or refused, and never panics" (position: u8, new_byte: u8?) {
  var bytes = copy every_kind_of_line.bytes
  index = Int(position) % bytes.size
  if new_byte is some(byte) { bytes[index] = byte } else { bytes.truncate(index) }
  _ = complaint(bytes.utf8_lossy())
}

// A round solid has the cells whose centers are inside it.
fn Solid.has(self, size: Vector, cell: Vector) -> Bool {
  radius = size.x * size.y * size.z
  x = (2 * cell.x + 1 - size.x) * size.y * size.z
  y = (2 * cell.y + 1 - size.y) * size.x * size.z
  z = (2 * cell.z + 1 - size.z) * size.x * size.y
  match self {
    :box => true
    :ball => x * x + y * y + z * z <= radius * radius
    :can => x * x + y * y <= radius * radius
  }
}

type Span = Int where 1 <= it <= max_cells_across

test "a solid's masks hold the cells that are inside it" (solid: Solid, x: Span, y: Span, z: Span) {
  size = Vector { x, y, z }
  box = Bounds { low: Vector {}, high: size }
  expect Shape.of_rows(box, (row, layer) => solid.row(size, row, layer))
    == Shape.of(cells_where(box, cell => solid.has(size, cell)))
}
