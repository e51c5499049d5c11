// Reads a cabinet file, whose format is in README.md.
import ./cabinet { Cabinet }
import ./lines { Line, Mistake, Name }
import ./prize { Friction, Grams, Prize }
import ./setup { Setting, Settings }
import ./shape { Shape, max_cells_across }
import ./space { Bounds, Vector, cell_mm }

const max_prize_mm = max_cells_across * cell_mm

// A prize whose lines are still being read.
type Draft {
  heading: Line,
  name: Name,
  grams: Grams? = none,
  friction: Friction? = none,
  place: (Int, Int)? = none,
  body: Shape? = none,
  bounds: Bounds? = none,  // includes the blank squares of its layers
}

type Solid = box | ball | can

pub fn parse(text: Str) -> Cabinet {
  var settings = Settings.standard(), drafts = List<Draft>()
  all_lines = lines.split(text)
  var next = 0
  while next < all_lines.size {
    line = all_lines[next]
    rows = rows_at_start(all_lines[next + 1..])
    next += 1
    if Setting.from_name(line.words[0]) is some(setting) {
      read_setting(edit settings, setting, line)
    } else if line.words[0] == "prize" {
      [_, word] = line.words else fail line.mistake("expected `prize NAME`, with a one-word name")
      name = line.read_name(word)
      if drafts.any(draft => draft.name == name) {
        fail line.mistake("another prize has this name")
      }

      drafts.push(Draft { heading: line, name })
    } else if drafts.is_empty() {
      fail line.mistake("expected a setting or `prize NAME`, but found `{line.words[0]}`")
    } else if line.words[0] == "layer" {
      drafts[drafts.size - 1].read_layer(line, rows)
      next += rows.size
    } else {
      drafts[drafts.size - 1].read_detail(line)
    }
  }

  var built = Cabinet.new(settings) catch misfit {
    fail Mistake { line: none, message: misfit.message }
  }

  if drafts.is_empty() {
    fail Mistake { line: none, message: "the cabinet has no prizes" }
  }

  for edit draft in drafts { draft.add_to(edit built) }
  built
}

fn read_setting(edit settings: Settings, setting: Setting, line: Line) {
  [_, word] = line.words else fail line.mistake("expected one number, in {setting.unit}")
  if settings.is_given(setting) { fail line.mistake("{setting.name} is given twice") }
  value = line.read_number(word, setting.name, setting.low, setting.high, setting.multiple)
  settings.set(setting, value)
}

fn Draft.read_detail(edit self, line: Line) {
  match line.words {
    ["grams", word] if @grams is none => @grams = line.read_number(word, "grams", 1, 100_000)
    ["friction", word] if @friction is none =>
      @friction = line.read_number(word, "friction", 0, 200)
    ["at", x, y] if @place is none => {
      @place = (
        line.read_number(x, "X", 0, Setting.width.high),
        line.read_number(y, "Y", 0, Setting.depth.high),
      )
    }
    ["grams", ..] => fail line.mistake("expected `grams N`, once for each prize")
    ["friction", ..] => fail line.mistake("expected `friction N`, once for each prize")
    ["at", ..] => fail line.mistake("expected `at X Y`, once for each prize")
    else => @read_solid(line)
  }
}

fn Draft.read_solid(edit self, line: Line) {
  word = line.words[0]
  solid =
    Solid.from_name(word) else fail line.mistake("`{word}` isn't a setting or part of a prize")
  base = match line.words {
    [_, _, _, _] => Vector {}
    [_, _, _, _, "at", x, y, z] => read_vector(line, [x, y, z], "an offset", -max_prize_mm)
    else => fail line.mistake("expected `{word} WIDTH DEPTH HEIGHT`, which `at X Y Z` may follow")
  }

  size = read_vector(line, line.words[1..4], "a size", cell_mm)
  @add_part(line, size, base, (y, z) => solid.row(size, y, z))
}

// Each row is drawn as it looks from above, so the first is at the back.
fn Draft.read_layer(edit self, line: Line, rows: [Line]) {
  [_, square, thickness] = line.words else fail line.mistake("expected `layer SQUARE THICKNESS`")
  scale = read_cells(line, square, "a size", cell_mm)
  height = read_cells(line, thickness, "a size", cell_mm)
  if not rows.any(row => row.words[0].has('o')) {
    fail line.mistake("expected rows of o and . below this line, with at least one o")
  }

  width = rows[0].words[0].size
  if rows.first_where(row => row.words[0].size != width) is some(row) {
    fail row.mistake("this row isn't as long as the layer's first")
  }

  size = Vector { x: width * scale, y: rows.size * scale, z: height }
  base = Vector { z: @bounds?.high.z else 0 }
  @add_part(line, size, base, (y, _) => drawn_row(rows[rows.size - 1 - y / scale].words[0], scale))
}

fn drawn_row(squares: Str, scale: Int) -> u64 {
  var mask: u64 = 0
  for index, square in squares.bytes {
    if square == 'o' { mask |= shape.run_of_cells(index * scale, scale) }
  }

  mask
}

// `base` is where the middle of the part's underside goes. `row` is asked for the mask at each y
// and z of the part, counted from its corner.
fn Draft.add_part(edit self, line: Line, size: Vector, base: Vector, row: fn(Int, Int) -> u64) {
  part = Bounds { low: Vector {}, high: size }
  corner = base.minus(Vector { x: size.x / 2, y: size.y / 2 })
  whole = part.moved(corner).around(@bounds else part.moved(corner))
  extent = whole.size()
  if max(max(extent.x, extent.y), extent.z) > max_cells_across {
    fail line.mistake("this makes the prize more than {max_prize_mm} mm wide, deep or tall")
  }

  @bounds = whole
  piece = Shape.of_rows(part, row).moved(corner)
  @body = if @body is some(earlier) { earlier.joined(piece) } else { piece }
}

fn Draft.add_to(edit self, edit built: Cabinet) {
  grams = @grams else fail @heading.mistake("this prize needs `grams N`")
  friction = @friction else fail @heading.mistake("this prize needs `friction N`")
  (x, y) = @place else fail @heading.mistake("this prize needs `at X Y`")
  body = @body.take() else fail @heading.mistake("this prize needs a box, ball, can or layer")
  built.add_prize(Prize.new(@name, grams, friction, body), x, y) catch misfit {
    fail @heading.mistake("this prize can't go there: {misfit.message}")
  }
}

// A round solid has the cells whose centers are inside it.
fn Solid.row(self, size: Vector, row: Int, layer: Int) -> u64 {
  radius = size.x * size.y * size.z
  y = (2 * row + 1 - size.y) * size.x * size.z
  z = (2 * layer + 1 - size.z) * size.x * size.y
  x_squared = match self {
    :box => radius * radius
    :ball => radius * radius - y * y - z * z
    :can => radius * radius - y * y
  }

  if x_squared < 0 { return 0 }
  gap = (size.x - x_squared.isqrt() / (size.y * size.z)) / 2
  shape.run_of_cells(gap, size.x - 2 * gap)
}

fn rows_at_start(rest: [Line]) -> [Line] {
  rest[..rest.find_where(line => not is_row(line)) else rest.size]
}

fn is_row(line: Line) -> Bool {
  line.words.size == 1 and line.words[0].bytes.all(symbol => symbol is 'o' | '.')
}

fn read_vector(line: Line, words: [Text], what: Str, low: Int) -> Vector {
  Vector {
    x: read_cells(line, words[0], what, low),
    y: read_cells(line, words[1], what, low),
    z: read_cells(line, words[2], what, low),
  }
}

fn read_cells(line: Line, word: Str, what: Str, low: Int) -> Int {
  line.read_number(word, what, low, max_prize_mm, cell_mm) / cell_mm
}
