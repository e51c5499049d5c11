// A replay as an animated SVG picture, with the cabinet seen from the front and from above. The
// picture is over ten times the size of the film, so it's written out a piece at a time.
//
// A prize's name only ever goes in by way of an Html, which escapes it.
import markup
import ./cabinet { Cabinet, chute_depth }
import ./drawing { View, margin }
import ./machine { Machine }
import ./pile { Pile }
import ./rig { Pen, Rig, longest_path }
import ./space { Vector, cell_mm, tick_ms }
import ./transcript

const ticks_per_frame = 4
const final_pause_ticks = 200

const piece_bytes = 32 * 1024

// The values of something, each with the tick at which it begins.
type Track<T> { ticks: List<Int> = [], values: List<T> = [] }

fn Track.set<T: Equal>(edit self, tick: Int, take value: T) {
  if @values.last() is some(last) and last == value { return }
  @ticks.push(tick)
  @values.push(value)
}

// The frames of about a minute, each with the ticks since the reel's start.
type Reel { start: Int, frames: List<(u16, Rig)> = [] }

const reel_ticks = 8000

pub type Film {
  ticks: Int = 0,
  attempts: Int = 0,
  events_shown: Int = 0,  // in this attempt
  reels: List<Reel> = [],
  corners: List<Track<Vector>>,  // one for each prize
  won_at: List<Int?>,
  captions: Track<Text> = Track {},
}

pub fn Film.new(built: Cabinet) -> Film {
  var film = Film {
    corners: built.stock.map(stocked => Track { ticks: [0], values: [stocked.start] }),
    won_at: List.filled(built.stock.size, none),
  }

  film.add_frame(Machine.new(built, Pile.new(built)))
  film
}

// This has to be called after every tick.
pub fn Film.watch(edit self, built: Cabinet, now: Machine) {
  if now.ticks == 1 {
    @attempts += 1
    @events_shown = 0
    @captions.set(@ticks, "Attempt {@attempts}")
  }

  if now.events.size > @events_shown {
    // A long caption may run off the picture, so the prizes that come to rest go last.
    news = now.events[@events_shown..].sorted_by(event => event is :landed(_))
    words = news.map(event => transcript.describe(built, now, event))
    @captions.set(@ticks, "Attempt {@attempts}: {words.join("; ")}")
    @events_shown = now.events.size
  }

  @ticks += 1
  if @ticks % ticks_per_frame == 0 or now.phase is :finished { @add_frame(now) }
}

fn Film.add_frame(edit self, now: Machine) {
  if @ticks >= @reels.size * reel_ticks { @reels.push(Reel { start: @ticks }) }
  edit reel = @reels[@reels.size - 1]
  pose = Rig.of(now)
  if reel.frames.last()?.1 != pose { reel.frames.push((u16(@ticks - reel.start), pose)) }

  for id in now.pile.disturbed {
    spot = now.pile.spots[id]
    @corners[id].set(@ticks, spot.bounds.low)
    if spot.place is :won and @won_at[id] is none { @won_at[id] = @ticks }
  }
}

fn Film.duration(self) -> Int { @ticks + final_pause_ticks }

pub fn Film.draw<E>(self, built: Cabinet, add: fn([u8]) fails E) {
  size = built.size.times(cell_mm)
  floor = 2 * margin + max(size.y, size.z)
  add(
    drawing.picture_start(
      max(2 * size.x + 3 * margin, 1300),
      floor + chute_depth * cell_mm + margin,
    )
  )
  for (view, left) in [(View.front, margin), (View.top, 2 * margin + size.x)] {
    add(drawing.scene_start(built, view, left, floor))
    for id in far_to_near(built, view) { add(@prize_path(built, id, view)) }
    @draw_rig(built, view, add)
    add(drawing.scene_end)
  }

  for index, words in @captions.values {
    shown = @visibility(@captions.ticks[index], @captions.ticks.get(index + 1))
    caption: Html = "{words}"
    add(
      "<text x=\"{margin}\" y=\"{margin + 10}\" font-size=\"22\" visibility=\"hidden\">{caption.xml()}{shown}</text>\n"
    )
  }

  add(drawing.picture_end)
}

// The prizes that start farthest from the viewer are drawn first.
fn far_to_near(built: Cabinet, view: View) -> List<Int> {
  List
    .filled_by(built.stock.size, id => id)
    .sorted_by(id => if view is :top { built.stock[id].start.z } else { -built.stock[id].start.y })
}

fn Film.prize_path(self, built: Cabinet, id: Int, view: View) -> Text {
  var places = Track<Text> {}
  for index, cell in @corners[id].values {
    places.set(@corners[id].ticks[index], drawing.corner(cell, view))
  }

  title: Html = "<title>{built.prize(id).name}</title>"
  """
    <path d="{drawing.silhouette(built.prize(id).shape, view)}" transform="translate({places.values[0]})" fill="{drawing.color(id)}">{title.xml()}
    {@animation(:position, places)}
    {@visibility(0, @won_at[id])}</path>

    """
}

fn Film.draw_rig<E>(self, built: Cabinet, view: View, add: fn([u8]) fails E) {
  pen = Pen.new(built, view)
  var piece = List.filled(piece_bytes + longest_path, u8(0))
  var size = pen.draw(@reels[0].frames[0].1, edit piece[..longest_path])
  add(`<path d="`)
  add(piece[..size])
  add("""
    " fill="none" stroke="#333" stroke-width="6" stroke-linecap="round" stroke-linejoin="round">
    {animation_start(:outline)}
    """)
  @each_change(view, (_, pose) => {
    if size >= piece_bytes { add(piece[..replace(edit size, 0)]) }
    piece[size] = ';'
    size += 1 + pen.draw(pose, edit piece[size + 1..size + 1 + longest_path])
  })

  piece.truncate(size)
  piece.extend(before_key_times)
  add_key_time(edit piece, 0, @duration())
  @each_change(view, (tick, _) => {
    if piece.size >= piece_bytes {
      add(piece)
      piece.clear()
    }

    piece.push(';')
    add_key_time(edit piece, tick, @duration())
  })

  add(piece)
  add("{@animation_end()}</path>\n")
}

// Shows each frame that looks different from the one before it, with its tick.
fn Film.each_change<E>(self, view: View, show: fn(Int, Rig) fails E) {
  var shown = @reels[0].frames[0].1
  for reel in @reels {
    for (ticks, pose) in reel.frames {
      if not pose.looks_like(shown, view) { show(reel.start + ticks, pose) }
      shown = pose
    }
  }
}

// Returns the animation of something that's seen from one tick until another.
fn Film.visibility(self, start: Int, end: Int?) -> Text {
  var shown = Track<Text> {}
  if start > 0 { shown.set(0, "hidden") }
  shown.set(start, "visible")
  if end is some(tick) { shown.set(tick, "hidden") }
  @animation(:visibility, shown)
}

table Animated | opening: Str {
  position     | `animateTransform attributeName="transform" type="translate"`
  outline      | `animate attributeName="d"`
  visibility   | `animate attributeName="visibility"`
}

fn Film.animation(self, animated: Animated, track: Track<Text>) -> Text {
  var times = List<u8>()
  for index, tick in track.ticks {
    if index > 0 { times.push(';') }
    add_key_time(edit times, tick, @duration())
  }

  "{animation_start(animated)}{track.values.join(";")}{before_key_times}{times.utf8_lossy()}{@animation_end()}"
}

fn animation_start(animated: Animated) -> Text { "<{animated.opening} values=\"" }

const before_key_times = `" keyTimes="`

fn Film.animation_end(self) -> Text {
  "\" dur=\"{@duration() * tick_ms}ms\" calcMode=\"discrete\" repeatCount=\"indefinite\"/>"
}

// Adds a fraction with eight decimal places.
fn add_key_time(edit out: List<u8>, tick: Int, duration: Int) {
  places = tick * 100_000_000 / duration
  out.extend("0.")
  if places >= 10_000_000 { out.extend_number(places, 10) } else { out.extend(places.zero_pad(8)) }
}
