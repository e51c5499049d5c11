// The plain version of film.stet, which keeps the text of every frame. It's kept slow on purpose.
import markup
import ./cabinet { Cabinet, chute_depth }
import ./claw { finger_count, hub_height }
import ./drawing { View, margin }
import ./machine { Machine }
import ./pile { Pile }
import ./space { Vector, cell_mm, cell_size, mm, tick_ms }
import ./transcript

const ticks_per_frame = 4
const final_pause_ticks = 200

// The values of one attribute, each with the tick at which it begins.
type Track { changes: List<(Int, Text)> = [] }

// What moves in one view: the gantry, cable and claw as one path, and each prize's corner.
type Reel { view: View, rig: Track = Track {}, prizes: List<Track> }

pub type Film {
  ticks: Int = 0,
  attempts: Int = 0,
  events_shown: Int = 0,  // in this attempt
  front: Reel,
  top: Reel,
  visibilities: List<Track>,  // one for each prize
  captions: Track = Track {},
}

pub fn Film.new(built: Cabinet) -> Film {
  tracks = List.filled(built.stock.size, Track {})
  var film = Film {
    front: Reel { view: :front, prizes: tracks },
    top: Reel { view: :top, prizes: tracks },
    visibilities: tracks,
  }

  film.add_frame(built, Machine.new(built, Pile.new(built)))
  film
}

// This has to be called after every tick.
pub fn Film.watch(edit self, built: Cabinet, now: Machine) {
  if now.ticks == 1 {
    @attempts += 1
    @events_shown = 0
    @captions.set(@ticks, "Attempt {@attempts}")
  }

  if now.events.size > @events_shown {
    news = now.events[@events_shown..]
    in_order =
      news.filter(event => event is not :landed(_)) + news.filter(event => event is :landed(_))
    words = in_order.map(event => transcript.describe(built, now, event))
    @captions.set(@ticks, "Attempt {@attempts}: {words.join("; ")}")
    @events_shown = now.events.size
  }

  @ticks += 1
  if @ticks % ticks_per_frame == 0 or now.phase is :finished { @add_frame(built, now) }
}

fn Film.add_frame(edit self, built: Cabinet, now: Machine) {
  @front.add_frame(built, now, @ticks)
  @top.add_frame(built, now, @ticks)
  for id, spot in now.pile.spots {
    @visibilities[id].set(@ticks, if spot.place is :won { "hidden" } else { "visible" })
  }
}

fn Reel.add_frame(edit self, built: Cabinet, now: Machine, tick: Int) {
  @rig.set(tick, rig_path(built, now, @view))
  for id, spot in now.pile.spots {
    @prizes[id].set(tick, drawing.corner(spot.bounds.low, @view))
  }
}

fn rig_path(built: Cabinet, now: Machine, view: View) -> Text {
  gantry = Vector {
    x: now.gantry_x.position,
    y: now.gantry_y.position,
    z: built.size.z * cell_size,
  }

  origin = now.at.times(cell_size)
  hub = origin.raised((built.claw.length + hub_height) * cell_size)
  var path = "M{point(gantry, view)}h-25h50M{point(gantry, view)}L{point(hub, view)}"
  for finger in 0..finger_count {
    path.add("M{point(hub, view)}")
    for joint in built.claw.joints(finger, now.openings[finger]) {
      path.add("L{point(origin.plus(joint), view)}")
    }
  }

  path
}

fn point(position: Vector, view: View) -> Text { "{position.x / mm} {view.down(position) / mm}" }

pub fn Film.draw(self, built: Cabinet) -> Text {
  size = built.size.times(cell_mm)
  duration = @ticks + final_pause_ticks
  floor = 2 * margin + max(size.y, size.z)
  var content: List<Html> = [
    scene(built, :front, margin, floor, @draw_reel(built, @front, duration)),
    scene(built, :top, 2 * margin + size.x, floor, @draw_reel(built, @top, duration)),
  ]

  for index, (start, words) in @captions.changes {
    var shown = Track {}
    if start > 0 { shown.set(0, "hidden") }
    shown.set(start, "visible")
    if @captions.changes.get(index + 1) is some((end, _)) { shown.set(end, "hidden") }
    content.push(
      "<text x=\"{margin}\" y=\"{margin + 10}\" font-size=\"22\" visibility=\"hidden\">{words}{shown.animation(:visibility, duration)}</text>\n"
    )
  }

  picture(max(2 * size.x + 3 * margin, 1300), floor + chute_depth * cell_mm + margin, content)
}

fn Film.draw_reel(self, built: Cabinet, reel: Reel, duration: Int) -> List<Html> {
  // The prizes that start farthest from the viewer are drawn first.
  far_to_near = List.filled_by(built.stock.size, id => id).sorted_by(id => if reel.view is :top {
    built.stock[id].start.z
  } else {
    -built.stock[id].start.y
  })

  var parts = List<Html>()
  for id in far_to_near {
    track = reel.prizes[id]
    parts.push("""
      <path d="{drawing.silhouette(built.prize(id).shape, reel.view)}" transform="translate({track.first()})" fill="{drawing.color(id)}"><title>{built.prize(id).name}</title>
      {track.animation(:position, duration)}
      {@visibilities[id].animation(:visibility, duration)}</path>

      """)
  }

  parts.push("""
    <path d="{reel.rig.first()}" fill="none" stroke="#333" stroke-width="6" stroke-linecap="round" stroke-linejoin="round">
    {reel.rig.animation(:outline, duration)}</path>

    """)
  parts
}

fn Track.set(edit self, tick: Int, take value: Text) {
  if @changes.last() is some((_, last)) and last == value { return }
  @changes.push((tick, value))
}

fn Track.first(self) -> Str { @changes[0].1 }

table Animated | opening: Str {
  position     | `animateTransform attributeName="transform" type="translate"`
  outline      | `animate attributeName="d"`
  visibility   | `animate attributeName="visibility"`
}

// Html refuses data in an animation's values, so this isn't escaped. The tracks that come here hold
// only numbers, path commands and fixed words. Captions, which have prizes' names, never do.
fn Track.animation(self, animated: Animated, duration: Int) -> Html {
  values = @changes.map(change => change.1).join(";")
  fractions =
    @changes.map(change => "0.{(change.0 * 100_000_000 / duration).zero_pad(8)}").join(";")
  markup.any_html("""
    <{animated.opening} values="{values}" keyTimes="{fractions}" dur="{duration * tick_ms}ms" calcMode="discrete" repeatCount="indefinite"/>
    """)
}

fn picture(width: Int, height: Int, content: [Html]) -> Text {
  drawing.picture_start(width, height) + Html.join(content).xml() + drawing.picture_end
}

fn scene(built: Cabinet, view: View, x: Int, y: Int, content: [Html]) -> Html {
  markup.any_html(
    drawing.scene_start(built, view, x, y) + Html.join(content).text() + drawing.scene_end
  )
}
