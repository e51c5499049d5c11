// The gantry, the cable and the claw as one SVG path. A replay has one for most of its frames, so
// they're put together from numbers that were spelled out beforehand.
import ./cabinet { Cabinet }
import ./claw { finger_count, hub_height }
import ./drawing { View }
import ./machine { Machine }
import ./space { Vector, cell_mm, mm }

// In millimeters.
pub type Rig { gantry_x: u16, gantry_y: u16, x: u16, y: u16, z: u16, openings: [u8; finger_count] }

pub fn Rig.of(now: Machine) -> Rig {
  Rig {
    gantry_x: u16(now.gantry_x.position / mm),
    gantry_y: u16(now.gantry_y.position / mm),
    x: u16(now.at.x * cell_mm),
    y: u16(now.at.y * cell_mm),
    z: u16(now.at.z * cell_mm),
    openings: claw.for_each_finger(finger => u8(now.openings[finger])),
  }
}

// Returns true if both have the same path. The back finger is seen edge on from the front.
pub fn Rig.looks_like(self, other: Rig, view: View) -> Bool {
  (@gantry_x, @x, @openings[1], @openings[2])
      == (other.gantry_x, other.x, other.openings[1], other.openings[2])
    and match view {
      :front => @z == other.z
      :top => (@gantry_y, @y, @openings[0]) == (other.gantry_y, other.y, other.openings[0])
    }
}

// The most bytes that drawing one path can touch.
pub const longest_path = 256

// Up to eight bytes of text.
data Word { bytes: u64, size: Int where 0 <= it <= 8 }

fn Word.of(text: Str) -> Word {
  Word { bytes: text.bytes.load_le64_padded(), size: text.size }
}

const beam = Word.of("h-25h50")

// In millimeters, to the right and up the picture.
data Offset { right: i16, up: i16 }

fn Offset.of(joint: Vector, view: View) -> Offset {
  Offset { right: i16(joint.x.floor_div(mm)), up: i16((-view.down(joint)).floor_div(mm)) }
}

pub type Pen {
  view: View,
  gantry_height: u16,
  hub_rise: u16,
  joints: List<[Offset; 3]>,  // for each opening, and then each finger
  rights: List<Word>,         // from "L0 "
  ups: List<Word>,
}

pub fn Pen.new(built: Cabinet, view: View) -> Pen {
  size = built.size.times(cell_mm)
  Pen {
    view,
    gantry_height: u16(size.z),
    hub_rise: if view is :front { u16((built.claw.length + hub_height) * cell_mm) } else { 0 },
    joints: List.filled_by((built.claw.open + 1) * finger_count, pose => {
      joints = built.claw.joints(pose % finger_count, pose / finger_count)
      [Offset.of(joints[0], view), Offset.of(joints[1], view), Offset.of(joints[2], view)]
    }),
    rights: List.filled_by(size.x + 1, x => Word.of("L{x} ")),
    ups: List.filled_by(1 - view.down(size), up => Word.of("{-up}")),
  }
}

// Writes the path at the start of `out`, and returns its size.
pub fn Pen.draw(self, rig: Rig, edit out: [u8]) -> Int {
  require out.size == longest_path

  (gantry_up, up) = if @view is :top { (rig.gantry_y, rig.y) } else { (@gantry_height, rig.z) }
  hub_up = Int(up) + @hub_rise
  var size = @move_to(edit out, 0, rig.gantry_x, gantry_up)
  size = put(edit out, size, beam)
  size = @move_to(edit out, size, rig.gantry_x, gantry_up)
  size = @line_to(edit out, size, rig.x, hub_up)
  for finger, opening in rig.openings {
    size = @move_to(edit out, size, rig.x, hub_up)
    for joint in @joints[Int(opening) * finger_count + finger] {
      size = @line_to(edit out, size, Int(rig.x) + joint.right, Int(up) + joint.up)
    }
  }

  size
}

// Each of these writes at `at`, and returns where it ended.
inline fn Pen.move_to(self, edit out: [u8], at: Size, x: Int, up: Int) -> Size {
  end = @line_to(edit out, at, x, up)
  out[at] = 'M'
  end
}

inline fn Pen.line_to(self, edit out: [u8], at: Size, x: Int, up: Int) -> Size {
  middle = put(edit out, at, @rights[x])
  put(edit out, middle, @ups[up])
}

inline fn put(edit out: [u8], at: Size, word: Word) -> Size {
  out.store_le64(at, word.bytes)
  at + word.size
}
