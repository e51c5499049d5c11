// What the SVG pictures share. They're drawn in millimeters.
import ./cabinet { Cabinet, chute_depth }
import ./shape { Shape, take_run }
import ./space { Vector, cell_mm }

pub const margin = 30

const colors = ["#e4572e", "#a9714b", "#2e86de", "#f2b705", "#9b5de5", "#44566c", "#17a398"]

pub fn color(prize: Int) -> Str { colors[prize % colors.size] }

pub type View = top | front

// Returns how far down the picture a point is from the cabinet's origin.
pub fn View.down(self, point: Vector) -> Int {
  if self is :top { -point.y } else { -point.z }
}

pub fn picture_start(width: Int, height: Int) -> Text {
  """
    <svg xmlns="http://www.w3.org/2000/svg" viewBox="0 0 {width} {height}" font-family="sans-serif" font-size="16" fill="#222">
    <rect width="{width}" height="{height}" fill="#fff"/>

    """
}

pub const picture_end = "\n</svg>\n"

// Puts the cabinet's origin at x and y in the picture. What follows is drawn over the cabinet.
pub fn scene_start(built: Cabinet, view: View, x: Int, y: Int) -> Text {
  size = built.size.times(cell_mm)
  chute = built.chute_width * cell_mm
  guard = built.guard_height * cell_mm
  shaft = chute_depth * cell_mm
  backdrop: Text = match view {
    :top => """
      <rect y="{-size.y}" width="{size.x}" height="{size.y}" fill="#f6f3ec" stroke="#666" stroke-width="2"/>
      <rect y="{-chute}" width="{chute}" height="{chute}" fill="#d5d9de"/>
      <path d="M0 {-chute - 2}H{chute + 2}V0" fill="none" stroke="#7fa6c4" stroke-width="5"/>
      <text x="10" y="-10" fill="#666">chute</text>
      """
    :front => """
      <rect y="{-size.z}" width="{size.x}" height="{size.z}" fill="#f6f3ec" stroke="#666" stroke-width="2"/>
      <rect y="{-guard}" width="{chute}" height="{guard}" fill="#7fa6c4" opacity="0.15"/>
      <rect width="{chute}" height="{shaft}" fill="#d5d9de"/>
      <rect x="{chute}" width="{size.x - chute}" height="{shaft}" fill="#8d8578"/>
      <rect x="{chute}" y="{-guard}" width="5" height="{guard}" fill="#7fa6c4"/>
      """
  }

  "<g transform=\"translate({x} {y})\">\n{backdrop}\n"
}

pub const scene_end = "</g>\n"

// Returns the path of a shape's outline, as one rectangle for each run of cells.
pub fn silhouette(shape: Shape, view: View) -> Text {
  bounds = shape.bounds
  var path = ""
  for line in 0..if view is :top { bounds.high.y } else { bounds.high.z } {
    var cells = if view is :top { shape.row_from_above(line) } else { shape.row_from_front(line) }
    while cells != 0 {
      (first, count) = take_run(edit cells)
      run = count * cell_mm
      path.add("M{(first + count) * cell_mm} {-line * cell_mm}h{-run}v{-cell_mm}h{run}z")
    }
  }

  path
}

// Returns the x and y in the picture of a cell's corner.
pub fn corner(cell: Vector, view: View) -> Text { "{cell.x * cell_mm} {view.down(cell) * cell_mm}" }
