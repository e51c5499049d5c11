import ./space { Vector }

type Cell = Int where -100 <= it <= 600
data Corner { x: Cell, y: Cell, z: Cell }

fn Corner.cell(self) -> Bounds { Bounds.of_cell(Vector { x: @x, y: @y, z: @z }) }

fn box_between(corners: (Corner, Corner)) -> Bounds { corners.0.cell().around(corners.1.cell()) }

test "every prize that meets a box is found" (
  filed: List<(Corner, Corner)>,
  asked: (Corner, Corner),
) {
  boxes = filed.map(it => box_between(it)).repeat(9)
  box = box_between(asked)
  var locator = Locator.new(boxes.size)
  for id, bounds in boxes { locator.file(id, bounds) }
  for id, bounds in boxes {
    if bounds.meets(box) { expect locator.find(box, it => it == id) == id }
  }
}

test "a prize is found where it was last filed, or anywhere while it roams" {
  (here, there) = (Bounds.of_cell(Vector {}), Bounds.of_cell(Vector { y: 90 }))
  var locator = Locator.new(70)
  locator.file(69, here)
  expect locator.find(here, _ => true) == 69 and locator.find(there, _ => true) is none
  locator.let_roam(69)
  expect locator.find(there, _ => true) == 69
  locator.file(69, there)
  expect locator.find(here, _ => true) is none and locator.find(there, _ => true) == 69
  locator.file(69, none)
  expect locator.find(there, _ => true) is none
}
