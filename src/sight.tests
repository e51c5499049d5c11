import ./cabinet_file

// Each prize is given as its place and its parts.
fn seen(first: Str, second: Str) -> List<Int> {
  details = "grams 9\nfriction 9\nat"
  in_view(Pile.new(cabinet_file.parse("prize a\n{details} {first}\nprize b\n{details} {second}")))
}

test "a middle on the edge of a higher prize is in view" {
  under = "400 300\nbox 40 40 10"
  for place in ["380 300", "420 300", "400 280", "400 320"] {
    expect seen(under, "{place}\nbox 40 40 5") == [0, 1]
  }

  for place in ["385 300", "415 300", "400 285", "400 315"] {
    expect seen(under, "{place}\nbox 40 40 5") == [1]
  }
}

test "a middle that's half a cell inside a higher prize is buried" {
  // It's at 402, 302.
  under = "402 302\nbox 45 45 10"
  expect seen(under, "420 320\nbox 40 40 5") == [1] and seen(under, "385 285\nbox 40 40 5") == [1]
}

test "only boxes and tops count, and equal tops hide nothing" {
  ring = "400 300\nlayer 20 30\nooo\no.o\nooo"
  expect seen(ring, "400 300\nbox 10 10 25") == [0]
  expect seen(ring, "400 300\nbox 10 10 30") == [0, 1]
  expect seen(ring, "400 300\nbox 10 10 35") == [1]
}
