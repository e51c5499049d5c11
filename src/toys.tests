// Prizes that the tests of several modules stock, as lines of a cabinet file. With the standard
// settings, `right:1500 back:1000` stops the gantry over 400, 300.

pub fn toy(name: Str, grams: Int, place: Str, parts: Str) -> Text {
  "prize {name}\ngrams {grams}\nfriction 50\nat {place}\n{parts}\n"
}

pub fn ball(grams: Int = 60, place: Str = "400 300") -> Text {
  toy("ball", grams, place, "ball 80 80 80")
}

// It lies on a ball that's stocked before it.
pub fn lid(grams: Int) -> Text { toy("lid", grams, "400 300", "can 20 20 10") }

// It's longer than the chute is wide.
pub fn oar() -> Text {
  toy("oar", 20, "400 300", "ball 60 60 60\nbox 300 10 10 at 0 0 25")
}

// Its handle is hooked over the guard, and its bowl hangs down the chute, 200 mm below the floor.
pub fn ladle() -> Text {
  toy("ladle", 500, "110 100", "box 190 190 5\nbox 5 20 305 at 90 0 0\nbox 30 20 5 at 105 0 300")
}
