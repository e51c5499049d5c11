test "players are read in order, and comments are skipped" {
  expect parse("\u{feff}# Friday\r\nBär 5000 0 # wild\r\n\r\n  ann\t0 60000") == [
    Player { name: "Bär", error_ms: 5000, wait_ms: 0 },
    Player { name: "ann", error_ms: 0, wait_ms: 60_000 },
  ]
}

fn complaint(text: Str) -> Text {
  _ = parse(text) catch mistake { return "{mistake.line else 0}: {mistake.message}" }
  "accepted"
}

test complaint {
  ""                   => "0: there are no players"
  "# ann 1 1\n\n"      => "0: there are no players"
  "ann 1 1\n\nann 2 2" => "3: another player has this name"
  "ann 1 1\nAnn 1 1"   => "accepted"
  "ann 1"              => "1: expected `NAME ERROR WAIT`"
  "ann lee 1 1"        => "1: expected `NAME ERROR WAIT`"
  "ann\u{1b}[8m 1 1"   => "1: a name can't have control characters or direction marks"
  "ann -1 0"           => "1: ERROR has to be a whole number from 0 to 5000"
  "ann 5001 0"         => "1: ERROR has to be a whole number from 0 to 5000"
  "ann 0 60001"        => "1: WAIT has to be a whole number from 0 to 60000"
  "ann 0 1.5"          => "1: WAIT has to be a whole number from 0 to 60000"
}
