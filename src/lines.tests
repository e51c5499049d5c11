table Ending | bytes: Str {
  lf         | "\n"
  cr         | "\r"
  cr_lf      | "\r\n"
}

data Written { words: Int where 0 <= it <= 2, has_comment: Bool, ending: Ending }

test "lines keep their words and numbers, however each one ends" (
  file: List<Written>,
  is_last_ended: Bool,
) {
  var text = "", expected = List<Line>()
  for index, line in file {
    words: List<Text> = List.filled_by(line.words, place => "word{index}.{place}")
    if not words.is_empty() { expected.push(Line { number: index + 1, words }) }
    text.add(words.join(" "))
    if line.has_comment { text.add("# a note") }

    // Otherwise the two ends would be one CR LF.
    if line.ending is :lf and text.ends_with("\r") { text.add(" ") }
    if is_last_ended or index + 1 < file.size { text.add(line.ending.bytes) }
  }

  expect split(text) == expected
}
