// What the input files have in common: lines of words, with comments after a #.

// `line` is none if the mistake isn't on any one line.
pub data Mistake { line: Int?, message: Text }

pub data Line { number: Int, words: List<Text> }

// Names are printed as they are, so none may have a character that a terminal would act on.
pub type Name = Text where not it.char_list().any(symbol => symbol.is_unsafe_to_print())

// A line ends with LF, CR LF or a lone CR. This leaves out the lines that have no words.
pub fn split(text: Str) -> List<Line> {
  var found = List<Line>(), number = 0

  // `lines` only splits at LF and CR LF, so any CR that's left is a lone one. Replacing those first
  // would copy the file, which nearly doubles the time to read a large one.
  for up_to_lf in text.trim_prefix("\u{feff}").lines() {
    for line in up_to_lf.split('\r') {
      number += 1
      (content, _) = line.cut('#')
      words: List<Text> = content.words().map(word => "{word}")
      if not words.is_empty() { found.push(Line { number, words }) }
    }
  }

  found
}

pub fn Line.mistake(self, message: Str) -> Mistake { Mistake { line: @number, message } }

pub fn Line.read_name(self, word: Str) -> Name {
  Name.of(word) else fail @mistake("a name can't have control characters or direction marks")
}

// Reads one of this line's words as a number. `what` names it in the message if it's refused.
pub fn Line.read_number(self, word: Str, what: Str, low: Int, high: Int, multiple: Int = 1) -> Int {
  require multiple > 0
  claim if succeeds { low <= result <= high and result % multiple == 0 }

  if word.to_int() is some(n) and low <= n <= high and n % multiple == 0 { return n }
  kind = if multiple == 1 { "a whole number" } else { "a multiple of {multiple}" }
  fail @mistake("{what} has to be {kind} from {low} to {high}")
}
