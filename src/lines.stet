// What sources and plans have in common: lines of words, where # begins a comment, and the last
// line is `end`.
import ./amount { Amount, Weight }

pub data Mistake { line: Int, message: Text }

Mistake is Shown {
  fn text(self) -> Text { "line {@line}: {@message}" }
}

pub data Line { number: Int, words: List<Text> }

pub const cut_short = "the file may be cut short: if it's whole, add `end` as its last line"

// Returns the lines above the `end`, apart from the blank ones.
pub fn split(text: Str) -> List<Line> {
  var lines = List<Line>()
  for index, line in text.trim_prefix("\u{feff}").lines() {
    if line.trim().chars.any(char => ends_line(char)) {
      fail Mistake { line: index + 1, message: "a line has to end with LF or CR LF" }
    }

    words = line.cut('#').0.words().map(word => Text(word))
    if not words.is_empty() { lines.push(Line { number: index + 1, words }) }
  }

  above_end(lines)
}

// No other line of a source or a plan begins with these letters, so a cut can't leave a false end.
fn above_end(take lines: List<Line>) -> List<Line> {
  end = lines.find_where(line => line.words is ["end"])
    else fail Mistake { line: lines.last()?.number else 1, message: cut_short }
  if lines.get(end + 1) is some(extra) { fail extra.mistake("only comments may follow `end`") }
  lines.truncate(end)
  lines
}

// An editor may begin a new line at any of these, so a comment could hide what looks like a load.
fn ends_line(char: Char) -> Bool {
  char is '\r' | '\u{b}' | '\u{c}' | '\u{85}' | '\u{2028}' | '\u{2029}'
}

// Every file begins by naming its aircraft type, so that two types' files can't be mixed up.
pub fn aircraft_name(lines: [Line]) -> Text {
  message = "expected `aircraft NAME` first"
  first = lines.first() else fail Mistake { line: 1, message }
  ["aircraft", name] = first.words else fail first.mistake(message)
  first.name(name)
}

pub fn Line.mistake(self, message: Str) -> Mistake { Mistake { line: @number, message } }

pub fn Line.name(self, word: Str) -> Text {
  if not is_name(word) { fail @mistake("a name has to be printable ASCII") }
  word
}

pub fn is_name(word: [u8]) -> Bool {
  not word.is_empty() and word.all(byte => '!' <= byte <= '~' and byte != '#')
}

pub fn Line.amount(self, word: Str) -> Amount {
  amount.parse(word) else fail @mistake(
    "expected a number from -100000000 to 100000000 with at most 3 decimal places, not {word}"
  )
}

pub fn Line.weight(self, word: Str) -> Weight {
  Weight.of(@amount(word)) else fail @mistake("a weight can't be negative")
}
