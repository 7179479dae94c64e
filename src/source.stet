// What kitchen files and recipes have in common: numbered lines, and mistakes that point to one.
import unicode

// The line is none if the mistake is that something is missing from the whole file.
pub data Mistake { line: Int?, message: Text }

// `indent` is the width of the white space that came before the text.
pub data Line { number: Int, text: Text, indent: Int = 0 }

const tab_width = 4

// Each run of white space becomes one space. Other control characters are refused, since the
// wording is printed to a terminal as it is.
pub fn lines(file: Str) -> List<Line> {
  var found = List<Line>()
  for index, saved in file.lines() {
    // If files were joined, a byte-order mark can begin any line.
    raw = saved.trim_prefix("\u{feff}")
    line = Line { number: index + 1, text: unicode.words(raw).join(" "), indent: indent_of(raw) }
    if line.text.has_controls() { fail line.mistake("this line has a control character in it") }
    found.push(line)
  }

  found
}

fn indent_of(raw: Str) -> Int {
  (margin, _) = unicode.split_prefix_where(raw, char => char.is_space())
  margin.replace("\t", " ".repeat(tab_width)).char_count()
}

pub fn Line.mistake(self, message: Str) -> Mistake { Mistake { line: @number, message } }

test "lines are numbered, whatever editor saved them" {
  expect lines("\u{feff}a\t b\r\n\r\n c\u{a0}d ") == [
    Line { number: 1, text: "a b" },
    Line { number: 2, text: "" },
    Line { number: 3, text: "c d", indent: 1 },
  ]
  expect lines("a\n\u{1b}[2J") fails Mistake { line: some(2), .. }
}
