// Splits the lines of a model or a plan into words.
import ./mistake

// `line` counts from 1. A blank line, or one that's only a comment, has no words.
pub data Statement { line: Int, text: Str, words: List<Str> }

pub fn split(text: Str) -> List<Statement> {
  var statements = List<Statement>()
  for index, line in text.trim_prefix("\u{FEFF}").lines() {
    if line.trim().chars.first_where(may_end_a_line) is some(char) {
      fail mistake.at(index + 1, "end each line with LF or CR LF, not {mistake.code_point(char)}")
    }

    statements.push(Statement {
      line: index + 1,
      text: line,
      words: line.cut('#').0.words().list(),
    })
  }

  statements
}

// Editors disagree about these, so what follows one could be a step or the rest of a comment.
fn may_end_a_line(char: Char) -> Bool {
  char is '\r' | '\x0b' | '\x0c' | '\u{85}' | '\u{2028}' | '\u{2029}'
}

expect split("\u{FEFF}open\tA # why\r\n# note\n").map(each => each.words.join(","))
  == ["open,A", ""]
