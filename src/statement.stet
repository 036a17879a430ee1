// Splits the lines of a model or a plan into words.

// `line` counts from 1. A blank line, or one that's only a comment, has no words.
pub data Statement { line: Int, text: Str, words: List<Str> }

pub fn split(text: Str) -> List<Statement> {
  var statements = List<Statement>()
  for index, line in text.trim_prefix("\u{FEFF}").lines() {
    statements.push(Statement {
      line: index + 1,
      text: line,
      words: line.cut('#').0.words().list(),
    })
  }

  statements
}

expect split("\u{FEFF}open\tA # why\r\n# note\n").map(each => each.words.join(","))
  == ["open,A", ""]
