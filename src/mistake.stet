// What's wrong with a model or a plan, in words for the person who wrote it.

// `line` counts from 1. It's none if no one line is at fault.
pub data Mistake { line: Int?, message: Text }

pub fn at(line: Int, message: Str) -> Mistake { Mistake { line, message } }

pub fn Mistake.describe(self) -> Text {
  if @line is some(line) { "line {line}: {@message}" } else { @message }
}

// Names a character that can't be seen.
pub fn code_point(char: Char) -> Text { "U+{Int(char).hex(4).upper_ascii()}" }
