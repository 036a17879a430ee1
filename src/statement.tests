import ./plan
import ./samples { riverside }

// Everything that Unicode counts as the end of a line.
table Ending          | text: Str {
  lf                  | "\n"
  cr_lf               | "\r\n"
  cr                  | "\r"
  vertical_tab        | "\x0b"
  form_feed           | "\x0c"
  next_line           | "\u{85}"
  line_separator      | "\u{2028}"
  paragraph_separator | "\u{2029}"
}

test "however its lines end, a file is refused or none of its steps or rules is missed" {
  endings = [each(Ending.all), each(Ending.all)]
  comment = each("", " # why")
  is_plan = each(true, false)
  line = if is_plan { "open F1" } else { "rule keep Mill supplied" }
  text = endings.map(ending => "{line}{comment}{ending.text}").join("") + line
  count = {
    if is_plan {
      plan.read(riverside(:no_rules), text).lines.size
    } else {
      riverside(:only(text)).rules.written.size
    }
  } catch _ {
    expect endings.any(ending => ending is not (:lf | :cr_lf))
    return
  }

  expect count == 3
}

test "a stray ending is harmless if nothing follows it on its line" {
  expect split("open A # why\r\r\n\x0c\nopen B\r").map(line => line.words.join(" "))
    == ["open A", "", "open B"]
}
