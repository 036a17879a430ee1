import ./samples { riverside }

fn completed(text: Str) -> Text {
  plan = read(riverside(), text) catch e { return e.describe() }
  plan.with_return(riverside()).lines.map(line => line.text).join("\n")
}

test "a line is a step, the divider or a remark" {
  step = Step { switch: samples.id(riverside(), "TIE"), to: :closed }
  plan = read(riverside(), "# why\n  close TIE # how\n\nreturn\n")
  expect plan.lines.map(line => line.content) == [:remark, :step(step), :remark, :divider]
}

test "a missing return undoes the steps, from last to first" {
  expect completed("close TIE # first\nopen CB2")
    == "close TIE # first\nopen CB2\nreturn\nclose CB2\nopen TIE"
  expect completed("") == "return"
}

test "a written return is left alone, even if it's empty" {
  expect completed("open F1\nreturn") == "open F1\nreturn"
}

test "a mistake is refused, with its line" {
  expect completed("\nopen CB9") == "line 2: the model has nothing named CB9"
  expect completed("open T1") == "line 1: T1 is a transformer, not a switch"
  expect completed("return\nreturn") == "line 2: the plan already has a return"
  expect completed(each("trip CB1", "open CB1 CB2", "open"))
    == "line 1: expected open SWITCH, close SWITCH or return"
}
