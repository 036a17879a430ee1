import ./samples { riverside }

fn completed(text: Str) -> Text {
  plan = read(riverside(), text) catch e { return e.describe() }
  plan.with_return(riverside()).lines.map(line => line.text).join("\n")
}

test "a line is a step, the divider or a remark" {
  step = Step { switch: samples.id(riverside(), "TIE"), to: :closed }
  plan = read(riverside(), "# why\n  close TIE # how\n\nreturn\n")
  expect plan.lines.map(line => line.content) == [:remark, :step(step), :remark, :divider]
}

test "a missing return undoes the steps, from last to first" {
  expect completed("close TIE # first\nopen CB2")
    == "close TIE # first\nopen CB2\nreturn\nclose CB2\nopen TIE"
  expect completed("") == "return"
}

test "a written return is left alone, even if it's empty" {
  expect completed("open F1\nreturn") == "open F1\nreturn"
}

test "a mistake is refused, with its line" {
  expect completed("\nopen CB9") == "line 2: the model has nothing named CB9"
  expect completed("open T1") == "line 1: T1 is a transformer, not a switch"
  expect completed("return\nreturn") == "line 2: the plan already has a return"
  expect completed(each("trip CB1", "open CB1 CB2", "open"))
    == "line 1: expected open SWITCH, close SWITCH or return"
}

fn moved(text: Str, line: Size, way: Way) -> Text? {
  var plan = read(riverside(), text.replace(";", "\n"))
  if not plan.move_step(riverside(), line, way) { return none }
  plan.lines.map(each => each.text).join(";")
}

test "a step takes its own comment along, and passes the others" {
  expect moved("open F1 # a;# b;open F2", 0, :later) == "open F2;# b;open F1 # a"
  expect moved("# a;open F1", 1, :earlier) is none
  expect moved("open F1", 2, :later) is none
}

test "changing a return that wasn't written writes it" {
  expect moved("open F1;open F2", 3, :later) == "open F1;open F2;return;close F1;close F2"
  expect moved("open F1", 0, :later) == "return;open F1;close F1"
}

test "a step can't hide in a comment, behind a carriage return" {
  expect completed("# my plan\rclose G1\r") == "line 1: end each line with LF or CR LF, not U+000D"
}
