import ./samples { riverside }

fn completed(text: Str) -> Text {
  plan = read(riverside(:no_rules), text) catch e { return e.describe() }
  plan.with_return(riverside(:no_rules)).lines.map(line => line.text).join("\n")
}

test "a line is a step, the divider or a remark" {
  move = Move { switch: samples.id(riverside(:no_rules), "TIE"), to: :closed }
  plan = read(riverside(:no_rules), "# why\n  close TIE # how\n\nreturn\n")
  expect plan.lines.map(line => line.content) == [:remark, :step(:move(move)), :remark, :divider]
}

test "a missing return undoes the steps, from last to first" {
  expect completed("close TIE # first\nopen CB2")
    == "close TIE # first\nopen CB2\nreturn\nclose CB2\nopen TIE"
  expect completed("") == "return"
}

test "a written return is left alone, even if it's empty" {
  expect completed("open F1\nreturn") == "open F1\nreturn"
}

test "a mistake is refused, with its line" {
  expect completed("\nopen CB9") == "line 2: the model has nothing named CB9"
  expect completed("open T1") == "line 1: T1 is a transformer, not a switch"
  expect completed("return\nreturn") == "line 2: the plan already has a return"
  expect completed(each("trip CB1", "open CB1 CB2", "open"))
    == "line 1: expected open SWITCH, close SWITCH, issue, cancel or return"
}

test "so is a mistake in a permit" {
  expect completed(each("issue", "issue P1", "issue P1 on", "issue P1 at T1", "issue on T1"))
    == "line 1: expected issue PERMIT on PART, with one or more parts"
  expect completed("issue P1 on T1 T9") == "line 1: the model has nothing named T9"
  expect completed("issue P1 on T1 CB1 T1") == "line 1: the permit names T1 twice"
  expect completed(each("cancel", "cancel P1 P2")) == "line 1: expected cancel PERMIT"
}

fn added_return(steps: Str) -> Text {
  text = steps.replace(";", "\n")
  completed(text).lines()[text.lines().size + 1..].join(";")
}

test "a missing return cancels each permit in its turn, unless a later line does" {
  expect added_return("open F1;issue A on T1;open F2") == "close F2;cancel A;close F1"
  expect added_return("issue A on T1;issue B on T1 T2;cancel A") == "cancel B"
  expect added_return("issue A on T1;cancel A;open F1;issue A on T2") == "cancel A;close F1"
  expect added_return("issue A on T1;issue A on T2") == "cancel A;cancel A"
  expect added_return("issue A on T1;issue A on T2;cancel A") == ""
  expect added_return("cancel A") == ""
}

test "a permit's name is any word" {
  name = each("on", "return", "cancel", "T1", "é/7")
  expect added_return("issue {name} on T1 # why") == "cancel {name}"
}

test "a # begins a comment even in a permit's name" {
  expect completed("issue PTW#12 on T1")
    == "line 1: expected issue PERMIT on PART, with one or more parts"
}

fn moved(text: Str, line: Size, way: Way) -> Text? {
  var plan = read(riverside(:no_rules), text.replace(";", "\n"))
  if not plan.move_step(riverside(:no_rules), line, way) { return none }
  plan.lines.map(each => each.text).join(";")
}

test "a step takes its own comment along, and passes the others" {
  expect moved("open F1 # a;# b;open F2", 0, :later) == "open F2;# b;open F1 # a"
  expect moved("# a;open F1", 1, :earlier) is none
  expect moved("open F1", 2, :later) is none
}

test "changing a return that wasn't written writes it" {
  expect moved("open F1;open F2", 3, :later) == "open F1;open F2;return;close F1;close F2"
  expect moved("open F1", 0, :later) == "return;open F1;close F1"
}

test "a step can't hide in a comment, behind a carriage return" {
  expect completed("# my plan\rclose G1\r") == "line 1: end each line with LF or CR LF, not U+000D"
}

test "a found line names switches of any kind, and may follow remarks and other found lines" {
  ids = ["G1", "CB1", "D1", "TIE"].map(name => samples.id(riverside(:no_rules), name))
  plan = read(riverside(:no_rules), "# why\nfound open G1 CB1 D1 # how\n\n  found closed TIE")
  expect plan.lines.map(line => line.content)
    == [:remark, :found(:open, ids[..3]), :remark, :found(:closed, ids[3..])]
}

test "a found line is refused if it's malformed, late, or names the wrong thing" {
  expect completed(each("found", "found open", "found CB1", "found shut CB1", "found close CB1"))
    == "line 1: expected found open SWITCH or found closed SWITCH"
  expect completed("found open CB1 T1") == "line 1: T1 is a transformer, not a switch"
  expect completed("found open CB9") == "line 1: the model has nothing named CB9"
  expect completed("found open CB1 CB1") == "line 1: the plan already says how CB1 was found"
  expect completed("found {each("open", "closed")} CB1\nfound open F1\nfound open F2 CB1")
    == "line 3: the plan already says how CB1 was found"
  expect completed("{each("close TIE", "issue P1 on T1", "cancel P1", "return")}\n\nfound open CB1")
    == "line 3: found has to come before the first step and the return"
}

test "a missing return doesn't undo what was found" {
  expect added_return("found open F1") == ""
  expect added_return("found open F1;open F2") == "close F2"
}

test "a step doesn't pass a found line" {
  expect moved("found open F1;# a;open F2", 2, :earlier) is none
  expect moved("found open F1;return;close F1", 2, :earlier) == "found open F1;close F1;return"
}

test "switches that are found grounding a source are refused, with the path" {
  expect completed("found closed G1") == "as found, G1 grounds a source: North → L1 → D1 → CB1 → G1"
  expect completed("found closed G2\nfound open CB1\nfound closed TIE")
    .starts_with("as found, G2 grounds a source: South → ")
}

test "that goes by all the found lines together, whatever their order" {
  text = each("found closed G1\nfound open D1", "found open D1\nfound closed G1")
  expect completed(text) == "{text}\nreturn"
}
