fn refusal(text: Str) -> Text {
  _ = read(text.lines(), 10) catch e { return e.describe() }
  "accepted"
}

test "wires link the names that they touch" {
  drawing = read(["[A]-+-[B]", "    |", "   [C]"], 1)
  expect drawing.links.sorted() == [(1, 0), (1, 2), (2, 3), (2, 5), (3, 4), (5, 6)]
  expect drawing.spots[2].arms == [:left, :right, :down]
  expect (drawing.columns, drawing.rows) == (9, 3)
}

test "wires that cross don't touch" {
  drawing = read(["   [C]", "[A]-|-[B]", "   [D]"], 1)
  expect drawing.links.sorted() == [(2, 1), (2, 4), (3, 0), (3, 6), (4, 5)]
}

test "names above one another don't touch" { expect read(["[A]", "[B]"], 1).links.is_empty() }

test "a wide character takes two columns, and a caption isn't wired" {
  drawing = read([`[東京]-+ "66 kV"`, "      [B]"], 1)
  expect drawing.links.has((2, 3))
  expect drawing.captions == [Caption { column: 10, row: 0, text: "66 kV" }]
}

test "a mistake is refused, with its line" {
  expect refusal("\n[A]-- [B]") == "line 11: the wire in column 5 has a loose end"
  expect refusal("[A]\n |\n  [B]") == "line 11: the wire in column 2 has a loose end"
  expect refusal("   [C]\n[A]-|[B]\n   [D]") == "line 11: the wire in column 4 has a loose end"
  expect refusal("[A]-+") == "line 10: the wire in column 5 has a loose end"
  expect refusal("[A][B]") == "line 10: put a wire or a space after [A]"
  expect refusal("[A") == "line 10: a [ has no ]"
  expect refusal("[A B]") == "line 10: [A B] isn't a name of one word"
  expect refusal("[]") == "line 10: [] isn't a name of one word"
  expect refusal(`"11 kV`) == "line 10: a caption has no end"
  expect refusal("\t[A]") == "line 10: line the diagram up with spaces, not tabs"
  expect refusal("\"11\tkV\" [A]") == "line 10: line the diagram up with spaces, not tabs"
  expect refusal("[A]=[B]") == `line 10: = isn't a wire (- | +), a [name] or a "caption"`
}

test "any text is read or refused" (text: Text) { _ = refusal(text) }

test "control characters in a caption can't move a wire onto another bus" {
  text = "[Reserve]-[D]-[Main]\n\"{"\x01".repeat(7)}kV\"   |\n       [L1]-[Spare]"
  expect refusal(text) == "line 11: a caption can't hold the control character U+0001"
}
