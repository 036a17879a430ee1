import system { FakeDisk }
import ./desk { Desk }
import ./samples

with Fs, Disk, FileInfo, FileControl = FakeDisk.new()

test "a diagram that doesn't fit follows the step, and can be panned" {
  var desk = Desk("open F4")
  desk.session.resize((50, 14))
  expect desk.press("").contains("more →↓,")
  expect desk.press("LLLLLLJJJ").contains("more ←↑,")
  expect desk.press("HHHK").contains("(North)")
  expect desk.press("j").contains("□ F4─⌂ Village")
}

test "a diagram that doesn't fit follows a permit to its first part" {
  var desk = Desk("issue P1 on Village L1 # the line crew")
  desk.session.resize((50, 14))
  expect desk.press("j").contains("⌂ Village")
  desk.session.resize((120, 30))
  expect desk.press("").contains("# the line crew")
}

test "the legend has the diagram's own strokes, colors and symbols" {
  var desk = Desk("")
  frame = desk.frame()
  runs = frame.runs().flat_map(row => row)
  for condition in Condition.all {
    entry = "{diagram.swatch(condition)} {condition.label}"
    expect runs.first_where(run => run.text.contains(entry))?.style == diagram.style(condition)
  }

  expect frame.text().contains("closed/open: ■□ breaker  ●○ isolating  ▼▽ grounding")
}

test "the legend is shown from 17 rows up" {
  (rows, has_legend) = each((16, false), (17, true))
  var desk = Desk(samples.outage_text)
  desk.session.resize((80, rows))
  screen = desk.press("")
  expect screen.contains("━ live") == has_legend and screen.contains("closed/open") == has_legend
}
