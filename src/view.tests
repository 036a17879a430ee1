// A Session runs the view with no terminal.
import ./drawing

test "the diagram is drawn with lines" {
  picture = drawing.read(["[A]-+-[B]", "    +-[C]"], 1)
  var session = ui.Session.new((40, 10))
  screen = session.render((edit provider) => with ui.View = edit provider { show(picture) }).text()
  expect screen.contains("[A]─┬─[B]") and screen.contains("    └─[C]")
}
