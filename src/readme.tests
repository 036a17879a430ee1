// The example in README.md has to run as it's shown.
import system { FakeDisk }
import ./desk { Desk, home }
import ./samples

with Fs, Disk, FileInfo, FileControl = FakeDisk.new()

const page: Str = embed "../README.md"

test "the README's keys lead to its picture, and on to a plan that passes" {
  var desk = Desk(samples.mistakes_text)
  screen = desk.press("rjjjj").lines().map(line => line.trim_end()).join("\n")
  expect page.contains("```\n{screen}\n```")

  desk.press(home)
  (_, some(rows)) =
    page.cut_text("The heading then says |\n|-|-|-|\n") else panic("it has the table")
  for row in rows.lines() {
    [_, keys, _, verdict, _] = row.split('|').list() else break
    heading = copy desk.press(keys.replace("`", "").replace(" ", "")).lines()[0]
    expect heading.trim().ends_with(verdict.trim())
  }

  expect desk.press("").contains("✓ The plan passes")
  desk.press("qd")
  expect desk.session.has_quit()
}
