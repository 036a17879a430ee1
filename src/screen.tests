// Steps through random exercises, and compares each screen with the rehearsal by hand.
import system { FakeDisk }
import extra/tui { Frame, Style }
import ./desk { Desk }
import ./drills { Drill }
import ./slow_rehearsal { Expected, without_barrier }
import ./yards { Label, name, names }

with Fs, Disk, FileInfo, FileControl = FakeDisk.new()

// What can be read on the screen, a row at a time.
data Screen { frame: Frame, heading: Text, steps: List<Text> = [], details: List<Text> = [] }

fn Screen.new(take frame: Frame) -> Screen {
  text = frame.text()
  rows = text.lines()
  var screen = Screen { frame, heading: rows[0].trim() }
  top = rows.find_where(row => row.starts_with("╭ Plan")) else panic("there's a plan panel")
  for row in rows[top + 1..] {
    [_, step, _, detail, _] = row.split_text("│").list() else break
    if not step.is_blank() { screen.steps.push(step.trim()) }
    if not detail.is_blank() { screen.details.push(without_barrier(detail.trim())) }
  }

  screen
}

fn Screen.after(self, caption: Str) -> List<Text> {
  @details.filter_map(line => copy try line.strip_prefix("{caption}: "))
}

// The diagram is the first place below the heading where a name appears.
fn Screen.styles(self, items: [Size]) -> List<Style> {
  runs = @frame.runs()[1..].flat_map(row => row)
  items.map(item => {
    wanted = name(item)
    runs.first_where(run => run.text.contains(wanted))?.style else panic("each part is drawn")
  })
}

fn check_verdicts(screen: Screen, stages: [Expected]) {
  expect screen.heading.ends_with(match stages.sum(stage => stage.problems.size) {
    0 => "✓ The plan passes"
    1 => "✗ 1 problem"
    count => "✗ {count} problems"
  })

  expect screen.steps == stages.map(stage => {
    mark = if stage.problems.size > 0 { "✗" } else if stage.lost.size > 0 { "!" } else { "✓" }
    "{mark} {stage.title}"
  })
}

fn check_details(screen: Screen, drill: Drill, stage: Expected) {
  expect screen.after("Found off normal").join(";") == names(stage.found_off_normal)
  expect screen.after("Loses supply").join(";") == names(stage.lost)
  expect screen.after("Supply restored").join(";") == names(stage.restored)
  expect screen.after("Still without supply").join(";") == names(stage.still_off)
  expect screen.after("Still wrong").sorted() == stage.still_wrong.sorted()
  expect screen.details.filter(line => line.starts_with("Permit "))
    == stage.jobs.map(job => "Permit {job.permit}: {names(job.parts)}")
  for words, paths in stage.problems {
    row = screen.details.find(words) else panic("each problem is shown")
    expect paths.is_empty() or drill.yard.routes(paths).has(screen.details[row + 1])
  }

  labels = drill.yard.labels(stage.open)
  equipment = drill.yard.all([:line]) + drill.yard.all([:transformer]) + drill.yard.all([:bus])
  for label in Label.all.filter(each => each is not :live) {
    expect screen.after("Now {label.words}").join(";")
      == names(equipment.filter(item => labels[item] == label))
  }
}

table color_of(label: Label) -> tui.Color {
  :live                  => :red
  :dead                  => :usual
  :isolated              => :cyan
  :grounded              => :yellow
  :isolated_and_grounded => :green
}

fn check_diagram(screen: Screen, drill: Drill, stage: Expected) {
  // The path that's highlighted is that of the first problem.
  var traced = ""
  if screen.details.find_where(line => stage.problems.has(line)) is some(row)
      and stage.problems.get(screen.details[row])?.size != 0 {
    traced = screen.details[row + 1]
  }

  labels = drill.yard.labels(stage.open)
  parts = drill.yard.parts()
  text = screen.frame.text()
  for at, style in screen.styles(parts) {
    item = parts[at]
    is_open = stage.open.has(item)
    expect style.reverse == traced.contains(name(item))
    if not style.reverse {
      expect style.color == if is_open { :usual } else { color_of(labels[item]) }
    }

    is_covered = stage.jobs.any(job => job.parts.has(item))
    expect style.underline == is_covered
    if not text.contains("!{name(item)}") { expect text.contains("*{name(item)}") == is_covered }

    gap = if is_covered { "*" } else { " " }
    open_symbols = ["□{gap}", "□!", "○{gap}", "▽{gap}"]
    expect is_open == open_symbols.any(symbol => text.contains("{symbol}{name(item)}"))
  }
}

test "every screen of an exercise shows what was worked out by hand" (seed: u64) {
  check_screens(Drill(seed))
}

test "so does every screen of an exercise with permits" (seed: u64) {
  check_screens(Drill.with_permits(seed))
}

test "so does every screen of an exercise that starts as found" (seed: u64) {
  check_screens(Drill.as_found(seed))
}

fn check_screens(drill: Drill) {
  var desk = Desk(drill.plan_text(), drill.model_text())
  desk.session.resize((120, 64))  // Nothing has to wrap or scroll.
  for breaker, position in drill.stuck(desk.app.model.value) {
    desk.app.set_stuck(breaker, position)
  }

  stages = slow_rehearsal.rehearse(drill)
  for stage in stages {
    screen = Screen(desk.frame())
    check_verdicts(screen, stages)
    check_details(screen, drill, stage)
    check_diagram(screen, drill, stage)
    desk.session.send_keys(" ")
  }
}
