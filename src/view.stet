// What the screen shows.
import extra/term_ui as ui
import extra/tui { Run, Style }
import ./app { App }
import ./circuit { Circuit, Id }
import ./diagram { Scene }
import ./diagram_panel
import ./dialogs
import ./finding { Problem }
import ./keys
import ./model { Model }
import ./rehearsal { Stage }
import ./survey { Condition }

const alarm = Style { color: :red, bold: true }
const warning = Style { color: :yellow, bold: true }
const success = Style { color: :green }
const muted = Style { dim: true }

pub fn show(edit app: App) {
  positions = app.stage().positions
  conditions = survey.conditions(app.model.circuit, positions)
  scene = Scene {
    positions,
    conditions,
    stuck: app.stuck,
    covered: app.stage().permits.covered(),
    path: Set.of(app.traced_path()),
  }

  heading(app)
  ui.with_size((columns, rows) => {
    diagram_panel.show(edit app, scene, columns, max_rows: rows * 3 / 5)
    ui.row(height: :fill, () => {
      plan_panel(edit app)
      stage_panel(app, conditions)
    })
  })

  keys.handle(edit app)
  footer(app)
  dialogs.show(edit app)
}

fn heading(app: App) {
  ui.row(gap: 2, padding: (1, 0), () => {
    // These get only the room that the verdict leaves.
    ui.row(width: :fill, gap: 2, () => {
      ui.label(app.model.title, style: Style { bold: true }, width: :fill)
      if not app.stuck.is_empty() {
        ui.label(
          "Stuck: {app.model.circuit.names(app.stuck.keys())}",
          style: warning,
          width: :at_most(30),
        )
      }
    })

    overall = plan_verdict(app.stages.value)
    ui.label(overall.text, style: overall.style)
  })
}

fn plan_verdict(stages: [Stage]) -> Run {
  claim (result.text == "✓ The plan passes") == rehearsal.has_no_findings(stages)
  claim (result.style.color is :green) == rehearsal.has_no_findings(stages)

  problems = rehearsal.count_findings(stages)
  if problems == 0 { return Run { text: "✓ The plan passes", style: success } }
  Run { text: "✗ {problems.with_noun("problem", "problems")}", style: alarm }
}

fn footer(app: App) {
  // A dialog lists its own keys.
  if app.notice is none and app.dialog is none {
    ui.key_help()
  } else {
    ui.label(app.notice else "", style: warning)
  }
}

fn plan_panel(edit app: App) {
  ui.panel(if app.is_saved() { "Plan" } else { "Plan (w to save)" }, width: :percent(32), () => {
    stages = app.stages.value
    chosen = ui.list("plan", stages.size, app.selected, index => {
      title = Run { text: title_of(app.model.value, stages[index]) }
      ui.styled_text([row_mark(stages[index]), title], wraps: false)
    })

    app.select(chosen)
  })
}

fn row_mark(stage: Stage) -> Run {
  claim (result.text == "✗ ") == (stage.findings.size > 0)
  claim (result.text == "! ") == (stage.findings.size == 0 and stage.supply.lost.size > 0)

  if not stage.findings.is_empty() { return Run { text: "✗ ", style: alarm } }
  if not stage.supply.lost.is_empty() { return Run { text: "! ", style: warning } }
  Run { text: "✓ ", style: success }
}

fn title_of(model: Model, stage: Stage) -> Text {
  match stage.point {
    :start => if stage.positions == model.normal { "Normal service" } else { "As found" }
    :step(numbered) => "{numbered.number}. {numbered.step.describe(model.circuit)}"
    :work => "Work, then return"
    :finish => "Back in service"
  }
}

fn stage_panel(app: App, conditions: [Condition]) {
  ui.panel(title_of(app.model.value, app.stage()), width: :fill, () => {
    ui.scroll("stage {app.selected}", () => stage_details(app, conditions))
  })
}

fn stage_details(app: App, conditions: [Condition]) {
  circuit = app.model.circuit
  stage = app.stage()
  names_line(circuit, "Loses supply", stage.supply.lost, warning)
  problem_lines(circuit, stage, app.traced)
  if stage.point is :start {
    names_line(circuit, "Found off normal", app.model.value.off_normal(stage.positions), Style {})
  }

  for permit in stage.permits.in_force {
    names_line(circuit, "Permit {permit.name}", permit.parts, Style { bold: true })
  }

  names_line(circuit, "Supply restored", stage.supply.restored, success)
  names_line(circuit, "Still without supply", stage.supply.still_off, Style {})
  equipment_lines(circuit, conditions)
  match stage.point {
    :start => for rule in app.model.rules.written { ui.text("Rule: {rule}") }
    :step(numbered) => if app.plan.comment(numbered.line) is some(comment) {
      ui.text("#{comment}", style: muted)
    }
    :work => {}
    :finish => if stage.findings.is_empty() { ui.text("Every switch is back to normal.") }
  }
}

fn problem_lines(circuit: Circuit, stage: Stage, traced: Size) {
  for index, finding in stage.findings {
    ui.text(finding.problem.describe(circuit), style: alarm)
    style = if index == traced { diagram.path_style } else { muted }
    if not finding.path.is_empty() { ui.text(circuit.route(finding.path), style: style) }
  }

  for breach in stage.standing {
    problem = Problem.breach(breach)
    if stage.findings.any(finding => finding.problem == problem) { continue }
    ui.text("Still wrong: {problem.describe(circuit)}", style: Style { color: :red })
  }
}

fn equipment_lines(circuit: Circuit, conditions: [Condition]) {
  not_live = circuit.equipment().filter(id => conditions[id] is not :live)
  if not_live.is_empty() { ui.text("Every line, transformer and bus is live.") }
  for condition in Condition.all {
    ids = not_live.filter(id => conditions[id] == condition)
    names_line(circuit, "Now {condition.label}", ids, diagram.style(condition))
  }
}

fn names_line(circuit: Circuit, caption: Str, ids: [Id], style: Style) {
  if not ids.is_empty() { ui.text("{caption}: {circuit.names(ids)}", style: style) }
}
