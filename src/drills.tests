// Makes up whole exercises, with a yard, rules, a plan and stuck breakers, and rehearses them
// slowly by the rules in README.md and NOTES.md. The program gets them as text, and has to agree.
import random { Rng }
import ./circuit { Position, Positions }
import ./finding { Finding }
import ./model { Model }
import ./plan
import ./rehearsal
import ./samples { id }
import ./switching { Stuck }
import ./yards { Yard, name, names, pick }

data Move { switch: Size, opens: Bool }

pub data Job { permit: Text, parts: List<Size> }

type Entry = move(Move) | issue(Job) | cancel(permit: Text)

pub type Drill {
  pub readonly yard: Yard,
  protected: List<Size> = [],
  apart: List<(Size, Size)> = [],
  isolates_first: Bool = false,
  interlocks: List<(Move, Move)> = [],  // a step, and how another switch has to stand for it
  worksites: Map<Size, Bool> = Map(),   // with whether it needs a ground
  needs_permits: Bool = false,
  found: List<Move> = [],
  outage: List<Entry> = [],
  written_return: List<Entry>? = none,
  stuck_open: Map<Size, Bool> = Map(),  // false for a breaker that's stuck closed
}

// What one stage should show.
pub data Expected {
  title: Text,
  open: Set<Size>,
  jobs: List<Job> = [],  // whose permits are in force
  found_off_normal: List<Size> = [],
  lost: List<Size> = [],
  restored: List<Size> = [],
  still_off: List<Size> = [],
  problems: Problems = Map(),
  still_wrong: List<Text> = [],
}

// The words for each problem, with all the paths that could fairly be shown for it.
pub type Problems = Map<Text, List<List<Size>>>

// The barrier that a problem names depends on which path is shown, so `Problems` leaves it out.
const before_barrier = " count through "

pub fn without_barrier(words: Str) -> Text {
  (start, some(_)) = words.cut_text(before_barrier) else return words
  "{start}{before_barrier}…"
}

pub fn Drill.new(seed: u64) -> Drill {
  var rng = random.new(seed)
  yard = Yard(edit rng)
  var drill = Drill { yard, isolates_first: rng.chance(0.8) }
  for _ in 0..rng.below(4) { drill.add_rule(edit rng) }
  drill.stick_breakers(edit rng)

  // A careful trainee leaves out the steps that would go wrong at once, so some plans pass.
  is_careful = rng.chance(0.4)
  var open = copy yard.normally_open
  for _ in 0..rng.below(7) {
    var step = drill.any_move(edit rng)
    if rng.chance(0.9) { step.opens = not open.has(step.switch) }
    outcome = drill.follow(:move(step), Expected { title: "", open }, drill.outage.size + 1)
    if is_careful and not outcome.problems.is_empty() { continue }
    drill.outage.push(:move(step))
    open = outcome.open
  }

  if rng.chance(0.3) {
    var shuffled = drill.return_steps()
    rng.shuffle(edit shuffled)
    drill.written_return = shuffled.filter(_ => rng.chance(0.9))
  }

  drill
}

// A random plan seldom makes anything ready for a permit, so this starts with much of the yard
// isolated and grounded.
pub fn Drill.with_permits(seed: u64) -> Drill {
  var rng = random.new(seed)
  var drill = switched_out(edit rng)
  while drill.ready_parts().size < 3 { drill = switched_out(edit rng) }
  drill.needs_permits = rng.chance(0.3)
  for _ in 0..rng.below(4) { drill.add_rule(edit rng) }
  drill.stick_breakers(edit rng)
  ready = drill.ready_parts()
  entries = List.filled_by(12, _ => drill.any_entry(edit rng, ready))
  if rng.chance(0.5) {
    drill.outage = entries
  } else {
    at = rng.below(entries.size)
    (drill.outage, drill.written_return) = (entries[..at], entries[at..])
  }

  drill
}

// Either of those exercises, with more rules and some switches found at random, but no source
// grounded.
pub fn Drill.as_found(seed: u64) -> Drill {
  var rng = random.new(~seed)
  var drill = if rng.chance(0.5) { Drill(seed) } else { Drill.with_permits(seed) }
  drill.isolates_first = true
  for _ in 0..2 { drill.add_rule(edit rng) }
  drill.find_switches(edit rng)
  while not drill.faults(drill.open_at_first()).is_empty() { drill.find_switches(edit rng) }
  drill
}

fn Drill.find_switches(edit self, edit rng: Rng) {
  switches = rng.sample(@yard.all([:breaker, :isolator, :ground]), rng.between(1, 6))
  @found = switches.map(switch => Move { switch, opens: rng.chance(0.5) })
}

fn switched_out(edit rng: Rng) -> Drill {
  var yard = Yard(edit rng)
  yard.normally_open.extend(yard.all([:isolator]).filter(_ => rng.chance(0.5)))
  for ground in yard.all([:ground]).filter(_ => rng.chance(0.7)) {
    open = yard.normally_open.filter(each => each != ground)
    if yard.labels(open)[ground] != "live" { yard.normally_open = open }
  }

  ungrounded = yard.parts().filter(_ => rng.chance(0.3))
  Drill { yard, worksites: Map.of(ungrounded, part => (part, false)) }
}

fn Drill.ready_parts(self) -> List<Size> {
  refusals = @refusals(@yard.parts(), @yard.normally_open)
  @yard.parts().filter(part => not refusals.any((words, _) => words.contains(name(part))))
}

fn Drill.any_entry(self, edit rng: Rng, ready: [Size]) -> Entry {
  permit = "W{rng.below(3)}"
  if rng.chance(0.55) { return :move(@any_move(edit rng)) }
  if rng.chance(0.25) { return :cancel(permit) }
  choices = if ready.is_empty() or rng.chance(0.2) { @yard.parts() } else { ready }
  :issue(Job { permit, parts: rng.sample(choices, min(rng.between(1, 3), choices.size)) })
}

fn Drill.stick_breakers(edit self, edit rng: Rng) {
  for breaker in @yard.all([:breaker]) {
    if rng.chance(0.15) { @stuck_open[breaker] = rng.chance(0.5) }
  }
}

fn Drill.add_rule(edit self, edit rng: Rng) {
  parts = @yard.parts()
  match rng.below(4) {
    0 => @protected = @yard.all([:customer]).filter(_ => rng.chance(0.6))
    1 => @apart.push((pick(edit rng, parts), pick(edit rng, parts)))
    2 => @interlocks.push((@any_move(edit rng), @any_move(edit rng)))
    else => for part in rng.sample(parts, pick(edit rng, [1, 6])) {
      @worksites.put(part, rng.chance(0.7))
    }
  }
}

fn Drill.any_move(self, edit rng: Rng) -> Move {
  Move { switch: pick(edit rng, @yard.all([:breaker, :isolator, :ground])), opens: rng.chance(0.5) }
}

fn Move.verb(self) -> Text {
  if @opens { "open" } else { "close" }
}

fn Move.state(self) -> Text {
  if @opens { "open" } else { "closed" }
}

fn Move.words(self) -> Text { "{@verb()} {name(@switch)}" }

fn Entry.words(self) -> Text {
  match self {
    :move(step) => step.words()
    :issue(job) => "issue {job.permit} on {names(job.parts, " ")}"
    :cancel(permit) => "cancel {permit}"
  }
}

fn Move.applied_to(self, open: Set<Size>) -> Set<Size> {
  if @opens { open.union(Set.of([@switch])) } else { open.filter(each => each != @switch) }
}

pub fn Drill.model_text(self) -> Text {
  var rules = @protected.map(customer => "keep {name(customer)} supplied")
  if @protected == @yard.all([:customer]) { rules = ["keep all customers supplied"] }
  if @isolates_first { rules.push("isolate before grounding") }
  if @needs_permits { rules.push("permit before work") }
  for (one, other) in @apart { rules.push("never connect {name(one)} to {name(other)}") }
  for (step, other) in @interlocks {
    rules.push("{step.words()} only when {name(other.switch)} is {other.state()}")
  }

  for part, needs_ground in @worksites {
    rules.push("isolate {if needs_ground { "and ground " } else { "" }}{name(part)} for work")
  }

  rules.map(rule => "rule {rule}\n").join("") + @yard.model_text()
}

pub fn Drill.plan_text(self) -> Text {
  var lines = List<Text>()
  for alike in @found.chunks_by(each => each.opens) {
    lines.push("found {alike[0].state()} {names(alike.map(each => each.switch), " ")}")
  }

  outage = (lines + @outage.map(step => step.words())).join("\n")
  steps = @written_return else return outage
  "{outage}\n\n# Now back again.\nreturn\n{steps.map(step => step.words()).join("\n")}"
}

pub fn Drill.stuck(self, station: Model) -> Stuck {
  Map.of_pairs(@stuck_open.map((breaker, is_open) => {
    (id(station, name(breaker)), if is_open { Position.open } else { Position.closed })
  }))
}

fn Drill.return_steps(self) -> List<Entry> {
  if @written_return is some(entries) { return entries }
  var undone = List<Entry>(), canceled = Set<Text>()
  for entry in @outage.reversed() {
    match entry {
      :move(step) => undone.push(:move(Move { ..step, opens: not step.opens }))
      :issue(job) => if not canceled.has(job.permit) { undone.push(:cancel(job.permit)) }
      :cancel(permit) => canceled.add(permit)
    }
  }

  undone
}

fn Drill.open_at_first(self) -> Set<Size> {
  Set.of(@yard.parts().filter(part => {
    @found.first_where(each => each.switch == part)?.opens else @yard.normally_open.has(part)
  }))
}

fn Drill.first_stage(self) -> Expected {
  off_normal = @found.filter(each => each.opens != @yard.normally_open.has(each.switch))
  Expected {
    title: if off_normal.is_empty() { "Normal service" } else { "As found" },
    open: @open_at_first(),
    found_off_normal: off_normal.map(each => each.switch).sorted(),
  }
}

pub fn Drill.rehearse(self) -> List<Expected> {
  var stage = @first_stage()
  var stages: List<Expected> = [stage]
  for at, entry in @outage {
    stage = @follow(entry, stage, at + 1)
    stages.push(stage)
  }

  permitted = stages.flat_map(earlier => earlier.jobs.flat_map(job => job.parts))
  problems = @work_problems(stage.open, permitted)
  stages.push(Expected { title: "Work, then return", open: stage.open, jobs: stage.jobs, problems })
  for at, entry in @return_steps() {
    stage = @follow(entry, stage, @outage.size + at + 1)
    stages.push(stage)
  }

  open = stage.open
  var finish = Expected { title: "Back in service", open, jobs: stage.jobs }
  misplaced = @yard.parts().filter(part => open.has(part) != @yard.normally_open.has(part))
  if not misplaced.is_empty() {
    finish.problems["Not back to normal: {names(misplaced)}."] = []
  }

  if not stage.jobs.is_empty() {
    finish.problems["Not canceled: {stage.jobs.map(job => job.permit).join(", ")}."] = []
  }

  stages.push(finish)
  @add_consequences(edit stages)
  stages
}

fn Drill.follow(self, entry: Entry, before: Expected, number: Int) -> Expected {
  var stage = Expected { title: "{number}. {entry.words()}", open: before.open, jobs: before.jobs }
  in_force = before.jobs.map(job => job.permit)
  match entry {
    :move(step) => stage.problems = @attempt(step, edit stage.open, before.jobs)
    :issue(job) if in_force.has(job.permit) =>
      stage.problems["{job.permit} is already in force."] = []
    :issue(job) => {
      stage.problems = @refusals(job.parts, stage.open)
      if stage.problems.is_empty() { stage.jobs.push(job) }
    }
    :cancel(permit) if in_force.find(permit) is some(at) => _ = stage.jobs.remove(at)
    :cancel(permit) => stage.problems["{permit} isn't in force."] = []
  }

  stage
}

fn Drill.attempt(self, step: Move, edit open: Set<Size>, jobs: [Job]) -> Problems {
  var problems: Problems = Map()
  for (guarded, other) in @interlocks {
    if guarded != step or open.has(other.switch) == other.opens { continue }
    needed = "{name(other.switch)} has to be {other.state()}"
    wiring = @yard.paths([step.switch], [other.switch], Set())
    problems["Wrong order: {needed} before you {step.words()}."] = wiring
  }

  switch = name(step.switch)
  faults = @faults(step.applied_to(open))
  if open.has(step.switch) == step.opens {
    problems["{switch} is already {step.state()}."] = []
  } else if @stuck_open.get(step.switch) == open.has(step.switch) {
    problems["{switch} is stuck, and didn't {step.verb()}."] = []
  } else if not faults.is_empty() {
    problems["STOPPED: this would connect a source to ground."] = faults
  } else if @objection(step, open, jobs) is some((words, paths)) {
    problems[words] = paths
  } else {
    open = step.applied_to(open)
    loads = @loads(step.switch, open)
    if not loads.is_empty() {
      problems["{switch} is an isolating switch, and can't {step.verb()} under load."] = loads
    }
  }

  problems
}

fn Drill.needs_ground(self, part: Size) -> Bool { @worksites.get(part) else true }

fn Drill.refusals(self, parts: [Size], open: Set<Size>) -> Problems {
  reasons = @unready(Map.of(parts, part => (part, @needs_ground(part))), open)
  Map.of_pairs(reasons.map((words, paths) => ("REFUSED: {words}", paths)))
}

fn Drill.objection(self, step: Move, open: Set<Size>, jobs: [Job]) -> (Text, List<List<Size>>)? {
  after = step.applied_to(open)
  for job in jobs {
    for part in job.parts {
      needs = "STOPPED: permit {job.permit} needs {name(part)}"
      if part == step.switch { return ("{needs} left as it is.", []) }
      for words, paths in @refusals([part], after) {
        if words.contains("isolated") { return ("{needs} isolated.", paths) }
        return ("{needs} grounded.", @cut_grounds(part, open, after))
      }
    }
  }

  none
}

// Returns the paths that ground a part now, and leave it by a wire that would have no ground after.
fn Drill.cut_grounds(self, part: Size, open: Set<Size>, after: Set<Size>) -> List<List<Size>> {
  labels = @yard.labels(after)
  blocked = open.union(Set.of(@yard.barriers())).filter(item => item != part)
  @yard.paths([part], @yard.all([:ground]), blocked)
    .filter(path => path.size > 1 and labels[path[1]] == "isolated")
}

fn Drill.feeds(self, ends: [Size], open: Set<Size>) -> List<List<Size>> {
  @yard.paths(@yard.all([:source]), ends, open)
}

fn Drill.faults(self, open: Set<Size>) -> List<List<Size>> { @feeds(@yard.all([:ground]), open) }

// Returns the paths of the current that an isolating switch would have to make or break.
fn Drill.loads(self, switch: Size, open: Set<Size>) -> List<List<Size>> {
  item = @yard.items[switch]
  if item.role is not :isolator { return [] }
  obstacles = Set.of(@yard.all([:source, :customer, :line, :transformer]) + [switch])
  bypasses = @yard.paths(item.wired_to[..1], item.wired_to[1..], open.union(obstacles))
  if not bypasses.is_empty() { return [] }
  while_closed = open.filter(each => each != switch)
  @feeds(@yard.all([:source, :customer]), while_closed)
    .filter(path => path.has(switch) and not @yard.is_shorted(path))
}

fn Drill.exposures(self, item: Size, open: Set<Size>) -> List<List<Size>> {
  closed = @feeds([item], open)
  if closed.is_empty() { @feeds([item], @yard.without_breakers(open)) } else { closed }
}

fn Drill.work_problems(self, open: Set<Size>, permitted: [Size] = []) -> Problems {
  sites = @worksites.filter((part, _) => not permitted.has(part))
  if not @needs_permits { return @unready(sites, open) }
  var problems: Problems = Map()
  for part, _ in sites {
    problems["No permit was issued for the work on {name(part)}."] = []
  }

  problems
}

fn Drill.unready(self, sites: Map<Size, Bool>, open: Set<Size>) -> Problems {
  var problems: Problems = Map()
  labels = @yard.labels(open)
  for part, needs_ground in sites {
    item = @yard.items[part]
    var sides: List<Size> = if item.role is :breaker | :isolator | :ground {
      item.wired_to
    } else {
      [part]
    }

    paths = sides.flat_map(side => @exposures(side, open))
    if not paths.is_empty() {
      problems["{name(part)} isn't isolated for the work."] = paths
    } else if needs_ground and sides.any(side => labels[side] != "isolated and grounded") {
      if item.role is :transformer | :customer { sides = item.wired_to }
      ungrounded = sides.filter(side => labels[side] != "isolated and grounded")
      beyond = @yard.paths(ungrounded, @yard.all([:ground]), open)
      reason = if beyond.is_empty() { "." } else { ": a ground doesn't count through …" }
      problems["{name(part)} isn't grounded for the work{reason}"] = beyond
    }
  }

  problems
}

// Fills in what depends on the stage before: who lost supply, and which rules are newly broken.
fn Drill.add_consequences(self, edit stages: [Expected]) {
  var before = @open_at_first(), known = List<Text>()
  for edit stage in stages {
    for customer in @yard.all([:customer]) {
      match (@feeds([customer], before).size > 0, @feeds([customer], stage.open).size > 0) {
        (true, true) => {}
        (true, false) => stage.lost.push(customer)
        (false, true) => stage.restored.push(customer)
        (false, false) => stage.still_off.push(customer)
      }
    }

    broken = @broken_rules(before, stage.open)
    for words, paths in broken {
      if known.has(words) { stage.still_wrong.push(words) } else { stage.problems[words] = paths }
    }

    (before, known) = (stage.open, broken.keys())
  }
}

fn Drill.broken_rules(self, before: Set<Size>, open: Set<Size>) -> Problems {
  var broken: Problems = Map()
  for customer in @protected {
    if @feeds([customer], open).is_empty() {
      broken["{name(customer)} has to stay supplied."] = @feeds([customer], before)
    }
  }

  for (one, other) in @apart {
    paths = @yard.paths([one], [other], open)
    if paths.size > 0 {
      broken["{name(one)} must never be connected to {name(other)}."] = paths
    }
  }

  for ground in @yard.all([:ground]) {
    paths = @exposures(ground, open)
    if @isolates_first and paths.size > 0 {
      broken["{name(ground)} grounds equipment that isn't isolated."] = paths
    }
  }

  broken
}

pub fn Drill.routes(self, paths: [List<Size>]) -> List<Text> {
  paths.map(path => names(path.filter(item => @yard.items[item].role is not :tap), " → "))
}

fn Drill.first_barrier(self, path: [Size]) -> Size {
  path.first_where(item => @yard.barriers().has(item)) else panic("the path has a barrier")
}

fn Drill.check_findings(self, station: Model, findings: [Finding], expected: Problems) {
  problems = findings.map(found => found.problem.describe(station.circuit))
  expect problems.map(words => without_barrier(words)).sorted() == expected.keys().sorted()
  for index, found in findings {
    if problems[index].starts_with("STOPPED") { expect index == 0 }
    if problems[index].starts_with("REFUSED") {
      expect without_barrier(problems[index]) == expected.keys()[index]
    }

    paths = expected.get(without_barrier(problems[index])) else panic("it was expected")
    expect found.path.is_empty() == paths.is_empty()
    if paths.is_empty() { continue }
    at = @routes(paths).find(station.circuit.route(found.path)) else panic("the path is a fair one")
    if problems[index].cut_text(before_barrier) is (_, some(named)) {
      expect named == "{name(@first_barrier(paths[at]))}."
    }
  }
}

test "any exercise has the stages, problems and paths that it would by hand" (seed: u64) {
  check_stages(Drill(seed))
}

test "so has any exercise with permits" (seed: u64) { check_stages(Drill.with_permits(seed)) }

test "so has any exercise that starts as found" (seed: u64) { check_stages(Drill.as_found(seed)) }

test "a plan is refused just when its switches are found grounding a source" (seed: u64) {
  var drill = Drill(seed), rng = random.new(~seed)
  drill.find_switches(edit rng)
  faults = drill.routes(drill.faults(drill.open_at_first()))
  station = model.read(drill.model_text())
  _ = plan.read(station, drill.plan_text()) catch e {
    expect faults.any(
      route => e.message == "as found, {route.last_bytes(3)} grounds a source: {route}"
    )
    return
  }

  expect faults.is_empty()
}

fn check_stages(drill: Drill) {
  station = model.read(drill.model_text())
  stages = rehearsal.rehearse(station, plan.read(station, drill.plan_text()), drill.stuck(station))
  by_hand = drill.rehearse()
  expect stages.size == by_hand.size
  for at, expected in by_hand {
    stage = stages[at]
    expect stage.positions.open == Set.of(expected.open.map(item => id(station, name(item))))
    expect station.circuit.names(stage.supply.lost) == names(expected.lost)
    expect stage.permits.in_force.map(permit => permit.name) == expected.jobs.map(job => job.permit)
    drill.check_findings(station, stage.findings, expected.problems)
  }
}

// A plan seldom gets as far as grounding isolated work, so this throws the switches at random, and
// asks for work on every part. It returns several sets of open switches.
fn work_everywhere(seed: u64) -> (Drill, List<Set<Size>>) {
  var rng = random.new(seed)

  // In most yards little can be isolated, so this takes the best of a few.
  yard = List.filled_by(rng.between(1, 8), _ => Yard(edit rng)).max_by(count_isolatable)
    else panic("there's at least one")
  draws = List.filled_by(8, _ => {
    isolators = yard.all([:isolator]).filter(_ => rng.chance(0.6))
    Set.of(isolators + yard.all([:breaker, :ground]).filter(_ => rng.chance(0.3)))
  })

  (Drill { yard, worksites: Map.of(yard.parts(), part => (part, true)) }, draws)
}

fn count_isolatable(yard: Yard) -> Int {
  yard.labels(Set.of(yard.all([:isolator, :ground]))).count(label => label == "isolated")
}

test "work on any part is judged as it would be by hand, wherever the grounds are" (seed: u64) {
  (drill, draws) = work_everywhere(seed)
  station = model.read(drill.model_text())
  for open in draws {
    positions = Positions { open: Set.of(open.map(item => id(station, name(item)))) }
    findings = station.rules.check_work(station.circuit, positions, Set())
    drill.check_findings(station, findings, drill.work_problems(open))
  }
}

test "that work is often ready, or has no ground, or has one beyond each kind of barrier" {
  var outcomes = Map<Text, Int>()
  for seed in 0..300 {
    (drill, draws) = work_everywhere(u64(seed))
    for problems in draws.map(open => drill.work_problems(open)) {
      if problems.size < drill.worksites.size { outcomes.increment("ready") }
      for words, paths in problems {
        if words.ends_with("grounded for the work.") { outcomes.increment("no ground") }
        if words.contains(before_barrier) {
          outcomes.increment(drill.yard.items[drill.first_barrier(paths[0])].role.name)
        }
      }
    }
  }

  for outcome in ["ready", "no ground", "breaker", "transformer", "customer"] {
    expect (outcomes.get(outcome) else 0) >= 10
  }
}

test "an isolating switch that changes anyone's supply is always under load" (seed: u64) {
  drill = Drill(seed)
  station = model.read(drill.model_text())
  for stage in rehearsal.rehearse(station, plan.read(station, drill.plan_text()), Map()) {
    :step(numbered) = stage.point else continue
    :move(step) = numbered.instruction else continue
    if station.circuit.kind(step.switch) is not :isolator { continue }
    if stage.supply.lost.is_empty() and stage.supply.restored.is_empty() { continue }
    expect stage.findings.any(found => found.problem == :under_load(step))
  }
}

test "the exercises include every kind of problem, and plans that pass or only just fail" {
  rehearsals = List.filled_by(300, seed => Drill(u64(seed)).rehearse())
  problems = rehearsals.flat_map(stages => stages.flat_map(stage => stage.problems.keys()))
  built_in = ["STOPPED", "stuck", "already", "under load", "normal"]
  from_rules = ["supplied", "connected", "grounds", "order", "isolated for", "grounded for"]
  for kind in built_in[..] + from_rules {
    expect problems.count(words => words.contains(kind)) >= 5
  }

  longer = rehearsals.filter(stages => stages.size >= 7)
  for total in [0, 1] {
    expect longer.count(stages => stages.sum(stage => stage.problems.size) == total) >= 5
  }
}

test "the exercises with permits include each of their problems, and steps that they allow" {
  stages =
    List.filled_by(200, seed => Drill.with_permits(u64(seed))).flat_map(drill => drill.rehearse())
  problems = stages.flat_map(stage => stage.problems.keys())
  of_paperwork = ["REFUSED", "already in force", "isn't in force", "Not canceled", "No permit"]
  for kind in of_paperwork[..] + ["left as it is.", " isolated.", " grounded."] {
    expect problems.count(words => words.contains(kind)) >= 10
  }

  overlapping = stages.filter(stage => stage.jobs.size > 1 and stage.title.contains("open"))
  expect overlapping.count(stage => stage.problems.is_empty()) >= 10
}

test "the exercises that start as found include each rule that can be broken there" {
  drills = List.filled_by(200, seed => Drill.as_found(u64(seed)))
  starts = drills.map(drill => drill.rehearse()[0])
  for title in ["As found", "Normal service"] {
    expect starts.count(stage => stage.title == title) >= 5
  }

  problems = starts.flat_map(stage => stage.problems.keys())
  for kind in ["supplied", "connected", "grounds"] {
    expect problems.count(words => words.contains(kind)) >= 5
  }
}
