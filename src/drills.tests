// Makes up whole exercises, with a yard, rules, a plan and stuck breakers, and writes them as text.
// The tests here check only that the exercises are varied enough.
import random { Rng }
import ./circuit { Position }
import ./model { Model }
import ./samples { id }
import ./slow_rehearsal { Expected, before_barrier }
import ./switching { Stuck }
import ./yards { Yard, name, names, pick }

pub data Move { switch: Size, opens: Bool }

pub data Job { permit: Text, parts: List<Size> }

pub type Step = move(Move) | issue(Job) | cancel(permit: Text)

pub data Drill {
  yard: Yard,
  protected: List<Size> = [],
  apart: List<(Size, Size)> = [],
  isolates_first: Bool = false,
  interlocks: List<(Move, Move)> = [],  // a move, and how another switch has to stand for it
  worksites: Map<Size, Bool> = Map(),   // with whether it needs a ground
  needs_permits: Bool = false,
  found: List<Move> = [],
  outage: List<Step> = [],
  written_return: List<Step>? = none,
  stuck_open: Map<Size, Bool> = Map(),  // false for a breaker that's stuck closed
}

pub fn Drill.new(seed: u64) -> Drill {
  var rng = random.new(seed)
  yard = Yard(edit rng)
  var drill = Drill { yard, isolates_first: rng.chance(0.8) }
  for _ in 0..rng.below(4) { drill.add_rule(edit rng) }
  drill.stick_breakers(edit rng)

  // A careful trainee leaves out the steps that would go wrong at once, so some plans pass.
  is_careful = rng.chance(0.4)
  var open = copy yard.normally_open
  for _ in 0..rng.below(7) {
    var move = drill.any_move(edit rng)
    if rng.chance(0.9) { move.opens = not open.has(move.switch) }
    outcome =
      slow_rehearsal.follow(drill, :move(move), Expected { title: "", open }, drill.outage.size + 1)
    if is_careful and not outcome.problems.is_empty() { continue }
    drill.outage.push(:move(move))
    open = outcome.open
  }

  if rng.chance(0.3) {
    var shuffled = slow_rehearsal.return_steps(drill)
    rng.shuffle(edit shuffled)
    drill.written_return = shuffled.filter(_ => rng.chance(0.9))
  }

  drill
}

// A random plan seldom makes anything ready for a permit, so this starts with much of the yard
// isolated and grounded.
pub fn Drill.with_permits(seed: u64) -> Drill {
  var rng = random.new(seed)
  var drill = switched_out(edit rng)
  while drill.ready_parts().size < 3 { drill = switched_out(edit rng) }
  drill.needs_permits = rng.chance(0.3)
  for _ in 0..rng.below(4) { drill.add_rule(edit rng) }
  drill.stick_breakers(edit rng)
  ready = drill.ready_parts()
  steps = List.filled_by(12, _ => drill.any_step(edit rng, ready))
  if rng.chance(0.5) {
    drill.outage = steps
  } else {
    at = rng.below(steps.size)
    (drill.outage, drill.written_return) = (steps[..at], steps[at..])
  }

  drill
}

// Either of those exercises, with more rules and some switches found at random, but no source
// grounded.
pub fn Drill.as_found(seed: u64) -> Drill {
  var rng = random.new(~seed)
  var drill = if rng.chance(0.5) { Drill(seed) } else { Drill.with_permits(seed) }
  drill.isolates_first = true
  for _ in 0..2 { drill.add_rule(edit rng) }
  drill.find_switches(edit rng)
  while not slow_rehearsal.faults(drill, slow_rehearsal.open_at_first(drill)).is_empty() {
    drill.find_switches(edit rng)
  }

  drill
}

// A plan seldom gets as far as grounding isolated work, so this throws the switches at random, and
// asks for work on every part. It returns several sets of open switches.
pub fn work_everywhere(seed: u64) -> (Drill, List<Set<Size>>) {
  var rng = random.new(seed)

  // In most yards little can be isolated, so this takes the best of a few.
  yard = List.filled_by(rng.between(1, 8), _ => Yard(edit rng)).max_by(count_isolatable)
    else panic("there's at least one")
  draws = List.filled_by(8, _ => {
    isolators = yard.all([:isolator]).filter(_ => rng.chance(0.6))
    Set.of(isolators + yard.all([:breaker, :ground]).filter(_ => rng.chance(0.3)))
  })

  (Drill { yard, worksites: Map.of(yard.parts(), part => (part, true)) }, draws)
}

fn count_isolatable(yard: Yard) -> Int {
  yard.labels(Set.of(yard.all([:isolator, :ground]))).count(label => label is :isolated)
}

pub fn Drill.find_switches(edit self, edit rng: Rng) {
  switches = rng.sample(@yard.all([:breaker, :isolator, :ground]), rng.between(1, 6))
  @found = switches.map(switch => Move { switch, opens: rng.chance(0.5) })
}

fn switched_out(edit rng: Rng) -> Drill {
  var yard = Yard(edit rng)
  yard.normally_open.extend(yard.all([:isolator]).filter(_ => rng.chance(0.5)))
  for ground in yard.all([:ground]).filter(_ => rng.chance(0.7)) {
    open = yard.normally_open.filter(each => each != ground)
    if yard.labels(open)[ground] is not :live { yard.normally_open = open }
  }

  ungrounded = yard.parts().filter(_ => rng.chance(0.3))
  Drill { yard, worksites: Map.of(ungrounded, part => (part, false)) }
}

fn Drill.ready_parts(self) -> List<Size> {
  unready = slow_rehearsal.unready_for_permit(self, @yard.parts(), @yard.normally_open)
  @yard.parts().filter(part => not unready.has(part))
}

fn Drill.any_step(self, edit rng: Rng, ready: [Size]) -> Step {
  permit = "W{rng.below(3)}"
  if rng.chance(0.55) { return :move(@any_move(edit rng)) }
  if rng.chance(0.25) { return :cancel(permit) }
  choices = if ready.is_empty() or rng.chance(0.2) { @yard.parts() } else { ready }
  :issue(Job { permit, parts: rng.sample(choices, min(rng.between(1, 3), choices.size)) })
}

fn Drill.stick_breakers(edit self, edit rng: Rng) {
  for breaker in @yard.all([:breaker]) {
    if rng.chance(0.15) { @stuck_open[breaker] = rng.chance(0.5) }
  }
}

fn Drill.add_rule(edit self, edit rng: Rng) {
  parts = @yard.parts()
  match rng.below(4) {
    0 => @protected = @yard.all([:customer]).filter(_ => rng.chance(0.6))
    1 => @apart.push((pick(edit rng, parts), pick(edit rng, parts)))
    2 => @interlocks.push((@any_move(edit rng), @any_move(edit rng)))
    else => for part in rng.sample(parts, pick(edit rng, [1, 6])) {
      @worksites.put(part, rng.chance(0.7))
    }
  }
}

fn Drill.any_move(self, edit rng: Rng) -> Move {
  Move { switch: pick(edit rng, @yard.all([:breaker, :isolator, :ground])), opens: rng.chance(0.5) }
}

pub fn Move.verb(self) -> Text {
  if @opens { "open" } else { "close" }
}

pub fn Move.state(self) -> Text {
  if @opens { "open" } else { "closed" }
}

pub fn Move.words(self) -> Text { "{@verb()} {name(@switch)}" }

pub fn Step.words(self) -> Text {
  match self {
    :move(move) => move.words()
    :issue(job) => "issue {job.permit} on {names(job.parts, " ")}"
    :cancel(permit) => "cancel {permit}"
  }
}

pub fn Drill.model_text(self) -> Text {
  var rules = @protected.map(customer => "keep {name(customer)} supplied")
  if @protected == @yard.all([:customer]) { rules = ["keep all customers supplied"] }
  if @isolates_first { rules.push("isolate before grounding") }
  if @needs_permits { rules.push("permit before work") }
  for (one, other) in @apart { rules.push("never connect {name(one)} to {name(other)}") }
  for (move, other) in @interlocks {
    rules.push("{move.words()} only when {name(other.switch)} is {other.state()}")
  }

  for part, needs_ground in @worksites {
    rules.push("isolate {if needs_ground { "and ground " } else { "" }}{name(part)} for work")
  }

  rules.map(rule => "rule {rule}\n").join("") + @yard.model_text()
}

pub fn Drill.plan_text(self) -> Text {
  var lines = List<Text>()
  for alike in @found.chunks_by(each => each.opens) {
    lines.push("found {alike[0].state()} {names(alike.map(each => each.switch), " ")}")
  }

  outage = (lines + @outage.map(step => step.words())).join("\n")
  steps = @written_return else return outage
  "{outage}\n\n# Now back again.\nreturn\n{steps.map(step => step.words()).join("\n")}"
}

pub fn Drill.stuck(self, station: Model) -> Stuck {
  Map.of_pairs(@stuck_open.map((breaker, is_open) => {
    (id(station, name(breaker)), if is_open { Position.open } else { Position.closed })
  }))
}

test "that work is often ready, or has no ground, or has one beyond each kind of barrier" {
  var outcomes = Map<Text, Int>()
  for seed in 0..300 {
    (drill, draws) = work_everywhere(u64(seed))
    for problems in draws.map(open => slow_rehearsal.work_problems(drill, open)) {
      if problems.size < drill.worksites.size { outcomes.increment("ready") }
      for words, paths in problems {
        if words.ends_with("grounded for the work.") { outcomes.increment("no ground") }
        if words.contains(before_barrier) {
          outcomes.increment(drill.yard.items[drill.yard.first_barrier(paths[0])].role.name)
        }
      }
    }
  }

  for outcome in ["ready", "no ground", "breaker", "transformer", "customer"] {
    expect (outcomes.get(outcome) else 0) >= 10
  }
}

test "the exercises include every kind of problem, and plans that pass or only just fail" {
  rehearsals = List.filled_by(300, seed => slow_rehearsal.rehearse(Drill(u64(seed))))
  problems = rehearsals.flat_map(stages => stages.flat_map(stage => stage.problems.keys()))
  built_in = ["STOPPED", "stuck", "already", "under load", "normal"]
  from_rules = ["supplied", "connected", "grounds", "order", "isolated for", "grounded for"]
  for kind in built_in[..] + from_rules {
    expect problems.count(words => words.contains(kind)) >= 5
  }

  longer = rehearsals.filter(stages => stages.size >= 7)
  for total in [0, 1] {
    expect longer.count(stages => stages.sum(stage => stage.problems.size) == total) >= 5
  }
}

test "the exercises with permits include each of their problems, and steps that they allow" {
  stages = List
    .filled_by(200, seed => Drill.with_permits(u64(seed)))
    .flat_map(drill => slow_rehearsal.rehearse(drill))
  problems = stages.flat_map(stage => stage.problems.keys())
  of_paperwork = ["REFUSED", "already in force", "isn't in force", "Not canceled", "No permit"]
  for kind in of_paperwork[..] + ["left as it is.", " isolated.", " grounded."] {
    expect problems.count(words => words.contains(kind)) >= 10
  }

  overlapping = stages.filter(stage => stage.jobs.size > 1 and stage.title.contains("open"))
  expect overlapping.count(stage => stage.problems.is_empty()) >= 10
}

test "the exercises that start as found include each rule that can be broken there" {
  drills = List.filled_by(200, seed => Drill.as_found(u64(seed)))
  starts = drills.map(drill => slow_rehearsal.rehearse(drill)[0])
  for title in ["As found", "Normal service"] {
    expect starts.count(stage => stage.title == title) >= 5
  }

  problems = starts.flat_map(stage => stage.problems.keys())
  for kind in ["supplied", "connected", "grounds"] {
    expect problems.count(words => words.contains(kind)) >= 5
  }
}
