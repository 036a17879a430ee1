// Rehearses an exercise slowly, by the rules in README.md and NOTES.md. It lists every path, and
// shares no code with the program, even where the two look alike.
//
// What other files call is a plain function, since they can't see a method that's added here.
import ./drills { Drill, Job, Move, Step }
import ./yards { name, names }

// What one stage should show.
pub data Expected {
  title: Text,
  open: Set<Size>,
  jobs: List<Job> = [],  // whose permits are in force
  found_off_normal: List<Size> = [],
  lost: List<Size> = [],
  restored: List<Size> = [],
  still_off: List<Size> = [],
  problems: Problems = Map(),
  still_wrong: List<Text> = [],
}

// The words for each problem, with all the paths that could fairly be shown for it.
pub type Problems = Map<Text, List<List<Size>>>

// The barrier that a problem names depends on which path is shown, so `Problems` leaves it out.
pub const before_barrier = " count through "

pub fn without_barrier(words: Str) -> Text {
  (start, some(_)) = words.cut_text(before_barrier) else return words
  "{start}{before_barrier}…"
}

pub fn rehearse(drill: Drill) -> List<Expected> {
  var stage = drill.first_stage()
  var stages: List<Expected> = [stage]
  for at, step in drill.outage {
    stage = follow(drill, step, stage, at + 1)
    stages.push(stage)
  }

  permitted = stages.flat_map(earlier => earlier.jobs.flat_map(job => job.parts))
  problems = work_problems(drill, stage.open, permitted)
  stages.push(Expected { title: "Work, then return", open: stage.open, jobs: stage.jobs, problems })
  for at, step in return_steps(drill) {
    stage = follow(drill, step, stage, drill.outage.size + at + 1)
    stages.push(stage)
  }

  open = stage.open
  var finish = Expected { title: "Back in service", open, jobs: stage.jobs }
  misplaced =
    drill.yard.parts().filter(part => open.has(part) != drill.yard.normally_open.has(part))
  if not misplaced.is_empty() {
    finish.problems["Not back to normal: {names(misplaced)}."] = []
  }

  if not stage.jobs.is_empty() {
    finish.problems["Not canceled: {stage.jobs.map(job => job.permit).join(", ")}."] = []
  }

  stages.push(finish)
  drill.add_consequences(edit stages)
  stages
}

fn Drill.first_stage(self) -> Expected {
  off_normal = @found.filter(each => each.opens != @yard.normally_open.has(each.switch))
  Expected {
    title: if off_normal.is_empty() { "Normal service" } else { "As found" },
    open: open_at_first(self),
    found_off_normal: off_normal.map(each => each.switch).sorted(),
  }
}

pub fn open_at_first(drill: Drill) -> Set<Size> {
  Set.of(drill.yard.parts().filter(part => {
    drill.found.first_where(each => each.switch == part)?.opens
      else drill.yard.normally_open.has(part)
  }))
}

pub fn return_steps(drill: Drill) -> List<Step> {
  if drill.written_return is some(steps) { return steps }
  var undone = List<Step>(), canceled = Set<Text>()
  for step in drill.outage.reversed() {
    match step {
      :move(move) => undone.push(:move(Move { ..move, opens: not move.opens }))
      :issue(job) => if not canceled.has(job.permit) { undone.push(:cancel(job.permit)) }
      :cancel(permit) => canceled.add(permit)
    }
  }

  undone
}

pub fn follow(drill: Drill, step: Step, before: Expected, number: Int) -> Expected {
  var stage = Expected { title: "{number}. {step.words()}", open: before.open, jobs: before.jobs }
  in_force = before.jobs.map(job => job.permit)
  match step {
    :move(move) => stage.problems = drill.attempt(move, edit stage.open, before.jobs)
    :issue(job) if in_force.has(job.permit) =>
      stage.problems["{job.permit} is already in force."] = []
    :issue(job) => {
      unready = unready_for_permit(drill, job.parts, stage.open)
      stage.problems = describe_unready(unready, prefix: "REFUSED: ")
      if unready.is_empty() { stage.jobs.push(job) }
    }
    :cancel(permit) if in_force.find(permit) is some(at) => _ = stage.jobs.remove(at)
    :cancel(permit) => stage.problems["{permit} isn't in force."] = []
  }

  stage
}

fn Drill.attempt(self, move: Move, edit open: Set<Size>, jobs: [Job]) -> Problems {
  var problems: Problems = Map()
  for (guarded, other) in @interlocks {
    if guarded != move or open.has(other.switch) == other.opens { continue }
    needed = "{name(other.switch)} has to be {other.state()}"
    wiring = @yard.paths([move.switch], [other.switch], Set())
    problems["Wrong order: {needed} before you {move.words()}."] = wiring
  }

  switch = name(move.switch)
  to_ground = faults(self, move.applied_to(open))
  if open.has(move.switch) == move.opens {
    problems["{switch} is already {move.state()}."] = []
  } else if @stuck_open.get(move.switch) == open.has(move.switch) {
    problems["{switch} is stuck, and didn't {move.verb()}."] = []
  } else if not to_ground.is_empty() {
    problems["STOPPED: this would connect a source to ground."] = to_ground
  } else if @objection(move, open, jobs) is some((words, paths)) {
    problems[words] = paths
  } else {
    open = move.applied_to(open)
    loads = @loads(move.switch, open)
    if not loads.is_empty() {
      problems["{switch} is an isolating switch, and can't {move.verb()} under load."] = loads
    }
  }

  problems
}

fn Move.applied_to(self, open: Set<Size>) -> Set<Size> {
  if @opens { open.union(Set.of([@switch])) } else { open.filter(each => each != @switch) }
}

fn Drill.objection(self, move: Move, open: Set<Size>, jobs: [Job]) -> (Text, List<List<Size>>)? {
  after = move.applied_to(open)
  for job in jobs {
    for part in job.parts {
      needs = "STOPPED: permit {job.permit} needs {name(part)}"
      if part == move.switch { return ("{needs} left as it is.", []) }
      reason = unready_for_permit(self, [part], after).get(part) else continue
      return match reason {
        :not_isolated(paths) => ("{needs} isolated.", paths)
        :not_grounded(_) => ("{needs} grounded.", @cut_grounds(part, open, after))
      }
    }
  }

  none
}

// Returns the paths that ground a part now, and leave it by a wire that would have no ground after.
fn Drill.cut_grounds(self, part: Size, open: Set<Size>, after: Set<Size>) -> List<List<Size>> {
  labels = @yard.labels(after)
  blocked = open.union(Set.of(@yard.barriers())).filter(item => item != part)
  @yard.paths([part], @yard.all([:ground]), blocked)
    .filter(path => path.size > 1 and labels[path[1]] is :isolated)
}

fn Drill.feeds(self, ends: [Size], open: Set<Size>) -> List<List<Size>> {
  @yard.paths(@yard.all([:source]), ends, open)
}

pub fn faults(drill: Drill, open: Set<Size>) -> List<List<Size>> {
  drill.feeds(drill.yard.all([:ground]), open)
}

// Returns the paths of the current that an isolating switch would have to make or break.
fn Drill.loads(self, switch: Size, open: Set<Size>) -> List<List<Size>> {
  item = @yard.items[switch]
  if item.role is not :isolator { return [] }
  obstacles = Set.of(@yard.all([:source, :customer, :line, :transformer]) + [switch])
  bypasses = @yard.paths(item.wired_to[..1], item.wired_to[1..], open.union(obstacles))
  if not bypasses.is_empty() { return [] }
  while_closed = open.filter(each => each != switch)
  @feeds(@yard.all([:source, :customer]), while_closed)
    .filter(path => path.has(switch) and not @yard.is_shorted(path))
}

fn Drill.exposures(self, item: Size, open: Set<Size>) -> List<List<Size>> {
  closed = @feeds([item], open)
  if closed.is_empty() { @feeds([item], @yard.without_breakers(open)) } else { closed }
}

pub fn work_problems(drill: Drill, open: Set<Size>, permitted: [Size] = []) -> Problems {
  sites = drill.worksites.filter((part, _) => not permitted.has(part))
  if not drill.needs_permits { return describe_unready(drill.unready(sites, open)) }
  var problems: Problems = Map()
  for part, _ in sites {
    problems["No permit was issued for the work on {name(part)}."] = []
  }

  problems
}

// Why a part isn't ready for work.
pub type Unready =
  | not_isolated(from_sources: List<List<Size>>)
  | not_grounded(to_grounds: List<List<Size>>)  // those grounds don't count

pub fn unready_for_permit(drill: Drill, parts: [Size], open: Set<Size>) -> Map<Size, Unready> {
  // A part with no rule for work needs a ground.
  drill.unready(Map.of(parts, part => (part, drill.worksites.get(part) else true)), open)
}

fn Drill.unready(self, sites: Map<Size, Bool>, open: Set<Size>) -> Map<Size, Unready> {
  var reasons = Map<Size, Unready>()
  labels = @yard.labels(open)
  for part, needs_ground in sites {
    item = @yard.items[part]
    var sides: List<Size> = if item.role is :breaker | :isolator | :ground {
      item.wired_to
    } else {
      [part]
    }

    paths = sides.flat_map(side => @exposures(side, open))
    if not paths.is_empty() {
      reasons[part] = :not_isolated(paths)
    } else if needs_ground and sides.any(side => labels[side] is not :isolated_and_grounded) {
      if item.role is :transformer | :customer { sides = item.wired_to }
      ungrounded = sides.filter(side => labels[side] is not :isolated_and_grounded)
      reasons[part] = :not_grounded(@yard.paths(ungrounded, @yard.all([:ground]), open))
    }
  }

  reasons
}

fn describe_unready(reasons: Map<Size, Unready>, prefix: Str = "") -> Problems {
  var problems: Problems = Map()
  for part, reason in reasons {
    match reason {
      :not_isolated(paths) => problems["{prefix}{name(part)} isn't isolated for the work."] = paths
      :not_grounded(paths) => {
        ending = if paths.is_empty() { "." } else { ": a ground doesn't count through …" }
        problems["{prefix}{name(part)} isn't grounded for the work{ending}"] = paths
      }
    }
  }

  problems
}

// Fills in what depends on the stage before: who lost supply, and which rules are newly broken.
fn Drill.add_consequences(self, edit stages: [Expected]) {
  var before = open_at_first(self), known = List<Text>()
  for edit stage in stages {
    for customer in @yard.all([:customer]) {
      match (@feeds([customer], before).size > 0, @feeds([customer], stage.open).size > 0) {
        (true, true) => {}
        (true, false) => stage.lost.push(customer)
        (false, true) => stage.restored.push(customer)
        (false, false) => stage.still_off.push(customer)
      }
    }

    broken = @broken_rules(before, stage.open)
    for words, paths in broken {
      if known.has(words) { stage.still_wrong.push(words) } else { stage.problems[words] = paths }
    }

    (before, known) = (stage.open, broken.keys())
  }
}

fn Drill.broken_rules(self, before: Set<Size>, open: Set<Size>) -> Problems {
  var broken: Problems = Map()
  for customer in @protected {
    if @feeds([customer], open).is_empty() {
      broken["{name(customer)} has to stay supplied."] = @feeds([customer], before)
    }
  }

  for (one, other) in @apart {
    paths = @yard.paths([one], [other], open)
    if paths.size > 0 {
      broken["{name(one)} must never be connected to {name(other)}."] = paths
    }
  }

  for ground in @yard.all([:ground]) {
    paths = @exposures(ground, open)
    if @isolates_first and paths.size > 0 {
      broken["{name(ground)} grounds equipment that isn't isolated."] = paths
    }
  }

  broken
}
