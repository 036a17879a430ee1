// Makes up small substations, and draws them. A yard knows its own wiring, and answers questions
// about it by listing every path, so it shares no code with the program.
import random { Rng }
import ./model
import ./samples { id }
import ./survey

pub type Role = source | customer | line | transformer | bus | breaker | isolator | ground | tap

pub table Label         | words: Str {
  live                  | "live"
  dead                  | "dead"
  isolated              | "isolated"
  grounded              | "grounded, not isolated"
  isolated_and_grounded | "isolated and grounded"
}

pub data Item { role: Role, wired_to: List<Size> = [] }

pub data Yard { items: List<Item> = [], picture: List<Text> = [], normally_open: Set<Size> = Set() }

const rails = 4
const margin = 9

// A yard with a part that no source is wired to would be refused.
pub fn Yard.new(edit rng: Rng) -> Yard {
  loop {
    yard = any_yard(edit rng)
    if yard.first_unwired() is none { return yard }
  }
}

// Wires run down the page as rails, with a part at each end. The other parts tap into them:
//
//            [P00] [P01]
//   +-[P04]--|-----+
//   +--------+     |
//            [P07] [P08]
fn any_yard(edit rng: Rng) -> Yard {
  var yard = Yard {}
  var ends =
    yard.add_row([:source] + picks(edit rng, rails - 1, [:source, :bus, :bus, :line, :line]))
  branches = picks(edit rng, 4, [:breaker, :isolator])
    + picks(edit rng, 1, [:source, :customer, :line, :transformer, :bus, :ground])
  for role in branches + [:ground, :ground] {
    item = yard.add(role)
    one = Size(rng.below(rails))
    if role is :ground {
      yard.add_tap("  [{name(item)}]", item, one, edit ends)
    } else {
      yard.add_tap("+-[{name(item)}]", item, one, edit ends)
      yard.add_tap("+", item, (one + rng.between(1, rails - 1)) % rails, edit ends)
    }

    yard.picture.push(" ".repeat(margin) + "|     ".repeat(rails))
    if role is :ground or (role is :breaker | :isolator and rng.chance(0.4)) {
      yard.normally_open.add(item)
    }
  }

  for rail, foot in yard.add_row(picks(edit rng, rails, [:customer, :transformer])) {
    yard.join(ends[rail], foot)
  }

  yard
}

pub fn pick<T: Copy>(edit rng: Rng, choices: [T]) -> T { choices[rng.below(choices.size)] }

fn picks(edit rng: Rng, count: Size, roles: [Role]) -> List<Role> {
  List.filled_by(count, _ => pick(edit rng, roles))
}

pub fn name(item: Size) -> Text { "P{item.zero_pad(2)}" }

pub fn names(items: [Size], separator: Str = ", ") -> Text { items.map(name).join(separator) }

fn Yard.add(edit self, role: Role) -> Size {
  @items.push(Item { role })
  @items.size - 1
}

fn Yard.join(edit self, one: Size, other: Size) {
  @items[one].wired_to.push(other)
  @items[other].wired_to.push(one)
}

fn Yard.add_row(edit self, roles: [Role]) -> List<Size> {
  added = roles.map(role => @add(role))
  @picture.push(" ".repeat(margin) + added.map(item => "[{name(item)}] ").join(""))
  added
}

// `ends` has the lowest item on each rail so far.
fn Yard.add_tap(edit self, start: Str, item: Size, rail: Size, edit ends: List<Size>) {
  tap = @add(:tap)
  @join(item, tap)
  @join(ends[rail], tap)
  ends[rail] = tap
  crossed = "|-----".repeat(rail)
  @picture.push("{start.pad_end(margin, '-')}{crossed}+{"     |".repeat(rails - 1 - rail)}")
}

pub fn Yard.all(self, roles: [Role]) -> List<Size> {
  List<Size>.filled_by(@items.size, item => item).filter(item => roles.has(@items[item].role))
}

pub fn Yard.parts(self) -> List<Size> { @all(Role.all.filter(role => role is not :tap)) }

pub fn Yard.model_text(self) -> Text {
  declarations = @parts().map(item => "{@items[item].role.name} {name(item)}\n").join("")
  "{declarations}open {names(@normally_open.keys(), " ")}\ndiagram\n{@picture.join("\n")}"
}

// Returns every path from one of `starts` that passes nothing twice, and nothing that's blocked.
pub fn Yard.paths_from(self, starts: [Size], blocked: Set<Size>) -> List<List<Size>> {
  var paths = List<List<Size>>(), grown = 0
  for start in starts {
    if not blocked.has(start) { paths.push([start]) }
  }

  while grown < paths.size {
    path = copy paths[grown]
    for next in @items[end(path)].wired_to {
      if not blocked.has(next) and not path.has(next) { paths.push(path + [next]) }
    }

    grown += 1
  }

  paths
}

fn end(path: [Size]) -> Size { path[path.size - 1] }

pub fn Yard.paths(self, starts: [Size], ends: [Size], blocked: Set<Size>) -> List<List<Size>> {
  @paths_from(starts, blocked).filter(path => ends.has(end(path)))
}

// Writes each path as the screen does.
pub fn Yard.routes(self, paths: [List<Size>]) -> List<Text> {
  paths.map(path => names(path.filter(item => @items[item].role is not :tap), " → "))
}

// Whether the path leaves a busbar, and later comes back to it.
pub fn Yard.is_shorted(self, path: [Size]) -> Bool {
  others = Set.of(@parts()).difference(Set.of(@all([:bus])))
  for at in 1..path.size {
    if others.has(path[at]) and @paths([path[at - 1]], path[at..], others).size > 0 { return true }
  }

  false
}

fn Yard.reach(self, role: Role, blocked: Set<Size>) -> Set<Size> {
  Set.of(@paths_from(@all([role]), blocked).map(path => end(path)))
}

// The items are numbered in reading order.
fn Yard.first_unwired(self) -> Size? {
  wired = @reach(:source, Set())
  @parts().filter(item => not wired.has(item)).min()
}

pub fn Yard.without_breakers(self, open: Set<Size>) -> Set<Size> {
  open.difference(Set.of(@all([:breaker])))
}

// What a ground doesn't count through.
pub fn Yard.barriers(self) -> List<Size> { @all([:breaker, :transformer, :customer]) }

pub fn Yard.first_barrier(self, path: [Size]) -> Size {
  path.first_where(item => @barriers().has(item)) else panic("the path has a barrier")
}

fn Yard.grounded(self, open: Set<Size>) -> Set<Size> {
  held = @reach(:ground, open.union(Set.of(@barriers())))
  closed = @barriers().filter(item => not open.has(item))
  held.union(Set.of(closed.filter(item => held.has_all(Set.of(@items[item].wired_to)))))
}

// Returns what each item should be labeled.
pub fn Yard.labels(self, open: Set<Size>) -> List<Label> {
  (live, grounded) = (@reach(:source, open), @grounded(open))
  exposed = @reach(:source, @without_breakers(open))
  List<Label>.filled_by(@items.size, item => match (exposed.has(item), grounded.has(item)) {
    _ if live.has(item) => :live
    (true, false) => :dead
    (true, true) => :grounded
    (false, false) => :isolated
    (false, true) => :isolated_and_grounded
  })
}

test "a substation is refused just when it has a part that no source is wired to" (seed: u64) {
  var rng = random.new(seed)
  yard = any_yard(edit rng)
  expected = yard.first_unwired().map(item => "{name(item)} isn't wired to any source")
  _ = model.read(yard.model_text()) catch e {
    expect e.message == expected
    return
  }

  expect expected is none
}

test "a substation that's drawn and read back conducts as it was built to" (seed: u64) {
  var rng = random.new(seed)
  yard = Yard(edit rng)
  station = model.read(yard.model_text())
  thrown = Set.of(yard.all([:breaker, :isolator, :ground]).filter(_ => rng.chance(0.5)))
  open = thrown.union(yard.normally_open).difference(thrown.intersection(yard.normally_open))

  conditions =
    survey.conditions(station.circuit, samples.switched(station, names(thrown.keys(), " ")))
  labels = yard.labels(open)
  for item in yard.parts() {
    part = id(station, name(item))
    expect station.circuit.kind(part).name == yard.items[item].role.name
    expect conditions[part].label == labels[item].words
  }
}

// A transformer's winding or a customer's wiring may be broken, just as a breaker may trip.
test "no ground is lost if a breaker, a transformer or a customer stops conducting" (seed: u64) {
  var rng = random.new(seed)
  yard = Yard(edit rng)
  station = model.read(yard.model_text())
  thrown = yard.all([:breaker, :isolator, :ground]).filter(_ => rng.chance(0.5))
  positions = samples.switched(station, names(thrown, " "))
  before = survey.conditions(station.circuit, positions)
  for item in yard.barriers() {
    broken = id(station, name(item))
    var tripped = copy positions
    tripped.set(broken, :open)
    for part, after in survey.conditions(station.circuit, tripped) {
      if before[part].is_grounded and part != broken { expect after.is_grounded }
    }
  }
}
