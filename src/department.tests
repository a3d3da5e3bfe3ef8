// Small random departments: a procedure with choices, and a roster. Each is written out as a user
// might write it, and is also kept as one World for each route. Nothing here uses the program.
import random { Rng }
import ./model { Tie, World }

// Step 3 is named s3 and person 2 is named p2. Qualifications are numbers too.
pub data DrawnStep { needs: List<Size>, text: Text }

// `pairs` has the steps that the line relates.
pub data DrawnRule { is_same: Bool, pairs: List<(Size, Size)>, text: Text }

pub data Route { decisions: List<Text> = [], steps: List<Size> = [] }

pub data Department {
  people: List<List<Size>> = [],
  steps: List<DrawnStep> = [],
  rules: List<DrawnRule> = [],
  routes: List<Route> = [],
  lines: List<Text> = [],
}

const max_steps = 7
const qualifications: List<Text> = ["operator", "line lead", "press 2"]

pub fn numbers_below(count: Int) -> List<Size> { List.filled_by(count, number => Size(number)) }

pub fn Department.random(seed: Int) -> Department {
  var rng = random.new(seed), drawn = Department {}
  for _ in 0..2 + rng.below(3) {
    drawn.people.push(numbers_below(qualifications.size).filter(_ => rng.below(5) > 0))
  }

  drawn.routes = drawn.add_blocks(2 + rng.below(3), 2, edit rng)
  while drawn.steps.size < 3 {
    ending = drawn.add_step(edit rng)
    drawn.routes = in_a_row(drawn.routes, [ending])
  }

  for _ in 0..rng.below(5) { drawn.add_rule(edit rng) }
  drawn
}

// Each person lacks one qualification, and early steps are tied to steps in later options. So the
// right signer often depends on an option that isn't known yet, which `random` hardly ever draws.
pub fn Department.forked(seed: Int) -> Department {
  var rng = random.new(seed), drawn = Department { routes: [Route {}] }, early = List<Size>()
  for person in 0..3 + rng.below(2) {
    drawn.people.push(numbers_below(qualifications.size).filter(held => held != person))
  }

  for _ in 0..2 + rng.below(2) {
    early.push(drawn.steps.size)
    step = drawn.add_step(edit rng)
    drawn.routes = in_a_row(drawn.routes, [step])

    name = "c{drawn.lines.size}"
    drawn.lines.push("choice {name}")
    var endings = List<Route>(), tied = List<Size>()
    for option in 0..2 + rng.below(2) {
      drawn.lines.push("option o{option}")
      tied.push(drawn.steps.size)
      endings.push(Route { ..drawn.add_step(edit rng), decisions: ["{name} = o{option}"] })
    }

    drawn.lines.push("end")
    drawn.routes = in_a_row(drawn.routes, endings)
    drawn.tie(early[rng.below(early.size)], tied, is_same: rng.below(2) == 0)
  }

  for _ in 0..rng.below(4) { drawn.add_rule(edit rng) }
  drawn
}

fn Department.tie(edit self, first: Size, others: [Size], is_same: Bool) {
  keyword = if is_same { "same" } else { "different" }
  text = "{keyword} s{first}: {others.map(step => "s{step}").join(", ")}"
  @lines.push(text)
  @rules.push(DrawnRule { is_same, pairs: others.map(step => (first, step)), text })
}

// Adds `count` steps or choices, and returns the routes through them.
fn Department.add_blocks(edit self, count: Int, depth: Int, edit rng: Rng) -> List<Route> {
  var routes: List<Route> = [Route {}]
  for _ in 0..count {
    if @steps.size == max_steps { break }
    if depth > 0 and rng.below(4) == 0 {
      routes = in_a_row(routes, @add_choice(depth, edit rng))
    } else {
      routes = in_a_row(routes, [@add_step(edit rng)])
    }
  }

  routes
}

fn in_a_row(starts: [Route], endings: [Route]) -> List<Route> {
  starts.flat_map(start => endings.map(ending => {
    Route { decisions: start.decisions + ending.decisions, steps: start.steps + ending.steps }
  }))
}

fn Department.add_choice(edit self, depth: Int, edit rng: Rng) -> List<Route> {
  name = "c{@lines.size}"
  @lines.push("choice {name}")
  var routes = List<Route>()
  for option in 0..2 + rng.below(4) / 3 {
    @lines.push("option o{option}")
    taken = Route { decisions: ["{name} = o{option}"] }
    routes.append(in_a_row([taken], @add_blocks(rng.below(3), depth - 1, edit rng)))
  }

  @lines.push("end")
  routes
}

fn Department.add_step(edit self, edit rng: Rng) -> Route {
  id = @steps.size
  needs = rng.sample(numbers_below(qualifications.size), rng.below(3))
  names = needs.map(need => in_any_case(qualifications[need], edit rng))
  text = "step s{id}: {if needs.is_empty() { "anyone" } else { names.join(", ") }}"
  @steps.push(DrawnStep { needs, text })
  if id % 3 == 1 { @lines.push("# a note, on #1") }
  @lines.push(text)
  Route { steps: [id] }
}

fn Department.add_rule(edit self, edit rng: Rng) {
  (is_same, has_colon) = (rng.below(4) == 0, rng.below(2) == 0)
  steps = rng.sample(numbers_below(@steps.size), min(2 + rng.below(5) / 2, @steps.size))
  var pairs = List<(Size, Size)>()
  for at, first in steps.first_items(if has_colon { 1 } else { steps.size }) {
    for second in steps[at + 1..] { pairs.push((first, second)) }
  }

  names = steps.map(step => in_any_case("s{step}", edit rng))
  keyword = if is_same { "same" } else { "different" }
  text = "{keyword} {names[0]}{if has_colon { ":" } else { "," }} {names[1..].join(", ")}"
  if @lines.has(text) { return }

  // If the first step is in every pair, the line may also follow it, inside any option that it's
  // in.
  var places: List<Int> = [0, @lines.size]
  if pairs.all(pair => pair.0 == steps[0]) { places.push(@line_number(@steps[steps[0]].text)) }
  @lines.insert(places[rng.below(places.size)], text)
  @rules.push(DrawnRule { is_same, pairs, text })
}

fn in_any_case(name: Str, edit rng: Rng) -> Text {
  if rng.below(4) == 0 { name.upper_ascii() } else { name }
}

// The number of a step's or a rule's line.
pub fn Department.line_number(self, text: Str) -> Int {
  (@lines.find_where(line => line == text) else panic("the procedure has this line")) + 1
}

pub fn Department.procedure(self) -> Text {
  var text = ""
  for at, line in @lines {
    text.add(if at % 3 == 0 { "\t{line.replace(" ", "  ")} \r\n" } else { "{line}\n" })
  }

  text
}

pub fn Department.roster(self) -> Text {
  var text = "# The day shift\n\n"
  for person, held in @people {
    names = held.map(each => qualifications[each])
    text.add("p{person}: {if held.is_empty() { "none" } else { names.join(", ") }}\n")
  }

  text
}

pub fn Department.qualified(self, step: Size) -> List<Size> {
  numbers_below(@people.size)
    .filter(person => { @steps[step].needs.all(need => @people[person].has(need)) })
}

// These steps by themselves. The World numbers them from 0.
pub fn Department.world(self, steps: [Size]) -> World {
  var ties = List<Tie>()
  for rule in @rules {
    for (first, second) in rule.pairs {
      if steps.find(first) is some(a) and steps.find(second) is some(b) {
        ties.push(Tie { earlier: min(a, b), later: max(a, b), is_same: rule.is_same })
      }
    }
  }

  World { people: @people.size, qualified: steps.map(step => @qualified(step)), ties }
}

// The exit code that README.md promises, if no search gives up.
pub fn Department.exit_code(self) -> u8 {
  worlds = @routes.map(route => @world(route.steps))
  if worlds.any(world => world.staffings().is_empty()) { return 1 }
  if worlds.any(
    world => not world.indispensable().is_empty() or not world.dead_ends([]).is_empty()
  ) {
    3
  } else {
    0
  }
}
