// Random batches in a drawn department, and the advice that playing every move gives. It's written
// from README.md and NOTES.md, and nothing here uses the program.
import random
import ./department { Department, Route, numbers_below }

// What a batch meets on its way. An option is written as "c2 = o1".
type Event = step(Size) | option(Text)
type Path = List<Event>

// `paths` has the open branches, in order.
pub data DrawnBatch {
  drawn: Department,
  paths: List<Path>,
  signed: Map<Size, Size> = Map(),
  given: List<Text> = [],
  away: List<Size> = [],
}

pub data Printed { exit_code: u8, text: Text }

fn choice_of(option: Str) -> Str { option.cut(' ').0 }

fn path_of(drawn: Department, route: Route) -> Path {
  events =
    route.steps.map(step => Event.step(step)) + route.decisions.map(each => Event.option(each))
  events.sorted_by(event => match event {
    :step(step) => drawn.line_number(drawn.steps[step].text)
    :option(option) => drawn.line_number("choice {choice_of(option)}")
  })
}

pub fn DrawnBatch.empty(drawn: Department) -> DrawnBatch {
  DrawnBatch { drawn, paths: drawn.routes.map(route => path_of(drawn, route)) }
}

// Follows a route part of the way, now and then with a wrong signer, and gives some later options.
pub fn DrawnBatch.random(drawn: Department, seed: Int) -> DrawnBatch {
  var rng = random.new(seed), batch = DrawnBatch.empty(drawn)
  path = copy batch.paths[rng.below(batch.paths.size)]
  done = if rng.below(3) == 0 { 0 } else { rng.below(path.size + 1) }
  everyone = numbers_below(drawn.people.size)
  for at, event in path {
    match event {
      :step(step) => if at < done {
        careful = if rng.below(15) > 0 { rng.choice(batch.signers(step)) } else { none }
        batch.signed[step] = careful else everyone[rng.below(everyone.size)]
      }
      :option(option) => if at < done or (batch.is_certain_to_reach(option) and rng.below(4) == 0) {
        batch = batch.taking(option)
      }
    }
  }

  batch.away = everyone.filter(_ => rng.below(6) == 0)
  batch
}

fn DrawnBatch.is_certain_to_reach(self, option: Str) -> Bool {
  @paths.all(
    path => path.any(event => event is :option(each) and choice_of(each) == choice_of(option))
  )
}

pub fn DrawnBatch.file(self, seed: Int) -> Text {
  var rng = random.new(seed), lines = @signed.map((step, person) => "signed S{step}: P{person}")
  lines.append(@given.map(option => "took {option.replace(" =", ":")}"))
  if not @away.is_empty() {
    lines.push("away {@away.map(person => "P{person}").join(", ")}")
  }

  rng.shuffle(edit lines)
  lines.join("\n")
}

fn DrawnBatch.taking(self, option: Str) -> DrawnBatch {
  paths = @paths.filter(path => path.has(:option(option)))
  DrawnBatch { ..self, paths, given: @given + [option] }
}

fn DrawnBatch.signing(self, step: Size, person: Size) -> DrawnBatch {
  var after = copy self
  after.signed[step] = person
  after
}

// The numbers of the lines that these signatures break.
fn broken(drawn: Department, signed: Map<Size, Size>) -> List<Int> {
  steps = signed.keys().filter(step => not drawn.qualified(step).has(signed[step]))
  rules = drawn.rules.filter(rule => rule.pairs.any(((a, b)) => {
    signed.has(a) and signed.has(b) and (signed[a] == signed[b]) != rule.is_same
  }))

  texts = steps.map(step => drawn.steps[step].text) + rules.map(rule => rule.text)
  texts.map(text => drawn.line_number(text)).sorted()
}

fn DrawnBatch.signers(self, step: Size) -> List<Size> {
  numbers_below(@drawn.people.size).filter(person => {
    var signed = copy @signed
    signed[step] = person
    not @away.has(person) and broken(@drawn, signed).is_empty()
  })
}

fn DrawnBatch.next(self) -> Event? {
  @paths[0].first_where(event => match event {
    :step(step) => not @signed.has(step)
    :option(option) => not @given.has(option)
  })
}

// The options of the choice that comes next.
fn DrawnBatch.options_beside(self, option: Str) -> List<Text> {
  options = @paths.flat_map(path => path).filter_map(event => {
    if event is :option(each) and choice_of(each) == choice_of(option) { copy each } else { none }
  })

  Set.of(options).keys()
}

fn DrawnBatch.is_safe(self) -> Bool {
  match @next() else return true {
    :step(step) => @signers(step).any(person => @signing(step, person).is_safe())
    :option(option) => @options_beside(option).all(each => @taking(each).is_safe())
  }
}

// The position of the furthest event that any run of signatures gets to, on this path by itself.
fn DrawnBatch.reach(self, path: Path, at: Size = 0) -> Size {
  event = path.get(at) else return at
  if event is :step(step) and not @signed.has(step) {
    var furthest = at
    for person in @signers(step) {
      if furthest < path.size {
        furthest = max(furthest, @signing(step, person).reach(path, at + 1))
      }
    }

    return furthest
  }

  @reach(path, at + 1)
}

fn DrawnBatch.outlook(self) -> Text {
  if @is_safe() { return "safe" }
  count = @paths.count(path => @reach(path) == path.size)
  if count == 0 { "stuck" } else { "risky ({count} of {@paths.size} branches can be finished)" }
}

pub fn DrawnBatch.advice(self) -> Printed {
  numbers = broken(@drawn, @signed)
  if not numbers.is_empty() {
    lines = numbers.map(number => "Broken: line {number}: {@drawn.lines[number - 1]}\n")
    return Printed { exit_code: 5, text: "{lines.join("")}The batch breaks the procedure.\n" }
  }

  var lines = List<Text>()
  match @next() else return Printed { exit_code: 0, text: "The batch is complete.\n" } {
    :step(step) => {
      lines.push("Next: step s{step}")
      for person in @signers(step) {
        lines.push("  p{person}: {@signing(step, person).outlook()}")
      }
    }
    :option(option) => {
      lines.push("Next: choice {choice_of(option)}")
      for at, each in @options_beside(option) { lines.push("  o{at}: {@taking(each).outlook()}") }
    }
  }

  for path in @paths {
    at = @reach(path)
    some(:step(step)) = path.get(at) else continue
    options = path[..at].filter_map(event => {
      if event is :option(option) and not @given.has(option) { copy option } else { none }
    })

    start = if options.is_empty() { "Nobody" } else { "If {options.join(", ")}, nobody" }
    lines.push_unique("{start} is left for \"s{step}\".")
  }

  word = "{@outlook().cut(' ').0}"
  exit_code: u8 = if word == "safe" { 0 } else if word == "stuck" { 1 } else { 3 }
  Printed { exit_code, text: "{lines.join("\n")}\nThe batch is {word}.\n" }
}
