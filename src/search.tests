import ./model { World }
import ./samples { plan_of }
import ./staffing { Signature }

fn answer(plan: Plan, question: Question) -> Outcome {
  var budget = Budget { tries: 1000 }
  search(plan, question, edit budget)
}

test "steps that share a signer need someone who is qualified for them all" {
  procedure = "step a: x;step b: anyone;step c: y;same a, b;same b, c"
  whole = Question { steps: [0, 1, 2] }
  expect answer(plan_of(procedure, "Ana: x;Ben: y"), whole) == :impossible
  expect answer(plan_of(procedure, "Ana: x;Ben: y;Cy: x, y"), whole)
    == :found(Map.of_pairs([(0, 2), (1, 2), (2, 2)]))
}

test "a chain of restrictions doesn't pass through a step that isn't there" {
  plan =
    plan_of("step a: x;step b: x;step c: x;same a, b;same b, c;different a, c", "Ana: x;Ben: x")
  expect answer(plan, Question { steps: [0, 1, 2] }) == :impossible
  expect answer(plan, Question { steps: [0, 2] }) is :found(_)
}

test "no steps need nobody, and one step needs somebody" {
  plan = plan_of("step a: anyone", "")
  expect answer(plan, Question { steps: [] }) == :found(Map())
  expect answer(plan, Question { steps: [0] }) == :impossible
}

test "the search agrees with trying everything" (seed: Int, away: u8?, signing: u8?) {
  world = World.random(seed)
  absent = away.map(number => Size(Int(number) % world.people))
  var signed = List<Signature>(), expected = world.staffings()
  if absent is some(person) { expected.retain(signers => not signers.has(person)) }

  if signing is some(number) {
    (step, person) = (Int(number) % world.size(), Int(number) / 8 % world.people)
    signed.push(Signature { step, person })
    expected.retain(signers => signers[step] == person)
  }

  outcome = answer(world.plan(), Question { steps: world.steps(), signed, absent })
  if expected.is_empty() {
    expect outcome == :impossible
  } else {
    expect outcome is :found(staffing) and expected.has(world.steps().map(step => staffing[step]))
  }
}
