import ./samples { batch_of, plan_of }

const steps = "different a, b, c;step a: x;step b: x;step c: x;step d: y;same a, d"
const people = "Ana: x, y;Ben: x, y;Cy: x;Di: none"

fn broken(source: Str) -> List<Int> {
  plan = plan_of(steps, people)
  batch_of(plan, source).broken_lines(plan).map(line => line.number)
}

fn signers(source: Str, step: StepId) -> List<Text> {
  plan = plan_of(steps, people)
  batch_of(plan, source).signers_for(plan, step).list().map(id => "{plan.person_name(id)}")
}

test "each broken line is listed once, in file order" {
  expect broken("signed d: Cy;signed c: Di;signed b: Di;signed a: Di") == [1, 2, 3, 4, 5, 6]
  expect broken("signed a: Ana;signed b: Ben;signed c: Cy;signed d: Ben") == [6]
}

test "neither an absence nor a step that's still to sign breaks a rule" {
  expect broken("signed a: Ana;signed b: Ben;away Ana").is_empty()
  expect broken("signed a: Cy").is_empty()
}

test "a signer is present, qualified and within the restrictions so far" {
  expect signers("", 0) == ["Ana", "Ben", "Cy"]
  expect signers("signed a: Ben;away Cy", 1) == ["Ana"]

  three = "signed a: Ben;signed b: Ana;signed c: Cy"
  expect signers(three, 3) == ["Ben"] and signers("{three};away Ben", 3).is_empty()
}
