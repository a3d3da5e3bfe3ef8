import ./samples { plan_of }

fn accepts(question: Question, signers: [PersonId]) -> Bool {
  plan = plan_of(
    "step a: x;step b: x, y;step c: anyone;different a, b;same a, c",
    "Ana: x;Ben: x, y;Cy: y",
  )

  var staffing = Map<StepId, PersonId>()
  for step, person in signers { staffing[step] = person }
  plan.accepts(question, staffing)
}

test "a staffing has to keep every qualification and restriction" {
  whole = Question { steps: [0, 1, 2] }
  expect accepts(whole, [0, 1, 0])
  expect not accepts(whole, [0, 2, 0])  // Cy has only one of the two qualifications.
  expect not accepts(whole, [1, 1, 1])
  expect not accepts(whole, [0, 1, 2])
  expect not accepts(whole, [0, 1])
}

test "a restriction with a step that isn't there doesn't count" {
  expect accepts(Question { steps: [0, 1] }, [0, 1, 2])
  expect accepts(Question { steps: [0, 2] }, [1, 1, 1])
}

test "a staffing keeps what's signed, and leaves out who is away" {
  expect not accepts(Question { steps: [0], absent: 0 }, [0])
  expect accepts(Question { steps: [0], absent: 1 }, [0])
  expect not accepts(Question { steps: [0], signed: [Signature { step: 0, person: 1 }] }, [0])
  expect accepts(Question { steps: [0], signed: [Signature { step: 0, person: 1 }] }, [1])
}
