// The cases that only the test for a sign-off can settle.
import ./samples { plan_of }
import ./verdict { judge }

const work = "step a: anyone;step b: anyone;different approve: a, b;different release: a, b"

// The steps for which it would take a guess to learn that they can't be blocked.
fn left_to_guesses(procedure: Str) -> List<StepId> {
  plan = plan_of(procedure, "Ana: none;Ben: QP;Cy: QP")
  :staffed(found) = judge(plan, [0, 1, 2, 3, 4], 0) else panic("the branch can be staffed")
  found.signatures.undecided_steps
}

test "a sign-off keeps a reserve, though someone outside the team is a risky signer for it" {
  steps = "step approve: anyone;{work};step release: QP;step close: QP"
  expect left_to_guesses("{steps};same approve, close").is_empty()
  expect left_to_guesses(steps) == [3]
}

test "a sign-off keeps one of the viable signers in reserve" {
  ending = "{work};step release: anyone;step close: QP;same release, close"
  expect left_to_guesses("step approve: QP;{ending}").is_empty()
  expect left_to_guesses("step approve: anyone;{ending}") == [3]
}
