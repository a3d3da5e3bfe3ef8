import ./branches { open_branches }
import ./samples { batch_of, plan_of }

fn answer(procedure: Str, people: Str, source: Str = "", effort: Size = 10_000) -> Answer {
  plan = plan_of(procedure, people)
  batch = batch_of(plan, source)
  try_to_plan(plan, batch, open_branches(plan.procedure, batch.taken), effort)
}

// Whoever weighs also has to do the one of a, b and c that's chosen, after 30 steps and six choices
// that have nothing to do with it.
fn far_apart() -> Text {
  between = List.filled_by(6, at => {
    work = List.filled_by(5, number => "step work {at} {number}: anyone").join(";")
    "{work};choice deviation {at};option no;option yes;end"
  })

  last = "choice last;option a;step a: a;option b;step b: b;option c;step c: c;end"
  "step weigh: anyone;{between.join(";")};{last};same weigh: a, b, c"
}

const specialists = "Ana: a, b;Ben: b, c;Cy: a, c;Di: none"

test "an early signer has to suit every later option" {
  expect answer(far_apart(), specialists) == :no
  expect answer(far_apart(), "{specialists};Ed: a, b, c") == :yes
  expect answer(far_apart(), "{specialists};Ed: a, b, c", "away Ed") == :no
}

test "an option that's given is known from the start" {
  expect answer(far_apart(), specialists, "took last: c") == :yes
}

test "going back for another try takes effort" {
  expect answer(far_apart(), specialists, effort: 0) == :undecided
}
