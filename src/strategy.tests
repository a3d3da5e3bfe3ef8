import ./branches { open_branches }
import ./samples { batch_of, plan_of }

const product =
  "choice product;option sterile;step fill: aseptic;option oral;step compress: press;end"

const specialists = "Ana: aseptic;Ben: press"

fn together(procedure: Str, people: Str) -> Found {
  plan = plan_of(procedure, people)
  batch = batch_of(plan, "")
  branches = open_branches(plan.procedure, batch.taken)
  outcome = staff_together(plan, batch, branches, 100)
  if outcome is :found(strategy) {
    expect branches.all(branch => works_on(plan, batch, branch, strategy))
    expect not works_on(plan, batch_of(plan, "away Ana, Ben"), branches[0], strategy)
  }

  outcome
}

test "a step before a choice needs one signer who suits every option" {
  procedure = "step weigh: anyone;{product};same weigh: fill, compress"
  expect together(procedure, specialists) == :impossible
  expect together(procedure, "Ana: aseptic;Ben: aseptic, press") is :found(_)
}

test "a step after a choice may go to someone else on each option" {
  expect together("{product};step pack: anyone;same pack: fill, compress", specialists) is :found(_)
}

test "steps on exclusive branches never constrain each other" {
  expect together("{product};same fill, compress", specialists) is :found(_)
  expect together("{product};different fill, compress", "Ana: aseptic, press;Ben: none")
    is :found(_)
}
