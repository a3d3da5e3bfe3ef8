import ./model { World }

fn can_staff(plan: Plan, steps: [StepId]) -> Bool {
  var budget = Budget { tries: 1000 }
  search(plan, Question { steps }, edit budget) is :found(_)
}

test "a conflict has no step to spare" (seed: Int) {
  world = World.random(seed)
  if not world.staffings().is_empty() { return }

  plan = world.plan()
  conflict = find_conflict(plan, world.steps(), none, 1000)
  expect not can_staff(plan, conflict)
  for spared in conflict {
    expect can_staff(plan, conflict.filter(step => step != spared))
  }
}
