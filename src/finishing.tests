import random
import ./model { World }
import ./samples { batch_of, plan_of }

test "someone who is away signs nothing more, but their signature stands" {
  plan = plan_of("step a: x;step b: y;step c: x;same a, c", "Ana: x;Ben: x;Cy: y")
  batch = batch_of(plan, "signed a: Ana;away Ana")
  expect try_to_finish(plan, batch, [0, 1], 0) == :yes
  expect try_to_finish(plan, batch, [0, 1, 2], 0) == :no
  expect first_blocked(plan, batch, [0, 1, 2], 0) == 2
}

test "signed steps take no guesses" {
  steps = "step a: x;step b: x;step c: x;step d: x;different a, b, c, d"
  plan = plan_of(steps, "Ana: x;Ben: x;Cy: x;Di: x")
  batch = batch_of(plan, "signed a: Di;signed b: Ana;signed c: Cy")
  expect try_to_finish(plan, batch, [0, 1, 2, 3], 0) == :yes
}

test "a batch gets as far as trying everything does" (seed: Int) {
  world = World.random(seed)
  var rng = random.new(seed), history = List<Size>()
  for _ in 0..rng.below(world.size()) {
    history.push(rng.choice(world.permitted(history)) else break)
  }

  away = rng.sample(List.filled_by(world.people, id => Size(id)), rng.below(3))
  batch = Batch {
    signed: Map.of(world.steps()[..history.size], step => (step, history[step])),
    taken: [],
    away: BitSet.of(away),
  }

  blocked = world.steps()[history.size..].first_where(step => {
    not world.histories(step + 1).any(longer => {
      longer[..history.size] == history and longer[history.size..].all(each => not away.has(each))
    })
  })

  answer = try_to_finish(world.plan(), batch, world.steps(), 1000)
  expect answer == if blocked is none { :yes } else { :no }
  if answer == :no {
    expect first_blocked(world.plan(), batch, world.steps(), 1000) == blocked
  }
}
