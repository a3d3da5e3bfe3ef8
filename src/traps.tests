import ./model { World }

test "the fate of some signatures agrees with trying everything" (seed: Int, picks: [(u8, u8)]) {
  world = World.random(seed)
  signed = picks.first_items(3).map(((step, person)) => {
    Signature { step: Int(step) % world.size(), person: Int(person) % world.people }
  })

  var budget = Budget { tries: 1000 }
  fate = fate_of(world.plan(), world.steps(), signed, edit budget)
  reach = world.reach(signed)
  if reach == world.size() {
    expect fate is :harmless(_)
  } else if signed.any(signature => signature.step >= reach) {
    expect fate == :forbidden
  } else {
    expect fate == :trap(Trap { signed, stuck_at: reach })
  }
}
