// Small random procedures, and a model that answers by trying everything. It's written from
// SPEC.md and README.md, and uses the program only to hand it the same procedure as text.
import random
import ./samples { plan_of }
import ./staffing { Plan, Signature }

pub data Tie { earlier: Size, later: Size, is_same: Bool }

// One branch. `qualified` lists the people for each step.
pub data World { people: Size, qualified: List<List<Size>>, ties: List<Tie> }

pub fn World.random(seed: Int) -> World {
  var rng = random.new(seed)
  people = 2 + rng.below(3)
  steps = 2 + rng.below(5)
  var qualified = List<List<Size>>(), ties = List<Tie>()
  for later in 0..steps {
    qualified.push(List.filled_by(people, id => Size(id)).filter(_ => rng.below(5) > 0))
    for earlier in 0..later {
      if rng.below(3) == 0 { ties.push(Tie { earlier, later, is_same: false }) }
      if rng.below(10) == 0 { ties.push(Tie { earlier, later, is_same: true }) }
    }
  }

  World { people, qualified, ties }
}

pub fn World.size(self) -> Size { @qualified.size }
pub fn World.steps(self) -> List<Size> { List.filled_by(@size(), step => Size(step)) }

pub fn World.plan(self) -> Plan {
  steps = @steps().map(step => "step s{step}: q{step}")
  ties = @ties.map(tie => {
    (a, b) = if tie.later % 2 == 0 { (tie.earlier, tie.later) } else { (tie.later, tie.earlier) }
    "{if tie.is_same { "same" } else { "different" }} s{a}, s{b}"
  })

  people = List.filled_by(@people, person => {
    held = @steps().filter(step => @qualified[step].has(person)).map(step => "q{step}")
    "p{person}: {if held.is_empty() { "none" } else { held.join(", ") }}"
  })

  plan_of((steps + ties).join(";"), people.join(";"))
}

// Who may sign the next step, after the first ones were signed by `history`.
pub fn World.permitted(self, history: [Size]) -> List<Size> {
  @qualified[history.size].filter(person => {
    @ties.all(tie => tie.later != history.size or (history[tie.earlier] == person) == tie.is_same)
  })
}

// Every way to sign the first `count` steps.
pub fn World.histories(self, count: Int) -> List<List<Size>> {
  if count == 0 { return [[]] }
  @histories(count - 1).flat_map(history => @permitted(history).map(person => history + [person]))
}

pub fn World.staffings(self) -> List<List<Size>> { @histories(@size()) }

pub fn World.indispensable(self) -> List<Size> {
  staffings = @staffings()
  List.filled_by(@people, id => Size(id)).filter(id => staffings.all(signers => signers.has(id)))
}

// The permitted signatures that no finished batch has.
pub fn World.risky_signatures(self) -> List<Signature> {
  @steps()
    .flat_map(step => @qualified[step].map(person => Signature { step, person }))
    .filter(signature => signature.step < @reach([signature]) < @size())
}

// The steps for which some permitted signatures, with none of `avoided`, leave nobody.
pub fn World.dead_ends(self, avoided: [Signature]) -> List<Size> {
  @steps().filter(count => {
    @histories(count).any(history => {
      avoided.all(each => history.get(each.step) != each.person) and @permitted(history).is_empty()
    })
  })
}

// The most steps that a batch can get signed, if these people sign these steps when they come up.
pub fn World.reach(self, signed: [Signature]) -> Size {
  for count in reverse 1..=@size() {
    for history in @histories(count) {
      if signed.all(each => each.step >= count or history[each.step] == each.person) {
        return count
      }
    }
  }

  0
}
