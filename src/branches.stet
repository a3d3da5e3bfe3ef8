// The routes that a batch can take through a procedure's choices.
import ./procedure { Decision, Procedure, StepId }

// `options` has the option that's taken at each choice, or none if the choice isn't reached.
pub type Branch { options: List<Size?>, pub readonly steps: List<StepId> }

pub spec fn has_no_exclusive_steps(procedure: Procedure, steps: [StepId]) -> Bool {
  every a in steps {
    every b in steps {
      procedure.steps.get(a) is some(first)
        and procedure.steps.get(b) is some(second)
        and not first.excludes(second)
    }
  }
}

fn is_reached(path: [Decision], options: [Size?]) -> Bool {
  path.all(
    decision => decision.choice < options.size and options[decision.choice] == decision.option
  )
}

// Goes on from the options that are given, taking the first one at each later choice.
fn Branch.starting_with(procedure: Procedure, take options: List<Size?>) -> Branch {
  claim has_no_exclusive_steps(procedure, result.steps)

  for choice in procedure.choices[options.size..] {
    options.push(if is_reached(choice.path, options) { 0 } else { none })
  }

  var steps = List<StepId>()
  for id, step in procedure.steps {
    if is_reached(step.path, options) { steps.push(id) }
  }

  Branch { options, steps }
}

pub fn Branch.first(procedure: Procedure) -> Branch {
  // No branch has steps from two options of one choice.
  claim has_no_exclusive_steps(procedure, result.steps)

  Branch.starting_with(procedure, [])
}

// There can be very many branches, so they're made one at a time. Returns none after the last.
pub fn Branch.next(self, procedure: Procedure) -> Branch? {
  // No branch has steps from two options of one choice.
  claim if result is some(branch) { has_no_exclusive_steps(procedure, branch.steps) }

  for id, taken in reverse @options {
    if taken is some(option) and option + 1 < procedure.choices[id].options.size {
      var options = copy @options[..id]
      options.push(option + 1)
      return Branch.starting_with(procedure, options)
    }
  }

  none
}

// The decisions that make this branch, such as "assay = fails".
pub fn Branch.decisions(self, procedure: Procedure) -> List<Text> {
  var decisions = List<Text>()
  for id, choice in procedure.choices {
    if @options[id] is some(option) {
      decisions.push("{choice.name} = {choice.options[option].text}")
    }
  }

  decisions
}
