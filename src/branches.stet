// The routes that a batch can take through a procedure's choices.
import ./procedure { Decision, Procedure, StepId }
import ./routes {
  agrees_with, are_steps_of, comes_last, have_same_steps, is_given, is_properly_given,
  decides_properly, is_route, leads_to, precedes, takes_last_options,
}

// `options` has the option that's taken at each choice, or none if the choice isn't reached.
pub type Branch { pub readonly options: List<Size?>, pub readonly steps: List<StepId> }

pub spec fn has_no_exclusive_steps(procedure: Procedure, steps: [StepId]) -> Bool {
  every a in steps {
    every b in steps {
      procedure.steps.get(a) is some(first)
        and procedure.steps.get(b) is some(second)
        and not first.excludes(second)
    }
  }
}

// The branch is a route through the procedure, and has just that route's steps.
pub spec fn is_branch(procedure: Procedure, branch: Branch) -> Bool {
  is_route(procedure, branch.options) and are_steps_of(procedure, branch.options, branch.steps)
}

pub spec fn is_open(procedure: Procedure, given: [Size?], branch: Branch) -> Bool {
  is_branch(procedure, branch) and agrees_with(branch.options, given)
}

// The list has each open branch and no other, in the report's order.
pub spec fn are_open_branches(procedure: Procedure, given: [Size?], branches: [Branch]) -> Bool {
  branches.size > 0
    and (every branch in branches { is_open(procedure, given, branch) })
    and (every branch: Branch {
      if is_open(procedure, given, branch) { branches.has(branch) }
    })
    and every at in 1..branches.size { precedes(branches[at - 1].options, branches[at].options) }
}

pub fn is_reached(path: [Decision], options: [Size?]) -> Bool {
  claim result == leads_to(options, path)

  path.all(
    decision => decision.choice < options.size and options[decision.choice] == decision.option
  )
}

// The option that a choice is held to, if any.
fn option_given(given: [Size?], choice: Size) -> Size? { try given.get(choice) }

// Goes on from `options`, taking the first option that's open at each later choice.
fn Branch.starting_with(procedure: Procedure, take options: List<Size?>, given: [Size?]) -> Branch {
  proved require decides_properly(procedure, options) and is_properly_given(procedure, given)
  proved require every id in 0..options.size {
    if is_given(given, id) { options[id] == given[id] }
  }

  claim agrees_with(result.options, given)
  claim has_no_exclusive_steps(procedure, result.steps) and is_branch(procedure, result)
  claim (old options).is_prefix_of(result.options)
  claim every id in (old options).size..result.options.size {
    is_given(given, id) or (result.options[id] else 0) == 0
  }

  for at, choice in procedure.choices[options.size..] {
    invariant options.size == (old options).size + at and (old options).is_prefix_of(options)

    first = option_given(given, options.size) else 0
    options.push(if is_reached(choice.path, options) { first } else { none })
  }

  var steps = List<StepId>()
  for id, step in procedure.steps {
    if is_reached(step.path, options) { steps.push(id) }
  }

  Branch { options, steps }
}

// `given` has any options that are already settled. Only branches that take them are listed.
pub fn Branch.first(procedure: Procedure, given: [Size?] = []) -> Branch {
  proved require is_properly_given(procedure, given)

  // No branch has steps from two options of one choice.
  claim has_no_exclusive_steps(procedure, result.steps)

  // It's a whole route, and no route comes before it.
  claim is_open(procedure, given, result)
  claim every route: List<Size?> {
    if agrees_with(route, given) { not precedes(route, result.options) }
  }

  Branch.starting_with(procedure, [], given)
}

// There can be very many branches, so they're made one at a time. Returns none after the last.
pub fn Branch.next(self, procedure: Procedure, given: [Size?] = []) -> Branch? {
  proved require is_properly_given(procedure, given) and is_open(procedure, given, self)

  // No branch has steps from two options of one choice.
  claim if result is some(branch) { has_no_exclusive_steps(procedure, branch.steps) }

  // It's a whole route, and a later one, so none is listed twice.
  claim if result is some(branch) {
    is_open(procedure, given, branch) and precedes(@options, branch.options)
  }

  // No route is passed over, or left when the list ends.
  claim every route: List<Size?> {
    if is_route(procedure, route)
        and agrees_with(route, given)
        and route != @options
        and not precedes(route, @options) {
      result is some(branch) and not precedes(route, branch.options)
    }
  }

  for id, taken in reverse @options {
    invariant takes_last_options(procedure, @options, given, id)

    if option_given(given, id) is not none { continue }
    if taken is some(option) and option + 1 < procedure.choices[id].options.size {
      var options = copy @options[..id]
      options.push(option + 1)
      next = Branch.starting_with(procedure, options, given)
      return next
    }
  }

  prove every route: List<Size?> {
    if is_route(procedure, route) and agrees_with(route, given) {
      route == @options or precedes(route, @options)
    }
  } by {
    comes_last(procedure, given, @options, route, 0)
  }

  none
}

// The branches that agree with the options given, in the report's order.
pub fn open_branches(procedure: Procedure, given: [Size?]) -> List<Branch> {
  proved require is_properly_given(procedure, given)
  claim are_open_branches(procedure, given, result)

  var branch = Branch.first(procedure, given), open = List<Branch>()
  loop {
    invariant every at in 1..open.size { precedes(open[at - 1].options, open[at].options) }
    invariant if open.size > 0 { precedes(open[open.size - 1].options, branch.options) }
    invariant every other: Branch {
      if is_open(procedure, given, other) and precedes(other.options, branch.options) {
        open.has(other)
      }
    }

    prove every other: Branch {
      if is_open(procedure, given, other) and other.options == branch.options { other == branch }
    } by {
      have_same_steps(procedure, branch.options, branch.steps, other.steps)
    }

    open.push(branch)
    branch = branch.next(procedure, given) else return open
  }
}

// The decisions that make this branch, such as "assay = fails".
pub fn Branch.decisions(self, procedure: Procedure) -> List<Text> {
  @decisions_at(procedure, _ => true)
}

// The same, at only some of the choices.
pub fn Branch.decisions_at(self, procedure: Procedure, is_wanted: fn(Size) -> Bool) -> List<Text> {
  var decisions = List<Text>()
  for id, choice in procedure.choices {
    if @options[id] is some(option) and is_wanted(id) {
      decisions.push("{choice.name.text} = {choice.options[option].text}")
    }
  }

  decisions
}
