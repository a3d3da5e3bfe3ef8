// What the routes through a procedure are. The claims about branches rest on these terms.
//
// A route has the option that's taken at each choice, or none if the choice isn't reached.
import ./procedure { Decision, Procedure, StepId }

pub spec fn leads_to(route: [Size?], path: [Decision]) -> Bool {
  every decision in path {
    decision.choice < route.size and route[decision.choice] == decision.option
  }
}

// The paths take different options of one choice, so no route leads to both.
pub spec fn are_exclusive(a: [Decision], b: [Decision]) -> Bool {
  any mine in a {
    any theirs in b {
      mine.choice == theirs.choice and mine.option != theirs.option
    }
  }
}

// Any one option is taken at each choice that the earlier decisions lead to.
pub spec fn is_route(procedure: Procedure, route: [Size?]) -> Bool {
  route.size == procedure.choices.size and decides_properly(procedure, route)
}

// The same, of a route that may not have got to the end yet.
pub spec fn decides_properly(procedure: Procedure, route: [Size?]) -> Bool {
  route.size <= procedure.choices.size and every id in 0..route.size {
    if leads_to(route[..id], procedure.choices[id].path) {
      route[id] is some(option) and option < procedure.choices[id].options.size
    } else {
      route[id] is none
    }
  }
}

// `given` has options for some of the choices, and the route takes them all.
pub spec fn agrees_with(route: [Size?], given: [Size?]) -> Bool {
  every id in 0..given.size {
    if given[id] is not none { id < route.size and route[id] == given[id] }
  }
}

// Each option that's given is one of its choice's, and those that it's inside are given too.
pub spec fn is_properly_given(procedure: Procedure, given: [Size?]) -> Bool {
  given.size <= procedure.choices.size and every id in 0..given.size {
    if given[id] is some(option) {
      option < procedure.choices[id].options.size
        and leads_to(given[..id], procedure.choices[id].path)
    }
  }
}

pub spec fn is_given(given: [Size?], id: Int) -> Bool {
  0 <= id < given.size and given[id] is not none
}

// The choices that are made on the route all have different names.
pub spec fn names_no_choice_twice(procedure: Procedure, route: [Size?]) -> Bool {
  route.size == procedure.choices.size and every later in 0..route.size {
    every earlier in 0..later {
      if route[earlier] is not none and route[later] is not none {
        procedure.choices[earlier].name.key != procedure.choices[later].name.key
      }
    }
  }
}

// `steps` has each step that the route leads to and no other, in the order they're listed.
pub spec fn are_steps_of(procedure: Procedure, route: [Size?], steps: [StepId]) -> Bool {
  (every id in steps {
    id < procedure.steps.size and leads_to(route, procedure.steps[id].path)
  })
    and (every id, step in procedure.steps {
      if leads_to(route, step.path) { steps.has(id) }
    })
    and every at in 1..steps.size { steps[at - 1] < steps[at] }
}

// At the first choice where they differ, `a` takes the earlier option.
pub spec fn precedes(a: [Size?], b: [Size?]) -> Bool {
  any id in 0..min(a.size, b.size) { parts_earlier_at(a, b, id) }
}

pub spec fn parts_earlier_at(a: [Size?], b: [Size?], id: Int) -> Bool {
  0 <= id < min(a.size, b.size)
    and a[..id] == b[..id]
    and a[id] is some(mine)
    and b[id] is some(theirs)
    and mine < theirs
}

// There may be more routes than an ordinary List can hold.
pub spec data RouteList { routes: List<List<Size?>> }

// The list has each route that precedes this one, once, and nothing else.
pub spec fn are_routes_before(
  procedure: Procedure,
  route: [Size?],
  earlier: [List<Size?>],
) -> Bool {
  (every other in earlier { is_route(procedure, other) and precedes(other, route) })
    and (every other: List<Size?> {
      if is_route(procedure, other) and precedes(other, route) { earlier.has(other) }
    })
    and every at in 0..earlier.size {
      every before in 0..at { earlier[before] != earlier[at] }
    }
}

// The number is the route's place among all of the procedure's routes, counting from 1.
pub spec fn has_number(procedure: Procedure, route: [Size?], number: Int) -> Bool {
  any earlier: RouteList {
    are_routes_before(procedure, route, earlier.routes) and number == earlier.routes.size + 1
  }
}

// From choice `start` on, the route takes the last option wherever it's free to take one.
pub spec fn takes_last_options(
  procedure: Procedure,
  route: [Size?],
  given: [Size?],
  start: Size,
) -> Bool {
  every id in start..min(route.size, procedure.choices.size) {
    if route[id] is some(option) and not is_given(given, id) {
      option + 1 >= procedure.choices[id].options.size
    }
  }
}

// Such a route is the last of those that begin as it does.
pub proof fn comes_last(
  procedure: Procedure,
  given: [Size?],
  last: [Size?],
  other: [Size?],
  start: Size,
) {
  require is_route(procedure, last) and is_route(procedure, other) and start <= last.size
  require agrees_with(last, given) and agrees_with(other, given)
  require other[..start] == last[..start] and takes_last_options(procedure, last, given, start)
  claim other == last or precedes(other, last)
  decreases last.size - start

  if start == last.size { return }
  if other[start] == last[start] { comes_last(procedure, given, last, other, start + 1) }
}

// A route has only one list of steps.
pub proof fn have_same_steps(procedure: Procedure, route: [Size?], a: [StepId], b: [StepId]) {
  require are_steps_of(procedure, route, a) and are_steps_of(procedure, route, b)
  claim a == b

  same_members_sorted(a, b, (earlier, later) => earlier < later)
}
