// Which branches the report shows: those that take all of the options that --only names.
import unicode
import ./branches { Branch, is_branch }
import ./input { Name, key_of }
import ./named_option { NamedOption }
import ./procedure { Procedure }

pub data SelectionError { message: Text }

// The route reaches a choice of that name, and takes an option of that name there.
pub spec fn takes(procedure: Procedure, route: [Size?], wanted: NamedOption) -> Bool {
  any id in 0..min(route.size, procedure.choices.size) {
    procedure.choices[id].name.key == wanted.choice.key
      and route[id] is some(option)
      and option < procedure.choices[id].options.size
      and procedure.choices[id].options[option].key == wanted.option.key
  }
}

pub spec fn takes_all(procedure: Procedure, route: [Size?], only: [NamedOption]) -> Bool {
  every wanted in only { takes(procedure, route, wanted) }
}

pub fn is_selected(procedure: Procedure, only: [NamedOption], branch: Branch) -> Bool {
  claim result == takes_all(procedure, branch.options, only)

  only.all(wanted => is_taken(procedure, wanted, branch))
}

fn is_taken(procedure: Procedure, wanted: NamedOption, branch: Branch) -> Bool {
  claim result == takes(procedure, branch.options, wanted)

  for id, choice in procedure.choices {
    if branch.options[id] is some(option)
        and choice.name.key == wanted.choice.key
        and choice.options[option].key == wanted.option.key {
      return true
    }
  }

  false
}

// Reads the values of --only, and refuses them unless they leave a branch to show.
pub fn parse(values: [Text], procedure: Procedure) -> List<NamedOption> {
  claim if succeeds { result.size == values.size }
  claim if succeeds {
    any branch: Branch {
      is_branch(procedure, branch) and takes_all(procedure, branch.options, result)
    }
  }

  only = values.map(value => parse_value(value, procedure))
  var branch = Branch.first(procedure)
  while not is_selected(procedure, only, branch) {
    branch = branch.next(procedure) else fail never_together(only)
  }

  only
}

fn parse_value(value: Str, procedure: Procedure) -> NamedOption {
  names = value.split(':').map(part => Name { text: unicode.trim(part), key: key_of(part) })
  if names.size != 2 or names.any(name => name.key.is_empty()) {
    fail SelectionError { message: "expected \"CHOICE: OPTION\", but got \"{value}\"" }
  }

  wanted = NamedOption { choice: names[0], option: names[1] }
  if wanted.refusal(procedure) is some(message) { fail SelectionError { message } }

  wanted
}

fn never_together(only: [NamedOption]) -> SelectionError {
  options = only.map(each => "\"{each.choice.text}: {each.option.text}\"")
  SelectionError { message: "no branch takes {options.join(" and ")} together" }
}
