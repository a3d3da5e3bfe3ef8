// Which branches the report shows: those that take all of the options that --only names.
import unicode
import ./branches { Branch }
import ./input { Name, key_of }
import ./procedure { Procedure }

// It goes by name, since exclusive choices may share one.
pub data NamedOption { choice: Name, option: Name }

pub data SelectionError { message: Text }

pub fn is_selected(procedure: Procedure, only: [NamedOption], branch: Branch) -> Bool {
  only.all(wanted => wanted.is_taken(procedure, branch))
}

fn NamedOption.is_taken(self, procedure: Procedure, branch: Branch) -> Bool {
  for id, choice in procedure.choices {
    if branch.options[id] is some(option)
        and choice.name.key == @choice.key
        and choice.options[option].key == @option.key {
      return true
    }
  }

  false
}

// Reads the values of --only, and refuses them unless they leave a branch to show.
pub fn parse(values: [Text], procedure: Procedure) -> List<NamedOption> {
  only = values.map(value => find_option(value, procedure))
  var branch = Branch.first(procedure)
  while not is_selected(procedure, only, branch) {
    branch = branch.next(procedure) else fail never_together(only)
  }

  only
}

fn find_option(value: Str, procedure: Procedure) -> NamedOption {
  names = value.split(':').map(part => Name { text: unicode.trim(part), key: key_of(part) })
  if names.size != 2 or names.any(name => name.key.is_empty()) {
    fail SelectionError { message: "expected \"CHOICE: OPTION\", but got \"{value}\"" }
  }

  (choice, option) = (names[0], names[1])
  named = procedure.choices.filter(each => each.name.key == choice.key)
  if named.is_empty() {
    fail SelectionError { message: "there's no choice \"{choice.text}\"" }
  }

  if not named.any(each => each.options.any(name => name.key == option.key)) {
    fail SelectionError { message: "the choice \"{choice.text}\" has no option \"{option.text}\"" }
  }

  NamedOption { choice, option }
}

fn never_together(only: [NamedOption]) -> SelectionError {
  options = only.map(each => "\"{each.choice.text}: {each.option.text}\"")
  SelectionError { message: "no branch takes {options.join(" and ")} together" }
}
