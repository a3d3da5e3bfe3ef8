// An option as a user names it, in --only or in a batch's "took" line.
import ./input { Name }
import ./procedure { Procedure }

// It goes by name, since exclusive choices may share one.
pub data NamedOption { choice: Name, option: Name }

// Says which name is unknown, unless some choice of that name has the option.
pub fn NamedOption.refusal(self, procedure: Procedure) -> Text? {
  named = procedure.choices.filter(choice => choice.name.key == @choice.key)
  if named.is_empty() { return "there's no choice \"{@choice.text}\"" }
  if not named.any(choice => choice.options.any(option => option.key == @option.key)) {
    return @unknown_option()
  }

  none
}

pub fn NamedOption.unknown_option(self) -> Text {
  "the choice \"{@choice.text}\" has no option \"{@option.text}\""
}
