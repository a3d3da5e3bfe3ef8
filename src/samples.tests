// Plans, batches, refusals and spellings for the other tests to use.
import random { Rng }
import ./batch { Batch }
import ./batch_file
import ./input { InputError }
import ./parser
import ./roster
import ./staffing { Plan }

// In both texts, a semicolon stands for a line break.
pub fn plan_of(procedure: Str, people: Str) -> Plan {
  Plan(parser.parse(procedure.replace(";", "\n")), roster.parse(people.replace(";", "\n")))
}

pub fn batch_of(plan: Plan, source: Str) -> Batch {
  batch_file.parse(source.replace(";", "\n"), plan)
}

// The line and the message with which a file is refused, or else "accepted".
pub fn refusal_of<T: Owned>(parse: fn() -> T fails InputError) -> Text {
  _ = parse() catch e { return "{e.line_number}: {e.message}" }
  "accepted"
}

// `ways` has a bar between the choices.
pub fn one_of(ways: Str, edit rng: Rng) -> Text {
  choices = ways.split('|').list()
  choices[rng.below(choices.size)]
}
