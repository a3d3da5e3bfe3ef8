// Plans for the other tests to use.
import ./parser
import ./roster
import ./staffing { Plan }

// In both texts, a semicolon stands for a line break.
pub fn plan_of(procedure: Str, people: Str) -> Plan {
  Plan(parser.parse(procedure.replace(";", "\n")), roster.parse(people.replace(";", "\n")))
}
