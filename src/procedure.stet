// A procedure: its steps, the choices between them, and the restrictions on who signs them.
import ./input { Line, Name }

// A position in the procedure's steps, which are in the order that they're signed.
pub type StepId = Size

// That one option was taken at one choice.
pub data Decision { choice: Size, option: Size }

// A signer has to have all of `needs`, which are the keys of qualifications. A `path` has the
// decisions that lead here, from the outermost in. `choices_before` counts the choices that begin
// above the step, on any branch.
pub data Step {
  name: Name,
  needs: List<Text>,
  path: List<Decision>,
  choices_before: Size,
  line: Line,
}

pub data Choice { name: Name, options: List<Name>, path: List<Decision>, line: Line }

pub type Relation = same | different

// A line that names more than two steps gives a Restriction for each pair.
pub data Restriction { relation: Relation, first: StepId, second: StepId, line: Line }

pub data Procedure { steps: List<Step>, choices: List<Choice>, restrictions: List<Restriction> }
  where every choice in choices { choice.options.size >= 2 }

// Whether the two steps are in different options of one choice, so that no batch has both.
pub fn Step.excludes(self, other: Step) -> Bool {
  @path.any(mine => {
    other.path.any(theirs => mine.choice == theirs.choice and mine.option != theirs.option)
  })
}

// Whether the two choices have the same name, and can be on one branch. They can, unless their
// paths part at two options of one choice.
pub fn Choice.clashes_with(self, other: Choice) -> Bool {
  if @name.key != other.name.key { return false }

  for depth in 0..min(@path.size, other.path.size) {
    (mine, theirs) = (@path[depth], other.path[depth])
    if mine != theirs { return mine.choice != theirs.choice }
  }

  true
}
