// What the branches add up to.
import bitset { BitSet }
import ./procedure { StepId }
import ./report { any_of, row, section, table_of }
import ./roster { PersonId }
import ./staffing { Plan }
import ./verdict { Staffed, Verdict, has_warnings, is_fully_decided }

pub type Summary {
  staffed: Size = 0,
  impossible: Size = 0,
  undecided: Size = 0,
  with_combinations: Int = 0,
  has_risks: Bool = false,
  has_open_questions: Bool = false,
  is_all_clear_withheld: Bool = false,
  branches_needing: Map<PersonId, Int> = Map(),
  risky_signers: Map<StepId, BitSet> = Map(),
}

pub table Status | exit_code: u8 | conclusion: Str {
  clear          | 0             | "All clear."
  impossible     | 1             | "This roster can't staff the procedure."
  at_risk        | 3             | "A batch could get stuck."
  undecided      | 4             | "No problem was found, but that isn't an all-clear."
  partly_clear   | 4             | "No problem is shown, but that isn't an all-clear. Run without --only to see why."
}

// The status of a procedure that had only this branch.
pub spec fn status_of(verdict: Verdict) -> Status {
  match verdict {
    :impossible(_) => :impossible
    :staffed(found) if has_warnings(found) => :at_risk
    :staffed(found) if is_fully_decided(found) => :clear
    :staffed(_) | :undecided => :undecided
  }
}

pub spec fn worse_of(a: Status, b: Status) -> Status {
  match (a, b) {
    (:impossible, _) | (_, :impossible) => :impossible
    (:at_risk, _) | (_, :at_risk) => :at_risk
    (:undecided, _) | (_, :undecided) => :undecided
    (:partly_clear, _) | (_, :partly_clear) => :partly_clear
    (:clear, :clear) => :clear
  }
}

pub spec fn says_all_clear(text: [u8]) -> Bool { text.ends_with("All clear.\n") }

pub fn Summary.new() -> Summary {
  claim result.status() is :clear

  Summary {}
}

pub fn Summary.add(edit self, verdict: Verdict) {
  // No finding is forgotten, whatever the branches before or after it are like.
  claim @status() == worse_of((old self).status(), status_of(verdict))

  match verdict {
    :staffed(found) => @add_staffed(found)
    :impossible(_) => @impossible += 1
    :undecided => {
      @undecided += 1
      @has_open_questions = true
    }
  }
}

fn Summary.add_staffed(edit self, found: Staffed) {
  @staffed += 1
  if found.has_risks() { @has_risks = true }
  if found.has_open_questions() { @has_open_questions = true }
  if not found.signatures.combinations.is_empty() { @with_combinations += 1 }
  for each in found.absences.indispensable { @branches_needing.increment(each.person) }
  for trap in found.signatures.singles {
    @risky_signers.get_or_insert(trap.signed[0].step, BitSet.new()).add(trap.signed[0].person)
  }
}

// For when a branch that isn't counted here isn't clear.
pub fn Summary.withhold_all_clear(edit self) {
  claim @status() == worse_of((old self).status(), :partly_clear)

  @is_all_clear_withheld = true
}

fn Summary.branch_count(self) -> Int { @staffed + @impossible + @undecided }

pub fn Summary.status(self) -> Status {
  if @impossible > 0 { return :impossible }
  if @has_risks { return :at_risk }
  if @has_open_questions { return :undecided }
  if @is_all_clear_withheld { :partly_clear } else { :clear }
}

fn branches(count: Int) -> Text { count.with_noun("branch", "branches") }

pub fn Summary.describe(self, plan: Plan) -> Text {
  claim says_all_clear(result) == (@status() is :clear)

  var text = "Summary: {@staffed.with_commas()} of {branches(@branch_count())} can be staffed"
  if @impossible > 0 { text.add(", {@impossible.with_commas()} impossible") }
  if @undecided > 0 { text.add(", {@undecided.with_commas()} undecided") }
  text.add("\n")

  text.add(section("Indispensable:", table_of(@branches_needing.keys().sorted().map(person => {
    row(plan.person_name(person), "on {branches(@branches_needing[person])}")
  }))))

  text.add(@describe_risky_signers(plan))
  if @with_combinations > 0 {
    text.add("  Risky combinations of signatures on {branches(@with_combinations)}.\n")
  }

  if @has_open_questions {
    text.add("  Some searches gave up. A higher --effort may settle them.\n")
  }

  text + "{@status().conclusion}\n"
}

// Whoever signs before a choice can't know which branch the batch will take, so this has them all.
fn Summary.describe_risky_signers(self, plan: Plan) -> Text {
  rows = @risky_signers.keys().sorted().map(step => {
    people = @risky_signers[step]
    remark = if people.has_all(plan.qualified[step]) { " (everyone who is qualified)" } else { "" }
    row(plan.step_name(step), any_of(plan, people.list()) + remark)
  })

  section("Risky signers, on at least one branch:", table_of(rows))
}
