// What the branches add up to.
import ./verdict { Verdict }

pub type Summary { staffed: Int = 0, impossible: Int = 0, undecided: Int = 0 }

pub table Status | exit_code: u8 | conclusion: Str {
  clear          | 0             | "All clear."
  impossible     | 1             | "This roster can't staff the procedure."
  undecided      | 4             | "No problem was found, but that isn't an all-clear."
}

pub fn Summary.new() -> Summary { Summary {} }

pub fn Summary.add(edit self, verdict: Verdict) {
  match verdict {
    :staffed(_) => @staffed += 1
    :impossible(_) => @impossible += 1
    :undecided => @undecided += 1
  }
}

pub fn Summary.branch_count(self) -> Int { @staffed + @impossible + @undecided }

pub fn Summary.status(self) -> Status {
  if @impossible > 0 { :impossible } else if @undecided > 0 { :undecided } else { :clear }
}

pub fn Summary.describe(self) -> Text {
  var text =
    "Summary: {@staffed} of {@branch_count().with_noun("branch", "branches")} can be staffed"
  if @impossible > 0 { text.add(", {@impossible} impossible") }
  if @undecided > 0 { text.add(", {@undecided} undecided") }
  text.add("\n")
  if @undecided > 0 {
    text.add("  Some searches gave up. A higher --effort may settle them.\n")
  }

  text + "{@status().conclusion}\n"
}
