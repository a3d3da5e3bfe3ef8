// Puts the advice on a batch into words.
import ./advice { Advice, DeadEnd, Guidance }
import ./batch { Batch }
import ./outlook { Outlook, Tally }
import ./staffing { Plan }

pub table Conclusion | exit_code: u8 | words: Str {
  complete           | 0             | "The batch is complete.\n"
  safe               | 0             | "The batch is safe.\n"
  stuck              | 1             | "The batch is stuck.\n"
  risky              | 3             | "The batch is risky.\n"
  undecided          | 4             | "The batch is undecided.\n"
  broken             | 5             | "The batch breaks the procedure.\n"
}

pub fn conclusion_of(advice: Advice) -> Conclusion {
  match advice {
    :broken(_) => :broken
    :complete => :complete
    :under_way(found) => match found.standing {
      :safe => :safe
      :stuck => :stuck
      :risky => :risky
      :undecided => :undecided
    }
  }
}

pub fn describe(plan: Plan, batch: Batch, advice: Advice) -> Text {
  details = match advice {
    :broken(lines) => lines.map(line => "Broken: line {line.number}: {line.text}\n").join("")
    :complete => ""
    :under_way(found) => describe_moves(plan, found)
      + Set.of(found.dead_ends.map(each => dead_end_line(plan, batch, each))).keys().join("")
  }

  details + conclusion_of(advice).words
}

fn describe_moves(plan: Plan, found: Guidance) -> Text {
  match found.next {
    :step(step) => "Next: step {plan.step_name(step)}\n"
      + found.moves.map(move => move_line(plan.person_name(move.id), move.outlook)).join("")
    :choice(id) => {
      choice = plan.procedure.choices[id]
      "Next: choice {choice.name.text}\n"
        + found.moves.map(move => move_line(choice.options[move.id].text, move.outlook)).join("")
    }
  }
}

fn move_line(name: Str, outlook: Outlook) -> Text {
  words: Text = match outlook {
    :safe => "safe"
    :stuck => "stuck"
    :risky(Tally { finishable: some(count), open }) =>
      "risky ({count.with_commas()} of {open.with_commas()} branches can be finished)"
    :risky(_) | :undecided => "undecided"
  }

  "  {name}: {words}\n"
}

fn dead_end_line(plan: Plan, batch: Batch, found: DeadEnd) -> Text {
  procedure = plan.procedure
  (first_word, rest, choices_before) = match found.ending {
    :blocked_at(step) =>
      ("Nobody", "is left for \"{plan.step_name(step)}\"", procedure.steps[step].choices_before)
    :blocked_somewhere =>
      ("It's", "undecided which step nobody is left for", procedure.choices.size)
    :undecided => ("It's", "undecided whether the batch can be finished", procedure.choices.size)
  }

  options =
    found.branch.decisions_at(procedure, id => id < choices_before and batch.taken[id] is none)
  if options.is_empty() { return "{first_word} {rest}.\n" }
  "If {options.join(", ")}, {first_word.lower_ascii()} {rest}.\n"
}
