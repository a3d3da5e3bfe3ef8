// Sign-offs that are independent of the work, in departments of a real size. None may be left
// undecided.
import random { Rng }
import server/scenarios
import ../main { check, printed, three_operators, with_tool }

// Whoever approves the batch can't work on it, and so is always left to release it.
test "an independent approval before the work and after it is all clear" with scenarios {
  work = List.filled_by(10, number => "work {number}")
  steps = (["approve"] + work + ["release"]).map(name => "step {name}: operator").join(";")
  rules = "different approve: {work.join(", ")};different release: {work.join(", ")}"
  with_tool(() => {
    expect check("{steps};{rules}", "{three_operators};Di: operator;Ed: operator").exit_code == 0
  })
}

// A procedure in which anyone may do the work, and each sign-off is independent of all of it. A
// sign-off is given by how many people are qualified for it, counting from the top of the roster.
fn with_sign_offs(before: [Int], pairs_of_steps: Int, after: [Int]) -> Text {
  work = List.filled_by(pairs_of_steps, at => "do {at}, verify {at}")
  var lines = List<Text>()
  for at, team in before { lines.push(sign_off("approve {at}", team, work)) }
  for at, pair in work {
    lines.push("step do {at}: anyone;step verify {at}: anyone;different {pair}")
  }

  for at, team in after { lines.push(sign_off("release {at}", team, work)) }
  lines.join(";")
}

fn sign_off(name: Str, team: Int, work: [Text]) -> Text {
  "step {name}: top {team};different {name}: {work.join(", ")}"
}

fn ranked_roster(people: Int) -> Text {
  List
    .filled_by(people, rank => {
      "p{rank}: " + List.filled_by(people - rank, below => "top {rank + below + 1}").join(", ")
    })
    .join(";")
}

// These are too large for the model. There's work enough to use up any team, so a release is safe
// just when someone who is qualified for it had to approve the batch.
test "sign-offs in a department of a real size are decided" (seed: Int) with scenarios {
  var rng = random.new(seed)
  people = rng.between(5, 15)
  before = List.filled_by(rng.between(0, 3), _ => rng.between(2, people))
  after = List.filled_by(rng.between(1, 3), _ => rng.between(2, people))
  procedure = with_sign_offs(before, rng.between(8, 15), after)
  is_safe = after.all(releasers => before.any(approvers => approvers <= releasers))
  with_tool(() => {
    ended = check(procedure, ranked_roster(people))
    expect not ended.stdout.contains("gave up")
    expect ended.exit_code == if is_safe { 0 } else { 3 }
  })
}

// Only one of the author and the approver can review, so the other is always left to release.
test "two sign-offs and one review are all clear" with scenarios {
  (people, work_steps) = each((5, 6), (10, 12), (4, 30), (15, 30))
  work = List.filled_by(work_steps, at => "w{at + 1}")
  steps = (["author", "approve"] + work + ["review", "release"]).map(name => "step {name}: x")
  rules = ["author: approve,", "approve:", "release: review,"].map(
    start => "different {start} {work.join(", ")}"
  )
  team = List.filled_by(people, at => "P{at + 1}: x").join(";")
  with_tool(() => {
    expect check((steps + rules).join(";"), team) == printed(0, """
      Branch 1: can be staffed
        For example:
          author   P1
          approve  P2
          {work.map(name => "{name.pad_end(9)}P3").join("\n    ")}
          review   P2
          release  P1

      Summary: 1 of 1 branch can be staffed
      All clear.
      """)
  })
}

// The members of a panel all differ, and do no work. The releaser has neither worked nor reviewed.
// The release comes last, and the other steps in any order that has the panel before the work.
fn with_panel(members: Int, pairs_of_steps: Int, reviews: Int, edit rng: Rng) -> Text {
  work = List.filled_by(pairs_of_steps, at => "do {at}, verify {at}")
  var lines = List<Text>()
  for at in 0..members {
    others = List.filled_by(at, earlier => "approve {earlier}") + work
    lines.push("step approve {at}: anyone;different approve {at}: {others.join(", ")}")
  }

  for at, pair in work {
    lines.push("step do {at}: anyone;step verify {at}: anyone;different {pair}, release")
  }

  for at in 0..reviews {
    review = "step review {at}: anyone;different review {at}, release"
    lines.insert(rng.between(0, lines.size), review)
  }

  "{lines.join(";")};step release: QP"
}

// Every QP can be used up, unless they outnumber the steps that do that, or the panel has to have
// more of them than there are reviews.
test "a panel of any size is decided, however many reviews there are" (seed: Int) with scenarios {
  var rng = random.new(seed)
  (members, pairs_of_steps, reviews) = (rng.between(1, 5), rng.between(1, 15), rng.between(0, 3))
  (people, trainees) = (rng.between(members + 3, 15), rng.between(0, 2))
  var team = List.filled_by(people, at => "p{at}: {if at < trainees { "none" } else { "QP" }}")
  rng.shuffle(edit team)
  procedure = with_panel(members, pairs_of_steps, reviews, edit rng)
  is_safe = people - trainees > 2 * pairs_of_steps + reviews or members - trainees > reviews
  with_tool(() => {
    ended = check(procedure, team.join(";"))
    expect not ended.stdout.contains("gave up")
    expect ended.exit_code == if is_safe { 0 } else { 3 }
    if not is_safe {
      expect check(procedure, team.join(";"), "--effort 0").exit_code == 4
    }
  })
}

// The release is only blocked if Ana both approves and reviews, and the rest of her team do work.
test "a dead end that keeps someone for a sign-off is found without giving up" with scenarios {
  work = List.filled_by(10, number => "work {number}")
  steps = work.map(name => "step {name}: anyone").join(";")
  rules =
    ["approve:", "review:", "release: review,"].map(start => "different {start} {work.join(", ")}")
  procedure = "step approve: QP;{steps};step review: QA;step release: QP;{rules.join(";")}"
  people = "Ana: QA, QP;Ben: QA;" + List.filled_by(7, number => "p{number}: QP").join(";")
  with_tool(() => {
    ended = check(procedure, people)
    expect ended.stdout.contains(`Ana signs "review", nobody is left for "release".`)
    expect not ended.stdout.contains("gave up")
  })
}
