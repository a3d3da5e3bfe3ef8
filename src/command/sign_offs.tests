// Sign-offs that are independent of the work, in departments that are too large for the model.
import random { Rng }
import server/scenarios
import ../main { check, printed, three_operators, with_tool }

// The names of some work steps, and the procedure's lines for each job among them.
data Work { names: List<Text>, jobs: List<Text> }

fn plain_work(count: Int, needs: Str) -> Work {
  names = List.filled_by(count, at => "w{at + 1}")
  Work { names, jobs: names.map(name => "step {name}: {needs}") }
}

// Anyone may do each job, and anyone else may verify it.
fn verified_work(count: Int) -> Work {
  var work = Work { names: [], jobs: [] }
  for at in 0..count {
    work.names.append(["do {at}", "verify {at}"])
    work.jobs.push("step do {at}: anyone;step verify {at}: anyone;different do {at}, verify {at}")
  }

  work
}

// A step whose signer signs none of the `others`.
fn sign_off(name: Str, needs: Str, others: [Text]) -> Text {
  "step {name}: {needs};different {name}: {others.join(", ")}"
}

// The first three people are qualified as "top 3", and so on.
fn ranked_roster(people: Int) -> Text {
  List
    .filled_by(people, rank => {
      "p{rank}: " + List.filled_by(people - rank, below => "top {rank + below + 1}").join(", ")
    })
    .join(";")
}

// Each sign-off, before the work or after it, is given by how many of a ranked roster may sign it.
fn with_ranked_sign_offs(before: [Int], work: Work, after: [Int]) -> Text {
  var lines = List<Text>()
  for at, team in before {
    lines.push(sign_off("approve {at}", "top {team}", work.names))
  }

  lines.extend(work.jobs)
  for at, team in after {
    lines.push(sign_off("release {at}", "top {team}", work.names))
  }

  lines.join(";")
}

// The members of a panel all differ, and do no work. The releaser has neither worked nor reviewed.
// The release comes last, and the other steps in any order that has the panel before the work.
fn with_panel(members: Int, work: Work, reviews: Int, edit rng: Rng) -> Text {
  approvals = List.filled_by(members, at => "approve {at}")
  review_names = List.filled_by(reviews, at => "review {at}")
  var lines = List<Text>()
  for at, name in approvals {
    lines.push(sign_off(name, "anyone", approvals[..at] + work.names))
  }

  lines.extend(work.jobs)
  for name in review_names {
    lines.insert(rng.between(0, lines.size), "step {name}: anyone")
  }

  lines.push(sign_off("release", "QP", work.names + review_names))
  lines.join(";")
}

// Whoever approves the batch can't work on it, and so is always left to release it.
test "an independent approval before the work and after it is all clear" with scenarios {
  work = plain_work(10, "operator")
  lines: List<Text> = [
    sign_off("approve", "operator", work.names),
    work.jobs.join(";"),
    sign_off("release", "operator", work.names),
  ]

  with_tool(() => {
    expect check(lines.join(";"), "{three_operators};Di: operator;Ed: operator").exit_code == 0
  })
}

// There's work enough to use up any team, so a release is safe just when someone who is qualified
// for it had to approve the batch.
test "sign-offs in a department of a real size are decided" (seed: Int) with scenarios {
  var rng = random.new(seed)
  people = rng.between(5, 15)
  before = List.filled_by(rng.between(0, 3), _ => rng.between(2, people))
  after = List.filled_by(rng.between(1, 3), _ => rng.between(2, people))
  procedure = with_ranked_sign_offs(before, verified_work(rng.between(8, 15)), after)
  is_clear = after.all(releasers => before.any(approvers => approvers <= releasers))
  with_tool(() => {
    ended = check(procedure, ranked_roster(people))
    expect not ended.stdout.contains("gave up")
    expect ended.exit_code == if is_clear { 0 } else { 3 }
  })
}

// Only one of the author and the approver can review, so the other is always left to release.
test "two sign-offs and one review are all clear" with scenarios {
  (people, work_steps) = each((5, 6), (10, 12), (4, 30), (15, 30))
  work = plain_work(work_steps, "x")
  lines: List<Text> = [
    sign_off("author", "x", ["approve"] + work.names),
    sign_off("approve", "x", work.names),
    work.jobs.join(";"),
    "step review: x",
    sign_off("release", "x", ["review"] + work.names),
  ]

  team = List.filled_by(people, at => "P{at + 1}: x").join(";")
  with_tool(() => {
    expect check(lines.join(";"), team) == printed(0, """
      Branch 1: can be staffed
        For example:
          author   P1
          approve  P2
          {work.names.map(name => "{name.pad_end(9)}P3").join("\n    ")}
          review   P2
          release  P1

      Summary: 1 of 1 branch can be staffed
      All clear.
      """)
  })
}

// Every QP can be used up, unless they outnumber the steps that do that, or the panel has to have
// more of them than there are reviews.
test "a panel of any size is decided, however many reviews there are" (seed: Int) with scenarios {
  var rng = random.new(seed)
  (members, jobs, reviews) = (rng.between(1, 5), rng.between(1, 15), rng.between(0, 3))
  (people, trainees) = (rng.between(members + 3, 15), rng.between(0, 2))
  var team = List.filled_by(people, at => "p{at}: {if at < trainees { "none" } else { "QP" }}")
  rng.shuffle(edit team)
  procedure = with_panel(members, verified_work(jobs), reviews, edit rng)
  is_clear = people - trainees > 2 * jobs + reviews or members - trainees > reviews
  with_tool(() => {
    ended = check(procedure, team.join(";"))
    expect not ended.stdout.contains("gave up")
    expect ended.exit_code == if is_clear { 0 } else { 3 }
    if not is_clear {
      expect check(procedure, team.join(";"), "--effort 0").exit_code == 4
    }
  })
}

// The release is only blocked if Ana both approves and reviews, and the rest of her team do work.
test "a dead end that keeps someone for a sign-off is found without giving up" with scenarios {
  work = plain_work(10, "anyone")
  lines: List<Text> = [
    sign_off("approve", "QP", work.names),
    work.jobs.join(";"),
    sign_off("review", "QA", work.names),
    sign_off("release", "QP", ["review"] + work.names),
  ]

  people = "Ana: QA, QP;Ben: QA;" + List.filled_by(7, number => "p{number}: QP").join(";")
  with_tool(() => {
    ended = check(lines.join(";"), people)
    expect ended.stdout.contains(`Ana signs "review", nobody is left for "release".`)
    expect not ended.stdout.contains("gave up")
  })
}
