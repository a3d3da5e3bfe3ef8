import ./outlook { Tally }
import ./samples { batch_of, plan_of }

fn guidance(procedure: Str, people: Str, source: Str, effort: Size = 10_000) -> Guidance {
  plan = plan_of(procedure, people)
  :under_way(found) = advise(plan, batch_of(plan, source), effort) else panic("there's no advice")
  found
}

fn Guidance.outlooks(self) -> List<Outlook> { @moves.map(move => move.outlook) }
fn Guidance.endings(self) -> List<Ending> { @dead_ends.map(each => each.ending) }
fn risky(finishable: Size?, open: Size) -> Outlook { :risky(Tally { finishable, open }) }

const products =
  "step weigh: anyone;choice c;option 1;step a: x;option 2;step b: y;end;same weigh: a, b"

test "a batch is as good as its best signer, and safe only if every option is" {
  people = "Ana: x;Ben: x, y;Cy: none"
  start = guidance(products, people, "")
  expect start.outlooks() == [risky(1, 2), :safe, :stuck] and start.standing == :safe

  weighed = guidance(products, people, "signed weigh: Ana")
  expect weighed.outlooks() == [:safe, :stuck] and weighed.standing == :risky
  expect weighed.endings() == [:blocked_at(2)]
}

test "a batch can be risky though each branch can be finished" {
  found = guidance(products, "Ana: x;Ben: y", "")
  expect found.standing == :risky and found.dead_ends.is_empty()
}

test "a batch is stuck if nobody may sign next" {
  found = guidance(products, "Ana: x", "away Ana")
  expect found.moves.is_empty() and found.standing == :stuck
  expect found.endings() == [:blocked_at(0), :blocked_at(0)]
}

// It takes a guess to staff these three steps, but none once the first is signed.
const triangle = "step a: a;step b: b;step c: c;different a, b, c"
const pairs = "Ana: a, b;Ben: a, c;Cy: b, c"

test "what a search gives up on is undecided, and the rest is still said" {
  found = guidance("{triangle};step d: nobody", pairs, "", effort: 0)
  expect found.standing == :stuck and found.endings() == [:blocked_somewhere]

  options = "choice c;option 1;option 2;step d: nobody;option 3;{triangle};end"
  hurried = guidance("step start: a;{options}", pairs, "", effort: 0)
  expect hurried.outlooks()[0] == risky(none, 3) and hurried.standing == :risky
  expect hurried.endings() == [:blocked_at(1), :undecided]
}

test "a safe signer settles a batch that was undecided by itself" {
  expect guidance("step start: a;{triangle}", pairs, "", effort: 0).standing == :undecided

  found = guidance(triangle, pairs, "", effort: 0)
  expect found.outlooks() == [:safe, :safe] and found.standing == :safe
  expect found.dead_ends.is_empty()
}

// Whoever weighs needs a, or else `other`, so it takes a second try to find someone with both.
fn weighing(name: Str, other: Str = "b") -> Text {
  last = "choice {name};option 1;step {name} a: a;option 2;step {name} b: {other};end"
  "step {name} weigh: anyone;{last};same {name} weigh: {name} a, {name} b"
}

test "a batch isn't undecided if its options settle it" {
  people = "Ana: a;Ben: b, c;Cy: a, b"
  twice = "choice c;option 1;{weighing("x")};option 2;{weighing("y")};end"
  safe = guidance(twice, people, "", effort: 1)
  expect safe.outlooks() == [:safe, :safe] and safe.standing == :safe

  uneven = "choice c;option 1;{weighing("x")};{weighing("y")};option 2;{weighing("z", "c")};end"
  found = guidance(uneven, people, "", effort: 1)
  expect found.outlooks() == [:undecided, risky(2, 2)] and found.standing == :risky
}
