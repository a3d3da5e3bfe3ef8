import bitset { BitSet }
import random { Rng }
import ./samples { batch_of, one_of, plan_of, refusal_of }

const sterile = "option sterile;choice result;option passes;option fails;step refilter: anyone;end"
const oral = "option oral;choice result;option fails;option cracks;step rework: anyone;end"
const products = "step weigh: anyone;choice product;{sterile};{oral};end;step release: anyone"

fn sample() -> Plan { plan_of(products, "Ana: none;De Luca: none;Yılmaz: none") }

fn read(source: Str) -> Batch { batch_of(sample(), source) }

fn refusal(source: Str) -> Text { refusal_of(() => read(source)) }

fn next_after(source: Str) -> Next? { read(source).next(sample().procedure) }

test "a batch may be empty" {
  expect read(each("", "# Batch 0417;;"))
    == Batch { signed: Map(), taken: [none, none, none], away: BitSet.new() }
}

test "lines come in any order, and names are spelled as freely as elsewhere" {
  batch = read(
    "signed REWORK: de luca;took Result: Cracks;away YILMAZ, Ana;away ana;"
      + "  took  product : oral;signed weigh: Ana"
  )

  expect batch.signed == Map.of_pairs([(0, 0), (2, 1)])
  expect batch.taken == [1, none, 1] and batch.away.list() == [0, 2]
}

// Each row has the ways to type one thing that can come between the halves of a name.
const gaps: List<Text> = ["|\u{200b}", " |  |\t|\u{a0}", "-", "–", "'", "’", "/", ".", ". "]
const doubts = "_?|?_|_ (?)|~~_~~|[_]|(_)|\"_\"|_*|_.|-_|// _|_ ✗|_\u{336}"

fn typed(gap: Int, edit rng: Rng) -> Text {
  one_of("Li|li|LI|Lİ", edit rng) + one_of(gaps[gap], edit rng) + one_of("Né|NE\u{301}", edit rng)
}

test "a line counts only for the person whose name it gives" (seed: Int) {
  var rng = random.new(seed)
  listed = rng.below(gaps.size)
  plan = plan_of(products, "Li: none;{typed(listed, edit rng)}: none;Né: none")
  for gap in 0..gaps.size {
    for form in ["_", one_of(doubts, edit rng)] {
      name = form.replace("_", typed(gap, edit rng))
      if gap == listed and form == "_" {
        expect batch_of(plan, "signed weigh: {name}").signed == Map.of_pairs([(0, 1)])
        expect batch_of(plan, "away Li, {name}").away.list() == [0, 1]
      } else {
        expect batch_of(plan, "signed weigh: {name}") fails InputError { line_number: 1, .. }
        expect batch_of(plan, "away Li, {name}") fails InputError { line_number: 1, .. }
      }
    }
  }
}

test "a name that choices share means the one inside the options taken" {
  expect read("took result: fails;took product: sterile").taken == [0, 1, none]
  expect read("took result: fails;took product: oral").taken == [1, none, 0]
  expect refusal("took result: passes;took product: oral")
    == `1: the choice "result" has no option "passes"`
}

test "what comes next is the first thing on the route that isn't given" {
  expect next_after("") == :step(0) and next_after("took product: oral") == :step(0)
  expect next_after("signed weigh: Ana") == :choice(0)

  started = "signed weigh: Ana;took product: oral"
  expect next_after(started) == :choice(2)
  expect next_after("{started};took result: cracks") == :step(2)
  expect next_after("{started};took result: fails") == :step(3)
  expect next_after("{started};took result: fails;signed release: Ana") == none
}

test "an unknown keyword or name is refused" {
  expect refusal("away Ana;{each("Signed", "sign")} weigh: Ana")
    == "2: expected signed, took or away"
  expect refusal("signed mix: Ana") == `1: there's no step "mix"`
  expect refusal(each("signed weigh: Bo", "away Ana, Bo")) == "1: Bo isn't on the roster"
  expect refusal("took size: large") == `1: there's no choice "size"`
  expect refusal("took result: fails;took product: gel")
    == `2: the choice "product" has no option "gel"`
}

test "a line is never read in part" {
  expect refusal("signed weigh") == `1: expected "signed STEP: PERSON"`
  expect refusal("took product") == `1: expected "took CHOICE: OPTION"`
  expect refusal(each("away", "away Ana,", "signed weigh:", "took : oral"))
    == "1: a name is missing"
  expect refusal("signed weigh: Ana, De Luca").starts_with("1: a name can't have a comma")
  expect refusal("away Ana # sick").starts_with(`1: a name can't have a "#"`)
}

test "a step or a choice can't be given twice, even in the same way" {
  expect refusal("signed weigh: Ana;;signed Weigh: {each("Ana", "De Luca")}")
    == `3: "Weigh" is already given on line 1`
  expect refusal("took product: oral;took product: {each("oral", "sterile")}")
    == `2: "product" is already given on line 1`
}

test "a step or a choice inside an option that isn't given as taken is refused" {
  expect refusal("took result: fails")
    == `1: "result" is inside an option that isn't given as taken`

  others = each("", "took product: oral", "took product: sterile;took result: fails")
  expect refusal("signed weigh: Ana;signed rework: Ana;{others}")
    == `2: "rework" is inside an option that isn't given as taken`
}

test "a step can't be signed before what comes earlier on its route" {
  expect refusal("took product: oral;took result: fails;signed release: Ana")
    == `3: "release" is signed, but the earlier step "weigh" isn't`
  expect refusal("signed release: Ana;signed weigh: Ana;took product: oral")
    == `1: "release" is signed, but no option is given for the earlier choice "result"`
}
