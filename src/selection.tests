import ./branches { open_branches }
import ./samples { plan_of }

// Two exclusive choices are named "result", and have only one option in common.
const sterile = "option sterile;choice result;option passes;option fails;end"
const oral = "option oral;choice Result;option retested;option Passes;end"
const products = "step a: x;choice product;{sterile};{oral};option bulk;end"
const packing = "choice final pack;option blister;option Glas Fläschchen;end"

// The decisions of each branch that's selected.
fn selected(source: Str, values: List<Text>) -> List<Text> {
  procedure = plan_of(source, "").procedure
  only = parse(values, procedure)
  open_branches(procedure, [])
    .filter(branch => is_selected(procedure, only, branch))
    .map(branch => branch.decisions(procedure).join(", "))
}

fn refusal(values: List<Text>) -> Text {
  _ = selected("{products};{packing}", values) catch SelectionError(e) { return e.message }
  "accepted"
}

expect selected(products, []).size == 5
expect selected("step a: x", []) == [""]

test "an option may be taken at any of the choices that share a name" {
  expect selected(products, ["result: passes"])
    == ["product = sterile, result = passes", "product = oral, Result = Passes"]
  expect selected(products, ["result: retested"]) == ["product = oral, Result = retested"]
}

test "an option of the same name at another choice doesn't count" {
  source = "step a: x;choice b;option no;option yes;end;choice c;option no;option yes;end"
  expect selected(source, ["c: yes"]) == ["b = no, c = yes", "b = yes, c = yes"]
}

test "a branch has to take every option, in whatever order and however often it's given" {
  expect selected(
    "{products};{packing}",
    each(
      ["product: bulk", "final pack: blister"],
      ["final pack: blister", "product: bulk"],
      ["product: bulk", "final pack: blister", "PRODUCT: bulk"],
    ),
  ) == ["product = bulk, final pack = blister"]
}

test "names are matched as in the files" {
  value = each(
    "final pack:glas fläschchen",
    " FINAL \t Pack :  GLAS  FLÄSCHCHEN ",
    "final\u{a0}pack\u{200b}: glas fla\u{308}schchen",
  )

  expect selected("step a: x;{packing}", [value]) == ["final pack = Glas Fläschchen"]
}

test "a value has to be a choice and an option" {
  value = each("", ":", "product", "product = oral", "product: ", ": oral", "product: oral: bulk")
  expect refusal(["product: oral", value]) == "expected \"CHOICE: OPTION\", but got \"{value}\""
}

test "a choice or an option that the procedure doesn't have is named" {
  expect refusal(["Coating: plain"]) == `there's no choice "Coating"`
  expect refusal(["product: blister"]) == `the choice "product" has no option "blister"`
  expect refusal(["product: oral, bulk"]) == `the choice "product" has no option "oral, bulk"`
}

test "options that no branch takes together are refused" {
  (first, second) = each(
    ("product: oral", "product: bulk"),
    ("product: bulk", "result: passes"),
    ("result: fails", "product: oral"),
    ("result: fails", "result: retested"),
  )

  expect refusal([first, second]) == "no branch takes \"{first}\" and \"{second}\" together"
}
