import ./parser

// Each branch's decisions and steps. In `source`, a semicolon stands for a line break.
fn branches_of(source: Str) -> List<Text> {
  procedure = parser.parse(source.replace(";", "\n"))
  var branch = Branch.first(procedure), found = List<Text>()
  loop {
    names = branch.steps.map(id => procedure.steps[id].name.text).join(" ")
    found.push("{branch.decisions(procedure).join(", ")}: {names}")
    branch = branch.next(procedure) else return found
  }
}

expect branches_of("step a: x;step b: x") == [": a b"]

test "choices in a row give every combination" {
  expect branches_of(
    "choice c;option 1;step a: x;option 2;end;step b: x;choice d;option 1;option 2;step e: x;end"
  ) == ["c = 1, d = 1: a b", "c = 1, d = 2: a b e", "c = 2, d = 1: b", "c = 2, d = 2: b e"]
}

test "an inner choice is only made where it's reached" {
  inner = "choice d;option 1;step a: x;option 2;step b: x;end"
  expect branches_of("choice c;option 1;option 2;{inner};step e: x;option 3;end")
    == ["c = 1: ", "c = 2, d = 1: a e", "c = 2, d = 2: b e", "c = 3: "]
}

type Block = step | choice(List<Block>, List<Block>)

// Adds the blocks to `lines`, and returns the steps of each route through them.
fn write_blocks(blocks: [Block], depth: Int, edit lines: List<Text>) -> List<List<Text>> {
  var routes: List<List<Text>> = [[]]
  for block in blocks.first_items(3) {
    var endings = List<List<Text>>()
    if block is :choice(left, right) and depth > 0 {
      lines.push("choice c{lines.size};option 1")
      endings.append(write_blocks(left, depth - 1, edit lines))
      lines.push("option 2")
      endings.append(write_blocks(right.first_items(1), depth - 1, edit lines))
      lines.push("end")
    } else {
      endings.push(["s{lines.size}"])
      lines.push("step s{lines.size}: x")
    }

    routes = routes.flat_map(route => endings.map(ending => route + ending))
  }

  routes
}

test "the branches are the routes through the procedure, once each" (blocks: List<Block>) {
  var lines: List<Text> = ["step start: x"]
  routes = write_blocks(blocks, 2, edit lines)
  found = branches_of(lines.join(";"))
  expect found.size == routes.size
  for at, route in routes {
    expect found[at].ends_with(": start {route.join(" ")}".trim_end())
  }
}

test "the open branches are those that agree with the options given" {
  inner = "choice d;option 1;option 2;end"
  source = "step a: x;choice c;option 1;option 2;{inner};end;choice e;option 1;option 2;end"
  procedure = parser.parse(source.replace(";", "\n"))
  expect open_branches(procedure, [none, none, none]).size == 6
  expect open_branches(procedure, [none, none, 0]).map(branch => branch.options)
    == [[0, none, 0], [1, 0, 0], [1, 1, 0]]
  expect open_branches(procedure, [1, none, 1]).map(branch => branch.options)
    == [[1, 0, 1], [1, 1, 1]]
  expect open_branches(procedure, [1, 1, 0]).map(branch => branch.options) == [[1, 1, 0]]
}
