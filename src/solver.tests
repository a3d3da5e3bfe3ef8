// Solves for steps with these candidates, and these pairs of rivals.
fn solve_lists(candidates: List<List<Size>>, pairs: [(Size, Size)], tries: Size) -> Outcome {
  var rivals = List.filled(candidates.size, BitSet.new()), openings: Openings = Map()
  for step, people in candidates { openings[step] = BitSet.of(people) }
  for (a, b) in pairs {
    rivals[a].add(b)
    rivals[b].add(a)
  }

  var budget = Budget { tries }
  solve(rivals, openings, edit budget)
}

fn ring(size: Size) -> List<(Size, Size)> { List.filled_by(size, at => (at, (at + 1) % size)) }

test "steps with candidates to spare are filled without a guess" {
  expect solve_lists([[0, 1], [0], [0, 2]], [(0, 1), (1, 2)], 0)
    == :found(Map.of_pairs([(0, 1), (1, 0), (2, 2)]))
}

test "a step with no candidates is impossible" {
  expect solve_lists([[0], []], [], 0) == :impossible
}

test "two people can alternate around an even ring, but not an odd one" {
  expect solve_lists(List.filled(6, [0, 1]), ring(6), 100) is :found(_)
  expect solve_lists(List.filled(7, [0, 1]), ring(7), 100) == :impossible
}

test "a wrong guess is undone" {
  expect solve_lists([[0, 1], [0, 2], [0, 2]], ring(3), 100)
    == :found(Map.of_pairs([(0, 1), (1, 0), (2, 2)]))
}

test "a search that runs out of tries is undecided, and not impossible" {
  expect solve_lists(List.filled(7, [0, 1]), ring(7), 1) == :undecided
}

fn all_pairs(size: Size) -> List<(Size, Size)> {
  first_numbers(size).flat_map(a => first_numbers(a).map(b => (a, b)))
}

fn first_numbers(count: Size) -> List<Size> { List.filled_by(count, at => Size(at)) }

test "too few people for steps that all differ is seen without a guess" {
  expect solve_lists(List.filled(12, first_numbers(11)), all_pairs(12), 0) == :impossible
  expect solve_lists(List.filled(12, first_numbers(12)), all_pairs(12), 0) is :found(_)
}

test "a shortage is seen when it's among just some of the steps" {
  candidates = List.filled(10, first_numbers(9)) + List.filled(10, first_numbers(19) + [30, 31])
  expect solve_lists(candidates, all_pairs(20), 0) == :impossible
}
