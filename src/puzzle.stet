// Openings to fill and the links between them, apart from the procedure that they came from.
import ./groups { Groups, Link, follows, keeps_links }
import ./solver { Budget, Openings, Outcome, fills }
import ./staffing { Staffing }

// The openings are numbered below `size`, and each link is between two of them.
pub data Puzzle { size: Size, openings: Openings = Map(), links: List<Link> = [] }

pub spec fn solves(puzzle: Puzzle, staffing: Staffing) -> Bool {
  fills(puzzle.openings, staffing) and keeps_links(puzzle.links, staffing)
}

pub fn Puzzle.solve(self, effort: Size) -> Outcome {
  claim if result is :impossible {
    every staffing: Staffing { not solves(self, staffing) }
  }

  groups = Groups.linking(@size, @links)
  if groups.has_inner_rivals() { return :impossible }

  var budget = Budget { tries: effort }
  match solver.solve(groups.rivals, merged(@openings, groups.leaders), edit budget) {
    :found(by_leader) => :found(Map.of(@openings.keys(), id => (id, by_leader[groups.leaders[id]])))
    :impossible => :impossible
    :undecided => :undecided
  }
}

// A group's candidates are those who could fill all of its openings.
fn merged(openings: Openings, leaders: [Size]) -> Openings {
  claim every staffing: Staffing {
    if fills(openings, staffing) and follows(leaders, staffing) { fills(result, staffing) }
  }

  var by_leader: Openings = Map()
  for id, candidates in openings {
    var shared = copy candidates
    if by_leader.get(leaders[id]) is some(earlier) { shared.retain_all(earlier) }
    by_leader[leaders[id]] = shared
  }

  by_leader
}
