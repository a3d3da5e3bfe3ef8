// Openings to fill and the links between them, apart from the procedure that they came from.
//
// This is for what a Question can't ask: the rest of a batch, several branches at once, or steps
// that are signed under aliases.
import ./groups { Groups, Link, keeps_links }
import ./solver { Budget, Openings, Outcome, fills }
import ./staffing { Staffing }

// The openings are numbered below `size`, and each link is between two of them.
pub data Puzzle { size: Size, openings: Openings = Map(), links: List<Link> = [] }

pub spec fn solves(puzzle: Puzzle, staffing: Staffing) -> Bool {
  fills(puzzle.openings, staffing) and keeps_links(puzzle.links, staffing)
}

pub fn Puzzle.solve(self, effort: Size) -> Outcome {
  claim if result is :impossible {
    every staffing: Staffing { not solves(self, staffing) }
  }

  var budget = Budget { tries: effort }
  Groups.linking(@size, @links).solve(@openings.keys(), id => copy @openings[id], edit budget)
}
