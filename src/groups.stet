// Groups the steps whose links tie them to one signer, and has the solver fill those groups.
import bitset { BitSet }
import graph { UnionFind }
import ./procedure { Relation, Restriction, StepId }
import ./solver { Budget, Openings, Outcome, fills, separates }
import ./staffing { Plan, Question, Staffing, is_valid, signer }

// A restriction that applies, without the line that it came from.
pub data Link { relation: Relation, first: StepId, second: StepId }

pub fn Link.of(rule: Restriction) -> Link {
  Link { relation: rule.relation, first: rule.first, second: rule.second }
}

pub spec fn keeps_links(links: [Link], staffing: Staffing) -> Bool {
  every link in links {
    (signer(staffing, link.first) == signer(staffing, link.second)) == (link.relation is :same)
  }
}

pub spec fn is_linked(links: [Link], step: StepId) -> Bool {
  any link in links { link.first == step or link.second == step }
}

// The restrictions among some steps. Steps that have to share a signer form a group, which is
// named by its `leaders` entry: the earliest of them. Only leaders have `rivals`.
pub data Groups { leaders: List<StepId>, rivals: List<BitSet> }

pub spec fn follows(leaders: [StepId], staffing: Staffing) -> Bool {
  every step in 0..leaders.size { signer(staffing, leaders[step]) == signer(staffing, step) }
}

// The groups stand for this restriction.
pub spec fn stands_for(groups: Groups, rule: Link) -> Bool {
  a = groups.leaders.get(rule.first) else return true
  b = groups.leaders.get(rule.second) else return true
  match rule.relation {
    :same => a == b
    :different =>
      max(a, b) < groups.rivals.size and groups.rivals[a].has(b) and groups.rivals[b].has(a)
  }
}

// The groups stand for all the restrictions among these steps, and for nothing more.
pub spec fn are_groups_of(groups: Groups, plan: Plan, question: Question) -> Bool {
  groups.leaders.size == plan.procedure.steps.size
    and groups.rivals.size == groups.leaders.size
    and (every step in question.steps {
      if step < groups.leaders.size { question.steps.has(groups.leaders[step]) }
    })
    and (every rule in plan.procedure.restrictions {
      if question.steps.has(rule.first) and question.steps.has(rule.second) {
        stands_for(groups, Link.of(rule))
      }
    })
    and every staffing: Staffing {
      if is_valid(plan, question, staffing) {
        follows(groups.leaders, staffing) and separates(groups.rivals, staffing)
      }
    }
}

pub fn Groups.of(plan: Plan, question: Question) -> Groups {
  claim are_groups_of(result, plan, question)

  Groups.linking(plan.procedure.steps.size, links_among(plan, question))
}

// The restrictions that apply between the question's steps.
pub fn links_among(plan: Plan, question: Question) -> List<Link> {
  claim every link in result {
    question.steps.has(link.first) and question.steps.has(link.second)
  }

  claim every staffing: Staffing {
    if is_valid(plan, question, staffing) { keeps_links(result, staffing) }
  }

  claim every rule in plan.procedure.restrictions {
    if question.steps.has(rule.first) and question.steps.has(rule.second) {
      result.has(Link.of(rule))
    }
  }

  present = BitSet.of(question.steps)
  var links = List<Link>()
  links.reserve(plan.procedure.restrictions.size)
  for rule in plan.procedure.restrictions {
    if present.has(rule.first) and present.has(rule.second) { links.push(Link.of(rule)) }
  }

  links
}

// Groups the steps that are numbered below `count`.
pub fn Groups.linking(count: Size, links: [Link]) -> Groups {
  claim result.leaders.size == count and result.rivals.size == count
  claim every link in links { stands_for(result, link) }
  claim every step, leader in result.leaders { leader == step or is_linked(links, leader) }
  claim every staffing: Staffing {
    if keeps_links(links, staffing) {
      follows(result.leaders, staffing) and separates(result.rivals, staffing)
    }
  }

  var merged = UnionFind.new()
  for at, link in links {
    invariant every step: StepId {
      merged.smallest_in_set(step) == step or is_linked(links, merged.smallest_in_set(step))
    }

    invariant every done in links[..at] {
      if done.relation is :same {
        merged.smallest_in_set(done.first) == merged.smallest_in_set(done.second)
      }
    }

    invariant every staffing: Staffing {
      if keeps_links(links, staffing) {
        every step: StepId {
          signer(staffing, merged.smallest_in_set(step)) == signer(staffing, step)
        }
      }
    }

    if link.relation is :same { _ = merged.union(link.first, link.second) }
  }

  leaders = merged.labels(count)
  var rivals = List.filled(leaders.size, BitSet.new())
  for link in links {
    if link.relation is :different {
      rivals[leaders[link.first]].add(leaders[link.second])
      rivals[leaders[link.second]].add(leaders[link.first])
    }
  }

  Groups { leaders, rivals }
}

pub spec fn picks_candidates(
  staffing: Staffing,
  steps: [StepId],
  candidates_for: pure fn(StepId) -> BitSet,
) -> Bool {
  every step in steps {
    if candidates_for(step) returns people { people.has(signer(staffing, step)) }
  }
}

// This is the one way into the solver, which only keeps rivals apart. So it's given an opening for
// each group, and each step then gets its group's signer.
pub fn Groups.solve(
  self,
  steps: [StepId],
  candidates_for: pure fn(StepId) -> BitSet,
  edit budget: Budget,
) -> Outcome {
  claim if result is :impossible {
    every staffing: Staffing {
      not (follows(@leaders, staffing)
        and separates(@rivals, staffing)
        and picks_candidates(staffing, steps, candidates_for))
    }
  }

  if @has_inner_rivals() { return :impossible }

  match solver.solve(@rivals, @openings_for(steps, candidates_for), edit budget) {
    :found(by_leader) => :found(Map.of(steps, step => (step, by_leader[@leaders[step]])))
    :impossible => :impossible
    :undecided => :undecided
  }
}

// Whether two steps need both the same signer and different ones.
fn Groups.has_inner_rivals(self) -> Bool {
  claim if result {
    every staffing: Staffing { not separates(@rivals, staffing) }
  }

  for step, rivals in @rivals {
    if rivals.has(step) { return true }
  }

  false
}

// A group's candidates are those who could sign all of its steps.
pub fn Groups.openings_for(
  self,
  steps: [StepId],
  candidates_for: pure fn(StepId) -> BitSet,
) -> Openings {
  claim every staffing: Staffing {
    if follows(@leaders, staffing) and picks_candidates(staffing, steps, candidates_for) {
      fills(result, staffing)
    }
  }

  claim every step in steps {
    step < @leaders.size
      and result.get(@leaders[step]) is some(shared)
      and candidates_for(step).has_all(shared)
  }

  var openings: Openings = Map()
  openings.reserve(steps.size)
  for step in steps {
    var shared = candidates_for(step)
    if openings.get(@leaders[step]) is some(earlier) { shared.retain_all(earlier) }
    openings[@leaders[step]] = shared
  }

  openings
}
