// Gathers the candidates for one output, and narrows them down to one.
//
// A pool is filled in one order: copies, loops, and then the other kinds. A tie goes to the
// earliest candidate, and each kind may only read what the copies and loops before it have left.

import ../language/mappings { Mapping, Source }
import ./alignments { Alignment }
import ./bodies { loop_body }
import ./conversions { conversions }
import ./explanations { Explanation }
import ./fixed { fixed_parts }
import ./goals { Goal }
import ./joins { joins }
import ./reach { Reach, fewest, furthest, reach_of, resorts_in }
import ./surveys { Surveys }
import ./tables { tables }

pub type Pool {
  candidates: List<Explanation> = [],
  // These fit too, but can only be rivals.
  unbacked: List<Mapping> = [],
  // The loops that would write the right entries, but have no body.
  refused: List<Alignment> = [],
  // How far the bodies of the other loops go.
  pub readonly reach_of_loops: Reach = :plain,
}

pub fn Pool.of_copies(goal: Goal) -> Pool {
  // A plain value may come from more positions than a list or a record, so it's the one to look
  // for.
  sample = goal.cases.find_where(case => case.output.is_scalar()) else 0

  var pool = Pool {}
  for source in goal.sources_where(value => value == goal.cases[sample].output, sample) {
    if not goal.cases.all(case => case.scope.find(source) == case.output) { continue }
    mapping = Mapping.source(source)
    if goal.backs_source(source) { pool.add([mapping]) } else { pool.unbacked.push(mapping) }
  }

  pool
}

fn Pool.add(edit self, take mappings: List<Mapping>) {
  for mapping in take mappings { @candidates.push(Explanation { mapping }) }
}

// Returns the goal without what the copies and loops so far have used. An output that one of those
// explains isn't explained again by taking the same source apart.
pub fn Pool.rest_of(self, goal: Goal) -> Goal {
  var rest = goal
  for candidate in @candidates {
    if candidate.mapping is :source(source) { rest.access.use_up(source) }
    if candidate.mapping is :for_each(head, _) { rest.access.stand_beside(head) }
  }

  rest
}

// Returns what a further candidate has to explain. Once there are candidates, a rival may only use
// a last resort if they do.
fn Pool.goal_for_more(self, goal: Goal) -> Goal {
  var rest = @rest_of(goal)
  if not @candidates.is_empty() and goal.reach.is_last_resort() {
    rest.reach = furthest([@reach_of_loops, :conversions])
  }

  rest
}

pub fn Pool.with_loops(take self, alignments: [Alignment], goal: Goal) -> Pool {
  if alignments.is_empty() { return self }

  // This is made before any loop is added, so that no loop stands in another's way.
  rest = @goal_for_more(goal)
  var pool = self
  for alignment in alignments {
    match loop_body(alignment, rest) {
      some(body) => pool.add_loop(alignment, body, goal)
      none => pool.refused.push(alignment)
    }
  }

  pool
}

fn Pool.add_loop(edit self, alignment: Alignment, body: Explanation, goal: Goal) {
  @reach_of_loops = furthest([@reach_of_loops, reach_of(body.mapping)])

  // The body's doubts are the same for every head, so they're only listed once.
  mapping = Mapping.for_each(alignment.heads[0], body.mapping)
  @candidates.push(Explanation { mapping, doubts: body.doubts_under(:any_entry) })
  if not goal.purpose.shows_rivals { return }

  @add(alignment.heads[1..].map(head => :for_each(head, body.mapping)))
  for head in alignment.unbacked { @unbacked.push(:for_each(head, body.mapping)) }
}

pub fn Pool.has_loops(self) -> Bool { @candidates.any(each => each.mapping is :for_each(_, _)) }

// What reads the input comes before a constant, and a last resort is only for when all else fails.
pub fn Pool.with_other_kinds(take self, goal: Goal, surveys: Surveys) -> Pool {
  var pool = self
  pool.add(joins(goal))
  pool.add_conversions(goal)
  pool.add_fixed_parts(goal, surveys)
  pool.add_constant(goal)
  if not pool.can_explain(goal) { pool.add(last_resorts(goal)) }
  pool
}

// A tie with a copy or a join goes to the likelier source, so some come before those and some
// after.
fn Pool.add_conversions(edit self, goal: Goal) {
  found = conversions(goal)
  if found.is_empty() { return }

  var likelier = Set<Source>()
  if @candidates.min_by(candidate => candidate.mapping.size()) is some(simplest) {
    first = simplest.mapping.outer_sources()[0]
    for source in goal.sources_where(value => value.is_scalar()) {
      if source == first { break }
      likelier.add(source)
    }
  }

  var before = List<Explanation>()
  for each in found {
    mapping = Mapping.converted(each.source, each.conversion)
    if not each.is_backed {
      @unbacked.push(mapping)
    } else if likelier.has(each.source) {
      before.push(Explanation { mapping })
    } else {
      @candidates.push(Explanation { mapping })
    }
  }

  @candidates = before + @candidates
}

fn Pool.add_fixed_parts(edit self, goal: Goal, surveys: Surveys) {
  if goal.width() == 0 { return }
  found = fixed_parts(@goal_for_more(goal), @candidates, @refused, surveys) else return
  @candidates.push(found)
}

// A constant with parts is found a part at a time, so that each part can have its own rivals.
fn Pool.add_constant(edit self, goal: Goal) {
  value = goal.cases[0].output
  is_shared = value.part_count() == 0 and goal.never_varies()
  if is_shared and goal.backs_constants() { @add([:constant(value)]) }
}

// A candidate is no use to an optional field unless it says when that's left out.
fn Pool.can_explain(self, goal: Goal) -> Bool {
  @candidates.any(each => not goal.absence.is_own or goal.is_left_out_rightly(each.mapping))
}

fn last_resorts(goal: Goal) -> List<Mapping> {
  if not goal.reach.allows(:part_joins) { return [] }
  found = joins(goal, may_have_parts: true).filter(join => reach_of(join) is :part_joins)
  if found.is_empty() and goal.reach.allows(:tables) { tables(goal) } else { found }
}

// Picks the simplest of the candidates that may stand, and makes the rest its rivals.
pub fn Pool.choose(take self, goal: Goal) -> Explanation? {
  var pool = self

  // This comes first, so that constants which can't be picked don't rule out a last resort.
  if not goal.absence.scopes.is_empty() { pool.prefer_sources(goal) }
  if pool.reach_of_loops.is_last_resort() { pool.keep_fewest_resorts() }
  explanations.choose(pool.candidates, pool.unbacked)
}

// A constant, or a list or a record of them, is often the simplest. But it can't say when to leave
// a field out, so there it's only a rival to a candidate that can.
fn Pool.prefer_sources(edit self, goal: Goal) {
  fitting = @candidates.filter(candidate => goal.is_left_out_rightly(candidate.mapping))
  if fitting.is_empty() { return }
  for candidate in @candidates {
    if goal.is_left_out_rightly(candidate.mapping) { continue }
    @unbacked.append([candidate.mapping] + candidate.variations())
  }

  @candidates = fitting
}

// A last resort isn't used at an output inside if another candidate does without it there.
fn Pool.keep_fewest_resorts(edit self) {
  allowed = fewest(@candidates.map(candidate => resorts_in(candidate.mapping)))
  @candidates.retain(candidate => allowed.has(resorts_in(candidate.mapping)))
  @unbacked.retain(mapping => allowed.has(resorts_in(mapping)))
}
