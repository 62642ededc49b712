// One part of the output that has to be explained, and what an explanation may read.

import ../language/mappings { Mapping, Scope, Source }
import ../language/values { Value }
import ./access { Access }
import ./reach { Reach }

// One sighting of an output part. Examples with equal inputs share an `origin`, since repeating an
// example adds no evidence. `is_repeat` says that an earlier example has its output too, apart from
// how numbers are spelled. Such a case has to fit, but is never counted.
//
// `visits` has a number for each name in the scope. Two of a goal's cases that have the same number
// for a name see the very same value under it.
pub data Case { origin: Size, is_repeat: Bool, scope: Scope, visits: List<Size>, output: Value }

pub data Goal {
  // What has to be explained: the outputs, their field's name, and where they were left out.
  cases: List<Case>,
  name: Text = "",  // This only breaks ties.
  absence: Absence = Absence {},
  // What an explanation may read, and how far it may go in converting that.
  access: Access = Access {},
  reach: Reach = :tables,
  purpose: Purpose = Purpose {},
} where cases.size > 0

// What the optional fields at or around an output ask of its explanation.
pub data Absence {
  // Where one of those fields was left out. Whatever the output reads has to be missing there.
  scopes: List<Scope> = [],
  // Whether the output is itself such a field. Only then must its own sources say when it's
  // written.
  is_own: Bool = false,
  // Whether a conversion stands even if constants are simpler, since they left the field no source.
  keeps_conversions: Bool = false,
}

// Why the search is running. The defaults are for a mapping that a user will get. The others
// only tell where or why some search failed, and their mappings are thrown away.
pub data Purpose {
  // Where much could be a constant, rivals multiply at each level. A search for gaps shows none.
  shows_rivals: Bool = true,
  leniency: Leniency = :strict,
}

// What may be written into a mapping though it was seen once.
pub type Leniency = strict | lone_names | anything

pub fn Goal.may_memorize(self) -> Bool { @purpose.leniency is :anything }

pub fn Goal.allows_lone_names(self) -> Bool { @purpose.leniency is not :strict }

// Whether text or a constant that every case shares may be written into a mapping.
pub fn Goal.backs_constants(self) -> Bool { @may_memorize() or @has_two_inputs() }

pub fn Goal.has_two_inputs(self) -> Bool { @cases.any(case => case.origin != @cases[0].origin) }

pub fn Goal.never_varies(self) -> Bool { @cases.all(case => case.output == @cases[0].output) }

// Whether each output is a list of just one entry.
pub fn Goal.is_a_wrapper(self) -> Bool {
  @cases.all(case => case.output is :list(entries) and entries.size == 1)
}

// With no entries at all, nothing shows what a loop's body would be.
pub fn Goal.case_with_entries(self) -> read Case? {
  @cases.first_where(case => case.output.part_count() > 0)
}

// Returns the names that the loops around this part have given.
pub fn Goal.loop_names(self) -> List<Text> {
  @cases[0].scope.bindings[1..].map(binding => binding.name)
}

// A position in a list is only trusted once it has predicted two different values.
pub fn Goal.backs_source(self, source: Source) -> Bool {
  if @may_memorize() or not source.has_position() { return true }
  first = @cases[0].scope.find(source)
  @cases.any(case => case.scope.find(source) != first)
}

// Whether the mapping's sources are all missing just where the output was left out.
pub fn Goal.is_left_out_rightly(self, mapping: Mapping) -> Bool {
  @absence.scopes.all(scope => scope.lacks_all_of(mapping))
    and not @cases.any(case => case.scope.lacks_all_of(mapping))
}

// Counts the fields or the items of the widest output.
pub fn Goal.width(self) -> Size { @cases.map(case => case.output.part_count()).max() else 0 }

// Returns the outputs, with a repeated example's counted once.
pub fn Goal.shown(self) -> List<Value> {
  @cases.filter_map(case => if case.is_repeat { none } else { case.output })
}

// Whether the outputs' names may be written into a mapping.
pub fn Goal.backs_names(self) -> Bool { @allows_lone_names() or not are_mostly_lone(@shown()) }

// A name is lone if it's in just one of several records. If most are, they're taken for data, and a
// new record would have other ones.
pub fn are_mostly_lone(records: [Value]) -> Bool {
  var counts = Map<Text, Int>()
  for record in records {
    :record(fields) = record else return false
    for name, _ in fields.value { counts.increment(name) }
  }

  lone = counts.count((_, count) => count == 1)
  records.size >= 2 and lone >= 2 and lone * 2 > counts.size
}

// A list that's reached by a position, as in `results[0].rows`, is only for the outermost loop. If
// each loop could skip levels that way, the search would take exponential time on a deep tree.
pub fn Goal.may_loop_over(self, list: Source) -> Bool {
  is_outermost = @cases[0].scope.bindings.size == 1
  (is_outermost or not list.has_position()) and not @access.walked.any(walked => list.holds(walked))
}

// Returns the sources whose value in one case passes a test, likeliest first. Every source in a
// mapping comes from here, so this is where a position gets its limit.
pub fn Goal.sources_where(self, passes: fn(Value) -> Bool, case: Size = 0) -> List<Source> {
  var found = List<Source>()
  for binding in reverse @cases[case].scope.bindings {
    // In a loop over a group's members, the group only has what the member has too.
    if binding.group_of is some(members) and @access.walked.has(Source { name: members }) {
      continue
    }

    var here = Source { name: binding.name }, in_binding = List<Source>()
    sample = if binding.members() is some(members) { members[0] } else { binding.value }
    @access.collect(sample, edit here, edit in_binding, passes)
    in_binding.retain(source => not @absence.scopes.any(scope => scope.has(source)))
    in_binding.sort_by(source => (not @is_named_like(source), source.path.steps.size))
    found.append(in_binding)
  }

  for edit source in found { source.is_last = @is_always_last(source) }
  found
}

// If no list went on past a position, the examples can't say what a longer one should become. The
// first position is meant for lists of any length.
fn Goal.is_always_last(self, source: Source) -> Bool {
  source.path.steps.last() is some(:index(at))
    and at > 0
    and not @cases.any(case => case.scope.has_more_after(source))
}

fn Goal.is_named_like(self, source: Source) -> Bool {
  source.path.steps.last() is some(:field(name)) and name.equals_no_case_ascii(@name)
}

// Returns a goal for each field, or none unless every output is a record.
pub fn Goal.field_goals(self) -> List<Goal>? {
  var names = Set<Text>()
  for case in @cases {
    :record(fields) = case.output else return none
    for name, _ in fields.value { names.add(name) }
  }

  var goals = List<Goal>()
  for name in names {
    var goal = @part_with(@cases.filter_map(case => case.expecting(try case.output.field(name))))
    goal.name = name
    for case in @cases {
      if case.output.field(name) is not none { continue }
      goal.absence.scopes.push(case.scope)
      goal.absence.is_own = true

      // Whether this field needs its conversions doesn't depend on a field around it.
      goal.absence.keeps_conversions = false
    }

    goals.push(goal)
  }

  goals
}

// Returns a goal for each position, or none unless every output is a list of the same length.
pub fn Goal.item_goals(self) -> List<Goal>? {
  size = (try @cases[0].output.items()).size
  var columns = List.filled(size, List<Case>())
  for case in @cases {
    items = try case.output.items()
    if items.size != size { return none }
    for at, item in items { columns[at].push(case.expecting(item)) }
  }

  columns.map(cases => {
    var goal = @part_with(cases)
    goal.access.is_in_fixed_list = true
    goal
  })
}

// Returns one goal for all the outputs' entries, like a loop's body that has nothing new to read.
// It's none unless the outputs are all lists or all records, and have some entry.
pub fn Goal.entry_goal(self) -> Goal? {
  are_lists = @cases[0].output is :list(_)
  var cases = List<Case>()
  for case in @cases {
    match case.output {
      :list(items) if are_lists => for item in items.value { cases.push(case.expecting(item)) }
      :record(fields) if not are_lists => for _, part in fields.value {
        cases.push(case.expecting(part))
      }
      else => return none
    }
  }

  if cases.is_empty() { none } else { @body_with(cases) }
}

// Returns a goal for what's inside this output, or for just some of its cases. That's still inside
// any optional field, but it isn't one itself, since only a whole field is ever left out.
pub fn Goal.part_with(self, take cases: List<Case>) -> Goal {
  require cases.size > 0

  Goal { ..self, cases, absence: Absence { ..@absence, is_own: false } }
}

// What's left out around a loop is nothing to its body.
pub fn Goal.body_with(self, take cases: List<Case>) -> Goal {
  require cases.size > 0

  Goal { ..self, cases, absence: Absence {} }
}

pub fn Goal.within(self, reach: Reach) -> Goal { Goal { ..self, reach } }

pub fn Goal.keeping_conversions(self) -> Goal {
  Goal { ..self, absence: Absence { ..@absence, keeps_conversions: true } }
}

pub fn Goal.without_rivals(self) -> Goal {
  Goal { ..self, purpose: Purpose { ..@purpose, shows_rivals: false } }
}

pub fn Goal.allowing_lone_names(self) -> Goal {
  if @allows_lone_names() { return self }
  Goal { ..self, purpose: Purpose { ..@purpose, leniency: :lone_names } }
}

pub fn Goal.memorizing(self) -> Goal {
  Goal { ..self, purpose: Purpose { shows_rivals: false, leniency: :anything } }
}

fn Case.expecting(self, output: Value) -> Case { Case { ..self, output } }
