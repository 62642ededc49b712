// Finds the ways to build a text from fields and the literal text around them.
//
// All the cases are read in step. A node of the graph says how much of each output has been
// written, and an edge is a field or a character that comes next in all of them. So every route
// from the start to the end is a join that fits. There can be exponentially many, so the search
// returns just enough of them to show each edge.
//
// If a join gets a new kind of piece, `may_join` has to allow that too. Otherwise it won't be found
// in the item of a loop that writes a one-item list.

import ../language/mappings { Mapping, Piece, Source, is_separator }
import ../language/values { Value }
import ./conversions { every_part, may_recase_within, parts, recasings, recasings_within }
import ./goals { Goal }
import ./traces { Trace }

// A field that could be joined, perhaps converted, with its text in each case.
type Column { piece: Piece, texts: List<Text> }

// A character that follows another one extends the same piece, so a node remembers that.
data Spot { offsets: List<Int>, is_in_literal: Bool }

type Edge { from: Size, to: Size, piece: Piece, cost: Int }

// The first spot is the start.
type Graph { spots: List<Spot>, edges: List<Edge>, ends: List<Size> }

// The cheapest way between a spot and one end of the graph, and its edge at that spot.
type Route { cost: Int, edge: Size? }

pub fn joins(goal: Goal, may_have_parts: Bool = false) -> List<Mapping> {
  outputs = texts_wanted(goal) else return []
  if may_have_parts and fails_early(goal) { return [] }
  columns = columns_within(goal, outputs, may_have_parts)
  if columns.is_empty() { return [] }

  graph = Graph.of(outputs, columns, goal.backs_constants())
  graph.covering_routes().filter(pieces => is_a_join(pieces, goal)).map(pieces => :join(pieces))
}

fn texts_wanted(goal: Goal) -> List<Text>? {
  var outputs = List<Text>()
  for case in goal.cases {
    :text(text) = case.output else return none
    outputs.push(text)
  }

  outputs
}

// Thousands of parts can be in every output, as a year is. Cutting them all out takes seconds, and
// a few scattered cases usually show that no join fits, on any evidence.
fn fails_early(goal: Goal) -> Bool {
  count = 16
  if goal.cases.size <= count { return false }
  cases = List.filled_by(count, at => goal.cases[at * (goal.cases.size - 1) / (count - 1)])
  sample = goal.part_with(cases).memorizing()
  outputs = texts_wanted(sample) else return true
  Graph.of(outputs, columns_within(sample, outputs, may_have_parts: true), is_backed: true).ends
    .is_empty()
}

// Literal text alone is a constant, and a text field alone is a copy or a conversion.
fn is_a_join(pieces: [Piece], goal: Goal) -> Bool {
  match pieces {
    [:source(only)] => goal.cases.any(case => case.scope.find(only) is not some(:text(_)))
    [:converted(_, _)] => false
    else => pieces.any(piece => piece is not :literal(_))
  }
}

// Each source comes as it is, and then as each conversion makes it.
fn columns_within(goal: Goal, outputs: [Text], may_have_parts: Bool) -> List<Column> {
  may_convert = goal.reach is not :plain
  sources = goal.sources_where(value => match value {
    :text(text) if may_convert => may_have_parts or may_recase_within(text, outputs[0])
    else => value.spelling() is some(text) and outputs[0].contains(text)
  })

  var found = List<Column>()
  for source in sources {
    if plain_column(source, goal, outputs) is some(column) { found.push(column) }
    if not may_convert { continue }

    var rewritings = recasings(source, goal, (made, output) => output.contains(made))
    if may_have_parts {
      rewritings.append(parts(source, goal, (made, output) => output.contains(made)))
    }

    for each in take rewritings {
      if each.is_backed {
        found.push(Column { piece: :converted(source, each.conversion), texts: each.texts })
      }
    }
  }

  // A field that was always empty would fit anywhere, any number of times.
  found.retain(column => column.texts.any(text => not text.is_empty()))
  found
}

// Whether `columns_within` could make a column of the trace. A part of a text that never varies
// says no more than a literal, unless it can be left out.
pub fn may_join(trace: Trace) -> Bool {
  if may_give_pieces(
    trace,
    (value, made, least) => any_within(recasings_within(value, made), made, least),
  ) {
    return true
  }

  goal = trace.goal
  if not (goal.reach.allows(:part_joins) and (goal.absence.is_own or trace.varies())) {
    return false
  }

  // Thousands of cases may see the same list, so each of its texts is only cut once.
  var known = Map<Text, List<Text>>()
  may_give_pieces(trace, (value, made, least) => {
    value is :text(text)
      and any_within(known.get_or_insert_by(text, () => every_part(text)), made, least)
  })
}

// What a value adds to an output may be empty, but not in every case. `has_piece` says whether the
// value has a piece that's in the output, and has at least so many bytes.
fn may_give_pieces(trace: Trace, has_piece: fn(Value, Str, Size) -> Bool) -> Bool {
  trace.all((value, output) => output is :text(made) and has_piece(value, made, 0))
    and trace.any((value, output) => output is :text(made) and has_piece(value, made, 1))
}

fn any_within(pieces: [Text], output: Str, least: Size) -> Bool {
  pieces.any(piece => piece.size >= least and output.contains(piece))
}

fn plain_column(source: Source, goal: Goal, outputs: [Text]) -> Column? {
  var texts = List<Text>()
  for at, case in goal.cases {
    texts.push(try (try case.scope.find(source)).spelling())
    if not outputs[at].contains(texts[at]) { return none }
  }

  if goal.backs_source(source) { Column { piece: :source(source), texts } } else { none }
}

// `is_backed` says that the outputs come from more than one example.
fn Graph.of(outputs: [Text], columns: [Column], is_backed: Bool) -> Graph {
  var graph = Graph { spots: [], edges: [], ends: [] }, ids = Map<Spot, Size>()
  _ = graph.id_of(Spot { offsets: List.filled(outputs.size, 0), is_in_literal: false }, edit ids)

  var from = 0
  while from < graph.spots.size {
    spot = graph.spots[from]
    if spot.offsets == outputs.map(output => output.size) { graph.ends.push(from) }

    for column in columns {
      if not is_backed and splits_number(outputs, spot.offsets) { break }
      offsets = spot.after(outputs, column.texts) else continue
      to = graph.id_of(Spot { offsets, is_in_literal: false }, edit ids)
      graph.edges.push(Edge { from, to, piece: column.piece, cost: column.piece.size() })
    }

    if next_character(outputs[0], spot.offsets[0], is_backed) is some(text)
        and spot.after(outputs, List.filled(outputs.size, text)) is some(offsets) {
      to = graph.id_of(Spot { offsets, is_in_literal: true }, edit ids)
      cost = if spot.is_in_literal { 0 } else { 1 }
      graph.edges.push(Edge { from, to, piece: :literal(text), cost })
    }

    from += 1
  }

  graph
}

fn Graph.id_of(edit self, take spot: Spot, edit ids: Map<Spot, Size>) -> Size {
  if ids.get(spot) is some(id) { return id }
  ids[spot] = @spots.size
  @spots.push(spot)
  @spots.size - 1
}

// A few small fields can spell out almost any number, so one example of that shows nothing.
fn splits_number(outputs: [Text], offsets: [Int]) -> Bool {
  for case, at in offsets {
    if outputs[case].bytes.slice(at - 1, at + 1) is some(pair)
        and pair.all(byte => byte.is_digit()) {
      return true
    }
  }

  false
}

// A separator is written into a join at first sight. Any other character could be data.
fn next_character(output: Str, at: Int, is_backed: Bool) -> Text? {
  (character, _) = try output.decode_char(at)
  if is_backed or is_separator(character) { "{character}" } else { none }
}

// Returns the offsets past `texts`, if each of them comes next in its output.
fn Spot.after(self, outputs: [Text], texts: [Text]) -> List<Int>? {
  var offsets = List<Int>()
  for case, offset in @offsets {
    if not outputs[case].bytes[offset..].starts_with(texts[case]) { return none }
    offsets.push(offset + texts[case].size)
  }

  offsets
}

// Returns the cheapest route of all, and then the cheapest through each edge that it leaves out.
fn Graph.covering_routes(self) -> List<List<Piece>> {
  var before = List<Route?>.filled(@spots.size, none), after = copy before
  before[0] = Route { cost: 0, edge: none }
  for end in @ends { after[end] = Route { cost: 0, edge: none } }

  // Every edge moves forward, so these orders finish a spot before they go on from it. The sorts
  // are stable, which leaves a tie to the likelier field.
  progress = @spots.map(spot => spot.offsets.sum())
  edge_ids = List<Size>.filled_by(@edges.size, at => at)
  for at in edge_ids.sorted_by(at => progress[@edges[at].from]) {
    extend(edit before, @edges[at].from, @edges[at].to, at, @edges[at].cost)
  }

  for at in edge_ids.sorted_by(at => -progress[@edges[at].from]) {
    extend(edit after, @edges[at].to, @edges[at].from, at, @edges[at].cost)
  }

  var routes = List<List<Piece>>(), is_shown = List.filled(@edges.size, false)
  var through = List<Size>()
  if after[0]?.edge is some(first) { through.push(first) }
  for at, edge in @edges {
    if after[edge.to] is not none { through.push(at) }
  }

  for at in through {
    if is_shown[at] { continue }
    route = @route_through(at, before, after)
    for edge in route { is_shown[edge] = true }
    routes.push(@pieces_along(route))
  }

  routes
}

// Lets `to` be reached by way of `from`, if that's cheaper than the route that it has.
fn extend(edit routes: List<Route?>, from: Size, to: Size, edge: Size, step_cost: Int) {
  cost = (routes[from] else return).cost + step_cost
  if routes[to] is some(known) and known.cost <= cost { return }
  routes[to] = Route { cost, edge }
}

fn Graph.route_through(self, middle: Size, before: [Route?], after: [Route?]) -> List<Size> {
  var route: List<Size> = [middle]
  while before[@edges[route[route.size - 1]].from]?.edge is some(edge) { route.push(edge) }
  route.reverse()
  while after[@edges[route[route.size - 1]].to]?.edge is some(edge) { route.push(edge) }
  route
}

fn Graph.pieces_along(self, route: [Size]) -> List<Piece> {
  var pieces = List<Piece>()
  for at in route {
    piece = @edges[at].piece
    if piece is :literal(more) and edit pieces.last() is some(:literal(text)) {
      text.add(more)
    } else {
      pieces.push(piece)
    }
  }

  pieces
}
