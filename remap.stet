// Learns how to reshape nested records from a few input and output pairs.

pub module

import json
import ./language/mappings
import ./language/paths
import ./language/values
import ./search/copies
import ./search/explanations
import ./search/gaps
import ./search/goals
import ./search/questions
import ./search/search

pub type TextConversion = mappings.TextConversion

pub type Grouping = mappings.Grouping

pub type Value = values.Value
pub type Path = paths.Path
pub type Step = paths.Step

pub type Mapping = mappings.Mapping
pub type Source = mappings.Source
pub type Conversion = mappings.Conversion
pub type Split = mappings.Split
pub type Row = mappings.Row
pub type Piece = mappings.Piece
pub type Field = mappings.Field
pub type Loop = mappings.Loop
pub type Filter = mappings.Filter
pub type Test = mappings.Test
pub type Comparison = mappings.Comparison
pub type RunError = mappings.RunError
pub type Problem = mappings.Problem

pub type Doubt = explanations.Doubt
pub type Gap = gaps.Gap
pub type Reason = gaps.Reason
pub type Question = questions.Question
pub type Disagreement = questions.Disagreement
pub type Answer = questions.Answer

pub data Example { input: Value, output: Value }

pub fn Example.parse(input: [u8], output: [u8]) -> Example fails json.Error {
  Example { input: Value.parse(input), output: Value.parse(output) }
}

// The simplest mapping that was found, and the parts of it that the examples leave open.
pub type Learned { pub readonly mapping: Mapping, pub readonly doubts: List<Doubt> }

pub type LearnError = no_examples | unexplained(List<Gap>)

pub LearnError is Shown {
  fn text(self) -> Text {
    match self {
      :no_examples => "there are no examples to learn from"
      :unexplained(found) => "can't explain {found.map(gap => "{gap}").join("; ")}"
    }
  }
}

// Finds the simplest mapping that turns each example's input into its output.
pub fn learn(examples: [Example]) -> Learned fails LearnError {
  claim if succeeds { reproduces(result.mapping, examples) }
  claim if succeeds {
    every example in examples { fits(result.mapping, example) }
  }

  if examples.is_empty() { fail :no_examples }
  goal = goals.Goal { cases: cases_of(examples) }
  found = search.explain(goal) else fail :unexplained(gaps.find_gaps(goal))
  if not reproduces(found.mapping, examples) { panic("the search's mapping fits every example") }

  mapping = copy found.mapping
  doubts = copies.doubts_with_copies(found, goal, rival => reproduces(rival, examples))
  Learned { mapping, doubts }
}

// Whether the mapping turns every example's input into exactly its output.
pub fn reproduces(mapping: Mapping, examples: [Example]) -> Bool {
  claim if result {
    every example in examples { fits(mapping, example) }
  }

  for example in examples {
    output = mapping.run(example.input) catch _ { return false }
    if output != example.output { return false }
  }

  true
}

// The mapping's output may have its fields in another order than the example's.
spec fn fits(mapping: Mapping, example: Example) -> Bool {
  mapping.accepts(example.input) and any output: Value {
    mapping.turns(example.input, output) and output == example.output
  }
}

// Returns the whole mappings that differ from the learned one by a single rival.
pub fn Learned.rivals(self) -> List<Mapping> {
  explanations.Explanation { mapping: @mapping, doubts: @doubts }.rivals()
}

// Picks an input on which the mapping and its rivals disagree, or returns none if they agree on all
// of them. Add it to the examples with its right output, and learn again.
pub fn Learned.question(self, inputs: [Value]) -> Question? {
  spec rivalry = questions.Rivalry.new(@mapping, @doubts)

  claim (result is none) == inputs.all(input => rivalry.disagreements(input).is_empty())
  claim if result is some(question) {
    question.index < inputs.size
      and identical(question.disagreements, rivalry.disagreements(inputs[question.index]))
      and not question.disagreements.is_empty()
      and question.disagreements.all(disagreement => disagreement.answers.size >= 2)
  }

  questions.Rivalry.new(@mapping, @doubts).question(inputs)
}

// A repeat is left out, unless it spells a number in another way, which the mapping has to fit too.
internal fn cases_of(examples: [Example]) -> List<goals.Case> {
  var origins = Map<Text, Size>(), seen = Map<(Size, Text), List<Example>>()
  var cases = List<goals.Case>()
  for at, example in examples {
    origin = origins.get_or_insert(example.input.identity(), at)
    edit spellings = seen.get_or_insert((origin, example.output.identity()), [])
    if spellings.has(example) { continue }
    is_repeat = not spellings.is_empty()
    spellings.push(example)
    scope = mappings.Scope.of_input(example.input)
    cases.push(goals.Case { origin, is_repeat, scope, visits: [at], output: example.output })
  }

  cases
}
