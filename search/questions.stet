// Picks the unlabeled input whose output would settle the most doubt.

import ../language/mappings { Field, Mapping }
import ../language/paths { Path, Step }
import ../language/values { Value }
import ./explanations { Doubt, replaced }

// `index` is the position of the input that the user should give an output for.
pub data Question { index: Size, disagreements: List<Disagreement> }

// The different answers that one doubt's mappings give. The chosen mapping's is the first.
pub data Disagreement { path: Path, answers: List<Answer> }

// `output` is cut down to the fields that lead to the doubt. It's none if the mappings fail.
pub data Answer { output: Value?, mappings: List<Mapping> }

pub Disagreement is Shown {
  fn text(self) -> Text {
    "{@path}: {@answers.map(answer => answer.summary()).join(", but ")}"
  }
}

fn Answer.summary(self) -> Text {
  if @output is some(output) { "{@mappings[0]} gives {output}" } else { "{@mappings[0]} fails" }
}

// The ways to settle a doubt, with the chosen one first. `excerpt` makes just the output that they
// affect. Running the whole mapping for each would take time in proportion to the square of its
// width.
type Trial { path: Path, parts: List<Mapping>, excerpt: Mapping }

// A mapping and its rivals, ready to be tried on many inputs.
pub type Rivalry { mapping: Mapping, trials: List<Trial> }

pub fn Rivalry.new(mapping: Mapping, doubts: [Doubt]) -> Rivalry {
  trials = doubts.map(doubt => Trial {
    path: doubt.path,
    parts: [doubt.chosen] + doubt.rivals,
    excerpt: excerpt_of(mapping, doubt.path.steps),
  })

  Rivalry { mapping, trials }
}

// An optional field is kept whole, since all of its sources decide whether it's written.
fn excerpt_of(mapping: Mapping, steps: [Step]) -> Mapping {
  [step, ..] = steps else return mapping
  match mapping {
    :record(fields) => :record(fields.filter_map(field => {
      if step is not :field(name) or name != field.name { return none }
      if field.is_optional {
        field
      } else {
        Field { name: field.name, mapping: excerpt_of(field.mapping, steps[1..]) }
      }
    }))
    :for_each(head, body) => :for_each(head, excerpt_of(body, steps[1..]))
    else => mapping
  }
}

// Returns the doubts on which the mapping and its rivals convert `input` differently.
pub fn Rivalry.disagreements(self, input: Value) -> List<Disagreement> {
  claim every found in result { found.answers.size >= 2 }

  chosen_runs = output_of(@mapping, input) is not none
  var found = List<Disagreement>()
  for trial in @trials {
    answers = trial.answers(input)
    if answers.size >= 2 and (chosen_runs or @some_rival_runs(trial.path, answers, input)) {
      found.push(Disagreement { path: trial.path, answers })
    }
  }

  found
}

// If the input is refused for some other part, then all the mappings agree in refusing it.
fn Rivalry.some_rival_runs(self, path: Path, answers: [Answer], input: Value) -> Bool {
  answer = answers.first_where(answer => answer.output is not none) else return false
  output_of(replaced(@mapping, path, answer.mappings[0]), input) is not none
}

fn Trial.answers(self, input: Value) -> List<Answer> {
  var answers = List<Answer>(), excerpt = copy @excerpt
  for part in @parts {
    excerpt = replaced(excerpt, @path, part)
    output = output_of(excerpt, input)
    if answers.find_where(answer => answer.output == output) is some(at) {
      answers[at].mappings.push(part)
    } else {
      answers.push(Answer { output, mappings: [part] })
    }
  }

  answers
}

fn output_of(mapping: Mapping, input: Value) -> Value? {
  mapping.run(input) catch _ { none }
}

// Returns the input that draws the most different answers, or the earliest of several.
pub fn Rivalry.question(self, inputs: [Value]) -> Question? {
  claim (result is none) == inputs.all(input => @disagreements(input).is_empty())
  claim if result is some(question) {
    question.index < inputs.size
      and not question.disagreements.is_empty()
      and identical(question.disagreements, @disagreements(inputs[question.index]))
  }

  var best: Question? = none
  for index, input in inputs {
    disagreements = @disagreements(input)
    if disagreements.is_empty() { continue }
    if best is some(known) and worth(known.disagreements) >= worth(disagreements) { continue }
    best = Question { index, disagreements }
  }

  best
}

// Different outputs count for more than failures, since an input that lacks a field is a poor thing
// to ask about.
fn worth(disagreements: [Disagreement]) -> (Int, Int) {
  (
    disagreements.sum(each => each.answers.count(answer => answer.output is not none) - 1),
    disagreements.sum(each => each.answers.size - 1),
  )
}
