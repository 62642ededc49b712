// Teaches the package to turn orders into packing slips. It starts from one example, adds another
// when that isn't enough, and then answers a question about which e-mail address was meant.

import remap { Example, Value }

const first_order = `
  {"customer": {"first": "Ada", "last": "Byron", "login": "ada@x.org", "email": "ada@x.org"},
   "lines": [{"sku": "tea", "shelf": "A", "stocked": true},
             {"sku": "jam", "shelf": "C", "stocked": false},
             {"sku": "mug", "shelf": "B", "stocked": true},
             {"sku": "rye", "shelf": "A", "stocked": true},
             {"sku": "pot", "shelf": "B", "stocked": false}]}
  `

const first_slip = `
  {"form": "slip", "to": "Byron, Ada", "notify": "ada@x.org",
   "pick": {"A": ["tea", "rye"], "B": ["mug"]}}
  `

const second_order = `
  {"customer": {"first": "Max", "last": "Born", "login": "max@y.de", "email": "max@y.de"},
   "lines": [{"sku": "oat", "shelf": "D", "stocked": true}]}
  `

const second_slip = `
  {"form": "slip", "to": "Born, Max", "notify": "max@y.de", "pick": {"D": ["oat"]}}
  `

const new_orders = `
  [{"customer": {"first": "Lise", "last": "Kahn", "login": "lk@z.at", "email": "lk@z.at"},
    "lines": [{"sku": "fig", "shelf": "C", "stocked": true},
              {"sku": "tea", "shelf": "A", "stocked": false}]},
   {"customer": {"first": "Tu", "last": "Lin", "login": "tu42", "email": "tu@w.cn"},
    "lines": []}]
  `

// What the user would answer for each of the new orders.
const new_slips = [
  `{"form": "slip", "to": "Kahn, Lise", "notify": "lk@z.at", "pick": {"C": ["fig"]}}`,
  `{"form": "slip", "to": "Lin, Tu", "notify": "tu@w.cn", "pick": {}}`,
]

fn main() {
  var examples: List<Example> = [Example.parse(first_order, first_slip)]
  _ = remap.learn(examples) catch e { Console.print("From one example: {e}") }

  examples.push(Example.parse(second_order, second_slip))
  var learned = remap.learn(examples)
  Console.print("From two: {learned.mapping.pretty()}")
  for doubt in learned.doubts { Console.print("Doubt: {doubt}") }

  orders = Value.parse(new_orders)
  inputs = orders.items() else panic("the new orders are a list")
  while learned.question(inputs) is some(question) {
    Console.print("What should order {question.index} become?")
    for disagreement in question.disagreements { Console.print("  {disagreement}") }

    output = Value.parse(new_slips[question.index])
    examples.push(Example { input: inputs[question.index], output })
    learned = remap.learn(examples)
  }

  Console.print("Doubts left: {learned.doubts.size}")
  for input in inputs { Console.print("{learned.mapping.run(input)}") }
}
