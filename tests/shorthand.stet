// Writes JSON for the tests and for bench/. It has single quotes, and angle brackets for braces,
// which saves escaping.

import remap { Example, Value }

pub fn list(items: [Text]) -> Text { "[{items.join(",")}]" }

pub fn record(fields: [Text]) -> Text { "<{fields.join(",")}>" }

fn json_of(text: Str) -> Text { text.replace("'", `"`).replace("<", `{`).replace(">", `}`) }

pub fn value_of(text: Str) -> Value { Value.parse(json_of(text)) }

pub fn example(input: Str, output: Str) -> Example {
  Example { input: value_of(input), output: value_of(output) }
}

// Returns an example as the line that helpers.tests reads.
pub fn line_of(input: Str, output: Str) -> Text { "{json_of(input)} -> {json_of(output)}" }
