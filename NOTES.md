# Notes

## Open questions
- **When is a constant a rule, and when is it a memorized example?** With one example, a constant would "explain" any output. So a value is written into a mapping only if it was seen twice. A single example that has `"version": 2` is refused, with the reason that it needs another example.
- **Is 1.0 the same as 1?** "Exactly" is taken to mean that a number keeps its spelling, so an input of 1.0 doesn't explain an output of 1. The order of a record's fields doesn't matter.

## Rules that must always hold
1. The mapping that I get turns each of my example inputs into exactly its output.
2. If two source fields explain an output equally well, I'm told.
3. Every rival that I'm shown fits all of my examples too.
4. An output that nothing explains is named by its path, and I never get a mapping that only remembers my examples.
5. I'm only asked about an input on which rivals disagree, and if I gave such an input, I'm asked.
6. A new record that lacks something the mapping needs is refused, and never given a made-up value.
