# Notes

## Open questions
None.

## Rules that must always hold
1. The mapping that I get turns each of my example inputs into exactly its output.
2. If two source fields explain an output equally well, converted or not, I'm told. That includes two keys that make the same groups of the kept items.
3. Every rival that I'm shown fits all of my examples too.
4. An output that nothing explains is named by its path, and I never get a mapping that only remembers my examples.
5. I'm only asked about an input on which rivals disagree, and if I gave such an input, I'm asked.
6. A new record that lacks something the mapping needs is refused, and never given a made-up value.
7. A value has to be seen twice before it's written into a mapping.
8. An input of 1.0 doesn't explain an output of 1, by a copy or by any conversion.
9. I never get a mapping whose field names are mostly ones that it saw in just one of several records.
10. I'm told `no_mapping` only when allowing what was seen once wouldn't have explained that output, alone or as part of the output around it. For this, a table only counts if at least half of its rows have their two inputs.
11. If an item lacks the field that a filter tests, and no item that it met in my examples did, the record is refused.
12. Within README.md's limit, if I offer an input from which a copy would pass on a field that no example showed there, I'm asked.
13. Every row of a table that I'm shown was seen in two different example inputs, and a code with no row is refused.
14. Examples that would be learned without conversions are still learned, by a mapping that's no larger.
15. An amount has exactly the value of its source, however many digits that has. Nothing is rounded.
16. A list that goes on past a position with the limit (`input.log[1]$`) is refused, and never cut short.
17. Repeating an example changes neither the mapping, nor its doubts, nor the gaps.

## Other rules
- The order of a record's fields doesn't matter.
- An example is repeated if an earlier one has its input and its output, however their numbers are spelled. By rule 1 a repeat that spells one in another way still has to fit, so it can rule a mapping out, and a position that gives both spellings has shown two values. An empty record counts as a record that's shown, and one that's left out doesn't.
- For the rule on lone names, each position in a list of fixed length is a place of its own, unless a list mapping would fit but for its lone names. So the single example `{"x": 1, "y": 2}` → `[{"a": 1}, {"b": 2}]` is learned.
- The simplest mapping has the fewest sources, constants, literal texts, positions, joins, records, lists, loops, filters, keys, conversions and rows of tables. A tie goes to a source over a constant, and then to the innermost loop's item, a field with the output's name, the shorter path and the earlier field. Those decide between a conversion and a copy or a join too, by the first source of each, and after them the order is `upper`, `lower`, `number`, `amount`, `part`, `lookup`. A tie between loops goes by their lists and filters, and not by their bodies.
- A copy from a position that was seen too seldom to be picked is still shown as a rival, and so is such a filter if it keeps the same items as one with enough evidence. A constant that was seen once isn't.
- A conversion is only considered if it changes some example's value. One of a position that was seen too seldom is still shown as a rival, and so is a part of just one text, though neither is in a join.
- An `amount` is only considered if neither a copy nor `number` of the same source fits, so it's never their rival. It keeps the sign, the whole part and any exponent as they're spelled, so `"-0.0"` gives `-0`, and `"10.0E+10"` gives `10E+10`.
- By rule 8, one number that loses zeros, as in `7.0` → `7` or `12.50` → `12.5`, keeps an `amount` out, even beside texts that fit.
- A join that has a part is a last resort, and a table is one after that. Neither is picked or shown if something else explains that output, or an output around it. If two loops each need one at an output where the other doesn't, both stand. One gives way even to a constant that leaves a loop ignoring its item, or an optional record with no source, and the gap then says `no_mapping`.
- A table has a row for each code that it met, in the order first met, and at least two different results. Its codes match 1 with 1.0, and its results keep their spelling. In one that you build, the first row that matches wins.
- By rule 8, one row that only respells a number keeps a table out, in either direction. So `1 => 1.0, 2 => 0.9` isn't learned, though you can build it. A text such as `"1.0"` is a code like any other.
- A table pays for being a conversion as well as for its rows, so `lookup(input.st, "paid" => "P", "open" => "O")` has size 4.
- A rival differs from the mapping at one doubt. Combinations of rivals aren't listed. A rival that has doubts of its own is listed a few times over, so that each of its own rivals appears once, beside those of its other parts.
- A copied record that's sometimes `{}` and sometimes missing stays a copy in the rival that spells it out, since rule 3 outranks rule 12.
- A copy's parts are only read by the rival that spells it out, so another field that equals just one of them isn't reported. That rival has the names in the order that the outputs first show them, and comes after other rivals of its size. The copies inside a rival aren't spelled out.
- A list that a loop explains isn't doubted for being picked by position, and nor is the loop's body for picking from that list. If the loop needs a conversion, positions that need none still win if they're simpler. So if `lead` always equals `names[0]`, a body that reads `lead` has no doubt. The list is doubted for being looped over inside fixed fields or positions, except that an ungrouped loop that's already in a list of fixed length isn't.
- Past 50 groups, fixed fields or positions are no rival to a grouping, whatever they read. They're still picked if they're the simplest.
- `> 17` isn't a rival to `>= 18` if the examples only have whole numbers there, and nor is `!= false` to `== true` if they only have flags. A join has no rival with a field that was always empty, or a position that was seen once. A list that was always empty has no loop as a rival.
- A filter is only considered if some example drops an item. A grouping into a list is only considered if some example merges items, or lists each group's members. Until then its gap can say `no_mapping`, since rule 10 is only about values that were seen once.
- The search goes no further than README.md says. Two filters can still fit by chance, one before a grouping and one on its members.
- A position is the first item of a list, or any item that some example shows as a text, a number, a flag or null. In a list of fixed length it can only be the latter. Only the outermost loop can be over a list that's reached by a position, and no loop is over a list that a loop around it is already walking, or that holds that one. Nor does a loop's body pick from those lists by position.
- A position's limit goes by the lists that it was read from, so a longer row that a filter dropped doesn't lift it. In a group, every member's list counts. A refusal names the source without its mark.
- A filter or a key only reads a position if the item is itself a list. So `where [1] == true` is found, and `where .at[1] == true` isn't.
- A loop whose body ignores its item is only picked if it writes a keyed record, if a rival body reads the item, or if it has no filter or key and the examples' lengths differ.
- A separator is one character: a space, a control, punctuation, or a mathematical sign, so the single example `5` → `"-5"` is learned. Any other character in a join, such as `$`, `€`, ★, ½, an emoji or an accent, needs two examples.
- From a single example, a join never has two fields meet between two digits.
- A join takes texts and numbers, and refuses anything else, including null. Its converted pieces take only texts.
- A filter's field is missing if the item, or a record on the way to the field, is null. A filter with a mark is the same size as one without, and they aren't each other's rivals.
- A threshold drops null, and refuses any other value that isn't a number.
- A filter has one test. Before a grouping whose entries don't list all their members at one fixed place, it can't be a threshold, unless each key is left with one item. Nor is it picked or shown as a rival there until some example shows it removing a whole group, of that key or of another that makes the same groups of the kept items. Until then the gap says `seen_once`, or may say `no_mapping` if the entries have other lists, never vary or need a table.
- Filters, and the keys of a list of groups, match 1 with 1.0. Inside a list or a record only a key does, and members that spell it differently then disagree on it. A keyed record's names keep their spelling.
- Groups come in the order that their keys first appear. An item that lacks the key is refused, and so is reading a field from a group whose members disagree on it.
- In an optional field, a constant, or a list or a record of them, is only picked if nothing that reads a source fits. But by rule 14 a conversion has to be simpler, unless the field would otherwise read no source.
- An optional field is left out only if all of its sources are missing. Null isn't missing. An optional list that has only been seen empty isn't explained.
- A gap is only named inside a filtered or grouped list if something else there is explained from the item, and at a position if something other than a constant is explained in that list. Otherwise the list is blamed whole. If a list in the input has the same length, the gap is at `[*]`, unless two inputs show that only one position is to blame.
- If each example's list has one entry, and no filter or key keeps an item that the entry reads, just a few such loops are tried as the place for a gap. So that entry may be called `[0]` or `[*]`.
- If a list in the input gives a record's names, the gap is at `[*]` too, unless that list explains none of the values and two inputs show a field being made from something else.
- Examples that contradict each other give a gap at the output where they differ.
- A question about different outputs is preferred to one where a rival only fails, and a tie goes to the earlier input. An input that every rival refuses is never asked about, even if two rivals at once would convert it. That happens if a field with a twin is used twice, and a new record has only the twin.
