# Notes

## Open questions
None.

## Rules that must always hold
1. The mapping that I get turns each of my example inputs into exactly its output.
2. Within README.md's limits, if two source fields explain an output equally well, converted or not, I'm told. That includes two keys that make the same groups of the kept items.
3. Every rival that I'm shown fits all of my examples too.
4. An output that nothing explains is named by its path, and I never get a mapping that only remembers my examples.
5. I'm only asked about an input on which rivals disagree, and if I gave such an input, I'm asked. If every rival refuses an input they agree, even if two at once would convert it, as when a field with a twin is used twice and a new record has only the twin.
6. A new record that lacks something the mapping needs is refused, and never given a made-up value. That includes a code with no row, and an item that lacks a filter's field, unless the filter met such an item in my examples. A list that goes on past a position with the limit (`input.log[1]$`) is refused too, and never cut short.
7. A value has to be seen twice before it's written into a mapping. A constant, a word in a join, and every row of a table that I'm shown need two different example inputs. A position needs two different values, a part two different texts, a filter's value two items, and a threshold two items on each side. Separators, and tests of flags, null or presence, need only one example.
8. An input of 1.0 doesn't explain an output of 1, by a copy or by any conversion. So one row that only respells a number, in either direction, keeps a table from being learned, as in `1 => 1.0, 2 => 0.9`. A text such as `"1.0"` is a code like any other.
9. I never get a mapping or a rival whose field names are mostly lone. A name is *lone* if it's in just one of the two or more records that the examples show at one place in the output. They're mostly lone if at least two are, and those are more than half of the different names there.
10. I'm told `seen_once` if allowing what was seen once would have explained that output, alone or as part of the output around it, and only otherwise `no_mapping`. Lone names count as seen once. A table only counts if at least half of its rows have their two inputs.
11. Within README.md's limits, if I offer an input from which a copy would pass on a field that no example showed there, I'm asked. Rule 3 outranks this one.
12. Examples that would be learned without conversions are still learned, by a mapping that's no larger.
13. An amount has exactly the value of its source, however many digits that has. Nothing is rounded.
14. Repeating an example's input and output, however their numbers are spelled, changes neither the mapping, nor its doubts, nor the gaps. The exception is that by rule 1 a new spelling has to fit too. So it can rule a mapping out, and a position that gives both spellings has shown two values.

## Other rules

### Choosing
- The simplest mapping has the fewest sources, constants, literal texts, positions, joins, records, lists, loops, filters, keys, conversions and rows of tables. So `lookup(input.st, "paid" => "P", "open" => "O")` has size 4, and a `$` or a filter's `?` adds nothing.
- A tie goes to a source over a constant, and then to the innermost loop's item, a field with the output's name, the shorter path and the earlier field. Those decide between a conversion and a copy or a join too, by the first source of each, and after them the order is `upper`, `lower`, `number`, `amount`, `part`, `lookup`. A tie between loops goes by their lists and filters, and not by their bodies.
- In an optional field, a constant, or a list or a record of them, is only picked if nothing that reads a source fits. But by rule 12 a conversion has to be simpler, unless the field would otherwise read no source. Likewise, a loop that needs a conversion loses to simpler positions in its list that need none.
- If two loops each need a last resort at an output where the other doesn't, both stand.

### Rivals and questions
- A rival differs from the mapping at one doubt, and combinations aren't listed. A rival that has doubts of its own is listed a few times over, so that each of its own rivals appears once, beside those of its other parts.
- A copy or a conversion that has too little evidence to be picked, other than a table, is still a rival. So is such a filter, if it keeps the same items as one with enough evidence.
- A loop has as rivals the fixed fields or positions that each loop over its list, unless it's ungrouped and already in a list of fixed length. So a grouping into `[paid, unpaid]` has a rival with a filter for each group.
- Each copy in the chosen mapping that holds a record, at any depth, has one rival that spells it out, unless nothing is left to spell out. That rival has a loop for a list of records, and an optional field for a name that only some records had. Its names are in the order that the outputs first show them, and it comes after other rivals of its size. The copies inside a rival aren't spelled out.
- A question about different outputs is preferred to one where a rival only fails, and a tie goes to the earlier input.

### Records and positions
- The order of a record's fields doesn't matter.
- An optional field is left out only if all of its sources are missing. Null isn't missing.
- For rule 9, each entry of a loop shows a record. An empty record counts, and one that's left out doesn't. Each position in a list of fixed length is a place of its own, unless a loop would fit but for its lone names. So the single example `{"x": 1, "y": 2}` → `[{"a": 1}, {"b": 2}]` is learned.
- A whole copy, or a record keyed by a list's data, can explain a record whose names are mostly lone. Otherwise it's one gap at its own path, or inside its entries if a keyed grouping fits.
- A position other than the first gets the limit (`is_last`) if a mapping or a rival makes an output from it, and no list that it read there in the examples went on past it. A row that a filter dropped doesn't count, and in a group every member's list does. A position that a filter or a key reads has no limit, and nor does a `Source` that you build, unless you set it.
- A list that's too long is refused with `:not_last`, and a refusal names the source without its `$`.

### Conversions and joins
- Every conversion but `lookup` takes a text, and `amount` also takes a number. They leave null as it is, and refuse anything else.
- A table's codes and results are texts, numbers, flags or null. A learned one has a row for each code that it met, in the order first met, and at least two different results. Its codes match 1 with 1.0, and its results keep their spelling. In one that you build, the first row that matches wins.
- A join takes texts and numbers, and refuses anything else, including null. Its pieces can be converted by `upper`, `lower` and `part`, and those take only texts.
- A separator is one character: a space, a control, punctuation, or a mathematical sign, so the single example `5` → `"-5"` is learned. Any other character in a join, such as `$`, `€`, ★, ½, an emoji or an accent, counts as a word. A part's cut is a separator or `T`.
- From a single example, a join never has two fields meet between two digits.

### Filters and groups
- A learned filter takes a missing field for null, and has a `?`, just if it met an item without that field. The two kinds aren't each other's rivals. A `Filter` that you build has the `?` unless you set `is_strict`.
- `is present` and `is absent` never refuse and have no `?`, so they're only learned if some example's item lacks the field. Otherwise you get `!= null` and `== null`.
- A filter's field isn't missing if it's null, but it is if the item, or a record on the way to the field, is null.
- A threshold drops null, and refuses any other value that isn't a number.
- Filters, and the keys of a list of groups, match 1 with 1.0. Inside a list or a record only a key does, and members that spell it differently then disagree on it. A keyed record's names keep their spelling.
- Groups come in the order that their keys first appear. An item that lacks the key is refused, and so is reading a field from a group whose members disagree on it.

### Gaps
- A gap is only named inside a filtered or grouped list if something else there is explained from the item, and at a position if something other than a constant is explained in that list. Otherwise the list is blamed whole. If a list in the input has the same length, the gap is at `[*]`, unless two inputs show that only one position is to blame.
- If each example's list has one entry, and no filter or key keeps an item that the entry reads, just a few such loops are tried as the place for a gap. So that entry may be called `[0]` or `[*]`.
- If a list in the input gives a record's names, the gap is at `[*]` too, unless that list explains none of the values and two inputs show a field being made from something else.
- Examples that contradict each other give a gap at the output where they differ.
