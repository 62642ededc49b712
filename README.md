# remap
Learns how to reshape nested records from a few input and output pairs, and points out where the examples allow more than one mapping.

Add it to a Stet project with `stet add PATH_TO_THIS_FOLDER local/remap`.

```stet
import local/remap { Example, Value }

fn main() {
  learned = remap.learn([
    Example.parse(
      `{"first": "Ada", "last": "Byron", "login": "ada@x.org", "email": "ada@x.org"}`,
      `{"name": "Ada Byron", "notify": "ada@x.org"}`,
    ),
  ])

  Console.print("{learned.mapping}")
  for doubt in learned.doubts { Console.print("{doubt}") }

  inputs = [
    Value.parse(`{"first": "Max", "last": "Born", "login": "mb@y.de", "email": "mb@y.de"}`),
    Value.parse(`{"first": "Tu", "last": "Lin", "login": "tu42", "email": "tu@w.cn"}`),
  ]

  if learned.question(inputs) is some(question) {
    Console.print("What should input {question.index} become?")
  } else {
    // Every rival gives the same outputs for these, so the doubts don't matter here.
    for input in inputs { Console.print("{learned.mapping.run(input)}") }
  }
}
```
```text
{name: join(input.first, " ", input.last), notify: input.login}
.notify is input.login, but could be input.email
What should input 1 become?
```
Add that input to the examples with its right output, and learn again. [demo/main.stet](demo/main.stet) does so until no question is left.

| Call | What it does |
|-|-|
| `learn(examples)` | Returns the simplest `mapping` that it finds, and its `doubts`. Or it fails with `:unexplained(gaps)`, where each gap has an output's `path` and a `reason`. |
| `learned.doubts` | Each has an output's `path`, the `chosen` mapping for it, and its `rivals`. `learned.rivals()` gives those as whole mappings. |
| `learned.question(inputs)` | Picks the input on which rivals disagree most, and says what each would give. It's none if they agree on all. |
| `mapping.run(input)` | Converts a record. If something that it needs is missing or of the wrong kind, it fails, and names that source and the output. |
| `mapping.replacing(path, rival)` | Settles a doubt by hand. Each rival fits the examples, but two together may not, so check those with `reproduces`. |
| `reproduces(mapping, examples)` | Checks any mapping against examples. |
| `Value.parse`, `Value.of_tree`, `value.tree()` | Convert from JSON text, and from and to a `json.Tree`. A Value prints as JSON. |

## What it can learn
A `Mapping` is a plain variant that you can match on or build ([language/mappings.stet](language/mappings.stet)). It prints as below, and `pretty()` uses several lines.

| Kind | Example |
|-|-|
| A copy | `input.customer.id`, `input.phones[0]` |
| A position that has to be the last in its list | `input.log[1]$` |
| A text in another case, by Unicode's full rules | `upper(input.cur)`, `lower(input.mail)` |
| The number in a text that's exactly a JSON number, as it's spelled | `number(input.qty)` |
| The same, or a number, without the zeros that end its fraction | `amount(input.price)` |
| A part of a text, which is split at every cut | `part(input.at, "T", 1 of 2)` |
| The result in a code's row of a table | `lookup(input.st, "paid" => "P", "open" => "O")` |
| A constant | `"slip"` |
| Joined fields | `join("No. ", input.id, "/", upper(input.site))` |
| A record, with fields that are left out when their source is | `{id: input.id, alias?: input.nick}` |
| A list of fixed length | `[input.lng, input.lat]` |
| A list mapping | `[for item in input.lines: {sku: item.sku, order: input.id}]` |
| A filter, by `==`, `!=`, `<`, `<=`, `>=`, `>`, `is present` or `is absent` | `[for item in input.lines where .qty >= 5: item.sku]` |
| A list of groups | `[for group, members in input.lines by .shelf: {shelf: group.shelf, lines: members}]` |
| A record keyed by data | `{for group, members in input.users by .id: group.name}` |

These nest. Arithmetic, counts, sorting, flattening and splitting a text into a list aren't among them, so an output that needs one is reported as a gap. Doubts only cover what's in the table, and [NOTES.md](NOTES.md) lists the rivals that are left out.

**Conversions** are `upper`, `lower`, `number`, `amount`, `part` and `lookup`. Build one as `Mapping.converted(source, :upper)` ([language/conversions.stet](language/conversions.stet)). Each reads one source, and can stand wherever a copy can. They don't nest, and filters and keys don't use them.
- All but `lookup` take a text, and `amount` also takes a number. Null stays null, and anything else is refused. `upper`, `lower` and `part` can also be pieces of a join, which refuses null.
- `number` turns `"12.50"` into `12.50`. `amount` turns it into `12.5`, and `"7.00"` into `7`. It keeps the sign, the whole part and any exponent as they're spelled, and never rounds.
- A cut is `T` or one separator, which is a single character. A text with any other count of parts is refused.
- A table's codes and results are texts, numbers, flags or null. Codes match as a filter's values do, and one with no row is refused.
- A conversion is only considered if it changes some example's value. It adds one to its source's size, and a table adds one more for each row.
- A part needs two different texts at its source. With just one it's still shown as a rival, though not in a join.
- A table needs two different results, and each row has to be shown by two different example inputs. Two items of one example aren't enough. No row may only respell a number, as `1.0 => 1` does.
- A join that has a part is a last resort, and a table is one after that. Neither is picked or shown as a rival if something else explains that output, or an output around it. So you aren't asked about them either.

**Whether you get `number` or `amount`** depends on what the examples show at that source. `amount` is only considered if neither a copy nor `number` fits, so otherwise it isn't a rival either, and you aren't asked about it. If your prices should lose their zeros, show one that does.

| In the examples | You get |
|-|-|
| Only numbers, which keep their spelling | A copy |
| Only texts, which keep their spelling, as in `"12.75"` → `12.75` | `number`, which turns a later `"1.10"` into `1.10` |
| A text that loses zeros, or both texts and numbers, and no output whose fraction ends in a zero | `amount` |
| Any *number* that loses zeros, as in `7.0` → `7` | Neither, since an input of 1.0 never explains an output of 1. Write it as `"7.0"` in the example, or build the `amount` by hand. Either then turns `7.0` into `7`. |

**A table can still fit by chance.** With few examples, an unrelated field that has two or three values may happen to line up with an output. Read each table that you get.

**A filter doesn't guess.** If an item lacks the field that a filter tests, the record is refused, and that source is named as missing. Null isn't missing. The exception is a filter that met such an item in the examples. It takes a missing field for null, and prints with a mark, as in `where .gift? == true`. `is present` and `is absent` never refuse and have no mark, so they're only learned if some example's item lacks the field. Otherwise you get `!= null` and `== null`. A `Filter` that you build takes a missing field for null, unless you set `is_strict`.

**A list isn't cut short at its last position.** If a mapping or a rival makes an output from a position other than the first, and no list that it read there in the examples went on past that position, it refuses a list that does. That holds in a copy, a conversion, a join and a loop's body, and in an optional field the record is refused too. The problem is `:not_last`, and the refusal names the source and the output. Such a source has `is_last` set, and prints with a mark, as in `input.log[1]$`. It's no larger for that. A `Source` that you build has no limit unless you set it.

Other positions are still trusted in a list of any length: the first, one that some example went past, and any that a filter or a key reads.

**A copy is doubted if it could leak.** `input.user` would pass on a `password` that no example showed. So each copy in the chosen mapping that holds a record, at any depth, has one rival that spells it out, such as `{name: input.user.name, city: input.user.city}`. A list of records is spelled out by a list mapping, and a name that only some records had is optional. `question` then picks an input that has a new field there, and `replacing` with that rival keeps such fields out. `run` alone still copies them.

That has a limit. Inside the rival a place stays a copy, and passes on new fields with no question, if:
- Its names are mostly lone (see below).
- It wasn't always a record, or always a list. That includes one that was sometimes null, and the items of a list that was always empty.
- It's a record that was once empty, in an optional field that then had nothing else in it. No other mapping could tell that from the field being left out.

If nothing is left to spell out, there's no rival.

**It doesn't memorize.** A value is only written into a mapping once it has been seen twice. A constant, or a word or a currency sign in a join, needs two different example inputs, a position in a list needs two different values, a filter's value needs two items, and a threshold needs two items on each side. Separators such as `", "`, and tests of flags, null or presence, need only one example. A gap's reason is `:seen_once` if allowing what was seen once would explain that output, alone or as part of the output around it, and otherwise `:no_mapping`. For that, a table only counts if at least half of its rows have their two inputs, since any id would otherwise explain anything. A single example could be all constants, so it takes two to show that an output is beyond the package.

**Names can be data too.** Take all the records that the examples show at one place in the output. Each entry of a list mapping or a grouping shows one, and a repeated example counts once. If there are two or more records, a name that's in just one of them is *lone*. If at least two names are lone, and they're more than half of the different names there, that place isn't learned as a record of named fields, even as a rival. A whole copy, or a record keyed by a list's data, can still explain it. Otherwise it's one gap at the record's own path, or inside its entries if a keyed grouping fits. Lone names count as seen once.

That rule has a limit. Names that recur, or that come from the only record shown, are taken for fixed fields, and other names in a new record are then ignored. Where no list mapping fits, each position in a list of fixed length is a place of its own.

**The search stops short of the table,** since going further would find more fits by chance. So `no_mapping` is also said if the only mapping that fits has one of these:
- A record or a list that's picked by a position other than the first, as in `phones[1].number`, or by any position inside a list of fixed length.
- A loop's body that picks by position from the list that it's walking, such as `input.names[0]` or `members[0]`.
- An inner loop over a list that's reached by a position, that a loop around it is walking, or that holds that one.
- A filter or a key that reads a position inside a field or a cell, as in `where .at[1] == true`.
- A filter that compares with a list or a record, or a key that is one.
- A loop that writes a list and ignores its item, if it has a filter or a key, or if the examples' lists all have one length. It counts as ignoring its item if its entries all pass for copies of another list.
- A list of groups that no example shows merging two items, or listing each group's members.
- A threshold before groups that don't list their members, unless each key is left with one item.
- Any other filter before such groups, until an example shows it removing a whole group of some key that makes those groups, if the entries have other lists, never vary or need a table.
- A loop over a group's members that reads a number from the group, if they spell it differently.
- A join of a field that was always empty.
- An optional list that was always empty.
- A last resort for an output that something simpler fits, if that leaves an optional record or list around it no source, or a loop ignoring its item.

**Many groups have one rival fewer.** A grouping into `[paid, unpaid]` has a rival with a fixed position, and a filter, for each group, and a keyed record has one with fixed fields. If any example shows more than 50 groups there, that rival is dropped.

**Speed.** Three examples with 1,000 items each usually take under 0.2 seconds, and so does one of 3,000 rows in 1,000 groups. With all six conversions they usually take under a second, and about 1.3 seconds as a record keyed by nearly 50 groups. Some take seconds, since their time grows with the square of their size:
- A long list from which just one item is kept or dropped.
- A gap in a list of one entry, inside a loop, if the items of a long list outside that loop have texts that turn up in the entry. For 1,000 orders of one line beside 1,000 products, that takes 8 to 30 seconds.
- Hundreds of groups that are refused, if there's one example or all have the same groups. One wrong cell in those 3,000 rows takes up to 5 seconds to report from one example, and up to 45 from two.
- A list of hundreds of groups, if another column has one to three more different values than there are groups. Each filter that could drop the extra ones is tried.
- A wide record or list with few different values, or a long text that never varies and has a field's value all through it. Memory grows that way too.
- Long lists of one length that no loop explains, if they have few different values. A table is tried between each pair of positions.

Otherwise a list that the output never reads costs little, even beside a loop of thousands of entries, or under several one-item lists in the output. But if its values turn up in that output, even by chance or as parts of a text that needs a last resort, each filter that keeps one of them is tried at each of those levels.

Rivals multiply if different inputs have the same large output, since any part of it could be a constant. Two examples with the same 30 orders, grouped two deep, can take gigabytes.

A text of hundreds of words, with few different ones, is worse if nothing else explains it and its source always has the same number of words. Joins of its parts then fit by chance in very many ways. 300 words take a second, and 3,000 can run out of memory.

`rivals()` makes a whole mapping for each rival, and a question about a list of fixed length or an optional field runs all of it for each rival. With 200 flags in one, `rivals()` takes over a gigabyte, and a question takes 0.3 seconds for each input.

The search has no limit of its own. Deep outputs over many lists of one length, and one-item lists that nest more than about 12 deep, can take exponential time. So give it a CPU limit if strangers supply the examples.

## What's proved, checked and tested
The proofs cover calls that return. They don't rule out a panic, or running out of time or memory. They start and end at a `Value`, so reading and printing JSON are only tested.

**Checked on every call.** The mapping that you get turns each example's input into exactly its output. `learn` runs it on every example first, and it's proved that no mapping is returned without passing that check.

**Proved of running a mapping,** whether you learned it or built it:
- `run` gives the output that [language/meaning.stet](language/meaning.stet) defines, for every copy, conversion, join, optional field, filter and group.
- It refuses a record just when something that the mapping needs is missing, is of the wrong kind, can't be converted or compared, differs within a group, or isn't the last in its list when it has to be.
- A strict filter refuses a list in which any item lacks its field, unless the filter is `is present` or `is absent`.
- A list that goes on past a position with the limit is refused, even in an optional field. Which learned positions get the limit is only tested.
- A table refuses a code that has no row.
- An amount is never rounded. It has its source's sign, whole part and exponent, and the same digit at every place after the point.
- A mapping's `size` is the count of its parts that NOTES.md gives.

Those proofs rely on Stet's libraries for Unicode's cases and JSON's numbers. These details are only tested:
- When two keys make one group, and when two lists or two records match.
- The order of a record's fields, and which one wins if a mapping that you built repeats a name.
- Which source and output a refusal names.

**Proved of single steps in learning.** The search around these steps is only tested. So it isn't proved that you get the simplest mapping, that you're told of every doubt, that the rivals fit your examples, or that nothing is memorized.

| Step | Proved | Only tested |
|-|-|-|
| Choosing a mapping for a part of the output | It picks the smallest candidate, and the earliest of those that tie. It keeps that one's doubts, and lists the other candidates as rivals, smallest first. | Finding the candidates, their order, which have enough evidence, and showing the doubts inside the rivals. |
| Finding an amount | It finds none if an example's source is a number that changes on the way, as in `7.0` → `7`. | That a copy and `number` come first. |
| Building a table | Each row was seen in two examples that are marked as having different inputs. | Marking them. |
| Picking a question | It names one of your inputs, and has that input's disagreements. There's at least one, with two or more answers each. If any input has a disagreement, you're asked. | Working out the disagreements, and picking the input with the most. |

**How the rest is tested.** Besides their examples, the tests draw mappings, with and without conversions, and the shapes of their inputs, and judge mappings by a separate, plain way of running them ([tests/model.tests](tests/model.tests)).

| What | How |
|-|-|
| Rivals fit the examples, and 1.0 doesn't explain 1 | On drawn mappings. Rivals are also tried on random records. |
| An amount is only learned where it's needed | On drawn mappings, and on every pair from a list of odd spellings, as texts and as numbers. |
| Twin fields are reported | Every field gets a twin, and each source, conversion, joined piece, list, filter and key has to be doubted. So does each key that makes the same groups of the kept items. |
| A filter doesn't guess | On drawn records with holes, no mapping or rival judges an item that lacks a filter's field, unless that filter met one in the examples. Just those filters are marked, or test presence. |
| A list isn't cut short | On drawn rows that are made longer, no mapping or rival reads a later position from a list that goes on past it, unless one did in the examples. Just those sources have the limit. |
| A copy doesn't leak unasked | Passwords are put at any depth in drawn inputs. If a copy passes one on, within the limit above, the input has to be asked about. |
| Nothing is memorized | Each constant, word, position, part, row, filter and name in a mapping has its sightings counted. What counts as a separator is tried across Unicode. |
| Gaps are named | Unrelated text is put at any depth, in a record, a list, a group or a join. |
| Conversions crowd nothing out | Drawn examples that are learned without conversions are learned with them, by a mapping that's no larger. If they're learned without a last resort, no rival has one. |
| A gap's reason is right | A drawn mapping is never `no_mapping`, and nor is a gap in an output that's explained without a table once every example is shown twice. Two unrelated texts at one path always are. The mapping behind a `seen_once` for the whole output has to fit. |
| A repeat changes nothing | Drawn examples give the same mapping and doubts, or the same gaps, with any of them repeated. |
| The examples' order doesn't matter | Shuffling them changes neither whether a mapping is found nor its size. |
| Rivals don't swamp memory or time | On wide lists and records, and on each side of 50 groups. [test/groups.sh](test/groups.sh) gives the built package a second for 1,000 groups, and [test/conversions.sh](test/conversions.sh) gives it one for 3,000 items with all six conversions. |
| Gaps and unread lists don't stall the search | The built package gets seconds and 200 MB to name a gap in wide orders ([test/gaps.sh](test/gaps.sh)), to learn beside a second long list ([test/products.sh](test/products.sh)), and to fill one-item lists ([test/wrappers.sh](test/wrappers.sh)), each in many layouts. A drawn mapping still has to be learned from the one item that a filter keeps. |
| The intended mapping is found | With enough evidence, a drawn mapping or one that's no larger is learned. Once the examples show each filter and optional field at work, answering the questions makes it right on every input offered, other than one that a filter has to refuse. For a fixed list of loops, it's right or it refuses. If the drawn mapping has a last resort, something has to be learned, but it needn't be as small or be right on new inputs. |

The tests that expect a mapping to be found keep to the limits in NOTES.md, which [tests/limits.tests](tests/limits.tests) spells out. [tests/beyond.tests](tests/beyond.tests) has an example of each place where the search stops short. That list was drawn up by reading the search and trying random mappings, and isn't proved complete.
