# remap
This package learns how to reshape nested records, such as JSON, from a few examples. You show it some inputs and the outputs that you want. It finds a *mapping* that turns each of those inputs into its output, and you run that mapping on new records.

A few examples often fit more than one mapping. The package then picks the simplest that it finds, and reports a *doubt* that lists the others as *rivals*. It can also pick a new record for you to convert by hand, so that your answer settles the doubt.

## Getting started
Add the package to a Stet project with `stet add PATH_TO_THIS_FOLDER local/remap`. This program learns a mapping, answers a question and converts two records.

```stet
import local/remap { Example, Value }

fn main() {
  // Learn a mapping. This example doesn't show which address is meant.
  var examples: List<Example> = [
    Example.parse(
      `{"first": "Ada", "last": "Byron", "login": "ada@x.org", "email": "ada@x.org"}`,
      `{"name": "Ada Byron", "notify": "ada@x.org"}`,
    ),
  ]

  var learned = remap.learn(examples)
  Console.print("{learned.mapping}")
  for doubt in learned.doubts { Console.print("{doubt}") }

  inputs = [
    Value.parse(`{"first": "Max", "last": "Born", "login": "mb@y.de", "email": "mb@y.de"}`),
    Value.parse(`{"first": "Tu", "last": "Lin", "login": "tu42", "email": "tu@w.cn"}`),
  ]

  // Answer the question by adding that input as an example, and learn again.
  if learned.question(inputs) is some(question) {
    Console.print("What should input {question.index} become?")
    output = Value.parse(`{"name": "Tu Lin", "notify": "tu@w.cn"}`)
    examples.push(Example { input: inputs[question.index], output })
    learned = remap.learn(examples)
  }

  // Convert the records.
  for input in inputs { Console.print("{learned.mapping.run(input)}") }
}
```
It prints this:
```text
{name: join(input.first, " ", input.last), notify: input.login}
.notify is input.login, but could be input.email
What should input 1 become?
{"name":"Max Born","notify":"mb@y.de"}
{"name":"Tu Lin","notify":"tu@w.cn"}
```
In a real program, keep asking until no question is left, as [demo/main.stet](demo/main.stet) does.

| Call | What it does |
|-|-|
| `learn(examples)` | It returns a `mapping` and its `doubts`, or fails with `:unexplained(gaps)`. |
| `learned.doubts` | Each has an output's `path`, the `chosen` mapping for it, and its `rivals`. `learned.rivals()` gives those as whole mappings. |
| `learned.question(inputs)` | It picks the input on which the rivals disagree most, and says what each would give. It returns none if they agree on all. |
| `mapping.run(input)` | It converts a record. If something that it needs is missing or of the wrong kind, it fails, and names that source and the output. |
| `mapping.replacing(path, rival)` | It settles a doubt by hand. Each rival fits the examples, but two together may not, so check those with `reproduces`. |
| `reproduces(mapping, examples)` | It checks any mapping against examples. |
| `Value.parse`, `Value.of_tree`, `value.tree()` | These convert from JSON text, and from and to a `json.Tree`. A Value prints as JSON. |

**If learning fails,** each *gap* has the `path` of an output that nothing explains, and a `reason`. The package doesn't memorize, so a value such as a constant has to be seen twice. The reason `:seen_once` asks for another example, and `:no_mapping` says that the output is beyond the package. One example could be all constants, so it takes two to show that.

## What it can learn
A `Mapping` is a plain variant that you can match on or build ([language/mappings.stet](language/mappings.stet)). Its kinds nest, and print as below. `pretty()` uses several lines.

| Kind | Example |
|-|-|
| A copy | `input.customer.id`, `input.phones[0]` |
| A position that has to be the last in its list | `input.log[1]$` |
| A constant | `"slip"` |
| Joined fields | `join("No. ", input.id, "/", upper(input.site))` |
| A record, with fields that are left out when their source is | `{id: input.id, alias?: input.nick}` |
| A list of fixed length | `[input.lng, input.lat]` |
| A list mapping, or *loop* | `[for item in input.lines: {sku: item.sku, order: input.id}]` |
| A filter, by `==`, `!=`, `<`, `<=`, `>=`, `>`, `is present` or `is absent` | `[for item in input.lines where .qty >= 5: item.sku]` |
| A filter that takes a missing field for null | `[for item in input.lines where .gift? == true: item.sku]` |
| A list of groups | `[for group, members in input.lines by .shelf: {shelf: group.shelf, lines: members}]` |
| A record keyed by data | `{for group, members in input.users by .id: group.name}` |

A *conversion* reads one source, and can stand wherever a copy can. You can build one as `Mapping.converted(source, :upper)`.

| Conversion | What it gives |
|-|-|
| `upper(input.cur)`, `lower(input.mail)` | It gives the text in another case, by Unicode's full rules. |
| `number(input.qty)` | It reads a text that's exactly a JSON number, and keeps the spelling, so `"12.50"` gives `12.50`. |
| `amount(input.price)` | It reads such a text, or a number, and drops the zeros that end its fraction, so `"12.50"` gives `12.5` and `"7.00"` gives `7`. The sign, the whole part and any exponent keep their spelling. |
| `part(input.at, "T", 1 of 2)` | It splits a text at every cut, and takes one part. A text with another count of parts is refused. |
| `lookup(input.st, "paid" => "P", "open" => "O")` | It gives the result in a code's row of a table. |

A join that has a part is a *last resort*, and a table is one after that. Neither is picked or shown as a rival if something else explains that output, or an output around it. [NOTES.md](NOTES.md) has the finer rules, such as how ties are broken.

## What's proved, and what's only tested
The proofs cover calls that return, so they don't rule out a panic, or running out of time or memory. They start and end at a `Value`, so reading and printing JSON are only tested.

**Your examples are checked on every call.** `learn` runs the mapping on each example's input, and compares the result with its output. It's proved that no mapping is returned without passing that check.

**Running a mapping is proved,** whether you learned it or built it:
- `run` gives the output that [language/meaning.stet](language/meaning.stet) defines, for every copy, conversion, join, optional field, filter and group.
- It refuses a record just when something that the mapping needs is missing, is of the wrong kind, can't be converted or compared, differs within a group, or isn't the last in its list when it has to be.
- A filter without a `?` refuses a list in which any item lacks its field, unless it tests presence. A position with a `$` refuses a list that goes on past it, even in an optional field. A table refuses a code that has no row.
- An amount is never rounded. It has its source's sign, whole part and exponent, and the same digit at every place after the point.
- A mapping's `size` is the count of its parts that NOTES.md gives.

Those proofs rely on Stet's libraries for Unicode's cases and JSON's numbers. It's only tested when two keys make one group, when two lists or records match, and which source and output a refusal names. So is the order of a record's fields, and which one wins if a mapping that you built repeats a name.

**Four single steps in learning are proved.**
- The choice among candidates picks the smallest, and the earliest of those that tie. It keeps that one's doubts, and lists the others as rivals, smallest first. Finding and ordering the candidates, weighing their evidence and showing the doubts inside rivals are only tested.
- No `amount` is found if an example's source is a number that changes on the way, as in `7.0` → `7`. That a copy and `number` come first is only tested.
- Each row of a table was seen in two examples that are marked as having different inputs. Marking them is only tested.
- A question names one of your inputs, and has that input's disagreements. There's at least one, with two or more answers each, and if any input has one, you're asked. Working out the disagreements, and picking the input with the most, are only tested.

**The rest of learning is only tested.** The tests draw random mappings and inputs, and judge the results by a separate, plain way of running a mapping ([tests/model.tests](tests/model.tests)). They check these things:
- With enough evidence, the drawn mapping or one that's no larger is learned, and answering the questions makes it right on the inputs offered. That's only asked within the limits that [tests/limits.tests](tests/limits.tests) spells out. A last resort only has to lead to some mapping, and a filter or a fixed list of loops may still refuse an input.
- Rivals fit the examples, a field with a twin is doubted, and a copy that would pass on a new field is asked about.
- Nothing is memorized, and each gap has the right path and reason.
- The right filters get a `?`, and the right positions get a `$`.
- Conversions never crowd out a simpler mapping, and an input of 1.0 never explains an output of 1.
- Repeating an example changes nothing, and shuffling the examples changes neither whether a mapping is found nor its size.
- Large inputs stay within limits on time and memory, which the scripts in [test/](test/) set for the built package.

## Limits

### Wrong outputs with no doubt and no question
In these cases a new record can be converted wrongly, and nothing warns you. So read the mapping that you get, and give examples that differ as much as your records do.

- **What no example shows isn't considered.** A filter needs an example that drops an item, and a conversion needs one whose value it changes. A list that was always empty is learned as the constant `[]`, and a field that was always empty is left out of a join.
- **A last resort is no rival.** If `{"d": "2024-01-02", "id": 7}` gives `"2024/7"` and every example is of that year, you get `join("2024/", input.id)`. An invoice of 2025 is then numbered as one of 2024.
- **A position is trusted, even if the record names it.** `input.t[0].v` takes the wrong tag if the tags come in another order, and rows under the header `["a", "b"]` are read the same way under `["b", "a"]`. A position without a `$` is also read from a list of any length.
- **An optional field is dropped if what holds its source changes kind.** `{n?: input.u.n}` gives `{}` if `u` is a list, a text or null.
- **A number that turns into a text isn't noticed.** `where .qty != 0` keeps an item whose `qty` is `"0"`. A price that was always a number is copied, so a later `"7.00"` stays a text.
- **A price can keep its zeros.** `amount` is only considered if neither a copy nor `number` of the same source fits. So after `"12.75"` → `12.75`, a later `"1.10"` gives `1.10`. Show a text that loses its zeros, or both texts and numbers.
- **A price can come from the wrong field.** The number `12.50` never explains `12.5`, so `{"paid": 12.50, "list": "12.50"}` → `12.5` gives `amount(input.list)`.
- **A twin of a field inside a copy isn't reported.** If `input.user` is copied, you aren't told that `input.login` always equaled its `mail`.
- **A copy can pass on a field that no example showed,** such as a password. A copied record normally has a rival that spells out its fields, so `question` picks an input with a new field, and `replacing` with that rival keeps the field out. But `run` alone still copies it, and you aren't asked about these places:
  - A place that wasn't always a record, or always a list. One null is enough, and so is a list that was always empty.
  - A record whose names were mostly seen just once.
  - A record that was once empty, in an optional field that then had nothing else in it.
- **Names that are data can be taken for fixed fields,** if they recur or come from the only record shown. Other names in a new record are then ignored.
- **A table can fit by chance,** if an unrelated field with two or three values lines up with an output. So can two filters, one before a grouping and one on its members.
- **Some other rivals are left out:**
  - A constant that was seen once is no rival. Nor is a join of a position that showed one value, or of a part of just one text.
  - `> 17` is no rival to `>= 18` if the examples only have whole numbers there, and nor is `!= false` to `== true` if they only have flags.
  - A list that a loop explains isn't doubted for being picked by position, and nor is the loop's body. So if `lead` always equals `names[0]`, a body that reads `lead` has no doubt.
  - If any example shows more than 50 groups, fixed fields or positions are no rival to that grouping. They're still picked if they're the simplest.
  - Nothing in the next section is a rival.

### What it can't learn
It has no arithmetic, counts, sorting or flattening, and it can't split a text into a list. Conversions don't nest, filters and keys don't use them, and a filter has just one test.

A *number* that loses zeros, as in `7.0` → `7`, doesn't show an `amount`, even beside texts that do. Write it as `"7.0"` in the example, or build the `amount` by hand.

The search also stops short of the mappings below, since going further would find more fits by chance. Their gaps say `no_mapping`. [tests/beyond.tests](tests/beyond.tests) has an example of each, but the list isn't proved complete.
- It doesn't pick a record or a list by a position other than the first, as in `phones[1].number`, or by any position inside a list of fixed length. The exception is a cell where some example has a text, a number, a flag or null.
- A loop's body doesn't pick by position from a list that's being walked, as `input.names[0]` or `members[0]` would.
- An inner loop isn't over a list that's reached by a position, that a loop around it is walking, or that holds that one.
- A filter or a key only reads a position of the item itself, so `where [1] == true` is found and `where .at[1] == true` isn't.
- A filter doesn't compare with a list or a record, and a key isn't one.
- A loop that writes a list doesn't ignore its item, unless a rival body reads it, or the loop has no filter or key and the examples' lengths differ. It counts as ignoring its item if its entries all pass for copies of another list.
- A list of groups isn't found until some example merges two items, or lists each group's members.
- If groups don't list all their members at one fixed place, no threshold comes before them, unless each key is left with one item. Any other filter there needs an example in which it removes a whole group, of some key that makes those groups. Until then the gap says `seen_once`, but it may say `no_mapping` if the entries have other lists, never vary or need a table.
- A loop over a group's members doesn't read a number from the group, if they spell it differently.
- A join doesn't read a field that was always empty, and an optional list that was always empty isn't explained.
- A last resort gives way to something simpler even if that leaves an optional record or list around it no source, or a loop ignoring its item.

### Slow inputs
Three examples of 1,000 items usually take under 0.2 seconds, and so does one of 3,000 rows in 1,000 groups. With all six conversions they usually take under a second, or about 1.3 seconds as a record keyed by nearly 50 groups. But the search has no limit of its own, so give it a CPU limit if strangers supply the examples.

**Outputs with one-item lists** can be slow, since a filter could keep any item of any list.
- Two examples of 3,000 rows with the same keys, mapped inside a one-item list, took 21 seconds. Other layouts of them have taken about three minutes and 9 GB.
- With 30 fields that are each a one-item list, as XML converters write them, an output that's three such lists deep takes a minute or more.
- A list that the output never reads costs little, unless its values turn up in the output, even by chance or as parts of a text. Each filter that keeps one is then tried at each level.
- That also slows a gap in a one-item list inside a loop. For 1,000 orders of one line beside 1,000 products, naming it takes 8 to 30 seconds.
- One-item lists that nest more than about 12 deep can take exponential time, and so can deep outputs over many lists of one length.

**These can take seconds,** since their time grows with the square of their size.
- Just one item of a long list is kept or dropped.
- Hundreds of groups are refused, and there's one example or all have the same groups. One wrong cell in 3,000 rows takes up to 5 seconds to report from one example, and up to 45 from two.
- A list has hundreds of groups, and another column has one to three more different values than there are groups.
- Long lists of one length have few different values, and no loop explains them.
- A wide record or list has few different values, or a long text never varies and has a field's value all through it. Memory grows that way too.

**These can take gigabytes.**
- Different inputs have the same large output, so any part of it could be a constant. Two examples with the same 30 orders, grouped two deep, are enough.
- A long text has few different words, and joins fit it by chance in very many ways. If nothing else explains it, and its source always has as many words, 300 words take a second and 3,000 can run out of memory. One example that joins a list of 3,000 numbers with commas takes 47 seconds and 2.2 GB to name its gap.
- A list of fixed length or an optional field is very wide. With 200 flags in one, `rivals()` takes over a gigabyte, and a question takes 0.3 seconds for each input. Two lists that are zipped by position take 1.7 GB for 1,440 readings and 7.4 GB for 3,000, even in a question with no inputs.
