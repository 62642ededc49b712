# Reviews

## 2027-01-09, of e201c0e
I called the built package from a program of my own, and found one bug. I tried:
- `amount` on about 30 odd spellings, and in loops, groups and optional fields. Also twins, leaks, filters, joins, Unicode's cases and records nested past 100 levels.
- Some thousands of drawn orders with a known conversion, some with fields that nothing explains. On the narrower ones I ran every rival on the examples, and checked each question against running the rivals in full. No rival misfit, and no question was wrong or missing. Once the questions were answered, the wrong outputs that I traced all came from something that no example had shown.
- Exports of 3,000 rows in 26 layouts, groups three deep, 20,000 examples, wide records and long texts.

### Bug: naming one gap in a small example takes gigabytes, or runs out of memory
**Input.** One example of a few orders, each with one to three lines of 33 fields. The output groups each order's lines by depot and shelf, and has a `total` that nothing explains. This Python prints the example's input and then its output:

```python
import json

def by(key, rows):
    groups = {}
    for row in rows: groups.setdefault(row[key], []).append(row)
    return groups.items()

orders, output = [], []
for o in range(30):
    lines = [{"sku": f"S{n}", "depot": "AB"[n % 2], "shelf": "PQR"[n % 3],
              **{f"f{j}": f"v{j}-{n}" for j in range(30)}} for n in range(10 * o, 10 * o + 1 + o % 3)]
    pick = [{"depot": d, "shelves": [{"shelf": s, "lines": ls} for s, ls in by("shelf", rows)]}
            for d, rows in by("depot", lines)]
    orders.append({"id": 100 + o, "lines": lines})
    output.append({"id": 100 + o, "pick": pick, "total": 777 + 37 * o})
print(json.dumps({"orders": orders}))
print(json.dumps(output))
```

**Right answer.** One gap, at `[*].total`, in a second or so. SPEC.md says that such an output is named by its path, and one example with a computed total is an ordinary first try. README.md's slow cases don't cover it: there are 60 lines in all, at most two depots to an order, and the extra fields' values all differ.

**What `learn` did.**

| Examples | Time | Memory | Result |
|-|-|-|-|
| The 30 orders above (63 KB) | 58 s | All of the 16 GB that I allowed | The caller's program ends with "ran out of memory" |
| The first 8 orders (15 KB) | 12 s | 3.9 GB | The gap |
| The 30 orders without `total` | 0.02 s | 6 MB | The mapping |
| The 30 orders as two examples of 15 | 0.07 s | 6 MB | The gap |

It isn't peculiar to this input. Of 600 drawn sets of up to 8 orders to an example, 19 took over 4 seconds, and all of those had such a total. One that only grouped by depot (16 KB) ran out of 7 GB.

### For the owner to decide
Each of these follows README.md or NOTES.md, and could still hurt a user. In the first five, there's no question about the new record.
1. **A longer list is cut short.** `{"tags": ["a", "b"]}` → `"a,b"` and `{"tags": ["c", "d"]}` → `"c,d"` give a join of two positions, which turns `["e", "f", "g"]` into `"e,f"`. Likewise, the last entry of two-entry logs is learned as `input.log[1]`, which gives `"paid"` for `["new", "paid", "refunded"]`. Should a list whose length no example showed be asked about?
2. **Rule 8 can hide the right price** (NOTES.md's open question). `{"paid": 12.50, "list": "12.50"}` → `12.5` gives `amount(input.list)` with no doubt, so `{"paid": 3.10, "list": "9.90"}` gives `9.9`. And the ticket's kind of feed, `{"p": "12.50"}` → `12.5` beside `{"p": 7.00}` → `7`, gets `no_mapping`.
3. **A field that turns from a number into a text isn't noticed,** though the ticket says that feeds do this. A learned `where .qty != 0` keeps an item whose `qty` is `"0"`. A price that the examples only showed as a number is a copy, which passes on `"7.00"` as a text.
4. **One null, or an empty list, lets a password through.** After `{"boss": null}` → `{"b": null}` and `{"boss": {"name": "Ada"}}` → `{"b": {"name": "Ada"}}`, a new `boss.password` is copied. So is anything inside a copied list that was always empty. Such records are common.
5. **A twin of a field inside a copy isn't reported,** despite rule 2. `{"user": {"name": "Ada", "mail": "a@x"}, "login": "a@x"}` → `{"to": {"name": "Ada", "mail": "a@x"}}` never mentions `login`.
6. **Two of README.md's slow cases are reached by small inputs.** With 30 fields that are each a one-item list, as XML converters write them (`"f0": ["v0"]` and so on), the output `{"n": [{"n": [{"n": [{"a": ["v0"], "b": ["v1"]}]}]}]}` takes 64 seconds. One example that joins a list of 3,000 numbers (`n * 7919 % 1000`) with commas takes 47 seconds and 2.2 GB to name its gap.

## 2027-01-09, of c52ac39
A second look at the same code, again through a caller of my own. I found three bugs, and none gives an output that misfits an example. I tried:
- Inputs with several lists, outputs wrapped in one-item lists, trees up to 9 deep, matrices, parallel lists, records keyed by ids, and outputs that need sorting, flattening or counting.
- About 55,000 drawn sets of examples with any shape, each also shuffled and with one example repeated. None panicked, no rival misfit, no question was wrong or missing, and shuffling never changed a mapping's size. It changed the gaps of 15 sets, where lists in the input lined up by chance.
- About 10,000 drawn mappings that read a field with a twin. The twin was always reported.
- About 40 odd cases by hand, such as huge numbers as keys and limits, and examples that contradict each other.

### Bug 1: two small examples take minutes, if the output is wrapped in one-item lists
**Input.** The examples are `product(1)` and `product(2)`. Each has a price for every currency, a title for every language and a count for every shop. The output reads none of those, and is wrapped as a webhook's message often is.

```python
def product(p):
    i = {"sku": f"S{p}", "name": f"Thing {p}",
         "prices": [{"cur": f"C{n}", "cents": 1000 * p + n} for n in range(40)],
         "titles": [{"lang": f"L{n}", "text": f"title {p} {n}"} for n in range(30)],
         "stock": [{"shop": f"W{n}", "left": 5000 * p + n} for n in range(25)]}
    return i, {"entry": [{"changes": [{"items": [{"id": i["sku"], "label": i["name"]}]}]}]}
```

**Right answer.** `{entry: [{changes: [{items: [{id: input.sku, label: input.name}]}]}]}`, at once. README.md warns of many lists of one length, and of one-item lists about 12 deep. These are three lists of different lengths, and the output is three deep.

**What `learn` did.**

| Examples | Time |
|-|-|
| The two above (5 KB in all) | 57 s, for the right mapping |
| The same, with each output put in `{"batch": [...]}` | No answer after 8 minutes, when I stopped it |
| Just the first, or both without the three lists | 0.002 s or less |

### Bug 2: a second list in the input costs a minute and over a gigabyte
**Input.** One example, `shop(size, has_name)`, of an export that has its products beside its orders.

```python
def shop(size, has_name):
    name = lambda n: f"Thing {n * 7919 % 100003}"
    products = [{"sku": f"S{n}", "name": name(n), "cents": 100 + 7 * n, "shelf": "ABCDEFGH"[n % 8]}
                for n in range(size)]
    orders, output = [], []
    for o in range(size):
        ns = [(7 * o + k) % size for k in range(1 + o % 3)]
        orders.append({"id": 9000 + o, "lines": [{"sku": f"S{n}", "qty": 1 + n % 5} for n in ns]})
        items = [{"sku": f"S{n}", **({"name": name(n)} if has_name else {})} for n in ns]
        output.append({"order": 9000 + o, "items": items})
    return {"orders": orders, "products": products}, output
```

**Right answer.** The results below, in about the time that they take without `products`. README.md gives 0.2 seconds for inputs of this size, and a second list isn't among its slow cases. Wanting each line's name from the products is an ordinary first try.

**What `learn` did.**

| Example | Result | With `products` | Without |
|-|-|-|-|
| `shop(1000, True)` (224 KB) | A gap at `[*].items[*].name` | 82 s, 1.4 GB | 3.9 s, under 40 MB |
| `shop(3000, False)` (566 KB) | The mapping, which never reads `products` | 15 s, 1.3 GB | 0.02 s, under 40 MB |

### Bug 3: repeating an example changes a grouping's key, and removes the doubt about it
**Input.** These two examples, and then the same with the second given twice.

```text
[{"team": "a", "lead": "Old", "on": false, "tags": ["x"]}, {"team": "a", "lead": "Ada", "on": true, "tags": ["x"]},
 {"team": "a", "lead": "Ada", "on": true, "tags": ["x"]}, {"team": "b", "lead": "Max", "on": true, "tags": ["y"]}]
  → [{"lead": "Ada", "tags": ["x"]}, {"lead": "Max", "tags": ["y"]}]
[{"team": "c", "lead": "Tu", "on": true, "tags": ["p", "q"]}] → [{"lead": "Tu", "tags": ["p", "q"]}]
```

**Right answer.** The same both times, since a repeat shows nothing new. `.team` and `.lead` make the same groups of the kept items, so by rule 2 I should be told of both. But NOTES.md also says that this filter is neither picked nor shown before `by .team`, as it removes no whole team. Whichever rule wins, one of the two results breaks it.

**What it did.** The new record has teams `d` and `e`, which are both on, with the lead `"Bo"` and the tags `["z"]`.

| Examples | Mapping | On the new record |
|-|-|-|
| The two | `where .on == true by .team`, with `by .lead` as a rival | Two entries, and a question |
| The second repeated | `where .on == true by .lead`, with no doubt | One entry, and no question |

This is rare. In 3 of the drawn sets, a repeat changed the mapping's size, or whether there was one.

### For the owner to decide
Each of these follows README.md or NOTES.md, and could still hurt a user. In the first three, there's no doubt and no question.
1. **This year gets written into a join.** `{"d": "2024-01-02", "id": 7}` → `"2024/7"` and `{"d": "2024-03-05", "id": 9}` → `"2024/9"` give `join("2024/", input.id)`, so an invoice of 2025 is numbered `"2024/3"`. The join with a part is a last resort, and so isn't a rival. Examples will often all come from one year.
2. **A position is trusted though the record names it.** Two examples whose `t` is like `[{"k": "env", "v": "p"}, {"k": "app", "v": "w"}]`, with the output `{"e": "p"}`, give `input.t[0].v`. That takes the app for the environment if the tags come in another order. Likewise, rows under the header `["a", "b"]` are still read in that order under `["b", "a"]`.
3. **An optional field is dropped if what holds its source changes kind.** `{n?: input.u.n}` turns `{"u": [{"n": "Ada"}]}` and `{"u": "Ada"}` into `{}`. Should those be refused?
4. **A question about a long list of fixed length takes gigabytes, even with no inputs.** README.md only warns of its time. Two examples that zip `{"t": [0, 60, ...], "v": [...]}` into `[{"t": 0, "v": ...}, ...]`, with the same times and different values, are learned by position in under a second. `question([])` then takes 1.7 GB for 1,440 readings, and 7.4 GB for 3,000.
