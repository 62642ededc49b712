# Reviews

## 2027-01-09, of e201c0e
I called the built package from a program of my own, and found one bug. I tried:
- `amount` on about 30 odd spellings, and in loops, groups and optional fields. Also twins, leaks, filters, joins, Unicode's cases and records nested past 100 levels.
- Some thousands of drawn orders with a known conversion, some with fields that nothing explains. On the narrower ones I ran every rival on the examples, and checked each question against running the rivals in full. No rival misfit, and no question was wrong or missing. Once the questions were answered, the wrong outputs that I traced all came from something that no example had shown.
- Exports of 3,000 rows in 26 layouts, groups three deep, 20,000 examples, wide records and long texts.

### Bug: naming one gap in a small example takes gigabytes, or runs out of memory
**Input.** One example of a few orders, each with one to three lines of 33 fields. The output groups each order's lines by depot and shelf, and has a `total` that nothing explains. This Python prints the example's input and then its output:

```python
import json

def by(key, rows):
    groups = {}
    for row in rows: groups.setdefault(row[key], []).append(row)
    return groups.items()

orders, output = [], []
for o in range(30):
    lines = [{"sku": f"S{n}", "depot": "AB"[n % 2], "shelf": "PQR"[n % 3],
              **{f"f{j}": f"v{j}-{n}" for j in range(30)}} for n in range(10 * o, 10 * o + 1 + o % 3)]
    pick = [{"depot": d, "shelves": [{"shelf": s, "lines": ls} for s, ls in by("shelf", rows)]}
            for d, rows in by("depot", lines)]
    orders.append({"id": 100 + o, "lines": lines})
    output.append({"id": 100 + o, "pick": pick, "total": 777 + 37 * o})
print(json.dumps({"orders": orders}))
print(json.dumps(output))
```

**Right answer.** One gap, at `[*].total`, in a second or so. SPEC.md says that such an output is named by its path, and one example with a computed total is an ordinary first try. README.md's slow cases don't cover it: there are 60 lines in all, at most two depots to an order, and the extra fields' values all differ.

**What `learn` did.**

| Examples | Time | Memory | Result |
|-|-|-|-|
| The 30 orders above (63 KB) | 58 s | All of the 16 GB that I allowed | The caller's program ends with "ran out of memory" |
| The first 8 orders (15 KB) | 12 s | 3.9 GB | The gap |
| The 30 orders without `total` | 0.02 s | 6 MB | The mapping |
| The 30 orders as two examples of 15 | 0.07 s | 6 MB | The gap |

It isn't peculiar to this input. Of 600 drawn sets of up to 8 orders to an example, 19 took over 4 seconds, and all of those had such a total. One that only grouped by depot (16 KB) ran out of 7 GB.

### For the owner to decide
Each of these follows README.md or NOTES.md, and could still hurt a user. In the first five, there's no question about the new record.
1. **A longer list is cut short.** `{"tags": ["a", "b"]}` → `"a,b"` and `{"tags": ["c", "d"]}` → `"c,d"` give a join of two positions, which turns `["e", "f", "g"]` into `"e,f"`. Likewise, the last entry of two-entry logs is learned as `input.log[1]`, which gives `"paid"` for `["new", "paid", "refunded"]`. Should a list whose length no example showed be asked about?
2. **Rule 8 can hide the right price** (NOTES.md's open question). `{"paid": 12.50, "list": "12.50"}` → `12.5` gives `amount(input.list)` with no doubt, so `{"paid": 3.10, "list": "9.90"}` gives `9.9`. And the ticket's kind of feed, `{"p": "12.50"}` → `12.5` beside `{"p": 7.00}` → `7`, gets `no_mapping`.
3. **A field that turns from a number into a text isn't noticed,** though the ticket says that feeds do this. A learned `where .qty != 0` keeps an item whose `qty` is `"0"`. A price that the examples only showed as a number is a copy, which passes on `"7.00"` as a text.
4. **One null, or an empty list, lets a password through.** After `{"boss": null}` → `{"b": null}` and `{"boss": {"name": "Ada"}}` → `{"b": {"name": "Ada"}}`, a new `boss.password` is copied. So is anything inside a copied list that was always empty. Such records are common.
5. **A twin of a field inside a copy isn't reported,** despite rule 2. `{"user": {"name": "Ada", "mail": "a@x"}, "login": "a@x"}` → `{"to": {"name": "Ada", "mail": "a@x"}}` never mentions `login`.
6. **Two of README.md's slow cases are reached by small inputs.** With 30 fields that are each a one-item list, as XML converters write them (`"f0": ["v0"]` and so on), the output `{"n": [{"n": [{"n": [{"a": ["v0"], "b": ["v1"]}]}]}]}` takes 64 seconds. One example that joins a list of 3,000 numbers (`n * 7919 % 1000`) with commas takes 47 seconds and 2.2 GB to name its gap.
