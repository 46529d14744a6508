# bloomtree
A Stet package that tells you which of thousands of batches might hold a key, so that you only open
those. It keeps each batch's least and greatest key and a Bloom filter, and none of its other keys.
Similar batches are grouped under combined filters in a balanced tree, so a lookup skips most of them.

Add it to your project with `stet add PATH/TO/bloomtree local/bloomtree`, and then:

```stet
import local/bloomtree { Index, Shape, Summary }

fn main() {
  var index = Index.new(Shape.for_keys(10_000))
  index.put("march", ["gull", "heron"])
  index.put("april", ["heron", "tern"])
  Console.print("{index.candidates("heron")}")  // ["april", "march"]

  index.put("march", ["wren"])  // This replaces the batch.
  index.remove("april")
  Console.print("{index.candidates("heron")}")  // []

  // Keys can also be any bytes, added one at a time.
  var summary = Summary.new(index.shape())
  summary.add([0xca, 0xfe])

  // Store a summary beside its batch, and you can rebuild the index without reading any keys.
  saved = summary.to_bytes()
  index.put_summary("may", Summary.from_bytes(index.shape(), saved))
  Console.print("{index.candidates([0xca, 0xfe])}")  // ["may"]

  Console.print("{index.report()}")  // 0 of 1 branch saturated
}
```

A candidate may turn out not to have the key, so open it to make sure. demo/main.stet does that for
an archive of 1,000 batches. Build it with `stet build demo/main.stet -o tmp/demo`, and run `tmp/demo`.

| Call | What it does |
|-|-|
| `Index.new(shape)` | Makes an empty index, all of whose filters have this shape. |
| `put(name, keys)` | Registers a batch, in place of any that has this name. |
| `put_summary(name, summary)` | Does the same with a summary. It fails if that has another shape. |
| `remove(name)` | Removes a batch, and says whether there was one. |
| `candidates(key)` | Returns the names of the batches that might hold the key, sorted. |
| `report(threshold = 0.5)` | Flags each branch and batch whose filter lets through at least this share of the keys that it doesn't hold. Print it, or read its fields. |
| `lookup_cost(key)` | Returns how many summaries a lookup of the key tests. |
| `summary(name)`, `names()`, `size()`, `shape()` | Say what's registered. |

## Choosing a shape
`Shape.for_keys(n, false_positive_rate = 0.01)` sizes a filter for n different keys, which at that
rate takes 1.2 bytes a key. Keep n at 100 or more, since a smaller filter lets through more than you
asked for: 1.2% if it's for 5 keys, and 1.7% for one. You can also write `Shape { bits, hashes }`.

A branch's filter has the same shape as a batch's, and holds all the keys below it. So unless the
bounds tell your batches apart, **choose n to be 10 to 50 times a batch's keys.** The index takes
1.15 to 1.5 filters of memory for each batch. It's normal for the report to flag the top of a large
tree. If it flags the lowest branches then lookups are testing most batches, and if it flags batches
then you're opening them for nothing. Either way, build a new index with more bits.

Keys are ordered by their bytes, so write numbers with leading zeros or in big-endian form, and the
bounds will rule more out.

## Speed
bench/main.stet registers 5,000 batches of 2,000 keys in a random order, with filters of 60 KB. On one
core it measured these times, in 390 MB. Calling `may_hold` on every summary took 80 to 850 µs a key.

| The batches have | Summaries tested | Lookup | Put | Removal |
|-|-:|-:|-:|-:|
| A range of keys each | 29 | 2 µs | 180 µs | 150 µs |
| Keys from one of 250 topics | 57 | 15 µs | 290 µs | 170 µs |
| Nothing in common | 260 | 50 µs | 270 µs | 130 µs |

Where branches are saturated, a new batch finds those like it by looking up its least and greatest
keys. So a large archive is grouped less well if similar batches share neither of those keys, or if
all batches share both.

A batch that's removed or replaced is found by looking up its least key, so that takes longer if
thousands of batches have the same one.

## What's proved
These hold for all keys and shapes, after any series of calls. They assume that Stet's own libraries
keep their claims, and that memory doesn't run out.
- A batch that was registered with a key is among that key's candidates, whatever is then done to
  other batches. That's also so if its summary was built a key at a time, combined with another, or
  saved and read back.
- The candidates are exactly the batches whose own summaries let the key through, sorted, and none is
  named twice.
- A summary has only what its keys put there. Its bounds are its least and greatest keys, and a bit is
  set only if one of its keys sets it, which is at most `hashes` bits for each. So it rules out a key
  that's outside the bounds, or that needs any other bit. How often that happens is only tested.
  This doesn't cover a summary that was read from forged bytes.
- What `to_bytes` wrote is always accepted by `from_bytes`, given the same shape, and has the same
  bounds and bits.
- Each branch's filter is the union of its children's, and its bounds are the narrowest around theirs.
- Registering, replacing or removing a batch leaves every other as it was. A replaced batch has just
  its new summary, and a removed one isn't a candidate until it's registered again.
- The tree is balanced. All its batches are at the same depth, each branch has at most 8 children, and
  each but the root has at least 3. So its height grows with the logarithm of the number of batches.
- The report flags each branch and batch in the tree whose filter's `false_positive_rate()` is at least
  the threshold, once, and no other. A flagged branch has its own depth, bounds, batches, `fill()` and
  rate, and the height and the number of branches are right. Working out a filter's fill and rate is
  only tested.
- `names` and `size` are those of the registered batches. `lookup_cost` counts the root, and the
  children of each branch that's reached and lets the key through.
- Every call ends, and none panics, apart from the two mistakes below. That includes `from_bytes` on
  any bytes. No recursion is more than 21 levels deep.

## What's only tested
- That a filter for 100 keys or more has about the false positive rate that it was sized for, and that
  `bits_set`, `fill` and `false_positive_rate` measure it correctly.
- That similar batches end up together, and so how much of the tree a lookup skips.
- The default threshold, and how a report or a failure is printed.
- That a summary which an earlier version saved still holds its keys, and that a damaged one, or one
  of another shape, is refused. The checksum is for accidents, and won't stop a forgery.

The tests also compare the index with a map of every batch's keys, and the report with one that's
worked out bit by bit, through thousands of changes. test/large.stet does 20,000 batches, and
test/importer.sh runs the example above in a new project.

## What's checked at run time
Two mistakes of a caller's panic: a report's threshold that isn't above 0 and at most 1, and
`Summary.add_all` with a summary of another shape. A number of keys, bits or hashes has to be at least
1, which Stet checks in your own code, so `Shape.for_keys(keys.size)` panics there if `keys` is empty.

The package also keeps some checks of its own that are proved never to fail. Your release's report
still counts those as places where it can panic. Your program can say `must only panic explicitly`,
but Stet won't yet accept `must not panic` for code that uses an index.
