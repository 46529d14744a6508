# bloomtree
This Stet package tells you which of thousands of batches might hold a key, so that you only have to
open those. A batch is any named collection of keys, such as one file of an archive.

The package doesn't store a batch's keys. It keeps a *summary*, which has the least and the greatest
key (the *bounds*) and a Bloom filter, a pattern of bits that can rule keys out. Similar batches are
grouped under combined filters in a balanced tree, so a lookup skips most of them.

## Registering batches and looking up a key
Add the package to your project with `stet add PATH/TO/bloomtree local/bloomtree`. Each example here is
a whole program, and the comment beside each print shows what it prints.

```stet
import local/bloomtree { Index, Shape }

fn main() {
  var index = Index.new(Shape.for_keys(10_000))
  index.put("march", ["gull", "heron"])
  index.put("april", ["heron", "tern"])
  Console.print("{index.candidates("heron")}")  // ["april", "march"]
  Console.print("{index.candidates("wren")}")  // []
}
```

A batch that holds the key is always a candidate. A candidate may turn out not to have the key, though,
so open it to make sure. demo/main.stet does that for an archive of 1,000 batches. Build it with
`stet build demo/main.stet -o tmp/demo`, and run `tmp/demo`.

| Call | What it does |
|-|-|
| `Index.new(shape, part_size = none)` | It makes an empty index, all of whose filters have this shape. |
| `put(name, keys)` | It registers a batch, in place of any that has this name. |
| `remove(name)` | It removes a batch, and says whether there was one. |
| `candidates(key)` | It returns the names of the batches that might hold the key, sorted. |
| `summary(name)`, `names()`, `size()`, `shape()`, `part_size` | These say what's registered, and how. |
| `lookup_cost(key)` | It returns how many summaries a lookup of the key tests. |
| `report(threshold = 0.5)` | It flags each branch of the tree that's *saturated*, which means that its filter lets through at least this share of the keys that it doesn't hold. It also flags each batch whose summary's `false_positive_rate()` is that high. Print the report, or read its fields. |

## Choosing a shape
A *shape* is the number of bits in a filter, and the number of them that each key sets.
`Shape.for_keys(n, false_positive_rate = 0.01)` sizes a filter for n different keys, which at that
rate takes 1.2 bytes a key. Keep n at 100 or more, since a smaller filter lets through more than you
asked for: 1.2% if it's for 5 keys, and 1.7% for one. You can also write `Shape { bits, hashes }`.

A branch's filter has the same shape as a batch's, and holds all the keys below it. So unless the
bounds tell your batches apart, **choose n to be 10 to 50 times a batch's keys.** The index takes
1.15 to 1.5 filters of memory for each batch of one part. It's normal for the report to flag the top
of a large tree. If it flags the lowest branches then lookups are testing most batches, and if it
flags batches then you're opening them for nothing. Either way, build a new index with more bits, or
if only the large batches are flagged, with a part size.

If you'll expire batches a little at a time, go by "Sizes for batches that expire" instead, and not by
this section or "Choosing a part size".

Keys are ordered by their bytes, so write numbers with leading zeros or in big-endian form, and the
bounds will rule more out.

## Building and saving summaries
You can build a summary yourself, which suits keys that aren't text or that you read a few at a time. A
key can be any bytes. If you store each summary beside its batch, you can later rebuild the index
without reading any keys.

```stet
import local/bloomtree { Index, Shape, Summary }

fn main() {
  shape = Shape.for_keys(10_000)
  var summary = Summary.of(shape, ["gull", "heron"])
  summary.add([0xca, 0xfe])
  saved = summary.to_bytes()

  var index = Index.new(shape)
  index.put_summary("may", Summary.from_bytes(shape, saved))
  Console.print("{index.candidates([0xca, 0xfe])}")  // ["may"]
  Console.print("{index.report()}")  // 0 of 1 branch saturated
}
```

| Call | What it does |
|-|-|
| `Summary.new(shape, part_size = none)` | It makes a summary of no keys. |
| `Summary.of(shape, keys, part_size = none)` | It makes a summary of these text keys. `Summary.of_byte_keys` takes bytes. |
| `add(key)`, `add_all(other)` | These add one key, or all the keys of another summary of the same shape. |
| `may_hold(key)` | It says whether the summary lets the key through, and is false only if the key isn't in it. |
| `to_bytes()`, `Summary.from_bytes(shape, bytes)` | These save and load a summary. Loading fails if the bytes are damaged, or were saved with another shape. |
| `index.put_summary(name, summary)` | It registers a summary as it is, whatever the index's part size is. It fails if the summary has another shape. |

The saved bytes have a checksum, which is for accidents. It won't stop a forgery, which can hide a
batch's keys.

## Keeping large batches in parts
A filter that suits most of your batches may be too small for the largest. If you give the index a part
size, `put` sorts each batch's keys, drops repeats and cuts them into *parts* of that many. Each part
has its own bounds and filter, and the batch is a candidate only if one of them lets the key through.

```stet
import local/bloomtree { Index, Shape }

fn main() {
  var index = Index.new(Shape.for_keys(1000), part_size: 500)
  index.put("census", List.filled_by(1200, n => "bird {n}"))
  Console.print("{index.candidates("bird 7")}")  // ["census"]
  if index.summary("census") is some(census) {
    Console.print("{census.parts().size} parts")  // 3 parts
  }
}
```

A summary that you build can have a part size too, which is saved with its parts. A summary without one
is *plain*, and all that it's given goes in one part, whose count is unknown. A version of the package
from before parts can only load a plain one.

| Call | What it does with parts |
|-|-|
| `Summary.of(shape, keys, part_size)` | It cuts the keys as `put` does. |
| `add(key)` | It does nothing if the last part lets the key through. Otherwise the key joins that part if its count is known and below the part size, or else begins a new one. |
| `add_all(other)` | It takes the other's parts in order. Each joins the last part if their counts are known and add up to at most this summary's part size, or else goes at the end, whole, however large it is. |
| `parts()` | It returns a copy of each part, with its `bounds`, `filter` and `count`, which is none if it's unknown. The summary's own `bounds` and `filter` are their union. |
| `false_positive_rate()` | It returns the batch's *rate*, which is the greatest sum of the rates of parts whose bounds all cover one key. |

**Keys that are added singly and out of order make overlapping parts, whose false candidates add up.**
Fifty parts that each let through 1% have a rate of 1% if they're apart, and 50% if they all overlap.
So give a batch's keys all at once, or add them in order.

**Each part reveals two real keys,** its least and its greatest, to anyone who can read the index or
a saved summary. With a part size of 1 or 2, that can be every key.

### Choosing a part size
Choose the shape for a typical batch, as above, and **make the part size half of the shape's n.** At n
itself, each large batch is a false candidate for about the shape's rate of the keys within its bounds.
At half of n, that falls from 1% to 0.025%. Above n, the parts saturate too.

A batch of one part takes one filter's memory, and one of p parts takes p + 1. This is what was
measured for 2,000 batches of random keys, typically 150 of them and at most 22,000:

| Shape | Part size | Batches opened for an absent key | All the filters |
|-|-:|-:|-:|
| `for_keys(500)` | none | 117 | 1.4 MB |
| `for_keys(500)` | 500 | 4.3 | 2.3 MB |
| `for_keys(500)` | 250 | 0.2 | 3.4 MB |
| `for_keys(22_000)` | none | 0.01 | 63 MB |

Don't go much lower, since each part has a whole filter however few keys it holds. Parts don't make a
branch any emptier, so the report still flags those above a large batch.

If a batch's parts are in order and don't overlap, a lookup finds the key's part by a binary search,
which took 2 µs for a random key among 100,000 parts. That's so if the keys were given all at once or
added in rising order, and still so once the summary has been expired, or saved and loaded. If even one
part is out of order, a lookup reads them one by one, which took 450 µs among as many.

## Expiring old keys
Once you've deleted a batch's keys below some cutoff, `expire` drops the parts that held only those.
It needs none of the batch's keys, and the cutoff can be text or bytes. It returns how many parts it
dropped, or none if there's no such batch.

```stet
import local/bloomtree { Index, Shape }

fn main() {
  var index = Index.new(Shape.for_keys(1000), part_size: 2)
  index.put("visits", ["2026-12-30", "2026-12-31", "2027-01-01", "2027-01-02"])
  if index.expire("visits", "2027") is some(dropped) {
    Console.print("{dropped} dropped")  // 1 dropped
  }

  Console.print("{index.candidates("2026-12-31")}")  // []
  Console.print("{index.candidates("2027-01-01")}")  // ["visits"]
}
```

The parts that stay are as they were, so their bounds and counts still include any deleted keys. The
batch's own bounds and filter become their union. If none stays, it's still registered, like a batch
with no keys. If you keep a saved summary beside the batch, save it again.

**A part that begins below the cutoff but reaches it stays, whole,** since dropping it would hide keys
that you still have. The batch is a candidate for that part's deleted keys until a later cutoff passes
its greatest key. If the keys were given all at once or added in order, at most one part is like that.
A plain summary is one part, so it only expires when all its keys are old.

**Keys that were added out of order may not expire.** One recent key keeps its whole part, so if old
and new keys were added singly and mixed together, every part may stay. Give a batch's keys all at
once, or add them in rising order. To mend a batch, `put` its remaining keys.

**Expiring doesn't erase a key.** If a deleted key is the least of a part that stays, it can still be
read in full from the index, a report and the saved bytes. That part's filter also lets anyone test a
guess at its other deleted keys. If a key must be erased, register the batch again from the keys that
remain, with `put` or a new summary, or `remove` it. Don't build on the old summary, since adding and
combining keep its bounds. Then replace every saved copy of the summary, backups included, and discard
any earlier copy of the index or a report. The package doesn't wipe the memory that it frees.

A call that drops anything copies the parts that stay, and places the batch in the tree as a
replacement would. That took 17 ms for 20,000 parts of 1.2 KB, and 1 s for 5 million tiny ones. A
call that drops nothing changes nothing.

### Sizes for batches that expire
Only whole parts expire, and with the sizes under "Choosing a part size" a typical batch is one part.
So for batches that you'll expire daily, **make the part size the number of keys that a batch has for
one day, and the shape's n twice that.** For 100 keys a day, that's
`Index.new(Shape.for_keys(200), part_size: 100)`. For another period, count the keys in that period.
Begin each key with its date.

The days needn't be equal. If the keys were given all at once or added in order, just one part can
straddle the cutoff, so the batch keeps less than a part's worth of deleted keys.

The price is a filter and two keys for each part, and one more filter for the batch. With this shape
that's about 2.4 bytes a key, and another 250 bytes a part if keys are short. The overall filters also
fill up, so the report flags the branches. If the batches span the same dates, a lookup then tests
nearly all of them. A larger n makes lookups faster, but every part's filter grows with it.

bench/expiry.stet measured this on one core, for 5,000 batches that span the same dates. A night's
expiry drops one day from each of them.

| A batch has | Shape | Part size | Memory | Lookup | A night's expiry |
|-|-|-:|-:|-:|-:|
| 30 days of 100 keys | `for_keys(200)`, as advised | 100 | 75 MB | 3.5 ms | 0.3 s |
| 30 days of 100 keys | `for_keys(3000)` | 100 | 610 MB | 1 ms | 2.5 s |
| 30 days of 100 keys | `for_keys(30_000)` | 100 | 5,700 MB | 0.1 ms | 3 s |
| 30 days of 100 keys | `for_keys(30_000)` | 15,000 | 220 MB | 0.1 ms | Drops nothing |
| 360 days of 50 keys | `for_keys(100)`, as advised | 50 | 680 MB | 5 ms | 0.6 s |

Both times grow with the number of batches. With 20,000 in the first row, a lookup took 14 ms and a
night's expiry 6 s. With the advised sizes, a lookup also gives about one false candidate for each
4,000 batches that span its key.

## Speed
bench/main.stet registers 5,000 batches of 2,000 keys in a random order, with filters of 60 KB. On one
core it measured these times, in 390 MB. Calling `may_hold` on every summary took 80 to 850 µs a key.

| The batches have | Summaries tested | Lookup | Put | Removal |
|-|-:|-:|-:|-:|
| A range of keys each | 29 | 2 µs | 180 µs | 150 µs |
| Keys from one of 250 topics | 57 | 15 µs | 290 µs | 170 µs |
| Nothing in common | 260 | 50 µs | 270 µs | 130 µs |

Where branches are saturated, a new batch finds those like it by looking up its least and greatest
keys. So a large archive is grouped less well if similar batches share neither of those keys, or if
all batches share both. That search goes by each batch's overall bounds and filter, so it takes no
longer if they have many parts. But it stops at a large batch whose overall filter is full, and so can
miss a similar one behind it.

A batch that's removed or replaced is found by looking up its least key, so that takes longer if
thousands of batches have the same one.

## What's proved
These hold for all keys, shapes and part sizes, after any series of calls. They assume that Stet's own
libraries keep their claims, and that memory doesn't run out. None of them says how long a call takes,
or how often a candidate is false. proved.stet leads from each rule in NOTES.md to its exact claims.

- **No key is lost.** A batch that was registered with a key is among that key's candidates, however
  its summary was built, combined or saved. It stays so until it's replaced, removed or expired with a
  cutoff above that key.
- **Lookups are exact.** The candidates are just the batches whose own summaries let the key through,
  sorted and named once each. A summary that's made from keys rules out any key that's outside their
  bounds, or that needs a bit which none of them set.
- **A change touches one batch.** Registering, replacing, expiring or removing a batch leaves every
  other as it was. A replaced batch has just its new summary, and a removed one isn't a candidate.
- **The tree stays sound.** Each branch's filter and bounds are the union of its children's, and the
  tree's height grows with the logarithm of the number of batches.
- **The report is exact.** It flags just the branches and the batches with keys whose
  `false_positive_rate()` reaches the threshold. Working out that rate is only tested.
- **Parts never add a candidate** that a plain summary with the same keys and cutoffs would rule out.
  Those that are cut from keys given all at once don't overlap, and no part's count grows past the part
  size. That doesn't limit its keys, since `add` doesn't count one that the last part lets through.
- **Expiring drops just the parts whose greatest keys are below the cutoff.** It never adds a
  candidate, and doing it again changes nothing.
- **A saved summary loads as it was,** with the same part size, bounds, bits and counts.
- **Every call ends, and none panics,** apart from the mistakes under "What's checked at run time". That
  includes `from_bytes` on any bytes.

## What's only tested
- A filter for 100 keys or more has about the false positive rate that it was sized for.
- `bits_set`, `fill` and `false_positive_rate` are worked out correctly, for a filter and for a summary
  in parts.
- A part that's cut from keys given all at once has as many different keys as its count says, and no
  bits but theirs.
- Similar batches end up together, so that a lookup skips much of the tree.
- A key is tested in logarithmic time among parts that are in order, and changing a batch takes no
  longer if others have many parts.
- A summary of one part takes one filter's memory.
- The default threshold is a half, and reports and failures are printed in the expected words.
- A summary that an earlier version saved still holds its keys. A damaged one, or one of another shape,
  is refused.

The tests also compare the index, its report and its summaries with simple models, through thousands of
changes. The scripts in test/ try 20,000 batches and batches of 100,000 parts, and run each example
above. slow/importer.sh proves and runs those examples in a new project.

## What's checked at run time
Two mistakes of a caller's panic: a report's threshold that isn't above 0 and at most 1, and
`Summary.add_all` with a summary of another shape. A part size, or a number of keys, bits or hashes,
has to be at least 1. Stet checks that in your own code, so `Shape.for_keys(keys.size)` panics there if
`keys` is empty.

The package also keeps some checks of its own that are proved never to fail. Your release's report
still counts those as places where it can panic. Your program can say `must only panic explicitly`,
but Stet won't yet accept `must not panic` for code that uses an index.
