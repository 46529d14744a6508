# Reviews
The two bugs below have been fixed, and test/speed.stet times an archive like each.

## 2027-01-08, at cfcf671
One bug, which is of speed. No wrong answer, lost key or panic was seen.

### Bug: one batch of many parts can make later puts over 100 times slower
Build this with `stet build`, in a project that has added the package. The shape and the part size
are from README.md's table, and test/large.stet has as many parts and as many batches.

```stet
import local/bloomtree { Index, Shape, Summary }

fn key(n: Int) -> Text { "2027-01-01/{n.zero_pad(9)}" }

fn main() {
  var index = Index.new(Shape.for_keys(500), part_size: 250)
  var big = Summary.new(index.shape(), 250)
  for n in 0..25_000_000 { big.add(key(2 * n)) }  // 100,000 parts that don't overlap

  index.put_summary("big", big)  // Move this below the loop to compare.
  for b in 0..20_000 {
    index.put("s{b}", List.filled_by(20, i => key(2 * ((20 * b + i) * 1_000_003 % 25_000_000) + 1)))
  }
}
```

**The right answer** is a few seconds in either order. The batches are the same, parts are meant for
an archive whose batches differ greatly in size, NOTES.md says that a put does a limited search, and
README.md gives under 0.3 ms for a put and no warning of this.

**The program** took 146 s to register them, or 7 ms for each batch of 20 keys. With "big" last, it
took 1.1 s, and with "big" halfway, 73 s. Some variants:

| What differs | "big" first | "big" last |
|-|-:|-:|
| Each small batch has 20 neighboring keys | 63 s | 0.24 s |
| Each small batch has 150 keys | 66 s | 5.1 s |
| "big" has 10,000 parts | 15 s | 1.2 s |
| `for_keys(10)`, part size 10, a million keys in "big" and 5 in each other | 160 s | 0.23 s |

### For the owner to decide
Each of these is a gap that README.md or NOTES.md names, or follows from one. Each was tried.
1. **Expiry departs from the ticket** (the open question in NOTES.md). Expiring the part b–d below c
   drops nothing, and the batch is still a candidate for b. I agree with the choice, since dropping it
   would hide d.
2. **With README.md's advice on sizes, a typical batch only expires when all its keys are old.** It
   says to make n 10 to 50 times a batch's keys and the part size half of n, so that batch is one
   part. I registered 30 days of 100 keys with `for_keys(30_000)` and part size 15,000, and expired
   the first 29 days. That dropped 0 parts, and the batch was a candidate for all 2,900 deleted keys.
3. **Keys that were added out of order may not expire either.** The same keys, shuffled and added
   singly with part size 100, made 30 parts. Expiring the first 28 days dropped none.
4. **If the shape is small enough for parts to expire cheaply, and all batches span the same dates,
   the tree rules almost nothing out.** With `for_keys(200)`, part size 100 and 20,000 batches of 300
   keys, a lookup tested 23,000 summaries. Dropping one part from each batch took 25 s, and for 40,000
   batches it took 76 s. That's the ticket's nightly job.
5. **The part size limits a part's count, and not its keys.** With `for_keys(100)` and part size
   1,000, adding 100,000 random keys singly made one saturated part, whose count stopped at 361.
6. **A lookup reads a batch's parts one by one.** Among 10,000 parts with 20-byte dated keys it took
   130 µs, where README.md measured 20 µs. `lookup_cost` doesn't show this.

The owner has settled these, and they're as described. A forged summary with a good checksum loads,
and hides a key. A name with a line break can fake a line of a printed report. Removing 20,000 batches
with the same keys takes 5 s. If 1% of 20,000 batches have very wide bounds, a lookup tests 1,274
summaries in place of 33. `for_keys(1)` lets through 1.7%.

### What else was tried
- 400,000 random calls, in 300 runs, against a separate model in Python with its own hashing. They
  put, added, combined, saved, expired, removed, looked up and reported, with 1 to 5,000 bits, empty
  and non-ASCII keys, zero bytes, long prefixes and many ties. They also combined a summary with
  itself, and expired a batch at its own bound. All agreed.
- Every truncation and every flipped bit of a saved summary, and the same bytes twice. All were refused.
- Saving and loading a filter of 600 MB, and a summary of 2.5 million parts.
- False positive rates from 0.9 to 0.0001, which were about as sized and as reported.
- Adding the package to a new project and releasing that, and `stet release` of the package itself.
  Both pass.

## 2027-01-08, at f145aca
A second review of the same code, which looked where the one above didn't. One bug, again of speed.
No wrong answer, lost key or panic was seen.

### Bug: a night's expiry takes minutes if batches have daily parts and span the same dates
This is the ticket's own job, for 5,000 batches that each have a part for each of 360 days. The part
size is half of the shape's n, as README.md advises. Build it with `stet build`, in a project that
has added the package. It takes 660 MB.

```stet
import splitmix
import local/bloomtree { Index, Shape }

const index_count = 1  // Make this 5000 to compare.

fn key(batch: Int, n: Int) -> Text {  // 50 keys a day, such as "2026-017/<random id>"
  "2026-{(n / 50).zero_pad(3)}/{splitmix.mix(u64(batch * 18_000 + n)).hex(16)}"
}

fn main() {
  var indexes = List.filled(index_count, Index.new(Shape.for_keys(100), part_size: 50))
  start = Clock.monotonic()
  for b in 0..5000 {
    indexes[b % index_count].put("{b}", List.filled_by(18_000, n => key(b, n)))
  }

  night = Clock.monotonic()
  for b in 0..5000 { indexes[b % index_count].expire("{b}", "2026-001") }  // Each drops 1 of 360.
  Console.print("registered in {night - start}, expired in {Clock.monotonic() - night}")
}
```

**The right answer** is a few seconds. README.md says that an expiry copies the parts that stay and
places the batch, and gives 17 ms for 20,000 parts, which would be 1.5 s for these 1.8 million.
NOTES.md says that placing a batch is a limited search.

**The program** took 126 s to expire them, or 25 ms for each batch. With each batch in an index of its
own, the same calls took 0.4 s. Of the times to register, about 40 s is making and cutting the keys,
or 8 s for 1,000 batches.

| What differs | Registering | Expiring |
|-|-:|-:|
| Nothing (two runs) | 98 s, 114 s | 124 s, 126 s |
| Each batch has its own index | 41 s | 0.4 s |
| Each key begins with its batch's number | 38 s | 0.2 s |
| 1,000 batches | 11 s | 11 s |
| 12 monthly parts: `for_keys(3000)`, part size 1,500, and a month expires | 37 s | 19 s |

It may be the same fault as the bug above, but here no batch is larger than another, and none has
over 360 parts. So try a fix on both. It's also worse than item 4 above, with an eighth of the batches.

### For the owner to decide
Each was tried.
1. **In that same archive, a lookup takes 50 ms,** and 6.6 ms with monthly parts. It tests 6,200
   summaries for 5,000 batches, and reads their parts one by one. This is items 4 and 6 above together.
   README.md's slowest lookup for 5,000 batches is 50 µs.
2. **A deleted key can still be read after it has expired,** if it's the least of a part that stays.
   I put "2026-12-31/ann@example.com" and a key from 2027 in one part, and expired it below "2027".
   The saved bytes still had that address. NOTES.md allows this, but it matters if keys are deleted
   for privacy.
3. **Combining plain summaries into one with a part size makes a part of each.** 1,000 summaries of 5
   keys, with `for_keys(10_000)` and part size 5,000, made 1,000 parts and saved as 11.7 MB. If each
   is given the part size too, they make one part of 12 KB.
4. **Under `must only panic explicitly`, a caller's `add_all` isn't proved safe if the shape came from
   `index.shape()`.** For `var s = Summary.new(index.shape())` and then
   `s.add_all(Summary.of(index.shape(), ["q"]))`, `stet prove --thorough` says that a release would
   reject it. It passes if the shape is straight from `Shape.for_keys`, or if the caller compares the
   two shapes first. This may be a limit of Stet's.

As the owner has settled, a least key that all batches share slows removal, and so replacement. With
one header key in each of 20,000 batches, replacing them all took 23 to 42 s, and without it 0.6 s at
most.

### What else was tried
- 40,000 batches with ranges of their own, in four orders and with four spellings of keys, such as
  customer/orders/day. A lookup tested 33 to 38 summaries on average in every case.
- Registering, replacing and removing 20,000 batches in three orders, with ranges that touch, overlap
  or nest, keys in common, 2,000-byte prefixes, one wide or saturated batch, and one key of 1 MB.
- The same program built natively, for JavaScript and for Wasm. All three gave the same 360,000 shapes,
  saved bytes, expiry counts, candidates and report, with non-ASCII names and keys.
- 300 plain summaries of different shapes, saved by 65a2cdc, 742caa9 and this version. The bytes agree.
- 16 tasks that each looked keys up in one index, while changing and expiring their own copies of it.
- Peak memory after copying, adding to and expiring summaries, with 400 MB of filters. A summary took
  one filter, and the index 1.25 to 1.4 for each batch, as README.md says.
- Breaking a summary or an index from outside, by its fields, a borrow, JSON or a private module. None
  of it compiles.
- `for_keys` with rates of 0, 1, NaN, infinity and the floats next to 0 and 1, and with 2^56 keys. Parts
  with counts of 2^56. 3 million keys of which only 3 differ, and a million added in falling order.
