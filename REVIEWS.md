# Reviews

## 2027-01-08, at cfcf671
One bug, which is of speed. No wrong answer, lost key or panic was seen.

### Bug: one batch of many parts can make later puts over 100 times slower
Build this with `stet build`, in a project that has added the package. The shape and the part size
are from README.md's table, and test/large.stet has as many parts and as many batches.

```stet
import local/bloomtree { Index, Shape, Summary }

fn key(n: Int) -> Text { "2027-01-01/{n.zero_pad(9)}" }

fn main() {
  var index = Index.new(Shape.for_keys(500), part_size: 250)
  var big = Summary.new(index.shape(), 250)
  for n in 0..25_000_000 { big.add(key(2 * n)) }  // 100,000 parts that don't overlap

  index.put_summary("big", big)  // Move this below the loop to compare.
  for b in 0..20_000 {
    index.put("s{b}", List.filled_by(20, i => key(2 * ((20 * b + i) * 1_000_003 % 25_000_000) + 1)))
  }
}
```

**The right answer** is a few seconds in either order. The batches are the same, parts are meant for
an archive whose batches differ greatly in size, NOTES.md says that a put does a limited search, and
README.md gives under 0.3 ms for a put and no warning of this.

**The program** took 146 s to register them, or 7 ms for each batch of 20 keys. With "big" last, it
took 1.1 s, and with "big" halfway, 73 s. Some variants:

| What differs | "big" first | "big" last |
|-|-:|-:|
| Each small batch has 20 neighboring keys | 63 s | 0.24 s |
| Each small batch has 150 keys | 66 s | 5.1 s |
| "big" has 10,000 parts | 15 s | 1.2 s |
| `for_keys(10)`, part size 10, a million keys in "big" and 5 in each other | 160 s | 0.23 s |

### For the owner to decide
Each of these is a gap that README.md or NOTES.md names, or follows from one. Each was tried.
1. **Expiry departs from the ticket** (the open question in NOTES.md). Expiring the part b–d below c
   drops nothing, and the batch is still a candidate for b. I agree with the choice, since dropping it
   would hide d.
2. **With README.md's advice on sizes, a typical batch only expires when all its keys are old.** It
   says to make n 10 to 50 times a batch's keys and the part size half of n, so that batch is one
   part. I registered 30 days of 100 keys with `for_keys(30_000)` and part size 15,000, and expired
   the first 29 days. That dropped 0 parts, and the batch was a candidate for all 2,900 deleted keys.
3. **Keys that were added out of order may not expire either.** The same keys, shuffled and added
   singly with part size 100, made 30 parts. Expiring the first 28 days dropped none.
4. **If the shape is small enough for parts to expire cheaply, and all batches span the same dates,
   the tree rules almost nothing out.** With `for_keys(200)`, part size 100 and 20,000 batches of 300
   keys, a lookup tested 23,000 summaries. Dropping one part from each batch took 25 s, and for 40,000
   batches it took 76 s. That's the ticket's nightly job.
5. **The part size limits a part's count, and not its keys.** With `for_keys(100)` and part size
   1,000, adding 100,000 random keys singly made one saturated part, whose count stopped at 361.
6. **A lookup reads a batch's parts one by one.** Among 10,000 parts with 20-byte dated keys it took
   130 µs, where README.md measured 20 µs. `lookup_cost` doesn't show this.

The owner has settled these, and they're as described. A forged summary with a good checksum loads,
and hides a key. A name with a line break can fake a line of a printed report. Removing 20,000 batches
with the same keys takes 5 s. If 1% of 20,000 batches have very wide bounds, a lookup tests 1,274
summaries in place of 33. `for_keys(1)` lets through 1.7%.

### What else was tried
- 400,000 random calls, in 300 runs, against a separate model in Python with its own hashing. They
  put, added, combined, saved, expired, removed, looked up and reported, with 1 to 5,000 bits, empty
  and non-ASCII keys, zero bytes, long prefixes and many ties. They also combined a summary with
  itself, and expired a batch at its own bound. All agreed.
- Every truncation and every flipped bit of a saved summary, and the same bytes twice. All were refused.
- Saving and loading a filter of 600 MB, and a summary of 2.5 million parts.
- False positive rates from 0.9 to 0.0001, which were about as sized and as reported.
- Adding the package to a new project and releasing that, and `stet release` of the package itself.
  Both pass.
