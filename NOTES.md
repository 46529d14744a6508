# Notes

## Open questions about the spec
None.

## Rules that must always hold
1. A batch that holds my key is always among the candidates, however its summary was cut, added to,
   combined, saved or expired. It's taken to hold no key below a cutoff that it was expired at, unless
   that key is added again.
2. The candidates are exactly the batches that I'd find by testing each one's own summary, and none
   is named twice.
3. After any insertion, replacement, expiry or removal, each parent's filter is the union of its
   children's. A batch's own filter and bounds are the union of its parts'.
4. Registering, replacing, expiring or removing one batch never loses or changes another, and a batch
   that I removed or replaced never comes back.
5. The tree stays balanced, in whatever order batches come and go.
6. The report flags every branch that's too saturated, and no other.
7. Parts never give a candidate that the same keys and cutoffs in a plain summary wouldn't.
8. No part ever grows past the part size, and the parts cut from keys given all at once never overlap.
9. Expiring never makes a batch a candidate for a key that it wasn't a candidate for before.
10. Expiring a batch again with the same cutoff drops nothing and changes nothing.
11. Registering, replacing, expiring or removing a batch never has to read through another's parts.
12. If a batch's parts are in order and don't overlap, the time to test it for a key grows only with
    the logarithm of their number, however they came to be so.

## Other rules that a user would notice
- A batch with no keys is registered, but is never a candidate and isn't in the tree or the report.
- A name or a key may be empty. Both are compared byte by byte, with no folding of case or accents.
- The bounds are two real keys of each part, so they can be read from the index and from a saved
  summary.
- A branch is flagged for its filter alone, even if its bounds still rule most keys out.
- A batch is flagged for the greatest sum of the rates of parts whose bounds all cover one key, however
  full its overall filter is. That sum may be more than 1.
- A part that's combined in is never cut, so it may arrive with more keys than the part size, or with
  an unknown count. Nothing joins it after that.
- A part's count isn't always its number of different keys. It leaves out a key that the part already
  let through, even falsely, and counts twice a key that two joined parts both had.
- Parts are in order if each one's greatest key is below the next one's least. So parts that only touch,
  or that fall, are read one by one, until an expiry leaves the rest in order.
- A part's bounds and count still include any deleted keys that it kept through an expiry.
- An expiry that drops a part places the batch in the tree afresh, as replacing it would. One that
  drops none leaves it where it is.
- How batches are grouped, and so the report and `lookup_cost`, depends on the order of the changes.
  The candidates don't.
- A key's hash is fixed and isn't secret, so saved summaries stay valid. Someone who chooses keys can
  cause false candidates, but can't hide a batch.

### Settled by the owner
- A key is any bytes, ordered byte by byte.
- Expiring drops a part only if its greatest key is below the cutoff. One that reaches the cutoff stays
  whole, and the batch is still a candidate for that part's deleted keys. Its least key can still be
  read, even if that was deleted.
- Batches are similar by the keys that they seem to share, and after that by how near their bounds are.
- A put does a limited search for its group, and batches aren't regrouped later. So a large archive is
  grouped poorly if all its batches have the same least and greatest keys, and less well if a few have
  very wide bounds.
- A removal costs up to a lookup of the batch's least key, even if thousands of batches have that key.
- A branch is flagged once its filter lets through half of the keys that it doesn't hold. The caller
  can choose another share.
- `Shape.for_keys` uses the usual formula, though for one key that lets through 1.7 times the default
  rate.
- The index isn't saved, and the package touches no files. A summary can be turned into bytes and back,
  so an index can be rebuilt without the keys.
- A forged summary needn't be detected.
- A printed report has the names as they are, even if they hold commas or line breaks.
