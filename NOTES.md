# Notes

## Open questions about the spec
None.

## Rules that must always hold
1. **No key is lost.** A batch that holds my key is always among the candidates, however its summary
   was cut, added to, combined, saved or expired. It's taken to hold no key below a cutoff that it was
   expired at, unless that key is added again.
2. **The candidates are exact.** They're just the batches that I'd find by testing each one's own
   summary, and none is named twice.
3. **Each parent is a union.** After any insertion, replacement, expiry or removal, each parent's
   filter is the union of its children's. A batch's own filter and bounds are the union of its parts'.
4. **A change touches one batch.** Registering, replacing, expiring or removing a batch never loses or
   changes another, and never has to read through another's parts. A batch that I removed or replaced
   never comes back.
5. **The tree stays balanced,** in whatever order batches come and go.
6. **The report is exact.** It flags every branch that's too saturated, and no other.
7. **Parts never add a candidate** that the same keys and cutoffs in a plain summary wouldn't give.
8. **Parts keep to the part size.** None ever grows past it, and those that are cut from keys given all
   at once never overlap.
9. **Expiring only takes away, once.** It never makes a batch a candidate for a key that it wasn't a
   candidate for before, and doing it again with the same cutoff drops nothing and changes nothing.
10. **Parts in order are searched quickly.** If a batch's parts are in order and don't overlap, the time
    to test it for a key grows only with the logarithm of their number, however they came to be so.

## Other rules that a user would notice
- A batch with no keys is registered, but is never a candidate and isn't in the tree or the report.
- A name or a key may be empty. Both are compared byte by byte, with no folding of case or accents.
- A branch is flagged for its filter alone, even if its bounds still rule most keys out. A batch is
  flagged for its rate alone, which may be more than 1, however full its overall filter is.
- A printed report has the names as they are, even if they hold commas or line breaks.
- A part's count isn't always its number of different keys. It leaves out a key that the part already
  let through, even falsely, and counts twice a key that two joined parts both had.
- Parts are in order if each one's greatest key is below the next one's least. So parts that only touch,
  or that fall, are read one by one, until an expiry leaves the rest in order.
- How batches are grouped, and so the report and `lookup_cost`, depends on the order of the changes.
  Batches are similar by the keys that they seem to share, and after that by how near their bounds are.
  Each is placed by a limited search and isn't regrouped later, so a large archive is grouped less well
  if a few batches have very wide bounds.
- A key's hash is fixed and isn't secret, so saved summaries stay valid. Someone who chooses keys can
  cause false candidates, but can't hide a batch.
- The index isn't saved, and the package touches no files.
