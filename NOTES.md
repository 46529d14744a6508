# Notes

## Open questions about the spec
- **What is a key?** The spec doesn't say. Here it's any bytes, ordered byte by byte.
- **What makes batches similar?** Here it's the keys that they seem to share, and after that how
  near their bounds are.
- **How much should a put pay for grouping?** Here it's a limited search, and batches aren't regrouped
  later. So a large archive is grouped poorly if all its batches have the same least and greatest keys,
  and less well if a few have very wide bounds. Comparing with every low branch would do better, but a
  put's time would then grow with the archive.
- **Must a removal be quick if thousands of batches have the same least key?** Here it costs up to a
  lookup of that key. Avoiding that means keeping track of where each batch is.
- **How saturated is too saturated?** Here a branch is flagged once its filter lets through half of
  the keys that it doesn't hold. The caller can choose another share.
- **Should a filter for very few keys meet its rate?** `Shape.for_keys` uses the usual formula, which
  for one key lets through 1.7 times the default rate. An exact one would change most shapes, and the
  summaries that were saved with them would be refused.
- **Should the index be saved?** The spec doesn't ask for it. The package touches no files, but a
  summary can be turned into bytes and back, so an index can be rebuilt without the keys.

## Rules that must always hold
1. A batch that holds my key is always among the candidates.
2. The candidates are exactly the batches that I'd find by testing each one's own summary, and none
   is named twice.
3. After any insertion, replacement or removal, each parent's filter is the union of its children's.
4. Registering, replacing or removing one batch never loses or changes another, and a batch that I
   removed or replaced never comes back.
5. The tree stays balanced, in whatever order batches come and go.
6. The report flags every branch that's too saturated, and no other.

## Other rules that a user would notice
- A batch with no keys is registered, but is never a candidate and isn't in the tree or the report.
- A name or a key may be empty. Both are compared byte by byte, with no folding of case or accents.
- The bounds are two real keys of each batch, so they can be read from the index and from a saved
  summary.
- A printed report has the names as they are, even if they hold commas or line breaks.
- A branch is flagged for its filter alone, even if its bounds still rule most keys out.
- How batches are grouped, and so the report and `lookup_cost`, depends on the order of the changes.
  The candidates don't.
- A key's hash is fixed and isn't secret, so saved summaries stay valid. Someone who chooses keys can
  cause false candidates, but can't hide a batch.
