# Notes

## Open questions about the spec
- **What is a key?** The spec doesn't say. Here it's any bytes, ordered byte by byte.
- **What makes batches similar?** Here it's the keys that they seem to share, and after that how
  near their bounds are.
- **How saturated is too saturated?** Here a branch is flagged once its filter lets through half of
  the keys that it doesn't hold. The caller can choose another share.

## Rules that must always hold
1. A batch that holds my key is always among the candidates.
2. The candidates are exactly the batches that I'd find by testing each one's own summary, and none
   is named twice.
3. After any insertion, replacement or removal, each parent's filter is the union of its children's.
4. Registering, replacing or removing one batch never loses or changes another, and a batch that I
   removed or replaced never comes back.
5. The tree stays balanced, in whatever order batches come and go.
6. The report flags every branch that's too saturated, and no other.
