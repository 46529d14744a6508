# bloomtree
A tree of Bloom filters and key bounds over many batches, which narrows a lookup to the few worth
opening without storing their keys.
