# calm-berths

Solves the standing pattern of waves in a small harbor, and chooses where an added breakwater would
calm the most guest berths.
