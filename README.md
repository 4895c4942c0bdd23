# flashmap
A flash drive's address map, kept as line segments in place of one entry for each page. SPEC.md describes it.
