# dummy

Lays out a newspaper's ads and stories on column grids. SPEC.md says what it's for.
