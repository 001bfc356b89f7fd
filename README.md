# The Room Inside Itself

Furnish a few rooms whose pictures show one another, and get an endless zoom. SPEC.md has the brief.
