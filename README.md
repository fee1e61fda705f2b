# filler

Calculates how soon control chart rules will stop a canning line. SPEC.md says what it's for.
