# firecode

Fire codes, which find and mend one burst of bad bits in a frame. SPEC.md has the brief, and NOTES.md the rules.
