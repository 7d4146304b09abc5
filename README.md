# pathtime

Records renames and moves in a hierarchy, so that any path can be resolved as of any moment and
followed to where that item lives now. SPEC.md has the brief, and NOTES.md the rules.
