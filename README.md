# cues

A simulated cluster that delivers numbered theater cues to lighting and sound nodes. SPEC.md has the brief, and NOTES.md has the rules.
