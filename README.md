# forkwatch

Runs a student's command, watches it for runaway process creation, freezes the growing tree before
ending it, and explains which pattern caused the growth. SPEC.md has the brief, and NOTES.md the rules.
