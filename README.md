# Who Borders Whom

`borders` finds the true neighbors among district outlines whose corners don't match. It's being
built: SPEC.md says what it will do, and NOTES.md has its rules.
