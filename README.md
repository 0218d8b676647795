# Five Identical Blue Bags

A deduction game for the terminal. SPEC.md describes it, and NOTES.md has its rules.
