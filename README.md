# spending

Totals a city's spending for any department and any purpose at once. SPEC.md has the brief, and
NOTES.md has the rules.
