# triangle

Reads insurance claim triangles, converts between running totals and yearly payments, and compares
editions. SPEC.md has the brief, and NOTES.md the rules.
