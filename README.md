# triangles
Encodes a list of triangles in few bits, and decodes it as the bytes arrive. SPEC.md has the brief, and NOTES.md the rules.
