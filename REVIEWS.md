# Reviews

## 2027-01-08, of 47982b9
**No bug found.**

### What was tried
The package was called from a separate project that added it with `stet add`.
- **5,003 meshes,** each with groups and without, aligned and not, against a new reader written from FORMAT.md. They had duplicate, degenerate and flipped triangles, unused vertices, and group numbers up to 2^32 - 1. One was empty, and two had over 65,536 vertices. The triangles, winding, renumbering, tables and padding all matched, and a search of every form found none shorter.
- **30,000 streams,** whole, cut, doubled, filled with zeros, or with a flipped bit or another version, a byte at a time or in random pieces. After each piece, the triangles, rows, open group and failure matched that reader's.
- **Time,** at half a million triangles and two million: spheres, tubes, one vertex or edge in every triangle, degenerate fans, 100 vertices in all, and tied, skewed or random group numbers. None took 2.5 s to encode, or looked quadratic.
- **The decoder's limits.** A stream with 2^32 - 1 vertices and 2^32 - 3 triangles, in group 2^32 - 1, decoded in 81 s in a process of 14 MB. A stream that needs one more vertex was refused at the right triangle. The encoder's limits need more memory than there was.
- **Vertex data** of texts, borrowed texts, Bools, odd floats and a type that can't be copied. README.md's three examples and its table's bits are right.

### For the owner to decide
README.md or NOTES.md names each of these gaps, so they aren't bugs, but each could hurt a user.
1. **Changed bytes can give a wrong mesh with no failure,** as there's no checksum. Of the 608 one-bit changes to an aligned 10 by 10 grid, 32 did. So can a cut stream in a buffer of zeros, which users of aligned streams may well have. `03 81 41 1f 0e 00 00 00` ends with [2, 3, 4] and [4, 3, 5]. With its second word left as zeros, it's accepted as whole, and ends with [3, 1, 4] and [4, 1, 5]. Should a sender be able to ask for a checksum?
2. **Small inputs can take much memory.** `decode` has no limit to pass, and 10 MB from a stranger became 80 million triangles, in about 1 GB. Only a `Decoder` lets the receiver see the counts first. Encoding one triangle with a vertex count of 200 million took 1.6 GB, so sparse ids up to the limit would need 34 GB. Should `decode` take a limit?
3. **Trimmed padding gets a misleading message.** `03 81 41 1f 0e` yields all four triangles, and then fails with "the stream ends before all of its triangles". Users who still trim their streams by hand would meet this. Should it mention padding?
