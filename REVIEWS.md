# Reviews

## 2027-01-08, of 47982b9
**No bug found.**

### What was tried
The package was called from a separate project that added it with `stet add`.
- **5,003 meshes,** each with groups and without, aligned and not, against a new reader written from FORMAT.md. They had duplicate, degenerate and flipped triangles, unused vertices, and group numbers up to 2^32 - 1. One was empty, and two had over 65,536 vertices. The triangles, winding, renumbering, tables and padding all matched, and a search of every form found none shorter.
- **30,000 streams,** whole, cut, doubled, filled with zeros, or with a flipped bit or another version, a byte at a time or in random pieces. After each piece, the triangles, rows, open group and failure matched that reader's.
- **Time,** at half a million triangles and two million: spheres, tubes, one vertex or edge in every triangle, degenerate fans, 100 vertices in all, and tied, skewed or random group numbers. None took 2.5 s to encode, or looked quadratic.
- **The decoder's limits.** A stream with 2^32 - 1 vertices and 2^32 - 3 triangles, in group 2^32 - 1, decoded in 81 s in a process of 14 MB. A stream that needs one more vertex was refused at the right triangle. The encoder's limits need more memory than there was.
- **Vertex data** of texts, borrowed texts, Bools, odd floats and a type that can't be copied. README.md's three examples and its table's bits are right.

### For the owner to decide
README.md or NOTES.md names each of these gaps, so they aren't bugs, but each could hurt a user.
1. **Changed bytes can give a wrong mesh with no failure,** as there's no checksum. Of the 608 one-bit changes to an aligned 10 by 10 grid, 32 did. So can a cut stream in a buffer of zeros, which users of aligned streams may well have. `03 81 41 1f 0e 00 00 00` ends with [2, 3, 4] and [4, 3, 5]. With its second word left as zeros, it's accepted as whole, and ends with [3, 1, 4] and [4, 1, 5]. Should a sender be able to ask for a checksum?
2. **Small inputs can take much memory.** `decode` has no limit to pass, and 10 MB from a stranger became 80 million triangles, in about 1 GB. Only a `Decoder` lets the receiver see the counts first. Encoding one triangle with a vertex count of 200 million took 1.6 GB, so sparse ids up to the limit would need 34 GB. Should `decode` take a limit?
3. **Trimmed padding gets a misleading message.** `03 81 41 1f 0e` yields all four triangles, and then fails with "the stream ends before all of its triangles". Users who still trim their streams by hand would meet this. Should it mention padding?

## 2027-01-08, of 8395cfc
**No bug found.** This review looked where the one above didn't.

### What was tried
- **14 meshes like real ones,** of 73,000 to 2.4 million triangles: Delaunay (also clustered, shuffled, and with vertices welded at random), isosurfaces, a subdivided sphere, voxels, strips joined by degenerate triangles, and grids. A separate script found every triangle back once, facing the same way. They took 1.5 to 2.9 bits, but for random voxels at 7.2 and a long grid at 8.6. Encoding the decoded mesh again changed that by under 0.1.
- **Copied decoders.** For each of those, in groups and aligned, a decoder was copied partway and the original given junk. Four tasks each finished a copy, with pieces of different sizes and empty ones between. All got the right triangles and rows.
- **Grids of up to 200 million triangles** came back whole. The largest took 22 s to encode, and 25 s as one group.
- **Earlier commits' bytes.** 42 streams from bfb1a3f and 05be59b decode to the same triangles today. Without alignment, today's bytes are the same as 05be59b's.
- **Other builds.** The tests pass as JavaScript and as Wasm. The package passes `stet release` and `stet publish`, and a program that imports it can be released, except as in gap 2.

### For the owner to decide
None of these gives a wrong mesh, or is ruled out by README.md, but each could hurt a user.
1. **A broad grid can take six times the bytes, depending on which triangle is listed first.** A grid of 40,000 by 1,000 squares, listed row by row, takes 8.99 bits a triangle, or 90 MB. With its first triangle swapped for the middle one, it takes 1.51, or 15 MB. The rise is sudden: 1,000 rows take 1.52 bits when they're 31,700 long, 6.17 at 33,000, and 8.99 at 34,000. A quicker case is 40,000 by 30, at 8.60 against 1.92. README.md names the limit of 65,536 vertices, but shows it only on a ribbon four squares wide, and promises "about two each on a broad, tidy surface". Should long maps get that too, or should README.md warn of them?
2. **A program that says `must not panic` or `must terminate` can't be released with the package,** though README.md lists both as proved. One call of `decode` is enough: `stet release` says "`decode` may panic", or "Can't prove that this loop ends… Its author needs to fix it". `must only panic explicitly` passes. So does a caller's own `claim never panics` around `decode`, or around `encode` and `decode`, but not around `encode` and `apply_in_place`, even for Ints. `stet publish` also reports `malformed-claim` in src/decoder.stet and src/encoder.stet, and says that programs that trust the package must prove its claims again. No panic or hang was seen. Should importers be able to rely on those proofs?
3. **Encoding takes far more memory than README.md's one figure,** of eight bytes for each vertex. For a grid of 10,000 by 10,000 squares, that's 0.8 GB. Beyond its 2.4 GB of input, the process peaked at 7.0 GB, and at 11.8 GB as one group, which is 35 and 59 bytes a triangle. Should README.md give those?
