# Notes

## Open questions
None.

## Rules that must always hold
These hold for every stream, with groups or without, and aligned or not.
1. Every triangle comes back exactly once, facing the same way and in the group that it was given, even a duplicate or a degenerate one. It may start from another corner.
2. The renumbering gives each vertex one number of its own, so no vertex's data is lost or mixed up, even if no triangle uses it.
3. Vertices are numbered in the order that the decoded triangles first use them.
4. No triangle takes more bits than another form of it would have, from the same recent edges and vertices, whichever corner the caller listed first. Bits that describe groups don't count.
5. However the bytes are split as they arrive, the same triangles come out, each as soon as its last bit is there.
6. No bytes can crash the decoder or make it name a vertex that doesn't exist, and a stream that's cut short is never taken for a whole one, even if it has only lost padding.
7. Bytes that users have stored go on decoding to the same triangles. A change to what they mean needs a new version.
8. The table's rows cover the decoded triangles in order, with no gap or overlap. No bytes yield an empty group, a number that repeats, falls or passes 2^32 - 1, or a group that runs past the header's count.
9. However the bytes are split, the receiver gets the sender's table, each row once and with its group's last triangle. No triangle names a vertex at or past its row's vertices needed.
10. A decoder's memory doesn't grow with the number of triangles or groups.
11. An aligned stream's size is the least multiple of four that's no smaller than the unaligned stream's.
12. Asking for alignment changes nothing about the mesh that the receiver gets, or about the sender's renumbering, triangle order, table and failures.
13. A tidy grid that's at least 30 squares each way takes at most 2.5 bits a triangle, however long it is and however it's listed, without groups or as one.
14. A program that says `must not panic` and `must terminate` can be released whichever calls it makes, and so can one that says neither. For that, no `proved require` or type's claim may call the package's ordinary functions, even through a spec function, or name anything in a proofs folder, and the package mustn't say `must not panic` itself.

## Other rules
- An edge is only shared by triangles that run it in opposite directions.
- Unused vertices keep their order among themselves.
- The same input always gives the same bytes and renumbering. Another release of the package may choose others, so stored bytes have to be kept with their vertex data.
- A mesh or a group of up to 65,536 vertices is never cut into patches, and a larger one only if the uncut order would often outlast the decoder's memory. That goes for untidy meshes too.
- A decoder refuses an unknown version, a reference to an edge or a vertex that isn't there, padding that isn't zero, and bytes after the padding. So an unaligned stream that's filled out with zeros is refused. It accepts a form that's longer than it needs to be.
- A form or a group's label is only judged once all of its bits have arrived, so a stream that ends inside a bad one counts as cut short.
- After damage, the caller keeps the triangles and the complete rows that came before it, and every later `push` or `finish` fails in the same way.
- A bad group is named by the position that its first triangle would have had.
- Every cut stream fails as `truncated`, with "the stream is cut short, or has lost its padding". An aligned one that ends inside its padding first yields all of its triangles and rows.
- Encoding with groups always writes version 2, or 4 if it's aligned, even for one group or none, so a release from before groups refuses those bytes.
- An aligned stream always has version 3 or 4, even if it needs no more bytes, so a release from before alignment refuses all of them, and not just three in four.
- Vertex data of the wrong size is refused, and left as it was.
