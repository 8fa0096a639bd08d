# Notes

## Open questions
None.

## Rules that must always hold
These hold for every stream, with groups or without, and aligned or not.
1. Every triangle comes back exactly once, facing the same way and in the group that it was given, even a duplicate or a degenerate one. It may start from another corner.
2. Vertices are numbered in the order that the decoded triangles first use them. Each gets one number of its own, even if no triangle uses it, so no vertex's data is lost or mixed up.
3. No triangle takes more bits than another form of it would have, from the same recent edges and vertices, whichever corner the caller listed first. Bits that describe groups don't count.
4. However the bytes are split, the receiver gets the same triangles, each as soon as its last bit is there, and the sender's table, each row once and with its group's last triangle.
5. The table's rows cover the decoded triangles in order, with no gap or overlap. No bytes yield an empty group, a number that repeats, falls or passes 2^32 - 1, or a group that runs past the header's count.
6. No bytes can crash the decoder, or make a triangle name a vertex that doesn't exist or that's at or past its row's vertices needed.
7. A stream that's cut short is never taken for a whole one. It yields the triangles and rows that it completes, and fails as `truncated`, with "the stream is cut short, or has lost its padding". That's so even if it has only lost padding, or ends inside a bad form or label, since those are only judged once all of their bits have arrived.
8. Bytes that users have stored go on decoding to the same triangles. A change to what they mean needs a new version.
9. A decoder's memory doesn't grow with the number of triangles or groups.
10. Alignment only pads a stream, to the least multiple of four that's no smaller than the unaligned size. It changes nothing about the mesh that the receiver gets, or about the sender's renumbering, triangle order, table and failures.
11. A tidy grid that's at least 30 squares each way takes at most 2.5 bits a triangle, however long it is and however it's listed, without groups or as one.
12. A program that says `must not panic` and `must terminate` can be released whichever calls it makes, and so can one that says neither.

## Other rules
- An edge is only shared by triangles that run it in opposite directions.
- The same input always gives the same bytes and renumbering. Another release of the package may choose others, so stored bytes have to be kept with their vertex data.
- A stream's version says what was asked for, and not what was needed: 2 or 4 with groups, even for one group or none, and 3 or 4 if it's aligned, even if that adds no bytes. So a release from before groups or alignment refuses every such stream.
- A decoder refuses an unknown version, a reference to an edge or a vertex that isn't there, padding that isn't zero, and bytes after the padding. It names a bad group by the position that its first triangle would have had. It accepts a form that's longer than it needs to be.
