# Notes

## Open questions
- **May a triangle come back starting from another corner?** The spec only asks for its winding, so `[a, b, c]` may return as `[b, c, a]` or `[c, a, b]`. A caller who gives the first corner a meaning, as flat shading does, has to find it again.
- **What does "shortest" compare?** Here it's the bits of one triangle, among all the forms of all three of its rotations, with its new vertices numbered to suit each, given the triangles before it. It isn't the shortest possible stream, which would need a search over orders.
- **Should a long, narrow surface take as few bits as a broad one?** The spec gives no size. The order follows the rim, so a road or a river with tens of thousands of vertices along it takes 5 to 9 bits a triangle, where a square takes 1.5. An order that sweeps across it should do better, and would need no new version.
- **Should a stream have a checksum?** The spec asks for none. In a small grid's stream, about one flipped bit in 40 decodes to other triangles with no error. A checksum would need a new version, and could only be judged after the triangles had been yielded.
- **Should neighbors that face opposite ways share an edge?** They don't, so a grid with half its triangles flipped takes 13 bits a triangle. A code for a reversed edge would need a new version.

## Rules that must always hold
1. Every triangle comes back exactly once and faces the same way, even a duplicate or a degenerate one.
2. The renumbering gives each vertex one number of its own, so no vertex's data is lost or mixed up, even if no triangle uses it.
3. Vertices are numbered in the order that the decoded triangles first use them.
4. No triangle takes more bits than another form of it would have, from the same recent edges and vertices, whichever corner the caller listed first.
5. However the bytes are split as they arrive, the same triangles come out, each as soon as its last bit is there.
6. No bytes can crash the decoder or make it name a vertex that doesn't exist, and a stream that's cut short is never taken for a whole one.
7. Bytes that users have stored go on decoding to the same triangles. A change to what they mean needs a new version.

## Other rules
- An edge is only shared by triangles that run it in opposite directions.
- Unused vertices keep their order among themselves.
- The same input always gives the same bytes and renumbering. Another release of the package may choose others, so stored bytes have to be kept with their vertex data.
- A decoder refuses an unknown version, a reference to an edge or a vertex that isn't there, padding that isn't zero, and bytes after the last triangle. It accepts a form that's longer than it needs to be.
- A form is only judged once all of its bits have arrived, so a stream that ends inside a bad one counts as cut short.
- After damage, the caller keeps the triangles that came before it, and every later `push` or `finish` fails in the same way.
- Vertex data of the wrong size is refused, and left as it was.
