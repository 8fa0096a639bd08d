# The format
For the proofs, src/format.stet, src/surface.stet and src/stream.stet say the same as this page.

A stream has these, with nothing between them:
1. A byte for the format's version, from the table below.
2. The number of vertices, including unused ones.
3. The number of triangles.
4. A form for each triangle. If there are labels, each group's comes just before its first form.
5. Padding, which is zero bits.

| Version | Labels for groups | The padding runs to |
|-|-|-|
| 1 | No | The end of the byte |
| 2 | Yes | The end of the byte |
| 3 | No | The end of the 32-bit word |
| 4 | Yes | The end of the 32-bit word |

## Bits
Bits fill each byte from its lowest bit up. Codes are shown here in the order that they're written, and a number's lowest bit comes first.

| Triangle | Form |
|-|-|
| `0` | The newest edge, and a new vertex |
| `10` | The newest edge, and the vertex to its right |
| `110` tip | The newest edge |
| `1110` tip | The edge of age 1 |
| `11110` age tip | The edge of any age |
| `11111` corner corner corner | A loose triangle, on no recent edge |

| Tip | The third vertex is |
|-|-|
| `0` corner | That corner |
| `10` | The second to the right |
| `110` | The one to the right |
| `111` | The one to the left |

| Corner | The vertex is |
|-|-|
| `0` | New |
| `10` age | The recent vertex of that age |
| `11` number | That far from the corner before it |

An age has four bits, and the newest is 0. A number is four bits that hold some n, and then its value in 2n + 2 bits. As offsets, the numbers 0, 1, 2, 3… stand for 0, -1, 1, -2…

## What a form means
The encoder and the decoder both keep these:
- **The used vertices,** which are numbered from 0. A new vertex gets the next number, and counts as used for the later corners of its own triangle. Every other corner or tip has to name a used vertex.
- **Up to 16 recent edges,** each with a direction. There are none at first, and a 17th pushes out the oldest.
- **16 recent vertices,** which are all 0 at first.
- **A fan for each of the last 65,536 vertices to be numbered.** It's the XOR of the other two corners, for each corner of an earlier triangle at that vertex.

A triangle on the edge (a, b) is [a, b, c], where c is its tip. The vertex to the right is r = fan(b) XOR a, the second to the right is fan(r) XOR b, and the one to the left is fan(a) XOR b. On a tidy surface, those are the edge's neighbors along the rim of the triangles so far. Each is only there if it was used before this triangle, and the fans that it's worked out from are still kept.

An offset is added modulo 2^32. For a tip it's from b, and for the first corner of a loose triangle it's from the newest recent vertex.

After a triangle [a, b, c]:
- If it was on an edge, that edge and all the newer ones are dropped. The edge (a, c) is added unless c was the vertex to the left, and then (c, b) unless c was the one to the right, whichever code named it. Then c is added to the recent vertices.
- If it was loose, the edges (b, a), (a, c) and (c, b) are added, and so are the vertices a, b and c.

## Groups
A group is one or more triangles in a row. The first group starts at triangle 0, each other starts where the one before it ends, and the last ends at the stream's count of triangles. So the number of groups isn't written, and a stream with no triangles has none.

Versions 1 and 3 have no labels, and all of their triangles are in group 0. In versions 2 and 4, a label is two numbers:

| Number | Meaning |
|-|-|
| Skipped | The first group's number is this. Each other group's is this, plus 1, plus the number of the group before it. |
| Extra | The group has this many triangles, plus 1. |

These sums don't wrap. A label is a bad group if its group's number would pass 2^32 - 1, or if its triangles would run past the stream's count. No label can stand for an empty group, or for a number that repeats or falls.

A label isn't aligned to a byte, and changes nothing that a form depends on. The used vertices, the recent edges and vertices, and the fans all carry on from group to group.

A group's *vertices needed* isn't written. It's the number of used vertices after the group's last triangle.

For example, this has four vertices, with [0, 1, 2] in group 2 and [2, 1, 3] in group 7. Its bytes are `02 41 20 08 7c 04 01 00`.

| Bits | Meaning |
|-|-|
| `01000000` | Version 2 |
| `1000 0010`, `0000 01` | Four vertices, and two triangles |
| `0000 01`, `0000 00` | Skip 2 numbers, to group 2, which has one triangle |
| `11111 0 0 0` | [0, 1, 2], after which 3 vertices are needed |
| `1000 0010`, `0000 00` | Skip 4 numbers, to group 7, which has one triangle |
| `0` | [2, 1, 3], after which 4 vertices are needed |
| `0000000` | Padding |

## Aligned streams
Versions 3 and 4 are *aligned*. Version 3 is version 1, and 4 is 2, but for the first byte and the padding. Words are counted from the version's byte, and the padding is the fewest zero bits, from 0 to 31, that make the stream's size a multiple of four bytes. So it has up to three zero bytes more than the unaligned stream, and none if that one's size is a multiple of four already.

The padding is part of the stream. In any version, a bit of it that isn't zero, or a byte after it, is more data after the last triangle. Otherwise a stream that ends before its padding does is cut short, though all of its triangles are there.

| Stream | Unaligned | Aligned |
|-|-|-|
| Five vertices and no triangles | `01 51 00` | `03 51 00 00` |
| Eight vertices and a strip of four triangles | `01 81 41 1f 0e` | `03 81 41 1f 0e 00 00 00` |
| The two groups above | `02 41 20 08 7c 04 01 00` | `04 41 20 08 7c 04 01 00` |
