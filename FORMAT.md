# The format

## Bits
Bits fill each byte from its lowest bit up. Codes are shown here in the order that they're written, and a number's lowest bit comes first.

| Triangle | Form |
|-|-|
| `0` | The newest edge, and a new vertex |
| `10` | The newest edge, and the vertex to its right |
| `110` tip | The newest edge |
| `1110` tip | The edge of age 1 |
| `11110` age tip | The edge of any age |
| `11111` corner corner corner | A loose triangle, on no recent edge |

| Tip | The third vertex is |
|-|-|
| `0` corner | That corner |
| `10` | The second to the right |
| `110` | The one to the right |
| `111` | The one to the left |

| Corner | The vertex is |
|-|-|
| `0` | New |
| `10` age | The recent vertex of that age |
| `11` n offset | That far from the corner before it |

An age has four bits, and the newest is 0. An n has four bits too, and the offset after it has 2n + 2, in which 0, 1, 2, 3… stand for 0, -1, 1, -2…
