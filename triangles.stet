// Encodes a list of triangles in few bits, and decodes it as the bytes arrive.
//
//     encoded = triangles.encode(faces, points.size)
//     sent_points = encoded.renumbering.apply(points)
//     received_faces = triangles.decode(encoded.bytes)  // These refer to sent_points.

pub module

import ./src/alignment { align }
import ./src/damage
import ./src/decoder
import ./src/encoder { are_encoded, write_grouped_stream, write_stream }
import ./src/group_order { group_order }
import ./src/groups
import ./src/header
import ./src/mesh { are_below, is_in_first_use_order, is_rotation, vertex_span }
import ./src/neighbors
import ./src/ordering { lists_each_once, walk_order }
import ./src/renumbering
import ./src/stream {
  header_in, is_whole_table, one_group, problem_in, rows_in, takes_fewest_bits, triangles_in,
}

pub type Triangle = mesh.Triangle
pub type VertexCount = mesh.VertexCount
pub type TriangleCount = mesh.TriangleCount
pub type Renumbering = renumbering.Renumbering
pub type WrongSize = renumbering.WrongSize
pub type Decoder = decoder.Decoder
pub type Header = header.Header
pub type Damaged = damage.Damaged
pub type Group = groups.Group
pub type GroupLabel = groups.GroupLabel

// About 1.4 billion, since the encoder numbers the triangles' sides with 32 bits.
pub const max_triangle_count = neighbors.max_triangle_count

claim max_triangle_count >= 1_400_000_000

pub data Encoded {
  bytes: List<u8>,
  // Apply this to the data of the vertices, to match the decoded triangles.
  renumbering: Renumbering,
  // For each decoded triangle, its position in the list that was encoded.
  triangle_order: List<u32>,
}

pub data Decoded { header: Header, triangles: List<Triangle>, groups: List<Group> }

// `unknown_vertex` has the position of the first triangle that names a vertex past the count.
pub type Unencodable = unknown_vertex(Size) | too_many_triangles

Unencodable is Shown {
  fn text(self) -> Text {
    match self {
      :unknown_vertex(at) => "triangle {at} names a vertex that isn't below the vertex count"
      :too_many_triangles => "a stream can't have more than {max_triangle_count} triangles"
    }
  }
}

// There isn't one group number for each triangle.
pub data WrongGroupCount { triangle_count: Size, number_count: Size }

WrongGroupCount is Shown {
  fn text(self) -> Text {
    "expected a group number for each of {@triangle_count} triangles, but got {@number_count}"
  }
}

// Encodes triangles whose vertices are numbered below `vertex_count`. They'll be decoded in another
// order and with new vertex numbers, and each may start from another corner, but faces the same
// way. With `aligned`, the stream is padded by up to three bytes, to a multiple of four.
pub fn encode(triangles: [Triangle], vertex_count: VertexCount, aligned: Bool = false) -> Encoded
    fails Unencodable {
  claim never panics
  claim terminates
  claim if fails problem {
    refusal_of(triangles, vertex_count) == problem
  } else {
    refusal_of(triangles, vertex_count) is none
  }

  claim if succeeds { result.keeps_promise(triangles, vertex_count) }

  // All of the triangles are in group 0.
  claim if succeeds {
    rows_in(result.bytes) == one_group(triangles.size, result.renumbering.used_count)
  }

  check_mesh(triangles, vertex_count)
  triangle_order = walk_order(triangles, vertex_count)

  // Pruning would remove this, but importers have to find this proof again (AGENTS.md).
  prove every at in triangle_order { at < triangles.size }
  ordered = triangle_order.map(at => triangles[at])
  (bytes, numbers) = write_stream(ordered, vertex_count)
  proof stream.plain_stream_is_one_group(bytes)
  assemble(bytes, numbers, triangle_order, aligned, proof_only(triangles))
}

// Does what `encode` does, given a group number for each triangle. Groups will be decoded whole, in
// rising order of number. It also returns the table, with a row for each group that has triangles.
pub fn encode_grouped(
  triangles: [Triangle],
  vertex_count: VertexCount,
  group_numbers: [u32],
  aligned: Bool = false,
) -> (Encoded, List<Group>) fails WrongGroupCount | Unencodable {
  claim never panics
  claim terminates
  claim if group_numbers.size != triangles.size {
    fails WrongGroupCount(counts)
      and counts.triangle_count == triangles.size
      and counts.number_count == group_numbers.size
  } else if refusal_of(triangles, vertex_count) is some(refusal) {
    fails Unencodable(problem) and problem == refusal
  } else {
    succeeds
  }

  claim if succeeds { result.0.keeps_promise(triangles, vertex_count) }

  // The receiver gets the same table, and each triangle is in the group that it was given.
  claim if succeeds { rows_in(result.0.bytes) == result.1 }
  claim if succeeds {
    every row in result.1 {
      every at in row.first..row.first + row.triangle_count {
        group_numbers[result.0.triangle_order[at]] == row.number
      }
    }
  }

  if group_numbers.size != triangles.size {
    fail WrongGroupCount { triangle_count: triangles.size, number_count: group_numbers.size }
  }

  check_mesh(triangles, vertex_count)
  (triangle_order, labels) = group_order(triangles, vertex_count, group_numbers)
  ordered = triangle_order.map(at => triangles[at])
  (bytes, numbers, rows) = write_grouped_stream(ordered, vertex_count, labels)
  (assemble(bytes, numbers, triangle_order, aligned, proof_only(triangles)), rows)
}

fn check_mesh(triangles: [Triangle], vertex_count: VertexCount) fails Unencodable {
  claim if fails problem {
    refusal_of(triangles, vertex_count) == problem
  } else {
    refusal_of(triangles, vertex_count) is none and are_below(triangles, vertex_count)
  }

  if triangles.size > max_triangle_count { fail :too_many_triangles }
  for at, triangle in triangles {
    if max(triangle[0], max(triangle[1], triangle[2])) >= vertex_count { fail :unknown_vertex(at) }
  }
}

// The last step of encoding, with groups or without. It's given the triangles' unaligned stream.
fn assemble(
  take bytes: List<u8>,
  take numbers: Renumbering,
  take triangle_order: List<u32>,
  aligned: Bool,
  triangles: ProofOnly<List<Triangle>>,
) -> Encoded {
  proved require triangle_order.size == triangles.size and lists_each_once(triangle_order)
  proved require are_encoded(
    triangle_order.map(at => triangles[at]),
    numbers.new_numbers.size,
    bytes,
    numbers,
  )
  proved require bytes.first() is some(1..=2)

  claim never panics
  claim result.keeps_promise(triangles, old numbers.new_numbers.size)
  claim rows_in(result.bytes) == rows_in(old bytes)

  proof stream.aligned_form_holds_the_same(bytes)
  if aligned { align(edit bytes) }
  proof stream.header_is_kept(bytes)
  Encoded { bytes, renumbering: numbers, triangle_order }
}

// Decodes a whole stream. The result has at most eight triangles for each byte.
pub fn decode(bytes: [u8]) -> List<Triangle> fails Damaged {
  claim never panics
  claim terminates
  claim if fails problem { problem_in(bytes) == problem }
  claim if succeeds { problem_in(bytes) is none and result == triangles_in(bytes) }
  claim if succeeds { result.size <= 8 * bytes.size } by { stream.header_is_kept(bytes) }

  var reader = Decoder.new(), triangles = List<Triangle>()
  reader.push(bytes, edit triangles)
  reader.finish()
  triangles
}

// Decodes a whole stream, with its counts and its table. One that was encoded without groups has a
// single group numbered 0, or none if it has no triangles.
pub fn decode_grouped(bytes: [u8]) -> Decoded fails Damaged {
  claim never panics
  claim terminates
  claim if fails problem { problem_in(bytes) == problem }
  claim if succeeds {
    problem_in(bytes) is none and header_in(bytes) == result.header
  }

  claim if succeeds {
    result.triangles == triangles_in(bytes) and result.groups == rows_in(bytes)
  }

  claim if succeeds { is_whole_table(result.groups, result.triangles) } by {
    stream.header_is_kept(bytes)
    stream.groups_are_sound(bytes)
  }

  var reader = Decoder.new(), triangles = List<Triangle>(), rows = List<Group>()
  reader.push_grouped(bytes, edit triangles, edit rows)
  reader.finish()
  counts = reader.header() else panic("a whole stream has a header")
  Decoded { header: counts, triangles, groups: rows }
}

// The rest of this file says what the claims on `encode` and `encode_grouped` mean.

// Why a mesh can't be encoded, or none if it can.
pub spec fn refusal_of(triangles: [Triangle], vertex_count: Int) -> Unencodable? {
  if triangles.size > max_triangle_count { return :too_many_triangles }
  :unknown_vertex(try triangles.find_where(triangle => any vertex in triangle {
    vertex >= vertex_count
  }))
}

// All that's promised of an encoded mesh, with groups or without. It says what the bytes hold,
// which `decode` claims to return. proofs/promises.stet says the same of the real calls. A claim
// here mustn't call `decode`, as publishing can't show that it returns, and so wouldn't pass it on.
pub spec fn Encoded.keeps_promise(self, triangles: [Triangle], vertex_count: Int) -> Bool {
  decoded = triangles_in(@bytes)

  // The stream is whole, and has the mesh's counts and each triangle once, facing the same way.
  comes_back = problem_in(@bytes) is none
    and @triangle_order.size == triangles.size
    and lists_each_once(@triangle_order)
    and @gives_back(triangles, decoded)
    and header_in(@bytes) is some(counts)
    and counts.vertex_count == vertex_count
    and counts.triangle_count == triangles.size

  // The decoded triangles use the vertices 0, 1, 2… in that order, and the unused ones follow.
  is_renumbered = @renumbering.new_numbers.size == vertex_count
    and is_in_first_use_order(decoded)
    and vertex_span(decoded) == @renumbering.used_count
    and @renumbering.puts_unused_last(triangles)

  is_shortest = every at, triangle in decoded { takes_fewest_bits(@bytes, at, triangle) }
  comes_back and is_renumbered and is_shortest
}

// Whether each decoded triangle is the one that `triangle_order` says, with its corners' new
// numbers and in the same winding direction.
pub spec fn Encoded.gives_back(self, triangles: [Triangle], decoded: [Triangle]) -> Bool {
  decoded.size == triangles.size and every at, triangle in decoded {
    @expected(triangles, at) is some(expected) and is_rotation(triangle, expected)
  }
}

pub spec fn Encoded.expected(self, triangles: [Triangle], at: Int) -> Triangle? {
  [a, b, c] = try triangles.get(try @triangle_order.get(at))
  numbers = @renumbering.new_numbers
  [try numbers.get(a), try numbers.get(b), try numbers.get(c)]
}
