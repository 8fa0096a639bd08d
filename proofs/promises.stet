// Claims about several calls together. Each function makes the real calls, as a user would.
import triangles {
  Damaged, Decoder, Encoded, Group, Triangle, VertexCount, decode, decode_grouped, encode,
  encode_grouped,
}
import ../src/stream { one_group, problem_in, rows_in, triangles_in }

// The decoders accept what `encode` writes, and return the triangles that `keeps_promise` speaks
// of.
pub proof fn mesh_comes_back(faces: [Triangle], vertex_count: VertexCount, aligned: Bool) {
  claim if encode(faces, vertex_count, aligned) returns encoded {
    decode(encoded.bytes) == triangles_in(encoded.bytes)
      and encoded.gives_back(faces, decode(encoded.bytes))
      and decode_grouped(encoded.bytes).groups
        == one_group(faces.size, encoded.renumbering.used_count)
  }
}

// So they do for `encode_grouped`, and the receiver gets the sender's table.
pub proof fn grouped_mesh_comes_back(
  faces: [Triangle],
  vertex_count: VertexCount,
  group_numbers: [u32],
  aligned: Bool,
) {
  claim if encode_grouped(faces, vertex_count, group_numbers, aligned) returns (encoded, rows) {
    decode(encoded.bytes) == triangles_in(encoded.bytes)
      and encoded.gives_back(faces, decode(encoded.bytes))
      and decode_grouped(encoded.bytes).groups == rows
  }
}

// However any bytes are split, pushing the pieces ends just as decoding them whole does.
pub fn decode_pieces(pieces: [List<u8>]) -> List<Triangle> fails Damaged {
  spec whole = joined(pieces)

  claim if fails problem { problem_in(whole) == problem }
  claim if succeeds { problem_in(whole) is none and result == triangles_in(whole) }

  var decoder = Decoder.new(), arrived = List<Triangle>()
  for at, piece in pieces {
    invariant decoder.received == joined(pieces[..at]) and arrived == triangles_in(decoder.received)

    decoder.push(piece, edit arrived) catch _ {}  // `finish` has to report it again.
  }

  decoder.finish()
  arrived
}

// It gives the same rows too, each once, even if the bytes are damaged or cut short.
pub fn rows_of_pieces(pieces: [List<u8>]) -> List<Group> {
  claim result == rows_in(joined(pieces))

  var decoder = Decoder.new(), arrived = List<Triangle>(), rows = List<Group>()
  for at, piece in pieces {
    invariant decoder.received == joined(pieces[..at]) and rows == rows_in(decoder.received)

    decoder.push_grouped(piece, edit arrived, edit rows) catch _ {}
  }

  rows
}

pub spec fn joined(pieces: [List<u8>]) -> [u8] { pieces.flat_map(piece => piece) }

// A stream that's cut short anywhere is never taken for a whole one.
pub proof fn cut_stream_is_refused(bytes: [u8], size: Int) {
  require 0 <= size < bytes.size

  claim if decode(bytes) succeeds { decode(bytes[..size]) fails :truncated }

  if problem_in(bytes) is none { stream.cut_stream_is_truncated(bytes, size) }
}

// Asking for alignment pads the stream to a multiple of four, and changes nothing else.
pub proof fn alignment_only_pads(faces: [Triangle], vertex_count: VertexCount) {
  claim if encode(faces, vertex_count) returns unaligned {
    encode(faces, vertex_count, aligned: true) returns aligned
      and is_only_padded(aligned, unaligned)
      and decode_grouped(aligned.bytes) == decode_grouped(unaligned.bytes)
  }

  claim if encode(faces, vertex_count) fails problem {
    encode(faces, vertex_count, aligned: true) fails same and same == problem
  }

  if encode(faces, vertex_count) returns unaligned {
    stream.aligned_form_holds_the_same(unaligned.bytes)
  }
}

pub proof fn grouped_alignment_only_pads(
  faces: [Triangle],
  vertex_count: VertexCount,
  group_numbers: [u32],
) {
  claim if encode_grouped(faces, vertex_count, group_numbers) returns (unaligned, rows) {
    encode_grouped(faces, vertex_count, group_numbers, aligned: true) returns (aligned, same_rows)
      and is_only_padded(aligned, unaligned)
      and same_rows == rows
      and decode_grouped(aligned.bytes) == decode_grouped(unaligned.bytes)
  }

  if encode_grouped(faces, vertex_count, group_numbers) returns (unaligned, _) {
    stream.aligned_form_holds_the_same(unaligned.bytes)
  }
}

pub spec fn is_only_padded(aligned: Encoded, unaligned: Encoded) -> Bool {
  aligned.bytes.size % 4 == 0
    and 0 <= aligned.bytes.size - unaligned.bytes.size <= 3
    and aligned.renumbering == unaligned.renumbering
    and aligned.triangle_order == unaligned.triangle_order
}

// Each decoded triangle finds the data that its original had, in the same winding direction.
pub proof fn corners_keep_their_data(
  faces: [Triangle],
  items: [Int],
  vertex_count: VertexCount,
  aligned: Bool,
) {
  require items.size == vertex_count

  claim if encode(faces, vertex_count, aligned) returns encoded {
    have_same_data(
      decode(encoded.bytes),
      encoded.renumbering.apply(items),
      encoded.triangle_order,
      faces,
      items,
    )
  }

  if encode(faces, vertex_count, aligned) returns encoded { data_follows(encoded, faces, items) }
}

pub proof fn grouped_corners_keep_their_data(
  faces: [Triangle],
  items: [Int],
  vertex_count: VertexCount,
  group_numbers: [u32],
  aligned: Bool,
) {
  require items.size == vertex_count

  claim if encode_grouped(faces, vertex_count, group_numbers, aligned) returns (encoded, _) {
    have_same_data(
      decode(encoded.bytes),
      encoded.renumbering.apply(items),
      encoded.triangle_order,
      faces,
      items,
    )
  }

  if encode_grouped(faces, vertex_count, group_numbers, aligned) returns (encoded, _) {
    data_follows(encoded, faces, items)
  }
}

// Whether each decoded triangle has, from one of its corners, the items of the face that it was.
pub spec fn have_same_data(
  decoded: [Triangle],
  moved: [Int],
  order: [u32],
  faces: [Triangle],
  items: [Int],
) -> Bool {
  opaque

  every at, triangle in decoded {
    order.get(at) is some(source) and faces.get(source) is some(face) and any turn in 0..3 {
      every corner in 0..3 {
        moved.get(triangle[corner]) is some(item) and items.get(face[(corner + turn) % 3]) == item
      }
    }
  }
}

proof fn data_follows(encoded: Encoded, faces: [Triangle], items: [Int]) {
  spec decoded = triangles_in(encoded.bytes)

  claim if encoded.gives_back(faces, decoded) and encoded.renumbering.apply(items) returns moved {
    have_same_data(decoded, moved, encoded.triangle_order, faces, items)
  }
}
