// Claims about several calls together. Each function makes the real calls, as a user would.
import triangles { Damaged, Decoder, Group, Triangle, VertexCount, decode, encode }
import ../src/stream { problem_in, rows_in, triangles_in }

// However any bytes are split, pushing the pieces ends just as decoding them whole does.
pub fn decode_pieces(pieces: [List<u8>]) -> List<Triangle> fails Damaged {
  spec whole = joined(pieces)

  claim if fails problem { problem_in(whole) == problem }
  claim if succeeds { problem_in(whole) is none and result == triangles_in(whole) }

  var decoder = Decoder.new(), arrived = List<Triangle>()
  for at, piece in pieces {
    invariant decoder.received == joined(pieces[..at]) and arrived == triangles_in(decoder.received)

    decoder.push(piece, edit arrived) catch _ {}  // `finish` has to report it again.
  }

  decoder.finish()
  arrived
}

// It gives the same rows too, each once, even if the bytes are damaged or cut short.
pub fn rows_of_pieces(pieces: [List<u8>]) -> List<Group> {
  claim result == rows_in(joined(pieces))

  var decoder = Decoder.new(), arrived = List<Triangle>(), rows = List<Group>()
  for at, piece in pieces {
    invariant decoder.received == joined(pieces[..at]) and rows == rows_in(decoder.received)

    decoder.push_grouped(piece, edit arrived, edit rows) catch _ {}
  }

  rows
}

pub spec fn joined(pieces: [List<u8>]) -> [u8] { pieces.flat_map(piece => piece) }

// A stream that's cut short anywhere is never taken for a whole one.
pub proof fn cut_stream_is_refused(bytes: [u8], size: Int) {
  require 0 <= size < bytes.size

  claim if decode(bytes) succeeds { decode(bytes[..size]) fails :truncated }

  if problem_in(bytes) is none { stream.cut_stream_is_truncated(bytes, size) }
}

// Each decoded triangle finds the data that its original had, in the same winding direction.
pub proof fn corners_keep_their_data(faces: [Triangle], items: [Int], vertex_count: VertexCount) {
  require items.size == vertex_count

  claim if encode(faces, vertex_count) returns encoded {
    moved = encoded.renumbering.apply(items)
    every at, decoded in decode(encoded.bytes) {
      face = faces[encoded.triangle_order[at]]
      any turn in 0..3 {
        every corner in 0..3 { moved[decoded[corner]] == items[face[(corner + turn) % 3]] }
      }
    }
  }
}
