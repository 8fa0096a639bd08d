// What a user is told of a stream that's cut short.
import triangles { Damaged, Triangle, decode, decode_grouped, encode, encode_grouped }
import ../samples/receiver { push_pieces, split }
import ./helpers/meshes { DrawnGroups }

fn is_cut_short(problem: Damaged) -> Bool {
  problem is :truncated and "{problem}" == "the stream is cut short, or has lost its padding"
}

// Expects the bytes to be refused, whole and in pieces, and returns the triangles that came.
fn yielded_before_cut(bytes: [u8], piece_size: Int) -> List<Triangle> {
  expect decode(bytes) fails problem and is_cut_short(problem)

  received = push_pieces(split(bytes, piece_size))
  expect received.decoder.finish() fails problem and is_cut_short(problem)
  received.triangles
}

test "a stream gets a true message, whether it has lost triangles or only padding" {
  size = each(1..=5)
  expect yielded_before_cut([0x03, 0x81, 0x41, 0x1f, 0x0e], size)
    == [[0, 1, 2], [2, 1, 3], [2, 3, 4], [4, 3, 5]]
  expect yielded_before_cut([0x01, 0x81, 0x41, 0x1f], size) == [[0, 1, 2]]
  expect yielded_before_cut([0x03, 0x51, 0x00], size).is_empty()
}

test "any stream gets that message, wherever it's cut" (drawn: DrawnGroups<7>, aligned: Bool) {
  faces = drawn.faces()
  grouped = encode_grouped(faces, 7, drawn.numbers(), aligned).0
  for bytes in [encode(faces, 7, aligned).bytes, grouped.bytes] {
    for size in 0..bytes.size {
      arrived = yielded_before_cut(bytes[..size], 3)
      expect arrived == decode(bytes)[..arrived.size]
      expect decode_grouped(bytes[..size]) fails problem and is_cut_short(problem)
    }
  }
}
