// Measures size and speed on each sample shape, and fails if a triangle doesn't come back.
// Its argument is the number of squares along a grid's side, and 1000 gives two million triangles.
import triangles { Decoder, Encoded, Triangle, encode }
import ../samples/shapes { Mesh, Shape }

// The size of a packet, to decode the way that a download would.
const piece_size = 1400

data Mismatch { shape: Shape }

fn measure(shape: Shape, side: Size) {
  mesh = shape.mesh(side)
  start = Clock.monotonic()
  encoded = encode(mesh.triangles, mesh.vertex_count)
  encoded_at = Clock.monotonic()
  decoded = decode_in_pieces(encoded.bytes)
  decoded_at = Clock.monotonic()
  if not came_back(mesh, encoded, decoded) { fail Mismatch { shape } }

  count = F64(mesh.triangles.size)
  print_row(
    shape.title,
    (8.0 * F64(encoded.bytes.size) / count).to_fixed(2),
    ((encoded_at - start).float_seconds() * 1e9 / count).to_fixed(0),
    ((decoded_at - encoded_at).float_seconds() * 1e9 / count).to_fixed(0),
  )
}

fn decode_in_pieces(bytes: [u8]) -> List<Triangle> {
  var decoder = Decoder.new(), faces = List<Triangle>()
  for piece in bytes.chunks(piece_size) { decoder.push(piece, edit faces) }
  decoder.finish()
  faces
}

fn came_back(mesh: Mesh, encoded: Encoded, decoded: [Triangle]) -> Bool {
  if decoded.size != mesh.triangles.size { return false }

  old_numbers = encoded.renumbering.old_numbers
  var is_seen = List.filled(decoded.size, false)
  for at, face in decoded {
    source = encoded.triangle_order[at]
    (a, b, c) = (old_numbers[face[0]], old_numbers[face[1]], old_numbers[face[2]])
    if is_seen[source] or not [[a, b, c], [b, c, a], [c, a, b]].has(mesh.triangles[source]) {
      return false
    }

    is_seen[source] = true
  }

  true
}

fn print_row(title: Str, bits: Str, encoding: Str, decoding: Str) {
  Console.print(
    "{title.pad_end(40)}{bits.pad_start(8)}{encoding.pad_start(12)}{decoding.pad_start(12)}"
  )
}

fn main() -> u8 {
  side = Env.args().first()?.to_int() else 0
  if side < 2 {
    Log.line("usage: bench SIDE, where SIDE is at least 2")
    return 2
  }

  print_row("For each triangle", "bits", "encode ns", "decode ns")
  for shape in Shape.all { measure(shape, side) }
  0
}
