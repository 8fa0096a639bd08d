// Measures size and speed on each sample shape, and fails if a triangle doesn't come back.
// Its argument is the number of squares along a grid's side, and 1000 gives two million triangles.
import random
import triangles { Encoded, Group, Triangle, encode, encode_grouped }
import ../samples/receiver { Call, decode_pieces, split }
import ../samples/shapes { Mesh, Shape, blocks }

// The size of a packet, to decode the way that a download would.
const piece_size = 1400

data Mismatch { title: Text }

// Encodes the mesh with groups if it's given their numbers, and returns the table that arrived.
fn measure(title: Str, mesh: Mesh, numbers: [u32]? = none, aligned: Bool = false) -> List<Group> {
  start = Clock.monotonic()
  (encoded, sent_rows) = if numbers is some(given) {
    encode_grouped(mesh.triangles, mesh.vertex_count, given, aligned)
  } else {
    (encode(mesh.triangles, mesh.vertex_count, aligned), [])
  }

  encoded_at = Clock.monotonic()
  call: Call = if numbers is none { :push } else { :push_grouped }
  received = decode_pieces(split(encoded.bytes, piece_size), call)
  decoded_at = Clock.monotonic()

  is_right = came_back(mesh, encoded, received.triangles)
    and received.rows == sent_rows
    and (if numbers is some(given) { kept_groups(given, encoded, received.rows) } else { true })
    and (not aligned or encoded.bytes.size % 4 == 0)
  if not is_right { fail Mismatch { title } }

  report(title, encoded, encoded_at - start, decoded_at - encoded_at)
  received.rows
}

fn measure_grouped_grids(side: Size) {
  grid = Shape.grid.mesh(side)
  var rng = random.new(1)
  scattered = grid.triangles.map(_ => u32(rng.below(40)))
  _ = measure("grid in groups of 16 by 16 squares", grid, blocks(side))
  _ = measure("grid dealt at random into 40 groups", grid, scattered)
}

fn measure_aligned_grids(side: Size) {
  grid = Shape.grid.mesh(side)
  _ = measure("aligned grid", grid, aligned: true)
  _ = measure("aligned grid in groups of 16 by 16", grid, blocks(side), aligned: true)
}

// The groups are numbered against the order of the list, over most of the range of a u32.
fn measure_fan_of_groups(count: Size) {
  title = "fan with a group for each triangle"
  step = 4_000_000_000 / count
  faces: List<Triangle> = List.filled_by(count, n => [0, u32(n + 1), u32(n + 2)])
  numbers = List.filled_by(count, n => u32(step * (count - 1 - n)))
  rows = measure(title, Mesh { triangles: faces, vertex_count: count + 2 }, numbers)
  expected = List.filled_by(count, n => {
    Group { number: u32(step * n), first: n, triangle_count: 1, vertices_needed: n + 3 }
  })

  if rows != expected { fail Mismatch { title } }
}

fn came_back(mesh: Mesh, encoded: Encoded, decoded: [Triangle]) -> Bool {
  if decoded.size != mesh.triangles.size { return false }

  old_numbers = encoded.renumbering.old_numbers
  var is_seen = List.filled(decoded.size, false)
  for at, face in decoded {
    source = encoded.triangle_order[at]
    (a, b, c) = (old_numbers[face[0]], old_numbers[face[1]], old_numbers[face[2]])
    if is_seen[source] or not [[a, b, c], [b, c, a], [c, a, b]].has(mesh.triangles[source]) {
      return false
    }

    is_seen[source] = true
  }

  true
}

fn kept_groups(numbers: [u32], encoded: Encoded, rows: [Group]) -> Bool {
  rows.flat_map(row => List.filled(row.triangle_count, row.number))
    == encoded.triangle_order.map(at => numbers[at])
}

fn report(title: Str, encoded: Encoded, encoding: Duration, decoding: Duration) {
  count = F64(encoded.triangle_order.size)
  print_row(
    title,
    (8.0 * F64(encoded.bytes.size) / count).to_fixed(2),
    (encoding.float_seconds() * 1e9 / count).to_fixed(0),
    (decoding.float_seconds() * 1e9 / count).to_fixed(0),
  )
}

fn print_row(title: Str, bits: Str, encoding: Str, decoding: Str) {
  Console.print(
    "{title.pad_end(40)}{bits.pad_start(8)}{encoding.pad_start(12)}{decoding.pad_start(12)}"
  )
}

fn main() -> u8 {
  side = Env.args().first()?.to_int() else 0
  if side < 2 {
    Log.line("usage: bench SIDE, where SIDE is at least 2")
    return 2
  }

  print_row("For each triangle", "bits", "encode ns", "decode ns")
  for shape in Shape.all { _ = measure(shape.title, shape.mesh(side)) }
  measure_grouped_grids(side)
  measure_fan_of_groups(side * side)
  measure_aligned_grids(side)
  0
}
