// A program that uses the package. It sends a hill in small packets, and the receiver measures as
// much of the surface as has arrived.
import triangles { Decoder, Triangle }

const width = 101
const packet_size = 800

data Point { x: F64, y: F64, z: F64 }

fn hill_points() -> List<Point> {
  List.filled_by(width * width, at => {
    (x, y) = (F64(at % width) - 50.0, F64(at / width) - 50.0)
    Point { x, y, z: 30.0 * (-(x * x + y * y) / 800.0).exp() }
  })
}

fn hill_faces() -> List<Triangle> {
  var faces = List<Triangle>()
  for row in 0..width - 1 {
    for column in 0..width - 1 {
      corner = u32(row * width + column)
      faces.push([corner, corner + 1, corner + width + 1])
      faces.push([corner, corner + width + 1, corner + width])
    }
  }

  faces
}

fn area(face: Triangle, points: [Point]) -> F64 {
  (a, b, c) = (points[face[0]], points[face[1]], points[face[2]])
  u = Point { x: b.x - a.x, y: b.y - a.y, z: b.z - a.z }
  v = Point { x: c.x - a.x, y: c.y - a.y, z: c.z - a.z }
  (x, y, z) = (u.y * v.z - u.z * v.y, u.z * v.x - u.x * v.z, u.x * v.y - u.y * v.x)
  (x * x + y * y + z * z).sqrt() / 2.0
}

fn receive(bytes: [u8], points: [Point]) {
  var decoder = Decoder.new(), faces = List<Triangle>(), count = 0, total = 0.0
  for packet in bytes.chunks(packet_size) {
    faces.clear()
    decoder.push(packet, edit faces)

    // Decoded triangles stay below the stream's own vertex count, so it has to match our data.
    if decoder.header() is some(header) and header.vertex_count != points.size {
      fail triangles.WrongSize { vertex_count: header.vertex_count, item_count: points.size }
    }

    for face in faces { total += area(face, points) }
    count += faces.size
    Console.print("Received {count} triangles, with an area of {total.to_fixed(1)}")
  }

  decoder.finish()  // This fails if the stream was cut short.
}

fn main() {
  (points, faces) = (hill_points(), hill_faces())
  var total = 0.0
  for face in faces { total += area(face, points) }

  encoded = triangles.encode(faces, points.size)
  Console.print("Sending {faces.size} triangles, with an area of {total.to_fixed(1)}")
  Console.print("They take {encoded.bytes.size} bytes in place of {12 * faces.size}")
  receive(encoded.bytes, encoded.renumbering.apply(points))
}
