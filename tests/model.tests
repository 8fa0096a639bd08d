// Checks the package against a slow reader that was written from FORMAT.md, and shares no code
// with it. The reader keeps every triangle, and works on bits spelled as text.
import triangles { Decoder, Triangle, decode, encode }
import ../samples/shapes { Shape }

type Few = u32 where it < 7

data OutOfBits {}
data NamesNothing {}

type Bits { text: Text, at: Int = 0 }

fn Bits.new(bytes: [u8]) -> Bits {
  Bits { text: List.filled_by(8 * bytes.size, at => "{(bytes[at / 8] >> (at % 8)) & 1}").join("") }
}

// Takes the code if it's next.
fn Bits.skip(edit self, code: Str) -> Bool {
  rest = @text[@at..]
  if rest.size < code.size and code.starts_with(rest) { fail OutOfBits {} }
  if not rest.starts_with(code) { return false }
  @at += code.size
  true
}

fn Bits.fixed(edit self, width: Int) -> Int {
  var value = 0
  for place in 0..width {
    if @skip("1") { value += 1 << place } else { @at += 1 }
  }

  value
}

fn Bits.number(edit self) -> Int {
  n = @fixed(4)
  @fixed(2 * n + 2)
}

// Both lists have the newest first.
type Model {
  vertex_count: Int,
  faces: List<[Int; 3]> = [],
  edges: List<(Int, Int)> = [],
  vertices: List<Int> = List.filled(16, 0),
  used: Int = 0,
}

// No test here has enough vertices for one to lose its fan.
fn Model.fan(self, vertex: Int) -> Int {
  var fan = 0
  for face in @faces {
    for k in 0..3 {
      if face[k] == vertex { fan ^= face[(k + 1) % 3] ^ face[(k + 2) % 3] }
    }
  }

  fan
}

fn Model.check_used(self, vertex: Int) -> Int {
  if vertex >= @used { fail NamesNothing {} }
  vertex
}

fn Model.corner(edit self, edit bits: Bits, previous: Int) -> Int {
  if bits.skip("0") {
    if @used == @vertex_count { fail NamesNothing {} }
    @used += 1
    return @used - 1
  }

  if bits.skip("10") { return @check_used(@vertices[bits.fixed(4)]) }
  expect bits.skip("11")
  number = bits.number()
  offset = if number % 2 == 0 { number / 2 } else { -(number + 1) / 2 }
  @check_used((previous + offset).floor_mod(1 << 32))
}

fn Model.read(edit self, edit bits: Bits) {
  if bits.skip("11111") {
    a = @corner(edit bits, @vertices[0])
    b = @corner(edit bits, a)
    c = @corner(edit bits, b)
    @add([a, b, c], [(c, b), (a, c), (b, a)] + @edges, [c, b, a])
    return
  }

  // The two short codes are abbreviations, so they're read as the tips that they stand for.
  if bits.skip("0") {
    var tip = Bits { text: "00" }
    @read_tip(0, edit tip)
  } else if bits.skip("10") {
    var tip = Bits { text: "110" }
    @read_tip(0, edit tip)
  } else if bits.skip("110") {
    @read_tip(0, edit bits)
  } else if bits.skip("1110") {
    @read_tip(1, edit bits)
  } else {
    expect bits.skip("11110")
    age = bits.fixed(4)
    @read_tip(age, edit bits)
  }
}

fn Model.read_tip(edit self, age: Int, edit bits: Bits) {
  (a, b) = @edges.get(age) else fail NamesNothing {}
  (right, left) = (@fan(b) ^ a, @fan(a) ^ b)
  was_used = @used
  c = if bits.skip("0") {
    @corner(edit bits, b)
  } else if bits.skip("10") {
    @check_used(@fan(@check_used(right)) ^ b)
  } else if bits.skip("110") {
    @check_used(right)
  } else {
    expect bits.skip("111")
    @check_used(left)
  }

  var edges = copy @edges[age + 1..]
  if c != left or c == was_used { edges.insert(0, (a, c)) }
  if c != right or c == was_used { edges.insert(0, (c, b)) }
  @add([a, b, c], edges, [c])
}

fn Model.add(edit self, face: [Int; 3], edges: [(Int, Int)], vertices: [Int]) {
  @faces.push(face)
  @edges = copy edges.first_items(16)
  @vertices = copy (vertices + @vertices).first_items(16)
}

fn Model.triangles(self) -> List<Triangle> {
  @faces.map(face => [u32(face[0]), u32(face[1]), u32(face[2])])
}

// Returns the fewest bits that any form would take, for any rotation of the face.
fn Model.fewest_bits(self, face: [Int; 3]) -> Int {
  var sizes = List<Int>()
  for k in 0..3 {
    (a, b, c) = (face[k], face[(k + 1) % 3], face[(k + 2) % 3])
    for first in @corner_sizes(a, @vertices[0], @used) {
      for second in @corner_sizes(b, a, max(@used, a + 1)) {
        for third in @corner_sizes(c, b, max(@used, max(a, b) + 1)) {
          sizes.push(5 + first + second + third)
        }
      }
    }

    for age, edge in @edges {
      if edge != (a, b) { continue }
      edge_size = if age == 0 { 3 } else if age == 1 { 4 } else { 9 }
      right = @fan(b) ^ a
      for size in @corner_sizes(c, b, @used) { sizes.push(edge_size + 1 + size) }
      if age == 0 and c == @used { sizes.push(1) }
      if c >= @used { continue }
      if age == 0 and c == right { sizes.push(2) }
      if right < @used and c == @fan(right) ^ b { sizes.push(edge_size + 2) }
      if c == right or c == @fan(a) ^ b { sizes.push(edge_size + 3) }
    }
  }

  sizes.min() else panic("the face was just read, so it has a form")
}

fn Model.corner_sizes(self, vertex: Int, previous: Int, used: Int) -> List<Int> {
  if vertex >= used {
    return if vertex == used { [1] } else { [] }
  }

  var sizes: List<Int> = if @vertices.has(vertex) { [6] } else { [] }
  for n in 0..16 {
    reach = 1 << (2 * n + 1)
    if -reach <= vertex - previous < reach { return sizes + [6 + 2 * n + 2] }
  }

  sizes
}

// Reads an encoded mesh with the model, and gives the real decoder one byte at a time beside it.
fn expect_model_agrees(faces: [Triangle], vertex_count: Int) {
  bytes = encode(faces, vertex_count).bytes
  var bits = Bits.new(bytes)
  expect bits.fixed(8) == 1
  expect bits.number() == vertex_count
  expect bits.number() == faces.size

  var model = Model { vertex_count }, ends = List<Int>()
  for at in 0..faces.size {
    (before, start) = (copy model, bits.at)
    model.read(edit bits)
    expect bits.at - start == before.fewest_bits(model.faces[at])
    ends.push(bits.at)
  }

  expect bytes.size == bits.at.ceil_div(8)
  expect decode(bytes) == model.triangles()

  var decoder = Decoder.new(), arrived = List<Triangle>()
  for at, byte in bytes {
    decoder.push([byte], edit arrived)
    expect arrived.size == ends.count(end => end <= 8 * (at + 1))
  }

  expect arrived == model.triangles()
}

test "any triangles take their shortest forms, and arrive with their last bit" (
  corners: List<(Few, Few, Few)>,
) {
  expect_model_agrees(corners.map(((a, b, c)) => [a, b, c]), 8)
}

test "every sample shape takes its shortest forms, and arrives with its last bits" {
  mesh = each(Shape.all).mesh(each(2, 9))
  expect_model_agrees(mesh.triangles, mesh.vertex_count)
}

test "bits that no encoder wrote mean the same to both readers" (body: List<u8>) {
  // This says that there are 60 vertices and 255 triangles, and has two loose ones.
  start: List<u8> = [1, 0b1100_0010, 0b11_0011_11, 0b11_111111, 0b11_000_111, 0b00_000_111]
  bytes = start + body.first_items(20)
  var bits = Bits.new(bytes), model = Model { vertex_count: 60 }
  expect (bits.fixed(8), bits.number(), bits.number()) == (1, 60, 255)
  loop {
    model.read(edit bits) catch _ { break }
  }

  var decoder = Decoder.new(), arrived = List<Triangle>()
  decoder.push(bytes, edit arrived) catch :bad_triangle(at) { expect at == model.faces.size }
  expect arrived.size >= 2 and arrived == model.triangles()
}
