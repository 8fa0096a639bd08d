// A slow reader that was written from FORMAT.md. It keeps every triangle, and works on bits spelled
// as text. It takes only types from the package, and must never share code with it, or one slip
// would change both.
import triangles { Damaged, Group, GroupLabel, Triangle }

pub data OutOfBits {}
pub data NamesNothing {}
pub data BadGroup {}

pub data Bits { text: Text, at: Int = 0 }

pub fn Bits.new(bytes: [u8]) -> Bits {
  Bits { text: List.filled_by(8 * bytes.size, at => "{(bytes[at / 8] >> (at % 8)) & 1}").join("") }
}

// Takes the code if it's next.
fn Bits.skip(edit self, code: Str) -> Bool {
  rest = @text[@at..]
  if rest.size < code.size and code.starts_with(rest) { fail OutOfBits {} }
  if not rest.starts_with(code) { return false }
  @at += code.size
  true
}

pub fn Bits.fixed(edit self, width: Int) -> Int {
  var value = 0
  for place in 0..width {
    if @skip("1") { value += 1 << place } else { @at += 1 }
  }

  value
}

pub fn Bits.number(edit self) -> Int {
  n = @fixed(4)
  @fixed(2 * n + 2)
}

// How a corner or a tip names its vertex.
type Name = new | recent(Int) | offset(Int) | right | second_right | left

fn Bits.corner(edit self) -> Name {
  if @skip("0") { return :new }
  if @skip("10") { return :recent(@fixed(4)) }
  expect @skip("11")
  number = @number()
  :offset(if number % 2 == 0 { number / 2 } else { -(number + 1) / 2 })
}

fn Bits.tip(edit self) -> Name {
  if @skip("0") { return @corner() }
  if @skip("10") { return :second_right }
  if @skip("110") { return :right }
  expect @skip("111")
  :left
}

// Returns the age of the edge, and the tip.
fn Bits.attached(edit self) -> (Int, Name) {
  if @skip("0") { return (0, :new) }
  if @skip("10") { return (0, :right) }
  if @skip("110") { return (0, @tip()) }
  if @skip("1110") { return (1, @tip()) }
  expect @skip("11110")
  age = @fixed(4)
  (age, @tip())
}

pub const fan_limit = 65_536

// The edges and the vertices have the newest first.
pub data Model {
  vertex_count: Int,
  faces: List<[Int; 3]> = [],
  edges: List<(Int, Int)> = [],
  vertices: List<Int> = List.filled(16, 0),
  used: Int = 0,
  // There's one for every vertex, however old, so no two ever share a place.
  fans: List<Int> = [],
  labels: List<GroupLabel> = [],
}

// Returns fan(vertex) XOR other, if the vertex still has its fan and that's a used vertex.
fn Model.across(self, vertex: Int, other: Int) -> Int? {
  numbered_since = @used - 1 - vertex
  if numbered_since >= fan_limit { return none }
  found = @fans[vertex] ^ other
  if found < @used { found } else { none }
}

// For a tip, (a, b) is the edge. For a corner, b is the one before it, and a isn't used.
fn Model.named(edit self, name: Name, a: Int, b: Int) -> Int {
  found: Int? = match name {
    :new => {
      if @used == @vertex_count { fail NamesNothing {} }
      @used += 1
      @used - 1
    }
    :recent(age) => @vertices[age]
    :offset(offset) => (b + offset).floor_mod(1 << 32)
    :right => @across(b, a)
    :second_right => if @across(b, a) is some(right) { @across(right, b) } else { none }
    :left => @across(a, b)
  }

  if found is some(vertex) and vertex < @used { vertex } else { fail NamesNothing {} }
}

// A form isn't judged until all of its bits are there.
pub fn Model.read(edit self, edit bits: Bits) {
  if bits.skip("11111") {
    names = [bits.corner(), bits.corner(), bits.corner()]
    a = @named(names[0], 0, @vertices[0])
    b = @named(names[1], 0, a)
    c = @named(names[2], 0, b)
    @add([a, b, c], [(c, b), (a, c), (b, a)] + @edges, [c, b, a])
    return
  }

  (age, tip) = bits.attached()
  (a, b) = @edges.get(age) else fail NamesNothing {}
  (right, left) = (@across(b, a), @across(a, b))
  c = @named(tip, a, b)
  var edges = copy @edges[age + 1..]
  if c != left { edges.insert(0, (a, c)) }
  if c != right { edges.insert(0, (c, b)) }
  @add([a, b, c], edges, [c])
}

fn Model.add(edit self, face: [Int; 3], edges: [(Int, Int)], vertices: [Int]) {
  @faces.push(face)
  @fans.grow_to(@used, 0)
  for k in 0..3 { @fans[face[k]] ^= face[(k + 1) % 3] ^ face[(k + 2) % 3] }
  @edges = copy edges.first_items(16)
  @vertices = copy (vertices + @vertices).first_items(16)
}

pub fn Model.triangles(self) -> List<Triangle> {
  @faces.map(face => [u32(face[0]), u32(face[1]), u32(face[2])])
}

// Reads a label, if the next triangle is in no group yet. In versions 1 and 3, it takes no bits.
pub fn Model.enter_group(edit self, edit bits: Bits, version: Int, total: Int) {
  if @open_group() is not none { return }
  (skipped, extra) = if version is 1 | 3 { (0, total - 1) } else { (bits.number(), bits.number()) }
  number = if @labels.last() is some(last) { skipped + 1 + last.number } else { skipped }
  if number >= 1 << 32 or @faces.size + extra >= total { fail BadGroup {} }
  @labels.push(GroupLabel { number: u32(number), first: @faces.size, triangle_count: extra + 1 })
}

pub fn Model.open_group(self) -> GroupLabel? {
  last = try @labels.last()
  if last.first + last.triangle_count > @faces.size { last } else { none }
}

// Counts the different vertices in the first faces.
pub fn Model.vertices_needed(self, face_count: Int) -> Int {
  Set.of(@faces[..face_count].flat_map(face => face)).size
}

pub fn Model.rows(self) -> List<Group> {
  @labels.filter(label => label != @open_group()).map(label => {
    GroupLabel { number, first, triangle_count } = label
    vertices_needed = @vertices_needed(first + triangle_count)
    Group { number, first, triangle_count, vertices_needed }
  })
}

// Returns the face from one of its corners, with its new vertices numbered in that order.
fn Model.starting_from(self, face: [Int; 3], first: Int) -> [Int; 3] {
  var corners = [face[first], face[(first + 1) % 3], face[(first + 2) % 3]]
  var new_vertices = List<Int>()
  for edit vertex in corners {
    if vertex < @used { continue }
    new_vertices.push_unique(vertex)
    vertex = @used + (new_vertices.find(vertex) else panic("it was just added"))
  }

  corners
}

// Returns the fewest bits that any form would take, for any rotation of the face.
pub fn Model.fewest_bits(self, face: [Int; 3]) -> Int {
  var sizes = List<Int>()
  for k in 0..3 {
    [a, b, c] = @starting_from(face, k)
    for first in @corner_sizes(a, @vertices[0], @used) {
      for second in @corner_sizes(b, a, max(@used, a + 1)) {
        for third in @corner_sizes(c, b, max(@used, max(a, b) + 1)) {
          sizes.push(5 + first + second + third)
        }
      }
    }

    for age, edge in @edges {
      if edge != (a, b) { continue }
      edge_size = if age == 0 { 3 } else if age == 1 { 4 } else { 9 }
      right = @across(b, a)
      for size in @corner_sizes(c, b, @used) { sizes.push(edge_size + 1 + size) }
      if age == 0 and c == @used { sizes.push(1) }
      if c >= @used { continue }
      if age == 0 and c == right { sizes.push(2) }
      if right is some(next) and c == @across(next, b) { sizes.push(edge_size + 2) }
      if c == right or c == @across(a, b) { sizes.push(edge_size + 3) }
    }
  }

  sizes.min() else panic("the face was decoded, so it has a form")
}

fn Model.corner_sizes(self, vertex: Int, previous: Int, used: Int) -> List<Int> {
  if vertex >= used {
    return if vertex == used { [1] } else { [] }
  }

  var sizes: List<Int> = if @vertices.has(vertex) { [6] } else { [] }
  for n in 0..16 {
    reach = 1 << (2 * n + 1)
    if -reach <= vertex - previous < reach { return sizes + [6 + 2 * n + 2] }
  }

  sizes
}

// Returns what any bytes hold, and what keeps them from being a whole stream.
pub fn read_slowly(bytes: [u8]) -> (Model, Damaged?) {
  var bits = Bits.new(bytes), model = Model { vertex_count: 0 }
  problem: Damaged? = {
    version = bits.fixed(8)
    if version is not 1..=4 { return (model, :unknown_version(u8(version))) }
    model.vertex_count = bits.number()
    total = bits.number()
    for _ in 0..total {
      model.enter_group(edit bits, version, total)
      model.read(edit bits)
    }

    while bits.at % (if version >= 3 { 32 } else { 8 }) != 0 {
      if not bits.skip("0") { return (model, :trailing_data) }
    }

    if bits.at < bits.text.size { :trailing_data } else { none }
  } catch failure {
    match failure {
      OutOfBits(_) => :truncated
      NamesNothing(_) => :bad_triangle(model.faces.size)
      BadGroup(_) => :bad_group(model.faces.size)
    }
  }

  (model, problem)
}
