// Checks the package against a slow reader that was written from FORMAT.md, and shares no code
// with it. The reader keeps every triangle, and works on bits spelled as text.
import random
import triangles { Damaged, Decoder, Group, GroupLabel, Triangle, decode, encode, encode_grouped }
import ../samples/shapes { Shape }
import ./helpers/meshes { Drawn, DrawnGroups, in_runs, wheel }

data OutOfBits {}
data NamesNothing {}
data BadGroup {}

type Bits { text: Text, at: Int = 0 }

fn Bits.new(bytes: [u8]) -> Bits {
  Bits { text: List.filled_by(8 * bytes.size, at => "{(bytes[at / 8] >> (at % 8)) & 1}").join("") }
}

// Takes the code if it's next.
fn Bits.skip(edit self, code: Str) -> Bool {
  rest = @text[@at..]
  if rest.size < code.size and code.starts_with(rest) { fail OutOfBits {} }
  if not rest.starts_with(code) { return false }
  @at += code.size
  true
}

fn Bits.fixed(edit self, width: Int) -> Int {
  var value = 0
  for place in 0..width {
    if @skip("1") { value += 1 << place } else { @at += 1 }
  }

  value
}

fn Bits.number(edit self) -> Int {
  n = @fixed(4)
  @fixed(2 * n + 2)
}

// How a corner or a tip names its vertex.
type Name = new | recent(Int) | offset(Int) | right | second_right | left

fn Bits.corner(edit self) -> Name {
  if @skip("0") { return :new }
  if @skip("10") { return :recent(@fixed(4)) }
  expect @skip("11")
  number = @number()
  :offset(if number % 2 == 0 { number / 2 } else { -(number + 1) / 2 })
}

fn Bits.tip(edit self) -> Name {
  if @skip("0") { return @corner() }
  if @skip("10") { return :second_right }
  if @skip("110") { return :right }
  expect @skip("111")
  :left
}

// Returns the age of the edge, and the tip.
fn Bits.attached(edit self) -> (Int, Name) {
  if @skip("0") { return (0, :new) }
  if @skip("10") { return (0, :right) }
  if @skip("110") { return (0, @tip()) }
  if @skip("1110") { return (1, @tip()) }
  expect @skip("11110")
  age = @fixed(4)
  (age, @tip())
}

const fan_limit = 65_536

// The edges and the vertices have the newest first.
type Model {
  vertex_count: Int,
  faces: List<[Int; 3]> = [],
  edges: List<(Int, Int)> = [],
  vertices: List<Int> = List.filled(16, 0),
  used: Int = 0,
  // There's one for every vertex, however old, so no two ever share a place.
  fans: List<Int> = [],
  labels: List<GroupLabel> = [],
}

// Returns fan(vertex) XOR other, if the vertex still has its fan and that's a used vertex.
fn Model.across(self, vertex: Int, other: Int) -> Int? {
  numbered_since = @used - 1 - vertex
  if numbered_since >= fan_limit { return none }
  found = @fans[vertex] ^ other
  if found < @used { found } else { none }
}

// For a tip, (a, b) is the edge. For a corner, b is the one before it, and a isn't used.
fn Model.named(edit self, name: Name, a: Int, b: Int) -> Int {
  found: Int? = match name {
    :new => {
      if @used == @vertex_count { fail NamesNothing {} }
      @used += 1
      @used - 1
    }
    :recent(age) => @vertices[age]
    :offset(offset) => (b + offset).floor_mod(1 << 32)
    :right => @across(b, a)
    :second_right => if @across(b, a) is some(right) { @across(right, b) } else { none }
    :left => @across(a, b)
  }

  if found is some(vertex) and vertex < @used { vertex } else { fail NamesNothing {} }
}

// A form isn't judged until all of its bits are there.
fn Model.read(edit self, edit bits: Bits) {
  if bits.skip("11111") {
    names = [bits.corner(), bits.corner(), bits.corner()]
    a = @named(names[0], 0, @vertices[0])
    b = @named(names[1], 0, a)
    c = @named(names[2], 0, b)
    @add([a, b, c], [(c, b), (a, c), (b, a)] + @edges, [c, b, a])
    return
  }

  (age, tip) = bits.attached()
  (a, b) = @edges.get(age) else fail NamesNothing {}
  (right, left) = (@across(b, a), @across(a, b))
  c = @named(tip, a, b)
  var edges = copy @edges[age + 1..]
  if c != left { edges.insert(0, (a, c)) }
  if c != right { edges.insert(0, (c, b)) }
  @add([a, b, c], edges, [c])
}

fn Model.add(edit self, face: [Int; 3], edges: [(Int, Int)], vertices: [Int]) {
  @faces.push(face)
  @fans.grow_to(@used, 0)
  for k in 0..3 { @fans[face[k]] ^= face[(k + 1) % 3] ^ face[(k + 2) % 3] }
  @edges = copy edges.first_items(16)
  @vertices = copy (vertices + @vertices).first_items(16)
}

fn Model.triangles(self) -> List<Triangle> {
  @faces.map(face => [u32(face[0]), u32(face[1]), u32(face[2])])
}

// Reads a label, if the next triangle is in no group yet. In versions 1 and 3, it takes no bits.
fn Model.enter_group(edit self, edit bits: Bits, version: Int, total: Int) {
  if @open_group() is not none { return }
  (skipped, extra) = if version is 1 | 3 { (0, total - 1) } else { (bits.number(), bits.number()) }
  number = if @labels.last() is some(last) { skipped + 1 + last.number } else { skipped }
  if number >= 1 << 32 or @faces.size + extra >= total { fail BadGroup {} }
  @labels.push(GroupLabel { number: u32(number), first: @faces.size, triangle_count: extra + 1 })
}

fn Model.open_group(self) -> GroupLabel? {
  last = try @labels.last()
  if last.first + last.triangle_count > @faces.size { last } else { none }
}

// Counts the different vertices in the first faces.
fn Model.vertices_needed(self, face_count: Int) -> Int {
  Set.of(@faces[..face_count].flat_map(face => face)).size
}

fn Model.rows(self) -> List<Group> {
  @labels.filter(label => label != @open_group()).map(label => {
    GroupLabel { number, first, triangle_count } = label
    vertices_needed = @vertices_needed(first + triangle_count)
    Group { number, first, triangle_count, vertices_needed }
  })
}

// Returns the face from one of its corners, with its new vertices numbered in that order.
fn Model.starting_from(self, face: [Int; 3], first: Int) -> [Int; 3] {
  var corners = [face[first], face[(first + 1) % 3], face[(first + 2) % 3]]
  var new_vertices = List<Int>()
  for edit vertex in corners {
    if vertex < @used { continue }
    new_vertices.push_unique(vertex)
    vertex = @used + (new_vertices.find(vertex) else panic("it was just added"))
  }

  corners
}

// Returns the fewest bits that any form would take, for any rotation of the face.
fn Model.fewest_bits(self, face: [Int; 3]) -> Int {
  var sizes = List<Int>()
  for k in 0..3 {
    [a, b, c] = @starting_from(face, k)
    for first in @corner_sizes(a, @vertices[0], @used) {
      for second in @corner_sizes(b, a, max(@used, a + 1)) {
        for third in @corner_sizes(c, b, max(@used, max(a, b) + 1)) {
          sizes.push(5 + first + second + third)
        }
      }
    }

    for age, edge in @edges {
      if edge != (a, b) { continue }
      edge_size = if age == 0 { 3 } else if age == 1 { 4 } else { 9 }
      right = @across(b, a)
      for size in @corner_sizes(c, b, @used) { sizes.push(edge_size + 1 + size) }
      if age == 0 and c == @used { sizes.push(1) }
      if c >= @used { continue }
      if age == 0 and c == right { sizes.push(2) }
      if right is some(next) and c == @across(next, b) { sizes.push(edge_size + 2) }
      if c == right or c == @across(a, b) { sizes.push(edge_size + 3) }
    }
  }

  sizes.min() else panic("the face was decoded, so it has a form")
}

fn Model.corner_sizes(self, vertex: Int, previous: Int, used: Int) -> List<Int> {
  if vertex >= used {
    return if vertex == used { [1] } else { [] }
  }

  var sizes: List<Int> = if @vertices.has(vertex) { [6] } else { [] }
  for n in 0..16 {
    reach = 1 << (2 * n + 1)
    if -reach <= vertex - previous < reach { return sizes + [6 + 2 * n + 2] }
  }

  sizes
}

// Reads an encoded mesh with the model, and gives the real decoder one byte at a time beside it.
fn expect_model_agrees(faces: [Triangle], vertex_count: Int, group_numbers: [u32]? = none) {
  (version, bytes) = if group_numbers is some(numbers) {
    (2, encode_grouped(faces, vertex_count, numbers).0.bytes)
  } else {
    (1, encode(faces, vertex_count).bytes)
  }

  var bits = Bits.new(bytes)
  expect bits.fixed(8) == version
  expect bits.number() == vertex_count
  expect bits.number() == faces.size

  decoded = decode(bytes)
  expect decoded.size == faces.size

  var model = Model { vertex_count }, ends = List<Int>()
  for [a, b, c] in decoded {
    model.enter_group(edit bits, version, faces.size)
    earliest_end = bits.at + model.fewest_bits([a, b, c])
    model.read(edit bits)
    expect bits.at == earliest_end
    ends.push(bits.at)
  }

  expect bytes.size == bits.at.ceil_div(8)
  expect decoded == model.triangles()

  var decoder = Decoder.new(), arrived = List<Triangle>()
  for at, byte in bytes {
    expect not decoder.is_done()
    expect decoder.finish() fails :truncated
    decoder.push([byte], edit arrived)
    expect arrived.size == ends.partition_point(end => end <= 8 * (at + 1))
  }

  expect arrived == model.triangles() and decoder.is_done()
  expect decoder.finish() succeeds
}

test "any triangles take their shortest forms, and arrive with their last bit" (drawn: Drawn<7>) {
  expect_model_agrees(drawn.faces(), 8)
}

test "every sample shape takes its shortest forms, and arrives with its last bits" {
  mesh = each(Shape.all).mesh(each(2, 9))
  expect_model_agrees(mesh.triangles, mesh.vertex_count)
}

test "triangles in any groups take their shortest forms, and arrive with their last bit" (
  drawn: DrawnGroups<7>,
) {
  expect_model_agrees(drawn.faces(), 8, drawn.numbers())
}

test "every sample shape takes its shortest forms from group to group" {
  mesh = each(Shape.all).mesh(9)
  numbers = in_runs(mesh.triangles.size)
  expect_model_agrees(mesh.triangles, mesh.vertex_count, numbers)
}

test "scraps that touch at their corners take their shortest forms" {
  // Many of these triangles have two new vertices, and a third that's no longer recent.
  var mesh = Shape.terrain.mesh(40), rng = random.new(each(1, 2, 3))
  mesh.triangles.retain(_ => rng.below(100) < 40)
  for edit face in mesh.triangles {
    if rng.below(2) == 0 { face = [face[1], face[2], face[0]] }
  }

  expect_model_agrees(mesh.triangles, mesh.vertex_count)
}

test "bits that no encoder wrote mean the same to both readers" (body: List<u8>) {
  // This says that there are 60 vertices and 255 triangles, and has two loose ones.
  start: List<u8> = [1, 0b1100_0010, 0b11_0011_11, 0b11_111111, 0b11_000_111, 0b00_000_111]
  bytes = start + body.first_items(20)
  var bits = Bits.new(bytes), model = Model { vertex_count: 60 }
  expect (bits.fixed(8), bits.number(), bits.number()) == (1, 60, 255)
  loop {
    model.read(edit bits) catch _ { break }
  }

  var decoder = Decoder.new(), arrived = List<Triangle>()
  decoder.push(bytes, edit arrived) catch :bad_triangle(at) { expect at == model.faces.size }
  expect arrived.size >= 2 and arrived == model.triangles()
}

test "a wheel closes in two bits only while its hub has a fan" {
  set_time_limit(120s)

  // The hub is the second vertex to be numbered.
  spokes = each(fan_limit, fan_limit + 1)
  expect_model_agrees(wheel(spokes), spokes + 1)
}

test "a surface with more vertices than fans takes its shortest forms" {
  set_time_limit(120s)

  mesh = Shape.holes.mesh(270)
  expect mesh.vertex_count > fan_limit + 5000
  expect_model_agrees(mesh.triangles, mesh.vertex_count)
}

fn spell(value: Int, width: Int) -> Text {
  List.filled_by(width, place => "{(value >> place) & 1}").join("")
}

// Numbers are spelled at their widest, which a reader has to accept.
fn spell_number(number: Int) -> Text { "1111" + spell(number, 32) }

fn spell_offset(offset: Int) -> Text {
  "11" + spell_number(if offset >= 0 { 2 * offset } else { -2 * offset - 1 })
}

fn packed(text: Str) -> List<u8> {
  var bytes = List.filled(text.size.ceil_div(8), u8(0))
  for at, digit in text.bytes { bytes[at / 8] |= (digit - '0') << (at % 8) }
  bytes
}

// Spells a form, which may name nothing. The loose ones go among the vertices that are just about
// to lose their fans, or just have, where an encoder seldom goes.
fn Model.random_form(self, edit rng: random.Rng) -> Text {
  if rng.below(4) > 0 {
    edges: List<Text> = ["110", "110", "1110", "11110" + spell(rng.below(16), 4)]
    tips: List<Text> = ["00", "10", "110", "111", "010" + spell(rng.below(16), 4)]
    return edges[rng.below(edges.size)] + tips[rng.below(tips.size)]
  }

  var text = "11111", previous = @vertices[0], used = @used
  for _ in 0..3 {
    vertex = if rng.below(5) == 0 { used } else { max(0, used - fan_limit - 2 + rng.below(8)) }
    text.add(if vertex == used { "0" } else { spell_offset(vertex - previous) })
    (previous, used) = (vertex, max(used, vertex + 1))
  }

  text
}

test "forms mean the same to both readers, as vertices lose their fans" {
  set_time_limit(120s)

  // The stream starts with triangles that share nothing, and nearly use up the fans once or twice.
  laps = each(1, 2)
  start_count = laps * fan_limit / 3 - 10
  header = spell(1, 8) + spell_number(1_000_000) + spell_number(1_000_000)
  var bits = Bits { text: header + "11111000".repeat(start_count), at: header.size }
  var model = Model { vertex_count: 1_000_000 }
  for _ in 0..start_count { model.read(edit bits) }

  var decoder = Decoder.new(), arrived = List<Triangle>(), pushed = 0
  var rng = random.new(u64(laps)), refused_count = 0
  for _ in 0..5000 {
    (start, used) = (bits.at, model.used)
    whole_bytes_end = start / 8 * 8
    decoder.push(packed(bits.text[pushed..whole_bytes_end]), edit arrived)
    pushed = whole_bytes_end

    bits.text.add(model.random_form(edit rng))
    model.read(edit bits) catch NamesNothing(_) {
      // A copy of the decoder has to refuse it too, and the stream goes on without it.
      var other = copy decoder, ignored = List<Triangle>()
      expect other.push(packed(bits.text[pushed..]), edit ignored) fails :bad_triangle(_)
      expect arrived.size + ignored.size == model.faces.size
      bits.text.truncate(start)
      (bits.at, model.used) = (start, used)
      refused_count += 1
    }
  }

  // Up to seven ones are the start of a loose triangle, where zeros would be whole ones.
  decoder.push(packed(bits.text[pushed..] + "1".repeat((-bits.at).floor_mod(8))), edit arrived)
  expect arrived == model.triangles()
  expect refused_count > 100 and model.used > laps * fan_limit + 100
}

// Returns what any bytes hold, and what keeps them from being a whole stream.
fn read_slowly(bytes: [u8]) -> (Model, Damaged?) {
  var bits = Bits.new(bytes), model = Model { vertex_count: 0 }
  problem: Damaged? = {
    version = bits.fixed(8)
    if version is not 1..=4 { return (model, :unknown_version(u8(version))) }
    model.vertex_count = bits.number()
    total = bits.number()
    for _ in 0..total {
      model.enter_group(edit bits, version, total)
      model.read(edit bits)
    }

    while bits.at % (if version >= 3 { 32 } else { 8 }) != 0 {
      if not bits.skip("0") { return (model, :trailing_data) }
    }

    if bits.at < bits.text.size { :trailing_data } else { none }
  } catch failure {
    match failure {
      OutOfBits(_) => :truncated
      NamesNothing(_) => :bad_triangle(model.faces.size)
      BadGroup(_) => :bad_group(model.faces.size)
    }
  }

  (model, problem)
}

fn problem_of(decoder: Decoder) -> Damaged? {
  decoder.finish() catch problem { return problem }
  none
}

type Harm = flip(u16) | add(u8) | nothing
type PieceSize = Int where 1 <= it <= 12

fn harmed(take bytes: List<u8>, harm: Harm) -> List<u8> {
  match harm {
    :flip(bit) => bytes[Int(bit) / 8 % bytes.size] ^= u8(1) << (bit % 8)
    :add(byte) => bytes.push(byte)
    :nothing => {}
  }

  bytes
}

fn expect_readers_agree(bytes: [u8], piece_size: PieceSize) {
  var decoder = Decoder.new(), arrived = List<Triangle>(), size = 0
  var grouped = Decoder.new(), grouped_faces = List<Triangle>(), rows = List<Group>()
  for piece in bytes.chunks(piece_size) {
    size += piece.size
    (model, problem) = read_slowly(bytes[..size])
    var damage: Damaged? = none, grouped_damage: Damaged? = none
    decoder.push(piece, edit arrived) catch found { damage = found }
    expect damage == if problem == :truncated { none } else { problem }
    expect arrived == model.triangles() and problem_of(decoder) == problem
    expect decoder.is_done() == (problem is none)

    grouped.push_grouped(piece, edit grouped_faces, edit rows) catch found {
      grouped_damage = found
    }

    expect grouped_damage == damage and grouped_faces == arrived and problem_of(grouped) == problem
    expect rows == model.rows() and grouped.open_group() == model.open_group()
    expect grouped.vertices_needed() == model.vertices_needed(arrived.size)
  }
}

test "after each piece of a damaged stream, both readers have the same triangles and verdict" (
  drawn: Drawn<7>,
  harm: Harm,
  piece_size: PieceSize,
) {
  for aligned in [false, true] {
    bytes = encode(drawn.faces(), 8, aligned).bytes
    expect_readers_agree(harmed(bytes, harm), piece_size)
  }
}

test "after each piece of a damaged stream with groups, both readers have the same rows" (
  drawn: DrawnGroups<7>,
  harm: Harm,
  piece_size: PieceSize,
) {
  // Some numbers are so near the limit that one flipped bit can take a later one past it.
  numbers: [u32; 7] = [0, 1, 9, 70_000, 0xffff_fff0, 0xffff_fffe, 0xffff_ffff]
  faces = drawn.faces()
  for aligned in [false, true] {
    (encoded, _) = encode_grouped(faces, 8, drawn.numbers().map(choice => numbers[choice]), aligned)
    expect_readers_agree(harmed(encoded.bytes, harm), piece_size)
  }
}

test "both readers end a stream at the same bit, whatever its version and its last triangle's end" {
  // Each triangle after the first takes one bit, so these end at every bit of a word.
  (version, count) = (each(1..=4), each(1..=32))
  label = if version is 2 | 4 { spell_number(7) + spell_number(count - 1) } else { "" }
  header = spell(version, 8) + spell_number(100) + spell_number(count)
  text = header + label + "11111000" + "0".repeat(count - 1)
  padding = (-text.size).floor_mod(if version >= 3 { 32 } else { 8 })
  whole = packed(text + "0".repeat(padding))
  expect read_slowly(whole).1 is none
  expect_readers_agree(whole + [0, 0, 0, 0], 1)
  expect_readers_agree(whole + [0, 0, 0, 0], 4)
  for bit in text.size..8 * whole.size {
    expect decode(harmed(whole, :flip(u16(bit)))) fails :trailing_data
  }
}

// Spells a stream of version 2 from its labels' numbers, with up to three triangles after each.
fn labeled(total: Int, labels: [(Int, Int)]) -> List<u8> {
  var text = spell(2, 8) + spell_number(100) + spell_number(total)
  for (skipped, extra) in labels {
    text.add(spell_number(skipped) + spell_number(extra) + "11111000".repeat(min(extra + 1, 3)))
  }

  packed(text)
}

test "a group is bad just when its number is too high, or it runs past the count" {
  most = 0xffff_ffff
  cases: List<(List<u8>, Damaged?)> = [
    (labeled(0, []), none),
    (labeled(0, [(0, 0)]), :trailing_data),
    (labeled(2, [(most, 1)]), none),
    (labeled(2, [(most - 1, 0), (0, 0)]), none),
    (labeled(2, [(most, 0), (0, 0)]), :bad_group(1)),
    (labeled(3, [(0, 1), (most, 0)]), :bad_group(2)),
    (labeled(2, [(0, 2)]), :bad_group(0)),
    (labeled(3, [(5, 1), (0, 1)]), :bad_group(2)),
    (labeled(most, [(0, most - 1)]), :truncated),
    (labeled(most, [(0, most)]), :bad_group(0)),
    (labeled(most, [(0, 0), (0, most - 1)]), :bad_group(1)),
  ]

  for (bytes, problem) in cases {
    expect read_slowly(bytes).1 == problem
    expect_readers_agree(bytes, 1)
    expect_readers_agree(bytes, 12)
  }
}
