// Checks the package against the slow reader, which shares no code with it.
import random
import triangles { Damaged, Decoder, Group, Triangle, decode, encode, encode_grouped }
import ../samples/shapes { Shape }
import ./helpers/meshes { Drawn, DrawnGroups, in_runs, scraps, wheel }
import ./helpers/slow_reader { Bits, Model, NamesNothing, fan_limit, read_slowly }
import ./helpers/streams { Harm, harmed, labeled, packed, random_form, spell, spell_number }

// Reads an encoded mesh with the model, and gives the real decoder one byte at a time beside it.
fn expect_model_agrees(faces: [Triangle], vertex_count: Int, group_numbers: [u32]? = none) {
  (version, bytes) = if group_numbers is some(numbers) {
    (2, encode_grouped(faces, vertex_count, numbers).0.bytes)
  } else {
    (1, encode(faces, vertex_count).bytes)
  }

  var bits = Bits.new(bytes)
  expect bits.fixed(8) == version
  expect bits.number() == vertex_count
  expect bits.number() == faces.size

  decoded = decode(bytes)
  expect decoded.size == faces.size

  var model = Model { vertex_count }, ends = List<Int>()
  for [a, b, c] in decoded {
    model.enter_group(edit bits, version, faces.size)
    earliest_end = bits.at + model.fewest_bits([a, b, c])
    model.read(edit bits)
    expect bits.at == earliest_end
    ends.push(bits.at)
  }

  expect bytes.size == bits.at.ceil_div(8)
  expect decoded == model.triangles()

  var decoder = Decoder.new(), arrived = List<Triangle>()
  for at, byte in bytes {
    decoder.push([byte], edit arrived)
    expect arrived.size == ends.partition_point(end => end <= 8 * (at + 1))
  }

  expect arrived == model.triangles() and decoder.is_done()
  expect decoder.finish() succeeds
}

test "any triangles take their shortest forms, and arrive with their last bit" (drawn: Drawn<7>) {
  expect_model_agrees(drawn.faces(), 8)
}

test "every sample shape takes its shortest forms, and arrives with its last bits" {
  mesh = each(Shape.all).mesh(each(2, 9))
  expect_model_agrees(mesh.triangles, mesh.vertex_count)
}

test "triangles in any groups take their shortest forms, and arrive with their last bit" (
  drawn: DrawnGroups<7>,
) {
  expect_model_agrees(drawn.faces(), 8, drawn.numbers())
}

test "every sample shape takes its shortest forms from group to group" {
  mesh = each(Shape.all).mesh(9)
  numbers = in_runs(mesh.triangles.size)
  expect_model_agrees(mesh.triangles, mesh.vertex_count, numbers)
}

test "scraps that touch at their corners take their shortest forms" {
  mesh = scraps(each(1, 2, 3))
  expect_model_agrees(mesh.triangles, mesh.vertex_count)
}

test "bits that no encoder wrote mean the same to both readers" (body: List<u8>) {
  // This says that there are 60 vertices and 255 triangles, and has two loose ones.
  start: List<u8> = [1, 0b1100_0010, 0b11_0011_11, 0b11_111111, 0b11_000_111, 0b00_000_111]
  bytes = start + body.first_items(20)
  var bits = Bits.new(bytes), model = Model { vertex_count: 60 }
  expect (bits.fixed(8), bits.number(), bits.number()) == (1, 60, 255)
  loop {
    model.read(edit bits) catch _ { break }
  }

  var decoder = Decoder.new(), arrived = List<Triangle>()
  decoder.push(bytes, edit arrived) catch :bad_triangle(at) { expect at == model.faces.size }
  expect arrived.size >= 2 and arrived == model.triangles()
}

test "a wheel closes in two bits only while its hub has a fan" {
  set_time_limit(120s)

  // The hub is the second vertex to be numbered.
  spokes = each(fan_limit, fan_limit + 1)
  expect_model_agrees(wheel(spokes), spokes + 1)
}

test "a surface with more vertices than fans takes its shortest forms" {
  set_time_limit(120s)

  mesh = Shape.holes.mesh(270)
  expect mesh.vertex_count > fan_limit + 5000
  expect_model_agrees(mesh.triangles, mesh.vertex_count)
}

test "forms mean the same to both readers, as vertices lose their fans" {
  set_time_limit(120s)

  // The stream starts with triangles that share nothing, and nearly use up the fans once or twice.
  laps = each(1, 2)
  start_count = laps * fan_limit / 3 - 10
  header = spell(1, 8) + spell_number(1_000_000) + spell_number(1_000_000)
  var bits = Bits { text: header + "11111000".repeat(start_count), at: header.size }
  var model = Model { vertex_count: 1_000_000 }
  for _ in 0..start_count { model.read(edit bits) }

  var decoder = Decoder.new(), arrived = List<Triangle>(), pushed = 0
  var rng = random.new(u64(laps)), refused_count = 0
  for _ in 0..5000 {
    (start, used) = (bits.at, model.used)
    whole_bytes_end = start / 8 * 8
    decoder.push(packed(bits.text[pushed..whole_bytes_end]), edit arrived)
    pushed = whole_bytes_end

    bits.text.add(random_form(model, edit rng))
    model.read(edit bits) catch NamesNothing(_) {
      // A copy of the decoder has to refuse it too, and the stream goes on without it.
      var other = copy decoder, ignored = List<Triangle>()
      expect other.push(packed(bits.text[pushed..]), edit ignored) fails :bad_triangle(_)
      expect arrived.size + ignored.size == model.faces.size
      bits.text.truncate(start)
      (bits.at, model.used) = (start, used)
      refused_count += 1
    }
  }

  // Up to seven ones are the start of a loose triangle, where zeros would be whole ones.
  decoder.push(packed(bits.text[pushed..] + "1".repeat((-bits.at).floor_mod(8))), edit arrived)
  expect arrived == model.triangles()
  expect refused_count > 100 and model.used > laps * fan_limit + 100
}

fn problem_of(decoder: Decoder) -> Damaged? {
  decoder.finish() catch problem { return problem }
  none
}

type PieceSize = Int where 1 <= it <= 12

fn expect_readers_agree(bytes: [u8], piece_size: PieceSize) {
  var decoder = Decoder.new(), arrived = List<Triangle>(), size = 0
  var grouped = Decoder.new(), grouped_faces = List<Triangle>(), rows = List<Group>()
  for piece in bytes.chunks(piece_size) {
    size += piece.size
    (model, problem) = read_slowly(bytes[..size])
    var damage: Damaged? = none, grouped_damage: Damaged? = none
    decoder.push(piece, edit arrived) catch found { damage = found }
    expect damage == if problem == :truncated { none } else { problem }
    expect arrived == model.triangles() and problem_of(decoder) == problem
    expect decoder.is_done() == (problem is none)

    grouped.push_grouped(piece, edit grouped_faces, edit rows) catch found {
      grouped_damage = found
    }

    expect grouped_damage == damage and grouped_faces == arrived and problem_of(grouped) == problem
    expect rows == model.rows() and grouped.open_group() == model.open_group()
    expect grouped.vertices_needed() == model.vertices_needed(arrived.size)
  }
}

test "after each piece of a damaged stream, both readers have the same triangles and verdict" (
  drawn: Drawn<7>,
  harm: Harm,
  piece_size: PieceSize,
) {
  for aligned in [false, true] {
    bytes = encode(drawn.faces(), 8, aligned).bytes
    expect_readers_agree(harmed(bytes, harm), piece_size)
  }
}

test "after each piece of a damaged stream with groups, both readers have the same rows" (
  drawn: DrawnGroups<7>,
  harm: Harm,
  piece_size: PieceSize,
) {
  // Some numbers are so near the limit that one flipped bit can take a later one past it.
  numbers: [u32; 7] = [0, 1, 9, 70_000, 0xffff_fff0, 0xffff_fffe, 0xffff_ffff]
  faces = drawn.faces()
  for aligned in [false, true] {
    (encoded, _) = encode_grouped(faces, 8, drawn.numbers().map(choice => numbers[choice]), aligned)
    expect_readers_agree(harmed(encoded.bytes, harm), piece_size)
  }
}

test "both readers end a stream at the same bit, whatever its version and its last triangle's end" {
  // Each triangle after the first takes one bit, so these end at every bit of a word.
  (version, count) = (each(1..=4), each(1..=32))
  label = if version is 2 | 4 { spell_number(7) + spell_number(count - 1) } else { "" }
  header = spell(version, 8) + spell_number(100) + spell_number(count)
  text = header + label + "11111000" + "0".repeat(count - 1)
  padding = (-text.size).floor_mod(if version >= 3 { 32 } else { 8 })
  whole = packed(text + "0".repeat(padding))
  expect read_slowly(whole).1 is none
  expect_readers_agree(whole + [0, 0, 0, 0], 1)
  expect_readers_agree(whole + [0, 0, 0, 0], 4)
  for bit in text.size..8 * whole.size {
    expect decode(harmed(whole, :flip(u16(bit)))) fails :trailing_data
  }
}

test "a group is bad just when its number is too high, or it runs past the count" {
  most = 0xffff_ffff
  cases: List<(List<u8>, Damaged?)> = [
    (labeled(0, []), none),
    (labeled(0, [(0, 0)]), :trailing_data),
    (labeled(2, [(most, 1)]), none),
    (labeled(2, [(most - 1, 0), (0, 0)]), none),
    (labeled(2, [(most, 0), (0, 0)]), :bad_group(1)),
    (labeled(3, [(0, 1), (most, 0)]), :bad_group(2)),
    (labeled(2, [(0, 2)]), :bad_group(0)),
    (labeled(3, [(5, 1), (0, 1)]), :bad_group(2)),
    (labeled(most, [(0, most - 1)]), :truncated),
    (labeled(most, [(0, most)]), :bad_group(0)),
    (labeled(most, [(0, 0), (0, most - 1)]), :bad_group(1)),
  ]

  for (bytes, problem) in cases {
    expect read_slowly(bytes).1 == problem
    expect_readers_agree(bytes, 1)
    expect_readers_agree(bytes, 12)
  }
}
