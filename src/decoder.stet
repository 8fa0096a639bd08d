// Reads a stream, in pieces of any size.
import ./bits { peek }
import ./forms
import ./header { Header }
import ./history { History }
import ./mesh { Triangle, TriangleCount }

// `bad_triangle` has the position of the triangle in the stream, counted from 0.
pub type Damaged = unknown_version(u8) | bad_triangle(Size) | truncated | trailing_data

Damaged is Shown {
  fn text(self) -> Text {
    match self {
      :unknown_version(version) => "the stream's version is {version}, and not {header.version}"
      :bad_triangle(at) => "triangle {at} refers to an edge or a vertex that isn't there"
      :truncated => "the stream ends before all of its triangles"
      :trailing_data => "there's more data after the last triangle"
    }
  }
}

// The part of a stream that follows its header.
type Body { header: Header, history: History, decoded_count: TriangleCount = 0 }
  claim @history.is_valid()
    and @history.is_faithful()
    and @history.vertex_count == @header.vertex_count
  claim @decoded_count <= @header.triangle_count

pub type Decoder {
  body: Body? = none,
  damage: Damaged? = none,
  // The bytes that haven't been used up, and how many of their bits have been.
  unread: List<u8> = [],
  position: Int = 0,
}
  claim 0 <= @position <= 8 * @unread.size

pub fn Decoder.new() -> Decoder { Decoder {} }

// Takes the next bytes of the stream, and appends every triangle that they complete. If they're
// damaged, it appends the triangles before the damage and fails, and so does every later call.
pub fn Decoder.push(edit self, bytes: [u8], edit triangles: List<Triangle>) fails Damaged {
  claim never panics
  claim terminates
  claim if @header() is some(found) {
    only_grew_below(old triangles, triangles, found.vertex_count)
  } else {
    triangles == old triangles
  }

  claim if (old self).header() is some(known) { @header() == known }

  if @damage is some(damage) { fail damage }

  @unread.extend(bytes)
  @advance(edit triangles) catch damage {
    @damage = damage
    fail damage
  }

  @unread.remove_range(0, @position / 8)
  @position %= 8
}

// Returns the stream's counts, once its first few bytes have arrived. They're only what the stream
// says, so check them before you allocate by them.
pub fn Decoder.header(self) -> Header? { @body?.header }

// Whether the last triangle has been decoded, and no damage has been found.
pub fn Decoder.is_done(self) -> Bool { @damage is none and @body is some(body) and body.is_done() }

// Call this when there are no more bytes. It fails unless they made up a whole stream.
pub fn Decoder.finish(self) fails Damaged {
  if @damage is some(damage) { fail damage }
  if not @is_done() { fail :truncated }
}

fn Decoder.advance(edit self, edit triangles: List<Triangle>) fails Damaged {
  claim if @header() is some(found) {
    only_grew_below(old triangles, triangles, found.vertex_count)
  } else {
    triangles == old triangles
  }

  claim if (old self).header() is some(known) { @header() == known }

  if @body is none {
    version = @unread.first() else return
    if version != header.version { fail :unknown_version(version) }
    (found, size) = header.read(@unread) else return
    @body = Body { header: found, history: History.new(found.vertex_count) }
    @position = size
  }

  if edit @body is some(body) {
    @position = body.read(@unread, @position, edit triangles)
    if body.is_done() and not is_padding(@unread, @position) { fail :trailing_data }
  }
}

fn Body.is_done(self) -> Bool { @decoded_count == @header.triangle_count }

// Decodes the triangles that are wholly there, and returns the bit position after them.
fn Body.read(edit self, bytes: [u8], start: Int, edit triangles: List<Triangle>) -> Int
    fails Damaged {
  proved require 0 <= start <= 8 * bytes.size

  claim @header == old @header and only_grew_below(old triangles, triangles, @header.vertex_count)
  claim if succeeds { start <= result <= 8 * bytes.size }

  var position = start
  while @decoded_count < @header.triangle_count {
    invariant @history.is_valid()
      and @history.is_faithful()
      and @history.vertex_count == @header.vertex_count

    (form, size) = forms.read(bytes, position)
    if position + size > 8 * bytes.size { break }
    triangle = @history.resolve(form) else fail :bad_triangle(@decoded_count)
    @history.record(form, triangle)
    triangles.push(triangle)
    @decoded_count += 1
    position += size
  }

  position
}

// Whether all that's left is zeros to the end of the current byte.
fn is_padding(bytes: [u8], position: Int) -> Bool {
  require position >= 0

  8 * bytes.size - position < 8 and peek(bytes, position) == 0
}

// Whether triangles were only added at the end, and the added ones have no vertex past the count.
pub spec fn only_grew_below(before: [Triangle], after: [Triangle], vertex_count: Int) -> Bool {
  before.is_prefix_of(after) and every at in before.size..after.size {
    every vertex in after[at] { vertex < vertex_count }
  }
}
