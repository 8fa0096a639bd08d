// What any list of bytes holds, as spec functions: format.stet's codes, read one after another with
// surface.stet's meanings. The decoder is proved to find just this, and the encoder to write it.
part proofs/stream

import ./bits { bit_at, share_bits }
import ./decoder { Damaged }
import ./format { counts_in, form_at }
import ./header { Header }
import ./mesh { Triangle, is_in_first_use_order, is_same_face, vertex_span }
import ./surface { Surface }

// This is none if the version is unknown, or the counts aren't all there.
pub spec fn header_in(bytes: [u8]) -> Header? {
  (header, size) = counts_in(bytes)
  if bytes.first() == 1 and size <= 8 * bytes.size { header } else { none }
}

// The triangles whose last bits are there, up to the header's count or the first bad one.
pub spec fn triangles_in(bytes: [u8]) -> [Triangle] {
  header = header_in(bytes) else return []
  read_up_to(bytes, header.triangle_count).surface.triangles
}

// What keeps the bytes from being a whole stream, or none if they are one.
pub spec fn problem_in(bytes: [u8]) -> Damaged? {
  opaque

  if bytes.first() is some(version) and version != 1 { return :unknown_version(version) }
  header = header_in(bytes) else return :truncated
  end = read_up_to(bytes, header.triangle_count)
  if end.count() < header.triangle_count {
    return if end.has_form(bytes) { :bad_triangle(end.count()) } else { :truncated }
  }

  if is_padded(bytes, end.position) { none } else { :trailing_data }
}

// A problem that more bytes can't mend.
pub spec fn damage_in(bytes: [u8]) -> Damaged? {
  if problem_in(bytes) == :truncated { none } else { problem_in(bytes) }
}

pub spec fn is_padded(bytes: [u8], position: Int) -> Bool {
  8 * bytes.size - position < 8 and every at in position..8 * bytes.size { not bit_at(bytes, at) }
}

// A bit position between two forms, and what the forms before it have said.
pub spec data Reading { position: Int, surface: Surface }

pub spec fn Reading.count(self) -> Int { @surface.triangles.size }

pub spec fn Reading.has_form(self, bytes: [u8]) -> Bool {
  @position + form_at(bytes, @position).1 <= 8 * bytes.size
}

// This is none if the next form is cut short or names nothing.
pub spec fn Reading.next(self, bytes: [u8]) -> Reading? {
  if not @has_form(bytes) { return none }
  (form, size) = form_at(bytes, @position)
  Reading { position: @position + size, surface: @surface.after(form, try @surface.meaning(form)) }
}

// Reads `limit` triangles, or as many as it can.
pub spec fn read_up_to(bytes: [u8], limit: Int) -> Reading {
  claim result.count() <= max(limit, 0) and result.position >= counts_in(bytes).1

  if limit <= 0 {
    (header, position) = counts_in(bytes)
    return Reading { position, surface: Surface { vertex_count: header.vertex_count } }
  }

  before = read_up_to(bytes, limit - 1)
  before.next(bytes) else before
}

// Whether no shorter bits, in place of the form that follows `count` others, would have stood for
// this triangle, from any of its corners and however its new vertices were numbered.
pub spec fn takes_fewest_bits(bytes: [u8], count: Int, triangle: Triangle) -> Bool {
  before = read_up_to(bytes, count)
  needs_bits(before.surface, triangle, read_up_to(bytes, count + 1).position - before.position)
}

pub spec fn needs_bits(surface: Surface, triangle: Triangle, least: Int) -> Bool {
  opaque

  every other: List<u8> {
    (form, size) = form_at(other, 0)
    if surface.meaning(form) is some(face) and is_same_face(face, triangle, surface.used_count()) {
      size >= least
    }
  }
}

// No bytes hold more triangles or vertices than their header counts, and a whole stream has every
// triangle that it counts.
pub proof fn header_is_kept(bytes: [u8]) {
  spec triangles = triangles_in(bytes)

  claim triangles.size <= 8 * bytes.size and is_in_first_use_order(triangles)
  claim if header_in(bytes) is some(header) {
    triangles.size <= header.triangle_count and vertex_span(triangles) <= header.vertex_count
  }

  claim if problem_in(bytes) is none {
    header_in(bytes) is some(header) and triangles.size == header.triangle_count
  }

  if header_in(bytes) is some(header) {
    stays_inside(bytes, header.triangle_count)
    stays_in_order(bytes, header.triangle_count)
  }
}

// More bytes never take back a header or a triangle, mend damage, or follow a whole stream.
pub proof fn more_bytes_only_add(bytes: [u8], more: [u8]) {
  claim if header_in(bytes) is some(header) { header_in(bytes + more) == header }
  claim triangles_in(bytes).is_prefix_of(triangles_in(bytes + more))
  claim if damage_in(bytes) is some(damage) {
    problem_in(bytes + more) == damage
      and triangles_in(bytes + more) == triangles_in(bytes)
      and header_in(bytes + more) == header_in(bytes)
  }

  claim if problem_in(bytes) is none and more.size > 0 {
    problem_in(bytes + more) == :trailing_data
  }

  unfold problem_in(bytes)
  if header_in(bytes) is some(header) {
    end = read_up_to(bytes, header.triangle_count)
    bits.bits_of_joined(bytes, more)
    stopped_at_count(bytes, header.triangle_count)
    reading_is_kept(bytes, more, end.count())
    triangles_grow(bytes + more, end.count(), header.triangle_count)
    if end.count() < header.triangle_count and end.has_form(bytes) {
      format.form_is_local(bytes, bytes + more, 0, 8 * bytes.size, end.position)
      stays_stopped(bytes + more, end.count(), header.triangle_count)
    }
  }
}

// Wherever a whole stream is cut, what's left is truncated, and has only its first triangles.
pub proof fn cut_stream_is_truncated(bytes: [u8], size: Int) {
  require problem_in(bytes) is none, 0 <= size < bytes.size

  claim problem_in(bytes[..size]) == :truncated
  claim triangles_in(bytes[..size]).is_prefix_of(triangles_in(bytes))

  more_bytes_only_add(bytes[..size], bytes[size..])
}
