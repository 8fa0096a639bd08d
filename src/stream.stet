// What any list of bytes holds, as spec functions: format.stet's codes, read one after another with
// surface.stet's meanings. The decoder is proved to find just this, and the encoder to write it.
// This file has only definitions, to check against FORMAT.md. Their laws are in stream_laws.stet.
part stream_laws, proofs/aligned, proofs/stream

import ./bits { bit_at, share_bits }
import ./damage { Damaged }
import ./format { counts_in, form_at, label_at }
import ./groups { Group, GroupLabel }
import ./header { Header }
import ./mesh {
  Triangle, TriangleCount, are_below, is_in_first_use_order, is_same_face, vertex_span,
}
import ./surface { Surface }

// This is none if the version is unknown, or the counts aren't all there.
pub spec fn header_in(bytes: [u8]) -> Header? {
  (header, size) = counts_in(bytes)
  if bytes.first() is some(1..=4) and size <= 8 * bytes.size { header } else { none }
}

// The triangles whose last bits are there, up to the header's count or the first bad one.
pub spec fn triangles_in(bytes: [u8]) -> [Triangle] {
  header = header_in(bytes) else return []
  before_form(bytes, header.triangle_count).surface.triangles
}

// The rows of the groups whose triangles are all among those.
pub spec fn rows_in(bytes: [u8]) -> [Group] {
  header = header_in(bytes) else return []
  before_form(bytes, header.triangle_count).rows()
}

// The group after those, if its label is there and isn't bad.
pub spec fn open_group_in(bytes: [u8]) -> GroupLabel? {
  before_form(bytes, (try header_in(bytes)).triangle_count).open_group()
}

// What keeps the bytes from being a whole stream, or none if they are one.
pub spec fn problem_in(bytes: [u8]) -> Damaged? {
  opaque

  if bytes.first() is some(version) and version is not 1..=4 { return :unknown_version(version) }
  header = header_in(bytes) else return :truncated
  end = before_form(bytes, header.triangle_count)
  if end.count() < header.triangle_count {
    if end.open_group() is none {
      return if end.has_label(bytes) { :bad_group(end.count()) } else { :truncated }
    }

    return if end.has_form(bytes) { :bad_triangle(end.count()) } else { :truncated }
  }

  size = padded_size(bytes, end.position)
  if bytes.size > size or not is_zero_from(bytes, end.position) { return :trailing_data }
  if bytes.size < size { :truncated } else { none }
}

// A problem that more bytes can't mend.
pub spec fn damage_in(bytes: [u8]) -> Damaged? {
  if problem_in(bytes) == :truncated { none } else { problem_in(bytes) }
}

pub spec fn is_aligned(bytes: [u8]) -> Bool { bytes.first() is some(3 | 4) }

// How many bytes the whole stream has, if its padding starts at this bit position.
pub spec fn padded_size(bytes: [u8], position: Int) -> Int {
  if is_aligned(bytes) { (position + 31) / 32 * 4 } else { (position + 7) / 8 }
}

pub spec fn is_zero_from(bytes: [u8], position: Int) -> Bool {
  every at in position..8 * bytes.size { not bit_at(bytes, at) }
}

// A bit position where a form or a label could start, and what the bits before it have said.
pub spec data Reading {
  position: Int,
  surface: Surface,
  // The latest group to have started, which may be complete, and the groups before it.
  label: GroupLabel?,
  earlier_rows: List<Group> = [],
}

pub spec fn Reading.count(self) -> Int { @surface.triangles.size }

pub spec fn Reading.open_group(self) -> GroupLabel? {
  label = try @label
  if @count() < label.first + label.triangle_count { label } else { none }
}

// The rows of the complete groups.
pub spec fn Reading.rows(self) -> [Group] {
  if @open_group() is not none { return @earlier_rows }
  GroupLabel { number, first, triangle_count } = @label else return @earlier_rows
  @earlier_rows + [Group { number, first, triangle_count, vertices_needed: @surface.used_count() }]
}

pub spec fn Reading.has_form(self, bytes: [u8]) -> Bool {
  @position + form_at(bytes, @position).1 <= 8 * bytes.size
}

pub spec fn Reading.has_label(self, bytes: [u8]) -> Bool {
  @position + label_at(bytes, @position).1 <= 8 * bytes.size
}

// This is none if the form is cut short or names nothing.
pub spec fn Reading.after_form(self, bytes: [u8]) -> Reading? {
  if not @has_form(bytes) { return none }
  (form, size) = form_at(bytes, @position)
  Reading {
    ..self,
    position: @position + size,
    surface: @surface.after(form, try @surface.meaning(form)),
  }
}

// This is none if the label is cut short or its group is bad.
pub spec fn Reading.after_label(self, bytes: [u8]) -> Reading? {
  opaque

  claim if result is some(next) {
    next.surface == @surface
      and @position < next.position <= 8 * bytes.size
      and next.earlier_rows == @rows()
      and next.open_group() is not none
      and @count() < counts_in(bytes).0.triangle_count
  }

  (code, size) = label_at(bytes, @position)
  least_number = if @label is some(previous) { Int(previous.number) + 1 } else { 0 }
  number = least_number + code.skipped_numbers
  triangle_count = Int(code.extra_triangles) + 1
  is_bad = number >= 1 << 32 or @count() + triangle_count > counts_in(bytes).0.triangle_count
  if not @has_label(bytes) or is_bad { return none }

  label = GroupLabel { number: u32(number), first: @count(), triangle_count }
  Reading { position: @position + size, surface: @surface, label, earlier_rows: @rows() }
}

// Reads a label if the next triangle needs one.
pub spec fn Reading.in_group(self, bytes: [u8]) -> Reading? {
  if @open_group() is none { @after_label(bytes) } else { self }
}

pub spec fn Reading.next(self, bytes: [u8]) -> Reading? { (try @in_group(bytes)).after_form(bytes) }

// In versions 1 and 3, all of the triangles are in group 0, which is open from the start.
pub spec fn after_header(bytes: [u8]) -> Reading {
  (header, position) = counts_in(bytes)
  whole = GroupLabel { number: 0, first: 0, triangle_count: header.triangle_count }
  label = if bytes.first() is some(1 | 3) and header.triangle_count > 0 { whole } else { none }
  Reading { position, surface: Surface { vertex_count: header.vertex_count }, label }
}

// Reads `limit` triangles, or as many as it can.
pub spec fn read_up_to(bytes: [u8], limit: Int) -> Reading {
  claim result.count() <= max(limit, 0) and result.position >= counts_in(bytes).1

  if limit <= 0 { return after_header(bytes) }
  before = read_up_to(bytes, limit - 1)
  before.next(bytes) else before
}

// Reads those triangles, and then the next group's label if it's due and can be read.
pub spec fn before_form(bytes: [u8], limit: Int) -> Reading {
  reading = read_up_to(bytes, limit)
  reading.in_group(bytes) else reading
}

// The aligned stream that FORMAT.md gives for one of version 1 or 2.
pub spec fn aligned_form(bytes: [u8]) -> [u8] {
  opaque

  claim result.first() == if bytes.first() == 1 { 3 } else { 4 }
  claim if bytes.size > 0 { result.size % 4 == 0 and 0 <= result.size - bytes.size <= 3 }

  zeros: [u8] = [0, 0, 0]
  version: u8 = if bytes.first() == 1 { 3 } else { 4 }
  [version] + bytes[min(1, bytes.size)..] + zeros[..3 - (bytes.size + 3) % 4]
}

// FORMAT.md ends here. The rest are the words in which the claims speak of size and of tables.

// Whether no shorter bits, in place of the form that follows `count` others, would have stood for
// this triangle, from any of its corners and however its new vertices were numbered.
pub spec fn takes_fewest_bits(bytes: [u8], count: Int, triangle: Triangle) -> Bool {
  before = before_form(bytes, count)
  needs_bits(before.surface, triangle, read_up_to(bytes, count + 1).position - before.position)
}

pub spec fn needs_bits(surface: Surface, triangle: Triangle, least: Int) -> Bool {
  opaque

  every other: List<u8> {
    (form, size) = form_at(other, 0)
    if surface.meaning(form) is some(face) and is_same_face(face, triangle, surface.used_count()) {
      size >= least
    }
  }
}

// How many triangles the first rows of a table cover.
pub spec fn covered_by(rows: [Group], row_count: Int) -> Int {
  if rows.get(row_count - 1) is some(row) { row.first + row.triangle_count } else { 0 }
}

// Whether the rows cover the first triangles with no gap or overlap, have rising numbers and no
// empty group, and each need just the vertices up to the highest that has been used.
pub spec fn is_table_for(rows: [Group], triangles: [Triangle]) -> Bool {
  every at, row in rows {
    end = row.first + row.triangle_count
    row.first == covered_by(rows, at)
      and row.first < end <= triangles.size
      and (at == 0 or rows[at - 1].number < row.number)
      and row.vertices_needed == vertex_span(triangles[..end])
  }
}

pub spec fn is_whole_table(rows: [Group], triangles: [Triangle]) -> Bool {
  is_table_for(rows, triangles) and covered_by(rows, rows.size) == triangles.size
}

// The table of a stream without labels.
pub spec fn one_group(triangle_count: TriangleCount, vertices_needed: Size) -> [Group] {
  if triangle_count == 0 { return [] }
  [Group { number: 0, first: 0, triangle_count, vertices_needed }]
}
