// Lemmas about a stream that's partly written.
part of encoder

// What a stream starts with.
spec data Head { version: u8, counts: Header }

spec fn Encoder.place(self) -> Reading {
  Reading {
    position: @writer.size(),
    surface: @history.surface,
    label: @label,
    earlier_rows: @earlier_rows,
  }
}

// Whether the encoder has written just these triangles, and numbered just their vertices.
spec fn Encoder.has_encoded(self, triangles: [Triangle]) -> Bool {
  @history.is_valid()
    and @history.is_faithful()
    and @history.vertex_count == @head.counts.vertex_count
    and @numbering.new_numbers.size == @head.counts.vertex_count
    and @numbering.old_numbers.size == @history.used_count
    and stand_for(@history.surface.triangles, triangles, @numbering.old_numbers)
    and (every vertex in @numbering.old_numbers { is_used(vertex, triangles) })
    and has_written(@writer.contents(), @head, @place())
}

// Whether the bytes start with this header and a shortest form for each triangle, up to `end`.
spec fn has_written(bytes: [u8], head: Head, end: Reading) -> Bool {
  opaque

  head.version is 1..=2
    and bytes.first() == head.version
    and counts_in(bytes).0 == head.counts
    and end.is_reached(bytes)
    and every at, triangle in end.surface.triangles { takes_fewest_bits(bytes, at, triangle) }
}

proof fn stays_written(bytes: [u8], later: [u8], head: Head, end: Reading) {
  require has_written(bytes, head, end)
  require share_bits(bytes, later, end.position), end.position <= 8 * later.size

  claim has_written(later, head, end)

  stream.place_is_local(bytes, later, end)
}

proof fn form_is_written(
  bytes: [u8],
  head: Head,
  before: Reading,
  after: Reading,
  triangle: Triangle,
) {
  require has_written(bytes, head, before), before.open_group() is not none
  require before.after_form(bytes) == after, after.surface.triangles.last() == triangle
  require needs_bits(before.surface, triangle, after.position - before.position)

  claim has_written(bytes, head, after)

  stream.moves_on(bytes, before)
}

proof fn is_whole(bytes: [u8], head: Head, end: Reading) {
  require has_written(bytes, head, end), end.count() == head.counts.triangle_count
  require 0 <= 8 * bytes.size - end.position < 8, stream.is_zero_from(bytes, end.position)

  claim bytes.first() == head.version
    and header_in(bytes) == head.counts
    and problem_in(bytes) is none
  claim triangles_in(bytes) == end.surface.triangles and rows_in(bytes) == end.rows()

  unfold has_written(bytes, head, end)
  stream.stops_at(bytes, end, head.counts.triangle_count)
  unfold problem_in(bytes)
}

// What `shortest` claims of the code's forms is true of any bits at all.
proof fn no_bits_are_fewer(history: History, triangle: Triangle, least: Int) {
  require history.is_faithful()
  require every form: forms.Form {
    if history.resolve(form) is some(face) and is_same_face(face, triangle, history.used_count) {
      form.size() >= least
    }
  }

  claim needs_bits(history.surface, triangle, least)

  prove every other: List<u8> {
    (form, size) = form_at(other, 0)
    if history.surface.meaning(form) is some(face)
        and is_same_face(face, triangle, history.used_count) {
      size >= least
    }
  } by {
    forms.no_spelling_is_shorter(other, 0)
  }
}
