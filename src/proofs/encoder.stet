// Lemmas about a stream that's partly written.
part of encoder

proof fn stays_written(bytes: [u8], later: [u8], head: Head, end: Reading) {
  require has_written(bytes, head, end)
  require share_bits(bytes, later, end.position), end.position <= 8 * later.size

  claim has_written(later, head, end)

  stream.place_is_local(bytes, later, end)
}

proof fn form_is_written(
  bytes: [u8],
  head: Head,
  before: Reading,
  after: Reading,
  triangle: Triangle,
) {
  require has_written(bytes, head, before), before.open_group() is not none
  require before.after_form(bytes) == after, after.surface.triangles.last() == triangle
  require needs_bits(before.surface, triangle, after.position - before.position)

  claim has_written(bytes, head, after)

  stream.moves_on(bytes, before)
}

proof fn is_whole(bytes: [u8], head: Head, end: Reading) {
  require has_written(bytes, head, end), end.count() == head.counts.triangle_count
  require 0 <= 8 * bytes.size - end.position < 8, stream.is_zero_from(bytes, end.position)

  claim bytes.first() == head.version
    and header_in(bytes) == head.counts
    and problem_in(bytes) is none
  claim triangles_in(bytes) == end.surface.triangles and rows_in(bytes) == end.rows()

  unfold has_written(bytes, head, end)

  // Pruning would remove this, but importers have to find this proof again (AGENTS.md).
  stream.stops_at(bytes, end, head.counts.triangle_count)
  unfold problem_in(bytes)  // Kept too.
}

// What `shortest` claims of the code's forms is true of any bits at all.
proof fn no_bits_are_fewer(history: History, triangle: Triangle, least: Int) {
  require history.is_faithful()
  require every form: forms.Form {
    if history.resolve(form) is some(face) and is_same_face(face, triangle, history.used_count) {
      form.size() >= least
    }
  }

  claim needs_bits(history.surface, triangle, least)

  prove every other: List<u8> {
    (form, size) = form_at(other, 0)
    if history.surface.meaning(form) is some(face)
        and is_same_face(face, triangle, history.used_count) {
      size >= least
    }
  } by {
    forms.no_spelling_is_shorter(other, 0)
  }
}
