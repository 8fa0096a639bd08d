// Lemmas about a stream that's partly written.
part of encoder

spec fn place_of(writer: Writer, history: History) -> Reading {
  Reading { position: writer.size(), surface: history.surface, label: none }
}

// Whether the bytes start with this header and a shortest form for each triangle, up to `end`.
spec fn has_written(bytes: [u8], counts: Header, end: Reading) -> Bool {
  format.value_at(bytes, 0, 8) == 1
    and counts_in(bytes).0 == counts
    and read_up_to(bytes, end.count()) == end
    and every at, triangle in end.surface.triangles { takes_fewest_bits(bytes, at, triangle) }
}

proof fn stays_written(bytes: [u8], later: [u8], counts: Header, end: Reading) {
  require has_written(bytes, counts, end)
  require share_bits(bytes, later, end.position), end.position <= 8 * later.size

  claim has_written(later, counts, end)

  stream.place_is_local(bytes, later, end)
  format.value_is_low_bits(format.value_at(bytes, 0, 8), later, 0, 8)
}

proof fn is_whole(bytes: [u8], counts: Header, end: Reading) {
  require has_written(bytes, counts, end), end.count() == counts.triangle_count
  require end.position <= 8 * bytes.size, stream.is_padded(bytes, end.position)

  claim header_in(bytes) == counts and problem_in(bytes) is none

  prove every at in 0..8 { bit_at(bytes, at) == has_bit(bytes[0], at) }

  format.value_is_low_bits(bytes[0], bytes, 0, 8)
  unfold problem_in(bytes)
}

// What `shortest` claims of the code's forms is true of any bits at all.
proof fn no_bits_are_fewer(history: History, triangle: Triangle, least: Int) {
  require history.is_faithful()
  require every form: forms.Form {
    if history.resolve(form) is some(face) and is_same_face(face, triangle, history.used_count) {
      form.size() >= least
    }
  }

  claim needs_bits(history.surface, triangle, least)

  prove every other: List<u8> {
    (form, size) = form_at(other, 0)
    if history.surface.meaning(form) is some(face)
        and is_same_face(face, triangle, history.used_count) {
      size >= least
    }
  } by {
    forms.no_spelling_is_shorter(other, 0)
  }
}
