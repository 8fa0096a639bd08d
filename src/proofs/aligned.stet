// Lemmas that an aligned stream is read just as the unaligned one is.
part of stream

// Whether two lists of bytes have the same bits after their versions, as far as a reader can look.
spec fn are_alike(bytes: [u8], other: [u8]) -> Bool {
  every at in 8..8 * bytes.size + 128 { bit_at(bytes, at) == bit_at(other, at) }
}

proof fn codes_are_alike(bytes: [u8], other: [u8], at: Int) {
  require are_alike(bytes, other), 8 <= at <= 8 * bytes.size

  claim counts_in(other) == counts_in(bytes)
  claim form_at(other, at) == form_at(bytes, at) and label_at(other, at) == label_at(bytes, at)

  // Both have the bits of this tail, 8 further on. No form, label or header has 120 bits.
  (tail, end) = (bytes[1..], at + 120)
  format.number_is_local(tail, bytes, 8, end, format.number_at(tail, 0).1)
  format.number_is_local(tail, other, 8, end, format.number_at(tail, 0).1)
  format.form_is_local(tail, bytes, 8, end, at - 8)
  format.form_is_local(tail, other, 8, end, at - 8)  // So each has the tail's form.
  format.label_is_local(tail, bytes, 8, end, at - 8)
  format.label_is_local(tail, other, 8, end, at - 8)
}

proof fn reading_is_alike(bytes: [u8], other: [u8], count: Int) {
  require are_alike(bytes, other), bytes.size <= other.size, header_in(bytes) is not none
  require after_header(other) == after_header(bytes), read_up_to(bytes, count).count() == count

  claim every at in 0..=count { read_up_to(other, at) == read_up_to(bytes, at) }
  claim every at in 0..count { before_form(other, at) == before_form(bytes, at) }

  if count > 0 {
    reading_is_alike(bytes, other, count - 1)
    stays_inside(bytes, count - 1)
    before = read_up_to(bytes, count - 1)
    codes_are_alike(bytes, other, before.position)
    unfold before.after_label(other)
    codes_are_alike(bytes, other, before_form(bytes, count - 1).position)
  }
}
