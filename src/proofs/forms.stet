// Lemmas about writing a form and reading it.
part of forms

// Whatever bits come after it, an attached form's code is read as that form, and no further.
pub proof fn attached_reads_back(age: Age, tip: Tip, word: u64) {
  require starts_with(word, attached_code(age, tip))

  claim read_attached(word) == (Form.attached(age, tip), attached_code(age, tip).size)

  if attached_code(age, tip).size > 2 {
    splits(word, edge_code(age), tip.code())
    tip_reads_back(tip, word >> edge_code(age).size)
    edge_reads_back(age, word)
  }
}

proof fn edge_reads_back(age: Age, word: u64) {
  require starts_with(word, edge_code(age))

  claim word & 0b1 != 0 and word & 0b10 != 0
  claim read_edge(word) == (age, edge_code(age).size)
}

// The start of a loose form is never taken for an attached one.
pub proof fn loose_is_recognized(word: u64) {
  require starts_with(word, loose_code)

  claim read_attached(word) is none
}

pub proof fn corner_reads_back(corner: Corner, word: u64) {
  require starts_with(word, corner.code())

  claim read_corner(word) == (corner, corner.size())

  if corner is :offset(offset) {
    splits(word, Code { bits: 0b11, size: 2 }, offset_code(offset))
    number_reads_back(zigzag(offset), word >> 2)
  }
}

proof fn tip_reads_back(tip: Tip, word: u64) {
  require starts_with(word, tip.code())

  claim read_tip(word) == (tip, tip.code().size)

  if tip is :corner(corner) {
    splits(word, Code { bits: 0b0, size: 1 }, corner.code())
    corner_reads_back(corner, word >> 1)
  }
}

// No code has a bit set past its size, so the lemmas above cover every one of them.
pub proof fn codes_start_with_themselves(age: Age, tip: Tip, corner: Corner) {
  claim starts_with(corner.code().bits, corner.code())
  claim starts_with(attached_code(age, tip).bits, attached_code(age, tip))
}

// Given a word of the stream's bits, each reader finds what the format says is there.
proof fn attached_is_read(word: u64, bytes: [u8], at: Int) {
  require is_view(word, 48, bytes, at)

  claim if read_attached(word) is some(found) {
    found == form_at(bytes, at)
  } else {
    form_at(bytes, at).0 is :loose(_, _, _)
  }

  unfold form_at(bytes, at)
  if word & 0b1 != 0 and word & 0b10 != 0 {
    edge_is_read(word, bytes, at)
    if edge_at(bytes, at) is some((_, size)) { tip_is_read(word >> size, bytes, at + size) }
  }
}

proof fn edge_is_read(word: u64, bytes: [u8], at: Int) {
  require is_view(word, 9, bytes, at), word & 0b1 != 0, word & 0b10 != 0

  claim read_edge(word) == edge_at(bytes, at)

  view_moves(word, 9, bytes, at, 5)
  format.value_is_low_bits(word >> 5, bytes, at + 5, 4)
}

proof fn tip_is_read(word: u64, bytes: [u8], at: Int) {
  require is_view(word, 39, bytes, at)

  claim read_tip(word) == tip_at(bytes, at)

  corner_is_read(word >> 1, bytes, at + 1)
}

proof fn corner_is_read(word: u64, bytes: [u8], at: Int) {
  require is_view(word, 38, bytes, at)

  claim read_corner(word) == corner_at(bytes, at)

  unfold corner_at(bytes, at)
  format.value_is_low_bits(word >> 2, bytes, at + 2, 4)
  format.number_is_read(word >> 2, bytes, at + 2)
}

// Whether the codes that `write` puts for a form are at this position.
spec fn has_codes(bytes: [u8], at: Int, form: Form) -> Bool {
  match form {
    :attached(age, tip) => has_code(bytes, at, attached_code(age, tip))
    :loose(a, b, c) => has_code(bytes, at, loose_code.then(a.code()))
      and has_code(bytes, at + 5 + a.size(), b.code())
      and has_code(bytes, at + 5 + a.size() + b.size(), c.code())
  }
}

proof fn form_is_spelled(form: Form, bytes: [u8], at: Int) {
  require has_codes(bytes, at, form)

  claim form_at(bytes, at) == (form, form.size())

  word = format.value_at(bytes, at, 56)
  if form is :attached(age, tip) {
    attached_reads_back(age, tip, word)
    attached_is_read(word, bytes, at)
  }

  if form is :loose(a, b, c) {
    format.word_starts_with(loose_code.then(a.code()), bytes, at)
    splits(word, loose_code, a.code())
    view_moves(word, 56, bytes, at, 5)
    corner_reads_back(a, word >> 5)
    corner_is_read(word >> 5, bytes, at + 5)
    corner_is_spelled(b, bytes, at + 5 + a.size())
    corner_is_spelled(c, bytes, at + 5 + a.size() + b.size())
    unfold form_at(bytes, at)
  }
}

proof fn corner_is_spelled(corner: Corner, bytes: [u8], at: Int) {
  require has_code(bytes, at, corner.code())

  claim corner_at(bytes, at) == (corner, corner.size())

  format.word_starts_with(corner.code(), bytes, at)
  corner_reads_back(corner, format.value_at(bytes, at, 56))
  corner_is_read(format.value_at(bytes, at, 56), bytes, at)
}

// A form may have several spellings, but none is shorter than the one that's written.
pub proof fn no_spelling_is_shorter(bytes: [u8], at: Int) {
  claim form_at(bytes, at).0.size() <= form_at(bytes, at).1

  // The codes have fixed sizes, apart from the corner in a tip and the three in a loose form.
  if edge_at(bytes, at) is some((_, size)) {
    no_corner_is_shorter(bytes, at + size + 1)
  } else {
    second = at + 5 + corner_at(bytes, at + 5).1
    no_corner_is_shorter(bytes, at + 5)
    no_corner_is_shorter(bytes, second)
    no_corner_is_shorter(bytes, second + corner_at(bytes, second).1)
  }
}

proof fn no_corner_is_shorter(bytes: [u8], at: Int) {
  claim corner_at(bytes, at).0.size() <= corner_at(bytes, at).1

  format.no_number_is_shorter(bytes, at + 2)
}
