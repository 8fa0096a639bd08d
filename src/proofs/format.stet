// Lemmas about the format alone.
part of format

// What's read depends only on the bits that it takes, wherever they are and whatever follows them.
pub proof fn form_is_local(bytes: [u8], other: [u8], shift: Int, end: Int, at: Int) {
  require are_shifted(bytes, other, shift, end), at >= 0
  require at + form_at(bytes, at).1 <= end or at + form_at(other, at + shift).1 <= end

  claim form_at(other, at + shift) == form_at(bytes, at)

  unfold form_at(bytes, at)
  unfold form_at(other, at + shift)
  if bit_at(bytes, at) and bit_at(bytes, at + 1) {
    // Each corner of a loose form is the same, so the next starts at the same place.
    if edge_at(bytes, at) is none {
      second = at + 5 + corner_at(bytes, at + 5).1
      corner_is_local(bytes, other, shift, end, at + 5)
      corner_is_local(bytes, other, shift, end, second)
      corner_is_local(bytes, other, shift, end, second + corner_at(bytes, second).1)
    }
  }
}

pub proof fn label_is_local(bytes: [u8], other: [u8], shift: Int, end: Int, at: Int) {
  require are_shifted(bytes, other, shift, end), at >= 0
  require at + label_at(bytes, at).1 <= end or at + label_at(other, at + shift).1 <= end

  claim label_at(other, at + shift) == label_at(bytes, at)

  number_is_local(bytes, other, shift, end, at)
}

proof fn corner_is_local(bytes: [u8], other: [u8], shift: Int, end: Int, at: Int) {
  require are_shifted(bytes, other, shift, end), at >= 0
  require at + corner_at(bytes, at).1 <= end or at + corner_at(other, at + shift).1 <= end

  claim corner_at(other, at + shift) == corner_at(bytes, at)

  if bit_at(bytes, at) and bit_at(bytes, at + 1) {
    number_is_local(bytes, other, shift, end, at + 2)
  }
}

pub proof fn number_is_local(bytes: [u8], other: [u8], shift: Int, end: Int, at: Int) {
  require are_shifted(bytes, other, shift, end), at >= 0
  require at + number_at(bytes, at).1 <= end or at + number_at(other, at + shift).1 <= end

  claim number_at(other, at + shift) == number_at(bytes, at)

  value_is_local(bytes, other, shift, end, at, 4)
  value_is_local(bytes, other, shift, end, at + 4, 2 * Int(value_at(bytes, at, 4)) + 2)
}

proof fn value_is_local(bytes: [u8], other: [u8], shift: Int, end: Int, at: Int, width: Int) {
  require are_shifted(bytes, other, shift, end), at >= 0, 0 <= width < 64, at + width <= end

  claim value_at(other, at + shift, width) == value_at(bytes, at, width)

  value_is_low_bits(value_at(bytes, at, width), other, at + shift, width)
}

pub proof fn value_is_low_bits(word: u64, bytes: [u8], at: Int, width: Int) {
  require 0 <= width < 64, is_view(word, width, bytes, at)

  claim value_at(bytes, at, width) == word & ((u64(1) << width) - 1)

  bits.views_agree(word, value_at(bytes, at, width), width, bytes, at)
}

pub proof fn version_is_first_byte(bytes: [u8]) {
  require bytes.size > 0

  claim value_at(bytes, 0, 8) == bytes[0]

  prove every at in 0..8 { bit_at(bytes, at) == has_bit(bytes[0], at) }
}

pub proof fn number_is_read(word: u64, bytes: [u8], at: Int) {
  require is_view(word, 36, bytes, at)

  claim bits.read_number(word) == number_at(bytes, at)

  value_is_low_bits(word, bytes, at, 4)
  value_is_low_bits(word >> 4, bytes, at + 4, 2 + 2 * Int(word & 0b1111))
}

pub proof fn word_starts_with(code: bits.Code, bytes: [u8], at: Int) {
  require code.is_tidy(), bits.has_code(bytes, at, code)

  claim bits.starts_with(value_at(bytes, at, 56), code)

  bits.views_agree(value_at(bytes, at, 56), code.bits, code.size, bytes, at)
}

pub proof fn number_is_spelled(number: u32, bytes: [u8], at: Int) {
  require bits.has_code(bytes, at, bits.number_code(number))

  claim number_at(bytes, at) == (number, bits.number_code(number).size)

  word_starts_with(bits.number_code(number), bytes, at)
  bits.number_reads_back(number, value_at(bytes, at, 56))
  number_is_read(value_at(bytes, at, 56), bytes, at)
}

pub proof fn no_number_is_shorter(bytes: [u8], at: Int) {
  claim bits.number_code(number_at(bytes, at).0).size <= number_at(bytes, at).1

  bits.number_code_is_least(number_at(bytes, at).0, Int(value_at(bytes, at, 4)))
}
