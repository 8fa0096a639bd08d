// Lemmas that join words and codes to the bits of a list of bytes.
part of bits

proof fn word_has_bits(word: u64, bytes: [u8], start: Int) {
  require start >= 0, has_bytes(word, bytes, start)

  claim is_view(word, 64, bytes, 8 * start)

  prove every at in 8 * start..8 * start + 64 {
    bit_at(bytes, at) == has_bit(word, at - 8 * start)
  } by {
    bit_of_byte(word, at / 8 - start, at % 8)
  }
}

proof fn bit_of_byte(word: u64, byte: Int, bit: Int) {
  require 0 <= byte < 8, 0 <= bit < 8

  claim has_bit(byte_of(word, byte), bit) == has_bit(word, 8 * byte + bit)
}

pub proof fn view_moves(word: u64, count: Int, bytes: [u8], position: Int, step: Int) {
  require 0 <= step < count <= 64, is_view(word, count, bytes, position)

  claim is_view(word >> step, count - step, bytes, position + step)
}

proof fn bits_are_added(pending: u64, size: PendingSize, code: Code) {
  require pending >> size == 0, code.is_tidy()

  spec low = pending | (code.bits <<% size)

  claim every k in 0..64 {
    has_bit(low, k) == if k < size { has_bit(pending, k) } else { has_bit(code.bits, k - size) }
  }

  claim if size + code.size < 64 {
    low >> (size + code.size) == 0
  } else {
    high = code.bits >> (64 - size)
    high >> (size + code.size - 64) == 0
      and every k in 0..64 { has_bit(high, k) == has_bit(code.bits, k + 64 - size) }
  }
}

pub proof fn bits_of_joined(first: [u8], second: [u8]) {
  claim share_bits(first, first + second, 8 * first.size)
}

proof fn word_follows(bytes: [u8], word: u64) {
  claim share_bits(bytes, bytes + bytes_of(word), 8 * bytes.size)
  claim is_view(word, 64, bytes + bytes_of(word), 8 * bytes.size)

  word_has_bits(word, bytes + bytes_of(word), bytes.size)
}

pub spec fn starts_with(word: u64, code: Code) -> Bool {
  word & ((u64(1) << code.size) - 1) == code.bits
}

pub proof fn number_reads_back(number: u32, word: u64) {
  require starts_with(word, number_code(number))

  claim read_number(word) == (number, number_code(number).size)

  value_reads_back(number, extra_pairs(number), word)
}

proof fn value_reads_back(number: u32, pairs: Int, word: u64) {
  require 0 <= pairs < 16, u64(number) >> (2 + 2 * pairs) == 0
  require word & ((u64(1) << (6 + 2 * pairs)) - 1) == u64(pairs) | (u64(number) << 4)

  claim read_number(word) == (number, 6 + 2 * pairs)
}

// A word that starts with two codes starts with the first, and has the second after it.
pub proof fn splits(word: u64, first: Code, second: Code) {
  require first.size + second.size <= max_code_size,
    first.bits >> first.size == 0,
    second.bits >> second.size == 0
  require first.size <= 9, starts_with(word, first.then(second))

  claim starts_with(word, first) and starts_with(word >> first.size, second)
}

pub proof fn views_agree(word: u64, value: u64, count: Int, bytes: [u8], position: Int) {
  require 0 <= count < 64, value >> count == 0
  require is_view(word, count, bytes, position), is_view(value, count, bytes, position)

  claim word & ((u64(1) << count) - 1) == value
}

pub proof fn number_code_is_least(number: u32, pairs: Int) {
  require 0 <= pairs < 16, u64(number) >> (2 * pairs + 2) == 0

  claim number_code(number).size <= 6 + 2 * pairs
}
