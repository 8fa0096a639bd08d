// Packs bits into bytes and reads them back. Each byte is filled from its lowest bit up.
part proofs/bits

// One 64-bit load holds at least this many bits, wherever in a byte they start.
const max_code_size = 56

pub type CodeSize = Int where 0 <= it <= max_code_size

// A short run of bits. The first is the lowest bit of `bits`, and those past `size` are zero.
pub data Code { bits: u64, size: CodeSize }

pub inline fn Code.then(self, next: Code) -> Code {
  require @size + next.size <= max_code_size

  claim if @is_tidy() and next.is_tidy() { result.is_tidy() }

  Code { bits: @bits | (next.bits <<% @size), size: @size + next.size }
}

// A number takes 1 to 16 pairs of bits. Four bits before it say how many pairs follow the first.
pub inline fn number_code(number: u32) -> Code {
  pairs = extra_pairs(number)
  Code { bits: u64(pairs), size: 4 }.then(Code { bits: number, size: 2 + 2 * pairs })
}

inline fn extra_pairs(number: u32) -> Int {
  claim 0 <= result < 16 and u64(number) >> (2 + 2 * result) == 0

  ((u64(number) | 1).bit_width() - 1) / 2
}

// Returns the number that a word starts with, and its size.
pub inline fn read_number(word: u64) -> (u32, Int) {
  width = 2 + 2 * Int(word & 0b1111)
  (u32.wrap((word >> 4) & ((u64(1) << width) - 1)), 4 + width)
}

type PendingSize = Int where 0 <= it < 64

pub type Writer { bytes: List<u8> = [], pending: u64 = 0, pending_size: PendingSize = 0 }
  claim @pending >> @pending_size == 0

pub fn Writer.new() -> Writer { Writer {} }

pub inline fn Writer.put(edit self, code: Code) {
  proved require code.is_tidy()

  claim @size() == old @size() + code.size
  claim share_bits((old self).contents(), @contents(), old @size())
  claim has_code(@contents(), old @size(), code)

  proof word_follows(@bytes, @pending)
  proof bits_are_added(@pending, @pending_size, code)
  @pending |= code.bits <<% @pending_size
  room = 64 - @pending_size
  if code.size < room {
    @pending_size += code.size
  } else {
    proof word_follows(@bytes, @pending)
    @bytes.put_le64(@pending)
    prove @bytes == old @bytes + bytes_of(@pending)
    @pending = code.bits >> room
    @pending_size = code.size - room
  }

  proof word_follows(@bytes, @pending)
}

// Pads the last byte with zeros.
pub fn Writer.finish(take self) -> List<u8> {
  claim 0 <= 8 * result.size - @size() < 8
  claim share_bits(@contents(), result, @size())
  claim every at in @size()..8 * result.size { not bit_at(result, at) }

  spec before = self
  for shift in 0..@pending_size by 8 { @bytes.push(u8.wrap(@pending >> shift)) }
  prove @bytes == before.contents()[..(before.size() + 7) / 8]
  proof word_follows(before.bytes, @pending)
  @bytes
}

// Returns a word that starts with the bits from a position on, enough of them for any Code. Bits
// past the end read as zeros, so a reader checks afterward whether it went too far.
pub inline fn peek(bytes: [u8], position: Int) -> u64 {
  require position >= 0

  claim is_view(result, max_code_size, bytes, position)
  claim if 8 * bytes.size - position < 8 { result >> 8 == 0 }

  start = position >> 3
  word = bytes.le64(start) else { last_word(bytes, start) }
  proof word_has_bits(word, bytes, start)
  word >> (position & 7)
}

fn last_word(bytes: [u8], start: Int) -> u64 {
  require start >= 0

  claim has_bytes(result, bytes, start)

  var word: u64 = 0
  for at in reverse start..bytes.size {
    invariant has_bytes(word, bytes, at)

    word = (word <<% 8) | u64(bytes[at])
  }

  word
}

// The rest of this file is only for the proofs.

// Whether the bit at this position is 1. Those past the end count as 0.
pub spec fn bit_at(bytes: [u8], position: Int) -> Bool {
  opaque
  0 <= position < 8 * bytes.size and has_bit(bytes[position / 8], position % 8)
}

// Whether two lists of bytes start with the same bits.
pub spec fn share_bits(first: [u8], second: [u8], count: Int) -> Bool {
  every at in 0..count { bit_at(first, at) == bit_at(second, at) }
}

// Whether the bits that the first list starts with are in the second, that much further on.
pub spec fn are_shifted(first: [u8], second: [u8], shift: Int, count: Int) -> Bool {
  every at in 0..count { bit_at(first, at) == bit_at(second, at + shift) }
}

// Whether the lowest bits of a word are the ones from a position on.
pub spec fn is_view(word: u64, count: Int, bytes: [u8], position: Int) -> Bool {
  every at in position..position + count { bit_at(bytes, at) == has_bit(word, at - position) }
}

pub spec fn has_code(bytes: [u8], position: Int, code: Code) -> Bool {
  is_view(code.bits, code.size, bytes, position)
}

// Whether no bit is set past the code's size.
pub spec fn Code.is_tidy(self) -> Bool { @bits >> @size == 0 }

// How many bits have been written.
pub spec fn Writer.size(self) -> Int { 8 * @bytes.size + @pending_size }

// The bits that have been written, and then some zeros.
pub spec fn Writer.contents(self) -> [u8] { @bytes + bytes_of(@pending) }

spec fn bytes_of(word: u64) -> [u8] {
  [byte_of(word, 0), byte_of(word, 1), byte_of(word, 2), byte_of(word, 3)]
    + [byte_of(word, 4), byte_of(word, 5), byte_of(word, 6), byte_of(word, 7)]
}

spec fn has_bytes(word: u64, bytes: [u8], start: Int) -> Bool {
  every k in 0..8 { byte_of(word, k) == (bytes.get(start + k) else 0) }
}
