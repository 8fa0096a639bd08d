// Packs bits into bytes and reads them back. Each byte is filled from its lowest bit up.

// One 64-bit load holds at least this many bits, wherever in a byte they start.
const max_code_size = 56

pub type CodeSize = Int where 0 <= it <= max_code_size

// A short run of bits. The first is the lowest bit of `bits`, and those past `size` are zero.
pub data Code { bits: u64, size: CodeSize }

pub inline fn Code.then(self, next: Code) -> Code {
  require @size + next.size <= max_code_size

  Code { bits: @bits | (next.bits <<% @size), size: @size + next.size }
}

// A number takes 1 to 16 pairs of bits. Four bits before it say how many pairs follow the first.
pub inline fn number_code(number: u32) -> Code {
  pairs = extra_pairs(number)
  Code { bits: u64(pairs), size: 4 }.then(Code { bits: number, size: 2 + 2 * pairs })
}

inline fn extra_pairs(number: u32) -> Int {
  claim 0 <= result < 16 and u64(number) >> (2 + 2 * result) == 0

  ((u64(number) | 1).bit_width() - 1) / 2
}

// Returns the number that a word starts with, and its size.
pub inline fn read_number(word: u64) -> (u32, Int) {
  width = 2 + 2 * Int(word & 0b1111)
  (u32.wrap((word >> 4) & ((u64(1) << width) - 1)), 4 + width)
}

type PendingSize = Int where 0 <= it < 64

pub type Writer { bytes: List<u8> = [], pending: u64 = 0, pending_size: PendingSize = 0 }

pub fn Writer.new() -> Writer { Writer {} }

pub inline fn Writer.put(edit self, code: Code) {
  @pending |= code.bits <<% @pending_size
  room = 64 - @pending_size
  if code.size < room {
    @pending_size += code.size
  } else {
    @bytes.put_le64(@pending)
    @pending = code.bits >> room
    @pending_size = code.size - room
  }
}

// Pads the last byte with zeros.
pub fn Writer.finish(take self) -> List<u8> {
  for shift in 0..@pending_size by 8 { @bytes.push(u8.wrap(@pending >> shift)) }
  @bytes
}

// Returns a word that starts with the bits from a position on, enough of them for any Code. Bits
// past the end read as zeros, so a reader checks afterward whether it went too far.
pub inline fn peek(bytes: [u8], position: Int) -> u64 {
  require position >= 0

  start = position >> 3
  word = bytes.le64(start) else { last_word(bytes, start) }
  word >> (position & 7)
}

fn last_word(bytes: [u8], start: Int) -> u64 {
  require start >= 0

  var word: u64 = 0
  for at in reverse start..bytes.size { word = (word <<% 8) | u64(bytes[at]) }
  word
}

// The rest of this file is only for the proofs.

pub spec fn starts_with(word: u64, code: Code) -> Bool {
  word & ((u64(1) << code.size) - 1) == code.bits
}

pub proof fn number_reads_back(number: u32, word: u64) {
  require starts_with(word, number_code(number))

  claim read_number(word) == (number, number_code(number).size)

  value_reads_back(number, extra_pairs(number), word)
}

proof fn value_reads_back(number: u32, pairs: Int, word: u64) {
  require 0 <= pairs < 16, u64(number) >> (2 + 2 * pairs) == 0
  require word & ((u64(1) << (6 + 2 * pairs)) - 1) == u64(pairs) | (u64(number) << 4)

  claim read_number(word) == (number, 6 + 2 * pairs)
}

// A word that starts with two codes starts with the first, and has the second after it.
pub proof fn splits(word: u64, first: Code, second: Code) {
  require first.size + second.size <= max_code_size,
    first.bits >> first.size == 0,
    second.bits >> second.size == 0
  require first.size <= 9, starts_with(word, first.then(second))

  claim starts_with(word, first) and starts_with(word >> first.size, second) by { cases first.size }
}
