// Packs bits into bytes and reads them back. Each byte is filled from its lowest bit up.

// One 64-bit load holds at least this many bits, wherever in a byte they start.
const max_code_size = 56

pub type CodeSize = Int where 0 <= it <= max_code_size

// A short run of bits. The first is the lowest bit of `bits`, and those past `size` are zero.
pub data Code { bits: u64, size: CodeSize }

pub inline fn Code.then(self, next: Code) -> Code {
  require @size + next.size <= max_code_size

  Code { bits: @bits | (next.bits <<% @size), size: @size + next.size }
}

// A number takes 1 to 16 pairs of bits. Four bits before it say how many pairs follow the first.
pub inline fn number_code(number: u32) -> Code {
  extra_pairs = ((u64(number) | 1).bit_width() - 1) / 2
  Code { bits: u64(extra_pairs), size: 4 }.then(Code { bits: number, size: 2 + 2 * extra_pairs })
}

// Returns the number that a word starts with, and its size.
pub inline fn read_number(word: u64) -> (u32, Int) {
  width = 2 + 2 * Int(word & 0b1111)
  (u32.wrap((word >> 4) & ((u64(1) << width) - 1)), 4 + width)
}

type PendingSize = Int where 0 <= it < 64

pub type Writer { bytes: List<u8> = [], pending: u64 = 0, pending_size: PendingSize = 0 }

pub fn Writer.new() -> Writer { Writer {} }

pub inline fn Writer.put(edit self, code: Code) {
  @pending |= code.bits <<% @pending_size
  room = 64 - @pending_size
  if code.size < room {
    @pending_size += code.size
  } else {
    @bytes.put_le64(@pending)
    @pending = code.bits >> room
    @pending_size = code.size - room
  }
}

// Pads the last byte with zeros.
pub fn Writer.finish(take self) -> List<u8> {
  for shift in 0..@pending_size by 8 { @bytes.push(u8.wrap(@pending >> shift)) }
  @bytes
}

// Returns a word that starts with the bits from a position on, enough of them for any Code. Bits
// past the end read as zeros, so a reader checks afterward whether it went too far.
pub inline fn peek(bytes: [u8], position: Int) -> u64 {
  require position >= 0

  start = position >> 3
  word = bytes.le64(start) else { last_word(bytes, start) }
  word >> (position & 7)
}

fn last_word(bytes: [u8], start: Int) -> u64 {
  require start >= 0

  var word: u64 = 0
  for at in reverse start..bytes.size { word = (word <<% 8) | u64(bytes[at]) }
  word
}
