// The forms that a triangle can be written in, and the bits of each. FORMAT.md lists the same
// codes, and history.stet says which triangle a form stands for.
part proofs/forms

import ./bits {
  Code, Writer, has_code, share_bits, is_view, view_moves, number_code, number_reads_back, peek,
  read_number, splits, starts_with,
}
import ./format { corner_at, edge_at, form_at, tip_at }

// How many edges are kept as recent, and how many vertices.
pub const recent_count = 16

// A place in a list of recent edges or vertices, where 0 is the newest.
pub type Age = Int where 0 <= it < recent_count

// A vertex: the next one to be numbered, a recent one, or one at an offset from the corner before.
pub type Corner = new | recent(Age) | offset(i32)

// The third vertex of a triangle on a recent edge. It's often just along the rim of the surface so
// far, to the right or the left of that edge.
pub type Tip = right | second_right | left | corner(Corner)

pub type Form = attached(Age, Tip) | loose(Corner, Corner, Corner)

// Returns how many bits the form takes.
pub inline fn Form.size(self) -> Int {
  match self {
    :attached(age, tip) => attached_code(age, tip).size
    :loose(a, b, c) => loose_code.size + a.size() + b.size() + c.size()
  }
}

pub inline fn Corner.size(self) -> Int { @code().size }

pub inline fn Form.write(self, edit writer: Writer) {
  claim writer.size() == old writer.size() + @size()
  claim share_bits((old writer).contents(), writer.contents(), old writer.size())
  claim form_at(writer.contents(), old writer.size()) == (self, @size()) by {
    form_is_spelled(self, writer.contents(), old writer.size())
  }

  match self {
    :attached(age, tip) => writer.put(attached_code(age, tip))
    :loose(a, b, c) => {
      writer.put(loose_code.then(a.code()))
      writer.put(b.code())
      writer.put(c.code())
    }
  }
}

// Returns the form that starts at a bit position, and its size. Any bits are the start of some
// form, so the only thing that can be wrong is that it ends past the last byte.
pub inline fn read(bytes: [u8], position: Int) -> (Form, Int) {
  require position >= 0

  claim result == form_at(bytes, position)

  word = peek(bytes, position)
  proof attached_is_read(word, bytes, position)
  if read_attached(word) is some(found) { return found }

  (a, a_size) = read_corner(word >> loose_code.size)
  b_start = loose_code.size + a_size
  (b, b_size) = read_corner(peek(bytes, position + b_start))
  c_start = b_start + b_size
  (c, c_size) = read_corner(peek(bytes, position + c_start))
  proof {
    corner_is_read(word >> 5, bytes, position + 5)
    corner_is_read(peek(bytes, position + b_start), bytes, position + b_start)
    corner_is_read(peek(bytes, position + c_start), bytes, position + c_start)
  }

  (:loose(a, b, c), c_start + c_size)
}

// In the literals below, the bit that's written first is on the right.
const loose_code = Code { bits: 0b11111, size: 5 }

inline fn attached_code(age: Age, tip: Tip) -> Code {
  claim result.is_tidy()

  if age == 0 and tip is :corner(:new) { return Code { bits: 0b0, size: 1 } }
  if age == 0 and tip is :right { return Code { bits: 0b01, size: 2 } }
  edge_code(age).then(tip.code())
}

inline fn edge_code(age: Age) -> Code {
  match age {
    0 => Code { bits: 0b011, size: 3 }
    1 => Code { bits: 0b0111, size: 4 }
    else => Code { bits: 0b01111, size: 5 }.then(age_code(age))
  }
}

// Returns none if the word starts with a loose triangle.
inline fn read_attached(word: u64) -> (Form, Int)? {
  if word & 0b1 == 0 { return (:attached(0, :corner(:new)), 1) }
  if word & 0b10 == 0 { return (:attached(0, :right), 2) }

  (age, edge_size) = try read_edge(word)
  (tip, tip_size) = read_tip(word >> edge_size)
  (:attached(age, tip), edge_size + tip_size)
}

inline fn read_edge(word: u64) -> (Age, Int)? {
  match (~word).trailing_zeros() {
    2 => (0, 3)
    3 => (1, 4)
    4 => (read_age(word >> 5), 9)
    else => none
  }
}

inline fn Tip.code(self) -> Code {
  claim result.is_tidy() and result.size <= 39

  match self {
    :corner(corner) => Code { bits: 0b0, size: 1 }.then(corner.code())
    :second_right => Code { bits: 0b01, size: 2 }
    :right => Code { bits: 0b011, size: 3 }
    :left => Code { bits: 0b111, size: 3 }
  }
}

inline fn read_tip(word: u64) -> (Tip, Int) {
  if word & 0b1 == 0 {
    (corner, size) = read_corner(word >> 1)
    return (:corner(corner), 1 + size)
  }

  if word & 0b10 == 0 { return (:second_right, 2) }
  if word & 0b100 == 0 { (:right, 3) } else { (:left, 3) }
}

inline fn Corner.code(self) -> Code {
  claim result.is_tidy() and result.size <= 38

  match self {
    :new => Code { bits: 0b0, size: 1 }
    :recent(age) => Code { bits: 0b01, size: 2 }.then(age_code(age))
    :offset(offset) => Code { bits: 0b11, size: 2 }.then(offset_code(offset))
  }
}

inline fn read_corner(word: u64) -> (Corner, Int) {
  if word & 0b1 == 0 { return (:new, 1) }
  if word & 0b10 == 0 { return (:recent(read_age(word >> 2)), 6) }
  (offset, size) = read_offset(word >> 2)
  (:offset(offset), 2 + size)
}

inline fn age_code(age: Age) -> Code { Code { bits: u64(age), size: 4 } }
inline fn read_age(word: u64) -> Age { Int(word & 0b1111) }

inline fn offset_code(offset: i32) -> Code { number_code(zigzag(offset)) }

inline fn read_offset(word: u64) -> (i32, Int) {
  (number, size) = read_number(word)
  (from_zigzag(number), size)
}

// Turns 0, -1, 1, -2… into 0, 1, 2, 3…
inline fn zigzag(offset: i32) -> u32 {
  claim from_zigzag(result) == offset

  (u32.wrap(offset) <<% 1) ^ u32.wrap(offset >> 31)
}

inline fn from_zigzag(number: u32) -> i32 {
  claim result == format.offset_of(number)

  i32.wrap((number >> 1) ^ (u32(0) -% (number & 1)))
}
