// FORMAT.md as spec functions, which read a bit at a time. The claims about whole streams are
// stated in these words. It takes only types from the code that it judges, so keep its numbers its
// own.
part proofs/format

import ./bits { are_shifted, bit_at, is_view }
import ./forms { Corner, Form, Tip }
import ./groups { LabelCode }
import ./header { Header }

// The number in some bits, whose lowest comes first.
pub spec fn value_at(bytes: [u8], at: Int, width: Int) -> u64 {
  opaque

  require 0 <= width < 64

  claim result >> width == 0 and is_view(result, width, bytes, at)

  if width == 0 { return 0 }
  value_at(bytes, at, width - 1)
    | (if bit_at(bytes, at + width - 1) { u64(1) <<% (width - 1) } else { 0 })
}

pub spec fn age_at(bytes: [u8], at: Int) -> Int { Int(value_at(bytes, at, 4)) }

// This and the next five return what starts at a bit position, and how many bits it takes.
pub spec fn number_at(bytes: [u8], at: Int) -> (u32, Int) {
  opaque

  claim 6 <= result.1 <= 36

  width = 2 * Int(value_at(bytes, at, 4)) + 2
  (u32(value_at(bytes, at + 4, width)), 4 + width)
}

pub spec fn corner_at(bytes: [u8], at: Int) -> (Corner, Int) {
  opaque

  claim 1 <= result.1 <= 38

  if not bit_at(bytes, at) { return (:new, 1) }
  if not bit_at(bytes, at + 1) { return (:recent(age_at(bytes, at + 2)), 6) }
  (number, size) = number_at(bytes, at + 2)
  (:offset(offset_of(number)), 2 + size)
}

pub spec fn tip_at(bytes: [u8], at: Int) -> (Tip, Int) {
  opaque

  claim 2 <= result.1 <= 39

  if not bit_at(bytes, at) {
    (corner, size) = corner_at(bytes, at + 1)
    return (:corner(corner), 1 + size)
  }

  if not bit_at(bytes, at + 1) { return (:second_right, 2) }
  if not bit_at(bytes, at + 2) { (:right, 3) } else { (:left, 3) }
}

pub spec fn form_at(bytes: [u8], at: Int) -> (Form, Int) {
  opaque

  claim 1 <= result.1 <= 119

  if not bit_at(bytes, at) { return (:attached(0, :corner(:new)), 1) }
  if not bit_at(bytes, at + 1) { return (:attached(0, :right), 2) }
  if edge_at(bytes, at) is some((age, edge_size)) {
    (tip, tip_size) = tip_at(bytes, at + edge_size)
    return (:attached(age, tip), edge_size + tip_size)
  }

  (a, a_size) = corner_at(bytes, at + 5)
  (b, b_size) = corner_at(bytes, at + 5 + a_size)
  (c, c_size) = corner_at(bytes, at + 5 + a_size + b_size)
  (:loose(a, b, c), 5 + a_size + b_size + c_size)
}

pub spec fn label_at(bytes: [u8], at: Int) -> (LabelCode, Int) {
  opaque

  claim 12 <= result.1 <= 72

  (skipped_numbers, first_size) = number_at(bytes, at)
  (extra_triangles, second_size) = number_at(bytes, at + first_size)
  (LabelCode { skipped_numbers, extra_triangles }, first_size + second_size)
}

// For a form that starts with two ones, the age of its edge, or none if it's loose.
pub spec fn edge_at(bytes: [u8], at: Int) -> (Int, Int)? {
  if not bit_at(bytes, at + 2) { return (0, 3) }
  if not bit_at(bytes, at + 3) { return (1, 4) }
  if not bit_at(bytes, at + 4) { (age_at(bytes, at + 5), 9) } else { none }
}

pub spec fn offset_of(number: u32) -> i32 {
  i32(if number % 2 == 0 { Int(number) / 2 } else { -(Int(number) / 2) - 1 })
}

// The counts that follow the version, and the position after them, which may be past the end.
pub spec fn counts_in(bytes: [u8]) -> (Header, Int) {
  (vertex_count, first_size) = number_at(bytes, 8)
  (triangle_count, second_size) = number_at(bytes, 8 + first_size)
  (Header { vertex_count, triangle_count }, 8 + first_size + second_size)
}
