// The start of a stream.
import ./bits { Code, Writer, number_code, peek, read_number }
import ./format { counts_in }
import ./groups { GroupLabel }
import ./mesh { TriangleCount, VertexCount }

// The first byte of a stream, which says whether it has labels for groups and whether it's aligned.
pub const plain_version: u8 = 1
pub const grouped_version: u8 = 2
pub const aligned_plain_version: u8 = 3
pub const aligned_grouped_version: u8 = 4

// An aligned stream is padded to a whole number of words, which have this many bytes.
pub const word_size = 4

pub data Header { vertex_count: VertexCount, triangle_count: TriangleCount }

pub fn is_known(version: u8) -> Bool { plain_version <= version <= aligned_grouped_version }

pub fn is_aligned(version: u8) -> Bool {
  version == aligned_plain_version or version == aligned_grouped_version
}

// Returns the aligned version of one that isn't.
pub fn aligned_version(version: u8) -> u8 {
  if has_labels(version) { aligned_grouped_version } else { aligned_plain_version }
}

fn has_labels(version: u8) -> Bool {
  version == grouped_version or version == aligned_grouped_version
}

// A stream without labels is one group, unless it has no triangles.
pub fn implied_label(version: u8, header: Header) -> GroupLabel? {
  if has_labels(version) or header.triangle_count == 0 { return none }
  GroupLabel { number: 0, first: 0, triangle_count: header.triangle_count }
}

pub fn write(version: u8, header: Header, edit writer: Writer) {
  proved require writer.size() == 0

  claim format.value_at(writer.contents(), 0, 8) == version
  claim counts_in(writer.contents()) == (header, writer.size())

  writer.put(Code { bits: version, size: 8 })
  writer.put(number_code(u32(header.vertex_count)))
  spec second_start = writer.size()
  writer.put(number_code(u32(header.triangle_count)))
  proof {
    format.value_is_low_bits(version, writer.contents(), 0, 8)
    format.number_is_spelled(u32(header.vertex_count), writer.contents(), 8)
    format.number_is_spelled(u32(header.triangle_count), writer.contents(), second_start)
  }
}

// Returns the header and its size in bits, or none if it isn't all there. The caller checks the
// version.
pub fn read(bytes: [u8]) -> (Header, Int)? {
  claim result == if counts_in(bytes).1 <= 8 * bytes.size { counts_in(bytes) } else { none }

  (vertex_count, first_size) = read_number(peek(bytes, 8))
  (triangle_count, second_size) = read_number(peek(bytes, 8 + first_size))
  proof format.number_is_read(peek(bytes, 8), bytes, 8)
  proof format.number_is_read(peek(bytes, 8 + first_size), bytes, 8 + first_size)
  size = 8 + first_size + second_size
  if size <= 8 * bytes.size { (Header { vertex_count, triangle_count }, size) } else { none }
}
