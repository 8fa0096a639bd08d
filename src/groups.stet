// Groups of triangles, each of which is one range of a stream.
import ./bits { Writer, number_code, peek, read_number, share_bits }
import ./format { label_at }
import ./mesh { TriangleCount }

// What's known of a group before its triangles. `first` is the position of the first of them among
// the decoded triangles.
pub data GroupLabel { number: u32, first: TriangleCount, triangle_count: TriangleCount }

// A row of a stream's table. `vertices_needed` is how many vertices this group and the earlier ones
// use, so it can be drawn with the data of just that many.
pub data Group {
  number: u32,
  first: TriangleCount,
  triangle_count: TriangleCount,
  vertices_needed: Size,
}

// Returns the position after the group's last triangle. `end_of_latest` says why it has a copy.
pub inline fn GroupLabel.end(self) -> Size { @first + @triangle_count }

pub inline fn row_of(label: GroupLabel, vertices_needed: Size) -> Group {
  GroupLabel { number, first, triangle_count } = label
  Group { number, first, triangle_count, vertices_needed }
}

// A label as it's written. Each part is how far it is above the least that it could be, so no bits
// stand for an empty group, or for a number that repeats or falls.
pub data LabelCode { skipped_numbers: u32, extra_triangles: u32 }

// Returns the code for a label that follows the previous one.
pub fn code_of(label: GroupLabel, previous: GroupLabel?) -> LabelCode {
  LabelCode {
    skipped_numbers: u32(label.number - least_number_after(previous)),
    extra_triangles: u32(label.triangle_count - 1),
  }
}

pub fn LabelCode.write(self, edit writer: Writer) {
  claim share_bits((old writer).contents(), writer.contents(), old writer.size())
  claim label_at(writer.contents(), old writer.size()) == (self, writer.size() - old writer.size())

  spec start = writer.size()
  writer.put(number_code(@skipped_numbers))
  spec second_start = writer.size()
  writer.put(number_code(@extra_triangles))
  proof format.number_is_spelled(@skipped_numbers, writer.contents(), start)
  proof format.number_is_spelled(@extra_triangles, writer.contents(), second_start)
}

// Returns the code that starts at a bit position, and its size. It may end past the last byte.
pub fn read(bytes: [u8], position: Int) -> (LabelCode, Int) {
  require position >= 0

  claim result == label_at(bytes, position)

  (skipped_numbers, first_size) = read_number(peek(bytes, position))
  (extra_triangles, second_size) = read_number(peek(bytes, position + first_size))
  proof format.number_is_read(peek(bytes, position), bytes, position)
  proof format.number_is_read(peek(bytes, position + first_size), bytes, position + first_size)
  (LabelCode { skipped_numbers, extra_triangles }, first_size + second_size)
}

// Returns the label that follows the previous one, or none if its number is too high or its
// triangles run past the stream's count.
pub fn LabelCode.resolve(self, previous: GroupLabel?, stream_count: TriangleCount) -> GroupLabel? {
  number = try u32.of(least_number_after(previous) + @skipped_numbers)
  first = previous?.end() else 0
  triangle_count = Int(@extra_triangles) + 1
  if first + triangle_count > stream_count { return none }
  GroupLabel { number, first, triangle_count }
}

inline fn least_number_after(previous: GroupLabel?) -> Int {
  if previous is some(label) { Int(label.number) + 1 } else { 0 }
}

// The rest of this file is only for the proofs.

// The position after a group, or 0 if none has started. It repeats `GroupLabel.end` on purpose.
// `proved require` lines and a type's claim use it, and an importer's proof fails if those reach an
// ordinary function (AGENTS.md).
pub spec fn end_of_latest(latest: GroupLabel?) -> Int {
  if latest is some(label) { label.first + label.triangle_count } else { 0 }
}

// The position after the first groups.
pub spec fn end_of(labels: [GroupLabel], count: Int) -> Int { end_of_latest(labels.get(count - 1)) }

// Whether the groups cover so many triangles in order, with rising numbers, and none is empty.
pub spec fn divide(labels: [GroupLabel], triangle_count: Int) -> Bool {
  end_of(labels, labels.size) == triangle_count and every at, label in labels {
    label.first == end_of(labels, at)
      and label.first < end_of_latest(label) <= triangle_count
      and (at == 0 or labels[at - 1].number < label.number)
  }
}
