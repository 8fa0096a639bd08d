// Writes a stream.
part proofs/encoder

import ./bits { Writer, bit_at, share_bits }
import ./format { counts_in, form_at }
import ./forms
import ./groups { Group, GroupLabel, code_of, divide, end_of, end_of_latest, row_of }
import ./header { Header }
import ./history { History }
import ./mesh { Triangle, VertexCount, are_below, is_same_face, is_used, vertex_span }
import ./renumbering { Numbering, Renumbering, stand_for }
import ./shortest { shorter_if_swapped, shortest }
import ./stream {
  Reading, header_in, needs_bits, problem_in, rows_in, takes_fewest_bits, triangles_in,
}

// How many triangles ahead to start loading their vertices' numbers.
const prefetch_distance = 16

// Writes the triangles in this order, with no labels.
pub fn write_stream(triangles: [Triangle], vertex_count: VertexCount) -> (List<u8>, Renumbering) {
  proved require are_below(triangles, vertex_count) and triangles.size < 1 << 32

  claim never panics
  claim terminates
  claim are_encoded(triangles, vertex_count, result.0, result.1) and result.0.first() == 1

  counts = Header { vertex_count, triangle_count: triangles.size }
  var encoder = Encoder.new(header.plain_version, counts)
  encoder.write_triangles(triangles, 0, triangles.size)
  encoder.finish(proof_only(triangles))
}

// Writes the triangles in this order, with each label before its group, and also returns the table.
pub fn write_grouped_stream(
  triangles: [Triangle],
  vertex_count: VertexCount,
  labels: [GroupLabel],
) -> (List<u8>, Renumbering, List<Group>) {
  proved require are_below(triangles, vertex_count) and triangles.size < 1 << 32
  proved require divide(labels, triangles.size)

  claim never panics
  claim terminates
  claim are_encoded(triangles, vertex_count, result.0, result.1) and result.0.first() == 2
  claim result.2 == rows_in(result.0) and are_rows_of(result.2, labels)

  counts = Header { vertex_count, triangle_count: triangles.size }
  var encoder = Encoder.new(header.grouped_version, counts), rows = List<Group>()
  for at, label in labels {
    invariant end_of(labels, at) <= triangles.size
      and encoder.has_encoded(triangles[..end_of(labels, at)])
    invariant rows == encoder.place().rows() and are_rows_of(rows, labels[..at])

    encoder.write_label(label)
    encoder.write_triangles(triangles, label.first, label.end())
    rows.push(row_of(label, encoder.history.used_count))
  }

  (bytes, numbers) = encoder.finish(proof_only(triangles))
  (bytes, numbers, rows)
}

// All that carries on from one triangle to the next, whatever their groups.
type Encoder {
  writer: Writer,
  history: History,
  numbering: Numbering,
  // The label of the latest group to have started.
  label: GroupLabel?,
  earlier_rows: ProofOnly<List<Group>> = proof_only([]),
  head: ProofOnly<Head>,
}

fn Encoder.new(version: u8, counts: Header) -> Encoder {
  proved require version is 1..=2

  claim result.has_encoded([])
    and result.head == Head { version, counts }
    and result.earlier_rows.is_empty()
  claim result.label == header.implied_label(version, counts)

  var writer = Writer.new()
  header.write(version, counts, edit writer)
  proof format.version_is_first_byte(writer.contents())
  Encoder {
    writer,
    history: History.new(counts.vertex_count),
    numbering: Numbering.new(counts.vertex_count),
    label: header.implied_label(version, counts),
    head: proof_only(Head { version, counts }),
  }
}

fn Encoder.write_label(edit self, label: GroupLabel) {
  proved require has_written(@writer.contents(), @head, @place()) and @place().open_group() is none
  proved require label.first == @place().count()
    and label.first < end_of_latest(label) <= @head.counts.triangle_count
  proved require if @label is some(previous) { previous.number < label.number }

  claim never panics
  claim has_written(@writer.contents(), @head, @place())
  claim @label == label and @earlier_rows == (old self).place().rows()

  spec (written, before) = (@writer.contents(), @place())
  code_of(label, @label).write(edit @writer)
  @earlier_rows = proof_only(before.rows())
  @label = label
  proof {
    stays_written(written, @writer.contents(), @head, before)
    unfold before.after_label(@writer.contents())
  }
}

// Writes triangles[start..end], which are in the open group. It numbers their vertices as it goes,
// since the shortest form can depend on which of two new vertices comes first.
inline fn Encoder.write_triangles(edit self, triangles: [Triangle], start: Size, end: Size) {
  proved require start <= end <= triangles.size and end == end_of_latest(@label)
  proved require are_below(triangles, @head.counts.vertex_count)
    and @has_encoded(triangles[..start])

  claim never panics
  claim @has_encoded(triangles[..end])

  for at in start..end {
    invariant @has_encoded(triangles[..at])

    if triangles.get(at + prefetch_distance) is some(soon) {
      for vertex in soon { @numbering.new_numbers.prefetch(vertex) }
    }

    spec (written, before) = (@writer.contents(), @place())
    numbered = @numbering.add(triangles[at])
    var choice = shortest(@history, numbered) else panic("a numbered triangle always has a form")
    if shorter_if_swapped(@history, choice) is some(shorter) {
      choice = shorter
      @numbering.swap_last_two()
    }

    proof no_bits_are_fewer(@history, choice.triangle, choice.form.size())
    choice.form.write(edit @writer)
    @history.record(choice.form, choice.triangle)
    proof stays_written(written, @writer.contents(), @head, before)
    proof form_is_written(@writer.contents(), @head, before, @place(), choice.triangle)
  }
}

fn Encoder.finish(take self, triangles: ProofOnly<List<Triangle>>) -> (List<u8>, Renumbering) {
  proved require @has_encoded(triangles) and triangles.size == @head.counts.triangle_count

  claim never panics
  claim are_encoded(triangles, (old self).head.counts.vertex_count, result.0, result.1)
  claim result.0.first() == (old self).head.version
    and rows_in(result.0) == (old self).place().rows()

  spec (written, head, end) = (@writer.contents(), @head, @place())
  bytes = @writer.finish()

  // Padding changes none of the bits that have been written.
  proof stays_written(written, bytes, head, end)

  // A reader stops just where the writer did, since it has then read every triangle.
  proof is_whole(bytes, head, end)
  (bytes, @numbering.finish())
}

// The rest of this file is only for the proofs.

// Whether the bytes are a whole stream of these triangles, renumbered, in their shortest forms.
pub spec fn are_encoded(
  triangles: [Triangle],
  vertex_count: Int,
  bytes: [u8],
  numbers: Renumbering,
) -> Bool {
  header_in(bytes) is some(counts)
    and counts.vertex_count == vertex_count
    and counts.triangle_count == triangles.size
    and problem_in(bytes) is none
    and stand_for(triangles_in(bytes), triangles, numbers.old_numbers)
    and (every at, triangle in triangles_in(bytes) { takes_fewest_bits(bytes, at, triangle) })
    and numbers.new_numbers.size == vertex_count
    and numbers.puts_unused_last(triangles)
    and numbers.used_count == vertex_span(triangles_in(bytes))
}

pub spec fn are_rows_of(rows: [Group], labels: [GroupLabel]) -> Bool {
  rows.size == labels.size
    and every at, row in rows { row == row_of(labels[at], row.vertices_needed) }
}

// What a stream starts with.
spec data Head { version: u8, counts: Header }

spec fn Encoder.place(self) -> Reading {
  Reading {
    position: @writer.size(),
    surface: @history.surface,
    label: @label,
    earlier_rows: @earlier_rows,
  }
}

// Whether the encoder has written just these triangles, and numbered just their vertices.
spec fn Encoder.has_encoded(self, triangles: [Triangle]) -> Bool {
  @history.is_valid()
    and @history.is_faithful()
    and @history.vertex_count == @head.counts.vertex_count
    and @numbering.new_numbers.size == @head.counts.vertex_count
    and @numbering.old_numbers.size == @history.used_count
    and stand_for(@history.surface.triangles, triangles, @numbering.old_numbers)
    and (every vertex in @numbering.old_numbers { is_used(vertex, triangles) })
    and has_written(@writer.contents(), @head, @place())
}

// Whether the bytes start with this header and a shortest form for each triangle, up to `end`.
spec fn has_written(bytes: [u8], head: Head, end: Reading) -> Bool {
  opaque

  head.version is 1..=2
    and bytes.first() == head.version
    and counts_in(bytes).0 == head.counts
    and end.is_reached(bytes)
    and every at, triangle in end.surface.triangles { takes_fewest_bits(bytes, at, triangle) }
}
