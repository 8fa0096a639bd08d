// Writes a stream.
part proofs/encoder

import ./bits { Writer, bit_at, share_bits }
import ./format { counts_in, form_at }
import ./forms
import ./groups { Group, GroupLabel, code_of, row_of }
import ./header { Header }
import ./history { History }
import ./mesh { Triangle, VertexCount, are_below, is_same_face, is_used, vertex_span }
import ./renumbering { Numbering, Renumbering, stand_for }
import ./shortest { shorter_if_swapped, shortest }
import ./stream {
  Reading, header_in, needs_bits, problem_in, read_up_to, takes_fewest_bits, triangles_in,
}

// How many triangles ahead to start loading their vertices' numbers.
const prefetch_distance = 16

// Writes the triangles in this order, with no labels.
pub fn write_stream(triangles: [Triangle], vertex_count: VertexCount) -> (List<u8>, Renumbering) {
  proved require are_below(triangles, vertex_count) and triangles.size < 1 << 32

  claim never panics
  claim terminates
  claim header_in(result.0) == Header { vertex_count, triangle_count: triangles.size }
  claim problem_in(result.0) is none
  claim stand_for(triangles_in(result.0), triangles, result.1.old_numbers)
  claim every at, triangle in triangles_in(result.0) { takes_fewest_bits(result.0, at, triangle) }
  claim result.1.new_numbers.size == vertex_count and result.1.puts_unused_last(triangles)
  claim result.1.used_count == vertex_span(triangles_in(result.0))

  counts = Header { vertex_count, triangle_count: triangles.size }
  var encoder = Encoder.new(header.plain_version, counts)
  encoder.write_triangles(triangles, 0, triangles.size)
  encoder.finish()
}

// Writes the triangles in this order, with each label before its group, and also returns the table.
pub fn write_grouped_stream(
  triangles: [Triangle],
  vertex_count: VertexCount,
  labels: [GroupLabel],
) -> (List<u8>, Renumbering, List<Group>) {
  counts = Header { vertex_count, triangle_count: triangles.size }
  var encoder = Encoder.new(header.grouped_version, counts), rows = List<Group>()
  for at, label in labels {
    code_of(label, labels.get(at - 1)).write(edit encoder.writer)
    encoder.write_triangles(triangles, label.first, label.end())
    rows.push(row_of(label, encoder.history.used_count))
  }

  (bytes, numbers) = encoder.finish()
  (bytes, numbers, rows)
}

// All that carries on from one triangle to the next, whatever their groups.
type Encoder { writer: Writer, history: History, numbering: Numbering }

inline fn Encoder.new(version: u8, counts: Header) -> Encoder {
  var writer = Writer.new()
  header.write(version, counts, edit writer)
  Encoder {
    writer,
    history: History.new(counts.vertex_count),
    numbering: Numbering.new(counts.vertex_count),
  }
}

// Writes triangles[start..end]. It numbers their vertices as it goes, since the shortest form can
// depend on which of two new vertices comes first.
inline fn Encoder.write_triangles(edit self, triangles: [Triangle], start: Size, end: Size) {
  for at in start..end {
    if triangles.get(at + prefetch_distance) is some(soon) {
      for vertex in soon { @numbering.new_numbers.prefetch(vertex) }
    }

    numbered = @numbering.add(triangles[at])
    var choice = shortest(@history, numbered) else panic("a numbered triangle always has a form")
    if shorter_if_swapped(@history, choice) is some(shorter) {
      choice = shorter
      @numbering.swap_last_two()
    }

    choice.form.write(edit @writer)
    @history.record(choice.form, choice.triangle)
  }
}

inline fn Encoder.finish(take self) -> (List<u8>, Renumbering) {
  (@writer.finish(), @numbering.finish())
}
