// Writes a stream.
part proofs/encoder

import ./bits { Writer, bit_at, share_bits }
import ./format { counts_in, form_at }
import ./forms
import ./header { Header }
import ./history { History }
import ./mesh { Triangle, VertexCount, are_below, is_same_face, is_used, vertex_span }
import ./renumbering { Numbering, Renumbering, stand_for }
import ./shortest { shorter_if_swapped, shortest }
import ./stream {
  Reading, header_in, needs_bits, problem_in, read_up_to, takes_fewest_bits, triangles_in,
}

// How many triangles ahead to start loading their vertices' numbers.
const prefetch_distance = 16

// Writes the triangles in this order. It numbers their vertices as it goes, since the shortest form
// can depend on which of two new vertices comes first.
pub fn write_stream(triangles: [Triangle], vertex_count: VertexCount) -> (List<u8>, Renumbering) {
  proved require are_below(triangles, vertex_count) and triangles.size < 1 << 32

  claim never panics
  claim terminates
  claim header_in(result.0) == Header { vertex_count, triangle_count: triangles.size }
  claim problem_in(result.0) is none
  claim stand_for(triangles_in(result.0), triangles, result.1.old_numbers)
  claim every at, triangle in triangles_in(result.0) { takes_fewest_bits(result.0, at, triangle) }
  claim result.1.new_numbers.size == vertex_count and result.1.puts_unused_last(triangles)
  claim result.1.used_count == vertex_span(triangles_in(result.0))

  counts = Header { vertex_count, triangle_count: triangles.size }
  var writer = Writer.new(), history = History.new(vertex_count)
  var numbering = Numbering.new(vertex_count)
  header.write(counts, edit writer)
  for at, triangle in triangles {
    invariant numbering.old_numbers.size == history.used_count
    invariant stand_for(history.surface.triangles, triangles[..at], numbering.old_numbers)
    invariant every vertex in numbering.old_numbers { is_used(vertex, triangles[..at]) }
    invariant has_written(writer.contents(), counts, place_of(writer, history))

    if triangles.get(at + prefetch_distance) is some(soon) {
      for vertex in soon { numbering.new_numbers.prefetch(vertex) }
    }

    spec (written, before) = (writer.contents(), place_of(writer, history))
    numbered = numbering.add(triangle)
    var choice = shortest(history, numbered) else panic("a numbered triangle always has a form")
    if shorter_if_swapped(history, choice) is some(shorter) {
      choice = shorter
      numbering.swap_last_two()
    }

    proof no_bits_are_fewer(history, choice.triangle, choice.form.size())
    choice.form.write(edit writer)
    history.record(choice.form, choice.triangle)
    proof stays_written(written, writer.contents(), counts, before)
  }

  spec (written, end) = (writer.contents(), place_of(writer, history))
  bytes = writer.finish()

  // Padding changes none of the bits that have been written.
  proof stays_written(written, bytes, counts, end)
  proof is_whole(bytes, counts, end)
  (bytes, numbering.finish())
}
