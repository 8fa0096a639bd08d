// Writes a stream.
part proofs/encoder

import ./bits { Writer, bit_at, share_bits }
import ./format { counts_in, form_at }
import ./forms
import ./header { Header }
import ./history { History }
import ./mesh {
  Triangle, VertexCount, are_rotations, is_in_first_use_order, is_rotation, vertex_span,
}
import ./shortest { shortest }
import ./stream {
  Reading, header_in, needs_bits, problem_in, read_up_to, takes_fewest_bits, triangles_in,
}

// The triangles have to use their vertices in order, as they do after `renumber`.
pub fn write_stream(triangles: [Triangle], vertex_count: VertexCount) -> List<u8> {
  proved require is_in_first_use_order(triangles) and vertex_span(triangles) <= vertex_count
  proved require triangles.size < 1 << 32

  claim never panics
  claim terminates
  claim header_in(result) == Header { vertex_count, triangle_count: triangles.size }
  claim problem_in(result) is none and are_rotations(triangles_in(result), triangles)
  claim every at, triangle in triangles_in(result) { takes_fewest_bits(result, at, triangle) }

  counts = Header { vertex_count, triangle_count: triangles.size }
  var writer = Writer.new(), history = History.new(vertex_count)
  header.write(counts, edit writer)
  for at, triangle in triangles {
    invariant are_rotations(history.surface.triangles, triangles[..at])
    invariant has_written(writer.contents(), counts, place_of(writer, history))

    spec (written, before) = (writer.contents(), place_of(writer, history))
    proof mesh.rotations_keep_span(history.surface.triangles, triangles[..at])
    choice = shortest(history, triangle) else panic("a renumbered triangle always has a form")
    proof no_bits_are_fewer(history, choice.triangle, choice.form.size())
    choice.form.write(edit writer)
    history.record(choice.form, choice.triangle)
    proof stays_written(written, writer.contents(), counts, before)
  }

  spec (written, end) = (writer.contents(), place_of(writer, history))
  bytes = writer.finish()

  // Padding changes none of the bits that have been written.
  proof stays_written(written, bytes, counts, end)
  proof is_whole(bytes, counts, end)
  bytes
}
