// Writes a stream.
import ./bits { Writer }
import ./header { Header }
import ./history { History }
import ./mesh { Triangle, VertexCount }
import ./shortest { shortest }

// The triangles have to use their vertices in order, as they do after `renumber`.
pub fn write_stream(triangles: [Triangle], vertex_count: VertexCount) -> List<u8> {
  var writer = Writer.new(), history = History.new(vertex_count)
  header.write(Header { vertex_count, triangle_count: triangles.size }, edit writer)
  for triangle in triangles {
    invariant history.is_valid() and history.is_faithful()

    choice = shortest(history, triangle) else panic("a renumbered triangle always has a form")
    choice.form.write(edit writer)
    history.record(choice.form, choice.triangle)
  }

  writer.finish()
}
