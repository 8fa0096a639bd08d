// Decodes a stream in pieces, as a download would, for the tests and the benchmark.
import triangles { Decoder, Group, Triangle }

// Which of the decoder's calls gets the pieces.
pub type Call = push | push_grouped

pub data Receiver {
  decoder: Decoder = Decoder.new(),
  triangles: List<Triangle> = [],
  rows: List<Group> = [],
  // How many bytes had come when the decoder first said that it was done.
  done_after: Size? = none,
}

// Returns pieces of this size, of which the last may be shorter.
pub fn split(bytes: [u8], piece_size: Size) -> List<[u8]> { bytes.chunks(piece_size).list() }

// Pushes each piece to a new decoder, and leaves it to the caller to finish.
pub fn push_pieces(pieces: [[u8]], call: Call = :push) -> Receiver {
  var receiver = Receiver {}, size = 0
  for piece in pieces {
    match call {
      :push => receiver.decoder.push(piece, edit receiver.triangles)
      :push_grouped => {
        receiver.decoder.push_grouped(piece, edit receiver.triangles, edit receiver.rows)
      }
    }

    size += piece.size
    if receiver.done_after is none and receiver.decoder.is_done() { receiver.done_after = size }
  }

  receiver
}

// Does that, and fails unless the pieces make up a whole stream.
pub fn decode_pieces(pieces: [[u8]], call: Call = :push) -> Receiver {
  receiver = push_pieces(pieces, call)
  receiver.decoder.finish()
  receiver
}
