// How a decoder's state stands to all the bytes that it has received.
part of decoder

spec fn Body.yielded(self) -> [Triangle] { @history.surface.triangles }

spec fn Reader.yielded(self) -> [Triangle] {
  if @body is some(body) { body.yielded() } else { [] }
}

// Whether the body has read the stream's first triangles, and those end at this position.
spec fn Body.is_at(self, received: [u8], position: Int) -> Bool {
  header_in(received) == @header
    and @yielded().size == @decoded_count
    and read_up_to(received, @decoded_count) == Reading { position, surface: @history.surface }
}

// Whether the reader is at the start of the stream, or between two of its forms.
spec fn Reader.is_within(self, received: [u8]) -> Bool {
  body = @body else return @unread == received and @position == 0
  is_tail(@unread, received)
    and body.is_at(received, 8 * (received.size - @unread.size) + @position)
}

// Whether it has also read all that there is, and that has no damage.
spec fn Reader.has_caught_up(self, received: [u8]) -> Bool {
  @is_within(received)
    and @header() == header_in(received)
    and @yielded() == triangles_in(received)
    and problem_in(received) == if @is_done() { none } else { :truncated }
}

spec fn is_tail(tail: [u8], bytes: [u8]) -> Bool {
  tail.size <= bytes.size and bytes[bytes.size - tail.size..] == tail
}

proof fn place_is_kept(reader: Reader, received: [u8], more: [u8]) {
  require reader.is_within(received)

  claim if reader.body is some(body) {
    body.is_at(received + more, 8 * (received.size - reader.unread.size) + reader.position)
  }

  if reader.body is some(body) { stream.reading_is_kept(received, more, body.decoded_count) }
}
