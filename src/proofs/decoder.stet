// How a decoder's state stands to all the bytes that it has received.
part of decoder

spec fn Body.place(self, position: Int) -> Reading {
  Reading { position, surface: @history.surface, label: @label, earlier_rows: @earlier_rows }
}

spec fn Body.yielded(self) -> [Triangle] { @history.surface.triangles }
spec fn Body.rows(self) -> [Group] { @place(0).rows() }

spec fn Reader.yielded(self) -> [Triangle] {
  if @body is some(body) { body.yielded() } else { [] }
}

spec fn Reader.rows(self) -> [Group] {
  if @body is some(body) { body.rows() } else { [] }
}

// Whether the body has read the stream's first labels and forms, and those end at this position.
spec fn Body.is_at(self, received: [u8], position: Int) -> Bool {
  header_in(received) == @header
    and stream.is_aligned(received) == @is_aligned
    and @place(position).is_reached(received)
}

// Whether it has read as far as anything can.
spec fn Body.has_read_all(self, received: [u8]) -> Bool {
  header_in(received) == @header
    and triangles_in(received) == @yielded()
    and rows_in(received) == @rows()
    and open_group_in(received) == @place(0).open_group()
}

// Whether it has got that far at this position, and either is done or needs more bits.
spec fn Body.waits_at(self, received: [u8], position: Int) -> Bool {
  @is_at(received, position)
    and before_form(received, @header.triangle_count) == @place(position)
    and (@is_done() or problem_in(received) == :truncated)
}

spec fn Reader.has_read_all(self, received: [u8]) -> Bool {
  if @body is some(body) { body.has_read_all(received) } else { header_in(received) is none }
}

// Where the reader is, among the bits of the whole stream.
spec fn Reader.position_in(self, received: [u8]) -> Int {
  8 * (received.size - @unread.size) + @position
}

// Whether the reader is at the start of the stream, or between two of its labels or forms.
spec fn Reader.is_within(self, received: [u8]) -> Bool {
  body = @body else return @unread == received and @position == 0 and @word_offset == 0
  is_tail(@unread, received)
    and @word_offset == (received.size - @unread.size) % 4
    and body.is_at(received, @position_in(received))
}

// Whether it has also read all that there is, and that has no damage. No form has 120 bits.
spec fn Reader.has_caught_up(self, received: [u8]) -> Bool {
  @is_within(received)
    and @has_read_all(received)
    and 8 * @unread.size - @position < 120
    and problem_in(received) == if @is_done() { none } else { :truncated }
}

spec fn is_tail(tail: [u8], bytes: [u8]) -> Bool {
  tail.size <= bytes.size and bytes[bytes.size - tail.size..] == tail
}

proof fn place_is_kept(reader: Reader, received: [u8], more: [u8]) {
  require reader.is_within(received)

  claim if reader.body is some(body) { body.is_at(received + more, reader.position_in(received)) }

  if reader.body is some(body) {
    stream.place_is_kept(received, more, body.place(reader.position_in(received)))
  }
}
