// Lemmas that join the bytes that a reader holds to the whole stream.
part of reader

proof fn place_is_kept(reader: Reader, received: [u8], more: [u8]) {
  require reader.is_within(received)

  claim if reader.body is some(body) { body.is_at(received + more, reader.position_in(received)) }

  if reader.body is some(body) {
    stream.place_is_kept(received, more, body.place(reader.position_in(received)))
  }
}

proof fn padding_is_alike(reader: Reader, received: [u8]) {
  spec (unread, dropped) = (reader.unread, 8 * (received.size - reader.unread.size))

  require reader.is_within(received)

  claim is_zero_from(unread, reader.position)
    == is_zero_from(received, reader.position_in(received))

  prove are_shifted(unread, received, dropped, 8 * unread.size)
}
