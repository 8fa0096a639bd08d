// A lemma about a decoder that has been given more bytes.
part of decoder

proof fn place_is_kept(reader: Reader, received: [u8], more: [u8]) {
  require reader.is_within(received)

  claim if reader.body is some(body) { body.is_at(received + more, reader.position_in(received)) }

  if reader.body is some(body) {
    stream.place_is_kept(received, more, body.place(reader.position_in(received)))
  }
}
