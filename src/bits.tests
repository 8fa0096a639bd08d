test "bits fill each byte from the bottom, and the last is padded with zeros" {
  var writer = Writer.new()
  writer.put(Code { bits: 0b1, size: 1 }.then(Code { bits: 0b10, size: 2 }))
  writer.put(Code { bits: 0b1100000, size: 7 })
  expect writer.finish() == [0b101, 0b11]
}

test "codes of any size read back from where they were written" (drawn: List<(u64, CodeSize)>) {
  codes = drawn.map(((bits, size)) => Code { bits: bits % (u64(1) << size), size })
  var writer = Writer.new()
  for code in codes { writer.put(code) }
  bytes = writer.finish()

  var position = 0
  for code in codes {
    expect peek(bytes, position) % (u64(1) << code.size) == code.bits
    position += code.size
  }

  expect bytes.size == position.ceil_div(8)
  expect peek(bytes, position) == 0 and peek(bytes, position + 100) == 0
}
