// Returns a form's bits in the order that they're written, as FORMAT.md shows them.
fn spelled(form: Form) -> Text {
  var writer = Writer.new()
  form.write(edit writer)
  bytes = writer.finish()
  List.filled_by(form.size(), at => "{(bytes[at / 8] >> (at % 8)) & 1}").join("")
}

fn without_spaces(text: Str) -> Text { text.replace(" ", "") }

test "each kind of form, worked by hand" {
  expect spelled(:attached(0, :corner(:new))) == "0"
  expect spelled(:attached(0, :right)) == "10"
  expect spelled(:attached(0, :second_right)) == without_spaces("110 10")
  expect spelled(:attached(0, :left)) == without_spaces("110 111")
  expect spelled(:attached(1, :right)) == without_spaces("1110 110")
  expect spelled(:attached(2, :corner(:new))) == without_spaces("11110 0100 0 0")
  expect spelled(:attached(15, :corner(:recent(1)))) == without_spaces("11110 1111 0 10 1000")
  expect spelled(:attached(0, :corner(:offset(1)))) == without_spaces("110 0 11 0000 01")
  expect spelled(:loose(:new, :offset(-3), :new)) == without_spaces("11111 0 11 1000 1010 0")
}

test "forms read back one after another" (forms: List<Form>) {
  var writer = Writer.new()
  for form in forms { form.write(edit writer) }
  bytes = writer.finish()

  var position = 0
  for form in forms {
    expect read(bytes, position) == (form, form.size())
    position += form.size()
  }

  expect bytes.size == position.ceil_div(8)
}

test "an offset takes two more bits each time that it's four times as far" {
  pairs = each(1..=16)
  farthest = 1 << (2 * pairs - 1)
  for offset in [i32(-farthest), i32(farthest - 1)] {
    code = offset_code(offset)
    expect code.size == 4 + 2 * pairs
    expect read_offset(code.bits) == (offset, code.size)
  }

  if pairs < 16 { expect offset_code(i32(farthest)).size == 6 + 2 * pairs }
}
