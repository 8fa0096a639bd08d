// What follows from stream.stet's definitions, for any bytes. These are proved, so none has to be
// checked against FORMAT.md. README.md relies on their claims, which is why they aren't in
// src/proofs/ with the lemmas that they use.
part of stream

// No bytes hold more triangles or vertices than their header counts, and a whole stream has every
// triangle that it counts.
pub proof fn header_is_kept(bytes: [u8]) {
  spec triangles = triangles_in(bytes)

  claim triangles.size <= 8 * bytes.size and is_in_first_use_order(triangles)
  claim if header_in(bytes) is some(header) {
    triangles.size <= header.triangle_count and vertex_span(triangles) <= header.vertex_count
  }

  claim if problem_in(bytes) is none {
    header_in(bytes) is some(header) and triangles.size == header.triangle_count
  }

  if header_in(bytes) is some(header) {
    stays_inside(bytes, header.triangle_count)
    stays_in_order(bytes, header.triangle_count)
  }
}

// More bytes never take back a header, a triangle or a row, mend damage, or follow a whole stream.
pub proof fn more_bytes_only_add(bytes: [u8], more: [u8]) {
  claim if header_in(bytes) is some(header) { header_in(bytes + more) == header }
  claim triangles_in(bytes).is_prefix_of(triangles_in(bytes + more))
  claim rows_in(bytes).is_prefix_of(rows_in(bytes + more))
  claim if damage_in(bytes) is some(damage) {
    problem_in(bytes + more) == damage
      and triangles_in(bytes + more) == triangles_in(bytes)
      and header_in(bytes + more) == header_in(bytes)
      and rows_in(bytes + more) == rows_in(bytes)
      and open_group_in(bytes + more) == open_group_in(bytes)
  }

  claim if problem_in(bytes) is none and more.size > 0 {
    problem_in(bytes + more) == :trailing_data
  }

  unfold problem_in(bytes)
  if header_in(bytes) is some(header) {
    end = before_form(bytes, header.triangle_count)
    bits.bits_of_joined(bytes, more)
    end_is_reached(bytes, header.triangle_count)
    place_is_kept(bytes, more, end)
    reading_grows(bytes + more, end.count(), header.triangle_count)
    if end.has_form(bytes) {
      format.form_is_local(bytes, bytes + more, 0, 8 * bytes.size, end.position)
    }

    if end.has_label(bytes) {
      format.label_is_local(bytes, bytes + more, 0, 8 * bytes.size, end.position)
    }

    if problem_in(bytes) != :truncated {
      unfold end.after_label(bytes)
      unfold end.after_label(bytes + more)
      stops_at(bytes + more, end, header.triangle_count)
      unfold problem_in(bytes + more)
    }
  }
}

// Wherever a whole stream is cut, it's truncated, and has only its first triangles and rows.
pub proof fn cut_stream_is_truncated(bytes: [u8], size: Int) {
  require problem_in(bytes) is none, 0 <= size < bytes.size

  claim problem_in(bytes[..size]) == :truncated
  claim triangles_in(bytes[..size]).is_prefix_of(triangles_in(bytes))
  claim rows_in(bytes[..size]).is_prefix_of(rows_in(bytes))

  more_bytes_only_add(bytes[..size], bytes[size..])
}

// Any bytes hold a sound table, and each of their triangles is in a row or in the open group.
pub proof fn groups_are_sound(bytes: [u8]) {
  spec (rows, triangles) = (rows_in(bytes), triangles_in(bytes))

  claim is_table_for(rows, triangles)
  claim every row in rows {
    are_below(triangles[..row.first + row.triangle_count], row.vertices_needed)
  }

  claim if open_group_in(bytes) is some(open) {
    header_in(bytes) is some(header)
      and open.first == covered_by(rows, rows.size)
      and open.first <= triangles.size < open.first + open.triangle_count <= header.triangle_count
      and (rows.size == 0 or rows[rows.size - 1].number < open.number)
  } else {
    covered_by(rows, rows.size) == triangles.size
  }

  if header_in(bytes) is some(header) {
    table_stays_sound(bytes, header.triangle_count)
    label_keeps_table(bytes, read_up_to(bytes, header.triangle_count))
  }
}

// More bytes leave an open group open, until they make it the next row.
pub proof fn open_group_is_next_row(bytes: [u8], more: [u8], open: GroupLabel) {
  require open_group_in(bytes) == open

  claim label_of(rows_in(bytes + more).get(rows_in(bytes).size), open_group_in(bytes + more))
    == open

  if header_in(bytes) is some(header) {
    end = before_form(bytes, header.triangle_count)
    end_is_reached(bytes, header.triangle_count)
    place_is_kept(bytes, more, end)
    moves_on(bytes + more, end)
    label_is_kept(bytes + more, end.count(), header.triangle_count)
  }
}

pub spec fn label_of(row: Group?, otherwise: GroupLabel?) -> GroupLabel? {
  Group { number, first, triangle_count, .. } = row else return otherwise
  GroupLabel { number, first, triangle_count }
}

// Versions 1 and 3 never have a bad group, and a whole stream of either is one group.
pub proof fn plain_stream_is_one_group(bytes: [u8]) {
  require bytes.first() is some(1 | 3)

  spec triangles = triangles_in(bytes)

  claim problem_in(bytes) is not some(:bad_group(_))
  claim if problem_in(bytes) is none {
    rows_in(bytes) == one_group(triangles.size, vertex_span(triangles))
  }

  if header_in(bytes) is some(header) { stays_one_group(bytes, header.triangle_count) }
}

// That stream is whole too, and holds the same counts, triangles and rows, in the same forms.
pub proof fn aligned_form_holds_the_same(bytes: [u8]) {
  require problem_in(bytes) is none, bytes.first() is some(1..=2)

  spec aligned = aligned_form(bytes)

  claim problem_in(aligned) is none and header_in(aligned) == header_in(bytes)
  claim triangles_in(aligned) == triangles_in(bytes) and rows_in(aligned) == rows_in(bytes)
  claim every at, triangle in triangles_in(bytes) {
    takes_fewest_bits(aligned, at, triangle) == takes_fewest_bits(bytes, at, triangle)
  }

  count = counts_in(bytes).0.triangle_count
  codes_are_alike(bytes, aligned, 8)
  stays_inside(bytes, count)
  reading_is_alike(bytes, aligned, count)

  // Pruning would remove this, but importers have to find this proof again (AGENTS.md).
  prove is_zero_from(aligned, before_form(bytes, count).position)
}
