// Lemmas about reading a stream up to one triangle or another.
part of stream

// Whether a reader of these bytes comes to this place, just after a form or just before one.
pub spec fn Reading.is_reached(self, bytes: [u8]) -> Bool {
  read_up_to(bytes, @count()) == self or before_form(bytes, @count()) == self
}

// Whether what comes next is cut short or bad.
pub spec fn Reading.is_stuck(self, bytes: [u8]) -> Bool {
  (if @open_group() is none { @after_label(bytes) } else { @after_form(bytes) }) is none
}

pub proof fn stops_at(bytes: [u8], place: Reading, limit: Int) {
  require place.is_reached(bytes),
    place.count() <= limit,
    limit == counts_in(bytes).0.triangle_count

  claim if place.count() == limit or place.is_stuck(bytes) { before_form(bytes, limit) == place }

  if place.is_stuck(bytes) { stays_stopped(bytes, place.count(), limit) }
}

pub proof fn end_is_reached(bytes: [u8], limit: Int) {
  spec end = before_form(bytes, limit)

  claim end.is_reached(bytes) and (end.count() >= limit or end.is_stuck(bytes))

  stopped_at_count(bytes, limit)
}

pub proof fn moves_on(bytes: [u8], place: Reading) {
  require place.is_reached(bytes)

  claim if place.open_group() is none {
    if place.after_label(bytes) is some(next) { next.is_reached(bytes) }
  } else {
    before_form(bytes, place.count()) == place
      and if place.after_form(bytes) is some(next) {
        next.is_reached(bytes) and read_up_to(bytes, place.count() + 1) == next
      }
  }
}

proof fn stays_stopped(bytes: [u8], count: Int, limit: Int) {
  require 0 <= count <= limit, count == limit or read_up_to(bytes, count).next(bytes) is none

  claim read_up_to(bytes, limit) == read_up_to(bytes, count)

  if limit > count { stays_stopped(bytes, count, limit - 1) }
}

proof fn stopped_at_count(bytes: [u8], limit: Int) {
  spec end = read_up_to(bytes, limit)

  claim read_up_to(bytes, end.count()) == end and (end.count() >= limit or end.next(bytes) is none)

  if limit > 0 { stopped_at_count(bytes, limit - 1) }
}

proof fn reading_grows(bytes: [u8], count: Int, limit: Int) {
  require 0 <= count <= limit

  claim read_up_to(bytes, count).surface.triangles
    .is_prefix_of(read_up_to(bytes, limit).surface.triangles)
  claim read_up_to(bytes, count).rows().is_prefix_of(read_up_to(bytes, limit).rows())

  if limit > count { reading_grows(bytes, count, limit - 1) }
}

proof fn label_is_kept(bytes: [u8], count: Int, limit: Int) {
  spec (early, late) = (before_form(bytes, count), before_form(bytes, limit))

  require 0 <= count <= limit, early.open_group() is not none

  claim late.rows().size >= early.rows().size
  claim label_of(late.rows().get(early.rows().size), late.open_group()) == early.open_group()

  if limit > count { label_is_kept(bytes, count, limit - 1) }
}

proof fn stays_inside(bytes: [u8], limit: Int) {
  require header_in(bytes) is not none

  claim read_up_to(bytes, limit).count() <= read_up_to(bytes, limit).position <= 8 * bytes.size

  if limit > 0 { stays_inside(bytes, limit - 1) }
}

proof fn stays_in_order(bytes: [u8], limit: Int) {
  spec surface = read_up_to(bytes, limit).surface

  claim surface.vertex_count == counts_in(bytes).0.vertex_count
  claim is_in_first_use_order(surface.triangles) and surface.used_count() <= surface.vertex_count
  claim every edge in surface.edges { max(edge.from, edge.to) < surface.used_count() }

  if limit > 0 {
    stays_in_order(bytes, limit - 1)
    before = before_form(bytes, limit - 1)
    form = form_at(bytes, before.position).0
    if before.surface.meaning(form) is some(triangle) {
      unfold before.surface.after(form, triangle)
    }
  }
}

// Whether the latest group follows the earlier ones, and has all of the triangles since them.
spec fn Reading.has_sound_table(self, stream_count: Int) -> Bool {
  label = @label else return @earlier_rows.size == 0 and @count() == 0
  is_table_for(@earlier_rows, @surface.triangles)
    and label.first == covered_by(@earlier_rows, @earlier_rows.size)
    and label.triangle_count > 0
    and label.first <= @count() <= label.first + label.triangle_count <= stream_count
    and if @earlier_rows.last() is some(row) { row.number < label.number }
}

proof fn label_keeps_table(bytes: [u8], place: Reading) {
  spec stream_count = counts_in(bytes).0.triangle_count

  require place.has_sound_table(stream_count)

  claim is_table_for(place.rows(), place.surface.triangles)
  claim if place.in_group(bytes) is some(next) { next.has_sound_table(stream_count) }
}

proof fn table_stays_sound(bytes: [u8], limit: Int) {
  claim read_up_to(bytes, limit).has_sound_table(counts_in(bytes).0.triangle_count)

  if limit > 0 {
    table_stays_sound(bytes, limit - 1)
    label_keeps_table(bytes, read_up_to(bytes, limit - 1))
  }
}

proof fn stays_one_group(bytes: [u8], limit: Int) {
  require bytes.first() is some(1 | 3)

  spec reading = read_up_to(bytes, limit)

  claim reading.label == after_header(bytes).label and reading.earlier_rows.is_empty()

  if limit > 0 { stays_one_group(bytes, limit - 1) }
}

proof fn in_group_is_local(bytes: [u8], other: [u8], end: Int, place: Reading) {
  require share_bits(bytes, other, end), end <= 8 * other.size, counts_in(other) == counts_in(bytes)
  require place.position >= 0, place.in_group(bytes) is some(next) and next.position <= end

  claim place.in_group(other) == place.in_group(bytes)

  if place.open_group() is none { format.label_is_local(bytes, other, 0, end, place.position) }
}

// The first triangles depend only on the bits up to their end.
proof fn reading_is_local(bytes: [u8], other: [u8], end: Int, count: Int) {
  require share_bits(bytes, other, end), end <= 8 * other.size, bytes.size > 0
  require read_up_to(bytes, count).count() == count, read_up_to(bytes, count).position <= end

  claim counts_in(other) == counts_in(bytes) and other.first() == bytes.first()
  claim every at in 0..=count { read_up_to(other, at) == read_up_to(bytes, at) }
  claim every at in 0..count { before_form(other, at) == before_form(bytes, at) }

  if count > 0 {
    reading_is_local(bytes, other, end, count - 1)
    in_group_is_local(bytes, other, end, read_up_to(bytes, count - 1))
    format.form_is_local(bytes, other, 0, end, before_form(bytes, count - 1).position)
  } else {
    format.number_is_local(bytes, other, 0, end, 8)
    format.version_is_first_byte(bytes)
    format.version_is_first_byte(other)
    format.value_is_low_bits(format.value_at(bytes, 0, 8), other, 0, 8)
  }
}

// So does a place, and all that was read on the way to it.
pub proof fn place_is_local(bytes: [u8], other: [u8], place: Reading) {
  require share_bits(bytes, other, place.position), place.position <= 8 * other.size
  require bytes.size > 0, place.is_reached(bytes)

  claim counts_in(other) == counts_in(bytes) and other.first() == bytes.first()
  claim place.is_reached(other)
  claim every at, triangle in place.surface.triangles {
    takes_fewest_bits(other, at, triangle) == takes_fewest_bits(bytes, at, triangle)
  }

  before = read_up_to(bytes, place.count())
  reading_is_local(bytes, other, place.position, place.count())
  if before != place { in_group_is_local(bytes, other, place.position, before) }
}

pub proof fn place_is_kept(bytes: [u8], more: [u8], place: Reading) {
  require header_in(bytes) is not none, place.is_reached(bytes)

  claim header_in(bytes + more) == header_in(bytes) and place.is_reached(bytes + more)
  claim place.position <= 8 * bytes.size

  place_is_local(bytes, bytes + more, place)
}
