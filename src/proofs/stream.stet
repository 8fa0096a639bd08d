// Lemmas about reading a stream up to one triangle or another.
part of stream

pub proof fn stays_stopped(bytes: [u8], count: Int, limit: Int) {
  require 0 <= count <= limit, count == limit or read_up_to(bytes, count).next(bytes) is none

  claim read_up_to(bytes, limit) == read_up_to(bytes, count)

  if limit > count { stays_stopped(bytes, count, limit - 1) }
}

pub proof fn stopped_at_count(bytes: [u8], limit: Int) {
  spec end = read_up_to(bytes, limit)

  claim read_up_to(bytes, end.count()) == end and (end.count() >= limit or end.next(bytes) is none)

  if limit > 0 { stopped_at_count(bytes, limit - 1) }
}

proof fn triangles_grow(bytes: [u8], count: Int, limit: Int) {
  require 0 <= count <= limit

  claim read_up_to(bytes, count).surface.triangles
    .is_prefix_of(read_up_to(bytes, limit).surface.triangles)

  if limit > count { triangles_grow(bytes, count, limit - 1) }
}

proof fn stays_inside(bytes: [u8], limit: Int) {
  require header_in(bytes) is not none

  claim read_up_to(bytes, limit).count() <= read_up_to(bytes, limit).position <= 8 * bytes.size

  if limit > 0 { stays_inside(bytes, limit - 1) }
}

proof fn stays_in_order(bytes: [u8], limit: Int) {
  spec surface = read_up_to(bytes, limit).surface

  claim surface.vertex_count == counts_in(bytes).0.vertex_count
  claim is_in_first_use_order(surface.triangles) and surface.used_count() <= surface.vertex_count
  claim every edge in surface.edges { max(edge.from, edge.to) < surface.used_count() }

  if limit > 0 {
    stays_in_order(bytes, limit - 1)
    before = read_up_to(bytes, limit - 1)
    form = form_at(bytes, before.position).0
    if before.surface.meaning(form) is some(triangle) {
      unfold before.surface.after(form, triangle)
    }
  }
}

// The first triangles depend only on the bits up to their end.
pub proof fn reading_is_local(bytes: [u8], other: [u8], end: Int, count: Int) {
  require share_bits(bytes, other, end), end <= 8 * other.size
  require read_up_to(bytes, count).count() == count, read_up_to(bytes, count).position <= end

  claim counts_in(other) == counts_in(bytes)
  claim every at in 0..=count { read_up_to(other, at) == read_up_to(bytes, at) }

  if count > 0 {
    reading_is_local(bytes, other, end, count - 1)
    format.form_is_local(bytes, other, 0, end, read_up_to(bytes, count - 1).position)
  } else {
    format.number_is_local(bytes, other, 0, end, 8)
  }
}

pub proof fn reading_is_kept(bytes: [u8], more: [u8], count: Int) {
  require header_in(bytes) is not none, read_up_to(bytes, count).count() == count

  claim header_in(bytes + more) == header_in(bytes)
  claim read_up_to(bytes + more, count) == read_up_to(bytes, count)

  reading_is_local(bytes, bytes + more, 8 * bytes.size, count)
}
