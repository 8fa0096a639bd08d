// Reads the labels and forms that follow a stream's header, from bytes that reader.stet holds.
import ./appending { grew_alike }
import ./bits { are_shifted }
import ./damage { Damaged }
import ./format
import ./forms
import ./groups { Group, GroupLabel, end_of_latest, row_of }
import ./header { Header }
import ./history { History }
import ./mesh { Triangle, TriangleCount }
import ./stream {
  Reading, before_form, damage_in, header_in, open_group_in, problem_in, rows_in, triangles_in,
}

pub type Body {
  pub readonly header: Header,
  pub readonly is_aligned: Bool,
  pub readonly history: History,
  pub readonly decoded_count: TriangleCount = 0,
  // The label of the latest group to have started, which may be complete.
  label: GroupLabel?,
  // The rows before that group's. They aren't really kept, since only claims read them.
  earlier_rows: ProofOnly<List<Group>> = proof_only([]),
}
  claim @history.is_valid()
    and @history.is_faithful()
    and @history.vertex_count == @header.vertex_count
  claim @decoded_count <= end_of_latest(@label) <= @header.triangle_count
  claim @decoded_count == @history.surface.triangles.size

pub fn Body.new(version: u8, counts: Header) -> Body {
  Body {
    header: counts,
    is_aligned: header.is_aligned(version),
    history: History.new(counts.vertex_count),
    label: header.implied_label(version, counts),
  }
}

pub fn Body.is_done(self) -> Bool { @decoded_count == @header.triangle_count }

pub fn Body.open_group(self) -> GroupLabel? {
  if @label is some(label) and @decoded_count < label.end() { label } else { none }
}

// Decodes as much of the open group or the next as is wholly there. It returns the bit position
// after that, and the group's row if it's now complete.
pub inline fn Body.read_group(
  edit self,
  bytes: [u8],
  start: Int,
  edit triangles: List<Triangle>,
  received: ProofOnly<List<u8>>,
) -> (Int, Group?) fails Damaged {
  spec dropped = 8 * (received.size - bytes.size)

  proved require 0 <= start <= 8 * bytes.size
  proved require are_shifted(bytes, received, dropped, 8 * bytes.size)
    and @is_at(received, dropped + start)

  claim never panics
  claim terminates
  claim @header == old @header and @is_aligned == old @is_aligned
  claim grew_alike(old triangles, triangles, (old self).yielded(), @yielded())
  claim if succeeds {
    start <= result.0 <= 8 * bytes.size and @is_at(received, dropped + result.0)
  }

  claim if succeeds and result.1 is some(row) {
    @rows() == (old self).rows() + [row] and @decoded_count > old @decoded_count
  } else {
    @rows() == (old self).rows() and @has_read_all(received)
  }

  claim if fails damage {
    damage_in(received) == damage
  } else {
    succeeds and (result.1 is not none or @waits_at(received, dropped + result.0))
  }

  // Pruning would remove this, but importers have to find this proof again (AGENTS.md).
  proof stream.stops_at(received, @place(dropped + start), @header.triangle_count)
  if @is_done() { return (start, none) }

  var position = start
  if @open_group() is none { position = @read_label(bytes, position, received) }
  label = @open_group() else return (position, none)
  position = @read_triangles(bytes, position, label.end(), edit triangles, received)
  if @decoded_count < label.end() { return (position, none) }
  (position, row_of(label, @history.used_count))
}

// Opens the next group if its label is wholly there, and returns the bit position to go on from.
inline fn Body.read_label(edit self, bytes: [u8], start: Int, received: ProofOnly<List<u8>>) -> Int
    fails Damaged {
  spec dropped = 8 * (received.size - bytes.size)

  proved require 0 <= start <= 8 * bytes.size
  proved require end_of_latest(@label) == @decoded_count < @header.triangle_count
  proved require are_shifted(bytes, received, dropped, 8 * bytes.size)
    and @is_at(received, dropped + start)

  claim never panics
  claim @header == old @header and @decoded_count == old @decoded_count
  claim @yielded() == (old self).yielded() and @rows() == (old self).rows()
  claim if fails damage {
    damage_in(received) == damage and @has_read_all(received)
  } else {
    succeeds
      and start <= result <= 8 * bytes.size
      and @is_at(received, dropped + result)
      and (@open_group() is not none or @waits_at(received, dropped + result))
  }

  (code, size) = groups.read(bytes, start)
  proof {
    stream.moves_on(received, @place(dropped + start))
    stream.stops_at(received, @place(dropped + start), @header.triangle_count)
    unfold @place(dropped + start).after_label(received)
    if start + min(size, format.label_at(received, dropped + start).1) <= 8 * bytes.size {
      format.label_is_local(bytes, received, dropped, 8 * bytes.size, start)
    }
  }

  if start + size > 8 * bytes.size { return start }
  label = code.resolve(@label, @header.triangle_count) else fail :bad_group(@decoded_count)
  @earlier_rows = proof_only(@rows())
  @label = label
  start + size
}

// Decodes as much of the open group as is there, and returns the bit position after that.
inline fn Body.read_triangles(
  edit self,
  bytes: [u8],
  start: Int,
  group_end: Size,
  edit triangles: List<Triangle>,
  received: ProofOnly<List<u8>>,
) -> Int fails Damaged {
  spec dropped = 8 * (received.size - bytes.size)

  proved require 0 <= start <= 8 * bytes.size
    and @decoded_count < group_end == end_of_latest(@label)
  proved require are_shifted(bytes, received, dropped, 8 * bytes.size)
    and @is_at(received, dropped + start)

  claim never panics
  claim terminates
  claim @header == old @header and @label == old @label and @earlier_rows == old @earlier_rows
  claim grew_alike(old triangles, triangles, (old self).yielded(), @yielded())
  claim if fails damage {
    damage_in(received) == damage and @has_read_all(received) and @decoded_count < group_end
  } else {
    succeeds
      and start <= result <= 8 * bytes.size
      and @is_at(received, dropped + result)
      and (@decoded_count == group_end or @waits_at(received, dropped + result))
  }

  var position = start

  // The test is at the end of the loop, which is faster when groups are tiny.
  loop {
    invariant @history.is_valid()
      and @history.is_faithful()
      and @history.vertex_count == @header.vertex_count
    invariant @yielded().size == @decoded_count and @decoded_count < group_end
    invariant start <= position <= 8 * bytes.size and @is_at(received, dropped + position)
    invariant grew_alike(old triangles, triangles, (old self).yielded(), @yielded())
    decreases group_end - @decoded_count

    (form, size) = forms.read(bytes, position)
    proof {
      stream.moves_on(received, @place(dropped + position))
      stream.stops_at(received, @place(dropped + position), @header.triangle_count)
      if position + min(size, format.form_at(received, dropped + position).1) <= 8 * bytes.size {
        format.form_is_local(bytes, received, dropped, 8 * bytes.size, position)
      }
    }

    if position + size > 8 * bytes.size { break }
    triangle = @history.resolve(form) else fail :bad_triangle(@decoded_count)
    @history.record(form, triangle)
    triangles.push(triangle)
    @decoded_count += 1
    position += size
    if @decoded_count == group_end { break }
  }

  position
}

// The rest of this file is only for the proofs.

pub spec fn Body.place(self, position: Int) -> Reading {
  Reading { position, surface: @history.surface, label: @label, earlier_rows: @earlier_rows }
}

pub spec fn Body.yielded(self) -> [Triangle] { @history.surface.triangles }

pub spec fn Body.rows(self) -> [Group] { @place(0).rows() }

// Whether the body has read the stream's first labels and forms, and those end at this position.
pub spec fn Body.is_at(self, received: [u8], position: Int) -> Bool {
  header_in(received) == @header
    and stream.is_aligned(received) == @is_aligned
    and @place(position).is_reached(received)
}

// Whether it has read as far as anything can.
pub spec fn Body.has_read_all(self, received: [u8]) -> Bool {
  header_in(received) == @header
    and triangles_in(received) == @yielded()
    and rows_in(received) == @rows()
    and open_group_in(received) == @place(0).open_group()
}

// Whether it has got that far at this position, and either is done or needs more bits.
pub spec fn Body.waits_at(self, received: [u8], position: Int) -> Bool {
  @is_at(received, position)
    and before_form(received, @header.triangle_count) == @place(position)
    and (@decoded_count == @header.triangle_count or problem_in(received) == :truncated)
}
