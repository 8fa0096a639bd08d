// Reads a stream, in pieces of any size.
part proofs/decoder

import ./bits { are_shifted, peek }
import ./format
import ./forms
import ./groups { Group, GroupLabel, end_of_latest, row_of }
import ./header { Header, word_size }
import ./history { History }
import ./mesh { Triangle, TriangleCount, vertex_span }
import ./stream {
  Reading, before_form, damage_in, header_in, is_zero_from, open_group_in, problem_in, rows_in,
  triangles_in,
}

// `bad_triangle` has the position of the triangle in the stream, counted from 0, and `bad_group`
// has the position that the group's first triangle would have had.
pub type Damaged =
  | unknown_version(u8)
  | bad_triangle(Size)
  | truncated
  | trailing_data
  | bad_group(Size)

Damaged is Shown {
  fn text(self) -> Text {
    match self {
      :unknown_version(version) => "the stream's version is {version}, and not 1, 2, 3 or 4"
      :bad_triangle(at) => "triangle {at} refers to an edge or a vertex that isn't there"
      :truncated => "the stream is cut short, or has lost its padding"
      :trailing_data => "there's more data after the last triangle"
      :bad_group(at) => "the group at triangle {at} has too high a number or too many triangles"
    }
  }
}

// The part of a stream that follows its header.
type Body {
  header: Header,
  is_aligned: Bool,
  history: History,
  decoded_count: TriangleCount = 0,
  // The label of the latest group to have started, which may be complete.
  label: GroupLabel?,
  // The rows before that group's. They aren't really kept, since only claims read them.
  earlier_rows: ProofOnly<List<Group>> = proof_only([]),
}
  claim @history.is_valid()
    and @history.is_faithful()
    and @history.vertex_count == @header.vertex_count
  claim @decoded_count <= end_of_latest(@label) <= @header.triangle_count
  claim @decoded_count == @history.surface.triangles.size

type WordOffset = Int where 0 <= it < word_size

// How far a decoder has got.
type Reader {
  body: Body? = none,
  // The bytes that haven't been used up, and how many of their bits have been.
  unread: List<u8> = [],
  position: Int = 0,
  // How far into one of the stream's words those bytes start.
  word_offset: WordOffset = 0,
  // Once there's damage, nothing more is read.
  damage: Damaged? = none,
}
  claim 0 <= @position <= 8 * @unread.size

pub type Decoder {
  reader: Reader = Reader {},
  // All the bytes that have been pushed. They aren't really kept, since only claims read them.
  pub readonly received: ProofOnly<List<u8>> = proof_only([]),
}
  claim @reader.damage == damage_in(@received) and @reader.body?.header == header_in(@received)
  claim @reader.has_read_all(@received)
  claim if @reader.damage is none { @reader.has_caught_up(@received) }
  // However long the stream is, only one unfinished form or label waits for the next push.
  claim if @reader.damage is none { @reader.unread.size <= 16 }

pub fn Decoder.new() -> Decoder {
  claim result.received.is_empty()

  Decoder {}
}

// Takes the next bytes of the stream, and appends every triangle that they complete. If they're
// damaged, it appends the triangles before the damage and fails, and so does every later call.
pub fn Decoder.push(edit self, bytes: [u8], edit triangles: List<Triangle>) fails Damaged {
  claim never panics
  claim terminates
  claim if @header() is some(found) {
    only_grew_below(old triangles, triangles, found.vertex_count)
  } else {
    triangles == old triangles
  }

  claim if (old self).header() is some(known) { @header() == known }

  // What comes out depends only on the bytes so far, and not on how they were split.
  claim @received == old @received + bytes
  claim grew_alike(old triangles, triangles, triangles_in(old @received), triangles_in(@received))
  claim if fails damage { damage_in(@received) == damage } else { damage_in(@received) is none }

  proof stream.more_bytes_only_add(@received, bytes)
  proof stream.header_is_kept(@received + bytes)
  @reader.take_in(bytes, edit @received)

  // Each row is dropped as it comes, since one piece may complete millions of groups.
  while @reader.read_group(edit triangles, @received) is not none {
    invariant @reader.is_within(@received)
    invariant grew_alike(old triangles, triangles, triangles_in(old @received), @reader.yielded())
    decreases @reader.work_left()
  }

  @reader.pause(@received)
}

// Does what `push` does, and also appends the row of every group that the bytes complete, even if
// there's damage after it.
pub fn Decoder.push_grouped(
  edit self,
  bytes: [u8],
  edit triangles: List<Triangle>,
  edit rows: List<Group>,
) fails Damaged {
  claim never panics
  claim terminates
  claim @received == old @received + bytes
  claim grew_alike(old triangles, triangles, triangles_in(old @received), triangles_in(@received))
  claim grew_alike(old rows, rows, rows_in(old @received), rows_in(@received))
  claim if fails damage { damage_in(@received) == damage } else { damage_in(@received) is none }

  @reader.take_in(bytes, edit @received)
  while @reader.read_group(edit triangles, @received) is some(row) {
    invariant @reader.is_within(@received)
    invariant grew_alike(old triangles, triangles, triangles_in(old @received), @reader.yielded())
    invariant grew_alike(old rows, rows, rows_in(old @received), @reader.rows())
    decreases @reader.work_left()

    rows.push(row)
  }

  @reader.pause(@received)
}

// Returns the stream's counts, once its first few bytes have arrived. They're only what the stream
// says, so check them before you allocate by them.
pub fn Decoder.header(self) -> Header? {
  claim result == header_in(@received)

  @reader.header()
}

// Returns the group that has started but isn't complete, if there is one. Any triangles that no row
// covers yet belong to it. Its count is only what the stream says, as the header's are.
pub fn Decoder.open_group(self) -> GroupLabel? {
  claim result == open_group_in(@received)

  (try @reader.body).open_group()
}

// Returns how many vertices the triangles so far use. They name none at or past that number.
pub fn Decoder.vertices_needed(self) -> Size {
  claim result == vertex_span(triangles_in(@received))

  if @reader.body is some(body) { body.history.used_count } else { 0 }
}

// Whether the last triangle and its padding have arrived, and no damage has been found.
pub fn Decoder.is_done(self) -> Bool {
  claim result == (problem_in(@received) is none)

  @reader.damage is none and @reader.is_done()
}

// Call this when there are no more bytes. It fails unless they made up a whole stream.
pub fn Decoder.finish(self) fails Damaged {
  claim never panics
  claim if fails problem { problem_in(@received) == problem } else { problem_in(@received) is none }

  if @reader.damage is some(damage) { fail damage }
  if not @is_done() { fail :truncated }
}

fn Reader.header(self) -> Header? { @body?.header }

fn Reader.is_done(self) -> Bool {
  @body is some(body) and body.is_done() and @unread.size == @padded_size(body.is_aligned)
}

// After the last triangle, returns how many unread bytes there are once all its padding has come.
fn Reader.padded_size(self, is_aligned: Bool) -> Int {
  size = @position.ceil_div(8)
  if is_aligned { (@word_offset + size).round_up(word_size) - @word_offset } else { size }
}

// After the last triangle, returns whether all that's left is its padding, or the start of that.
fn Reader.has_only_padding(self, is_aligned: Bool) -> Bool {
  claim result == (@unread.size <= @padded_size(is_aligned) and is_zero_from(@unread, @position))

  @unread.size <= @padded_size(is_aligned) and peek(@unread, @position) == 0
}

// Adds bytes to those that are waiting to be read, unless there has been damage.
fn Reader.take_in(edit self, bytes: [u8], edit received: ProofOnly<List<u8>>) fails Damaged {
  proved require @is_at_rest(received)

  claim never panics
  claim received == old received + bytes
  claim @yielded() == triangles_in(old received) and @rows() == rows_in(old received)
  claim if fails damage {
    @damage == damage and @is_at_rest(received)
  } else {
    @is_within(received)
  }

  proof stream.more_bytes_only_add(received, bytes)
  proof if @damage is none { place_is_kept(self, received, bytes) }
  received = proof_only(received + bytes)
  if @damage is some(damage) { fail damage }
  @unread.extend(bytes)
  if @body is none { @read_header() }
}

// Appends triangles until a group is complete, and returns its row. It returns none once it has
// read all that there is, so call it until then.
inline fn Reader.read_group(
  edit self,
  edit triangles: List<Triangle>,
  received: ProofOnly<List<u8>>,
) -> Group? fails Damaged {
  proved require @is_within(received)

  claim never panics
  claim terminates
  claim grew_alike(old triangles, triangles, (old self).yielded(), @yielded())
  claim if fails damage {
    @damage == damage and @is_at_rest(received) and @rows() == (old self).rows()
  } else if succeeds and result is some(row) {
    @is_within(received)
      and @rows() == (old self).rows() + [row]
      and @work_left() < (old self).work_left()
  } else {
    @has_stopped(received) and @rows() == (old self).rows()
  }

  edit body = @body else return none
  (position, row) = body.read_group(@unread, @position, edit triangles, received) catch damage {
    fail @keep(damage)
  }

  @position = position
  row
}

// Checks any padding, and lets go of the bytes that have been read.
fn Reader.pause(edit self, received: ProofOnly<List<u8>>) fails Damaged {
  proved require @has_stopped(received)

  claim never panics
  claim @is_at_rest(received)
    and @yielded() == (old self).yielded()
    and @rows() == (old self).rows()
  claim if fails damage { @damage == damage } else { @damage is none }

  @check_padding(received)
  @drop_used_bytes(received)
}

fn Reader.check_padding(edit self, received: ProofOnly<List<u8>>) fails Damaged {
  proved require @has_stopped(received)

  claim if fails damage {
    @damage == damage and @is_at_rest(received)
  } else {
    @has_caught_up(received)
  }

  proof padding_is_alike(self, received)
  proof unfold problem_in(received)
  if @body is some(body) and body.is_done() and not @has_only_padding(body.is_aligned) {
    fail @keep(:trailing_data)
  }
}

fn Reader.drop_used_bytes(edit self, received: ProofOnly<List<u8>>) {
  claim if (old self).has_caught_up(received) { @has_caught_up(received) and @unread.size <= 16 }

  @unread.remove_range(0, @position / 8)
  @word_offset = (@word_offset + @position / 8) % word_size
  @position %= 8
}

// Returns the damage, which every later call will fail with too.
fn Reader.keep(edit self, damage: Damaged) -> Damaged {
  @damage = damage
  damage
}

// Starts the body, if the header is all there.
fn Reader.read_header(edit self) fails Damaged {
  version = @unread.first() else return
  if not header.is_known(version) { fail @keep(:unknown_version(version)) }

  (found, size) = header.read(@unread) else return
  @body = Body.new(version, found)
  @position = size
}

fn Body.new(version: u8, counts: Header) -> Body {
  Body {
    header: counts,
    is_aligned: header.is_aligned(version),
    history: History.new(counts.vertex_count),
    label: header.implied_label(version, counts),
  }
}

fn Body.is_done(self) -> Bool { @decoded_count == @header.triangle_count }

fn Body.open_group(self) -> GroupLabel? {
  if @label is some(label) and @decoded_count < label.end() { label } else { none }
}

// Decodes as much of the open group or the next as is wholly there. It returns the bit position
// after that, and the group's row if it's now complete.
inline fn Body.read_group(
  edit self,
  bytes: [u8],
  start: Int,
  edit triangles: List<Triangle>,
  received: ProofOnly<List<u8>>,
) -> (Int, Group?) fails Damaged {
  spec dropped = 8 * (received.size - bytes.size)

  proved require 0 <= start <= 8 * bytes.size
  proved require are_shifted(bytes, received, dropped, 8 * bytes.size)
    and @is_at(received, dropped + start)

  claim never panics
  claim terminates
  claim @header == old @header and @is_aligned == old @is_aligned
  claim grew_alike(old triangles, triangles, (old self).yielded(), @yielded())
  claim if succeeds {
    start <= result.0 <= 8 * bytes.size and @is_at(received, dropped + result.0)
  }

  claim if succeeds and result.1 is some(row) {
    @rows() == (old self).rows() + [row] and @decoded_count > old @decoded_count
  } else {
    @rows() == (old self).rows() and @has_read_all(received)
  }

  claim if fails damage {
    damage_in(received) == damage
  } else {
    succeeds and (result.1 is not none or @waits_at(received, dropped + result.0))
  }

  proof stream.stops_at(received, @place(dropped + start), @header.triangle_count)
  if @is_done() { return (start, none) }

  var position = start
  if @open_group() is none { position = @read_label(bytes, position, received) }
  label = @open_group() else return (position, none)
  position = @read_triangles(bytes, position, label.end(), edit triangles, received)
  if @decoded_count < label.end() { return (position, none) }
  (position, row_of(label, @history.used_count))
}

// Opens the next group if its label is wholly there, and returns the bit position to go on from.
inline fn Body.read_label(edit self, bytes: [u8], start: Int, received: ProofOnly<List<u8>>) -> Int
    fails Damaged {
  spec dropped = 8 * (received.size - bytes.size)

  proved require 0 <= start <= 8 * bytes.size
  proved require end_of_latest(@label) == @decoded_count < @header.triangle_count
  proved require are_shifted(bytes, received, dropped, 8 * bytes.size)
    and @is_at(received, dropped + start)

  claim never panics
  claim @header == old @header and @decoded_count == old @decoded_count
  claim @yielded() == (old self).yielded() and @rows() == (old self).rows()
  claim if fails damage {
    damage_in(received) == damage and @has_read_all(received)
  } else {
    succeeds
      and start <= result <= 8 * bytes.size
      and @is_at(received, dropped + result)
      and (@open_group() is not none or @waits_at(received, dropped + result))
  }

  (code, size) = groups.read(bytes, start)
  proof {
    stream.moves_on(received, @place(dropped + start))
    stream.stops_at(received, @place(dropped + start), @header.triangle_count)
    unfold @place(dropped + start).after_label(received)
    if start + min(size, format.label_at(received, dropped + start).1) <= 8 * bytes.size {
      format.label_is_local(bytes, received, dropped, 8 * bytes.size, start)
    }
  }

  if start + size > 8 * bytes.size { return start }
  label = code.resolve(@label, @header.triangle_count) else fail :bad_group(@decoded_count)
  @earlier_rows = proof_only(@rows())
  @label = label
  start + size
}

// Decodes as much of the open group as is there, and returns the bit position after that.
inline fn Body.read_triangles(
  edit self,
  bytes: [u8],
  start: Int,
  group_end: Size,
  edit triangles: List<Triangle>,
  received: ProofOnly<List<u8>>,
) -> Int fails Damaged {
  spec dropped = 8 * (received.size - bytes.size)

  proved require 0 <= start <= 8 * bytes.size
    and @decoded_count < group_end == end_of_latest(@label)
  proved require are_shifted(bytes, received, dropped, 8 * bytes.size)
    and @is_at(received, dropped + start)

  claim never panics
  claim terminates
  claim @header == old @header and @label == old @label and @earlier_rows == old @earlier_rows
  claim grew_alike(old triangles, triangles, (old self).yielded(), @yielded())
  claim if fails damage {
    damage_in(received) == damage and @has_read_all(received) and @decoded_count < group_end
  } else {
    succeeds
      and start <= result <= 8 * bytes.size
      and @is_at(received, dropped + result)
      and (@decoded_count == group_end or @waits_at(received, dropped + result))
  }

  var position = start

  // The test is at the end of the loop, which is faster when groups are tiny.
  loop {
    invariant @history.is_valid()
      and @history.is_faithful()
      and @history.vertex_count == @header.vertex_count
    invariant @yielded().size == @decoded_count and @decoded_count < group_end
    invariant start <= position <= 8 * bytes.size and @is_at(received, dropped + position)
    invariant grew_alike(old triangles, triangles, (old self).yielded(), @yielded())
    decreases group_end - @decoded_count

    (form, size) = forms.read(bytes, position)
    proof {
      stream.moves_on(received, @place(dropped + position))
      stream.stops_at(received, @place(dropped + position), @header.triangle_count)
      if position + min(size, format.form_at(received, dropped + position).1) <= 8 * bytes.size {
        format.form_is_local(bytes, received, dropped, 8 * bytes.size, position)
      }
    }

    if position + size > 8 * bytes.size { break }
    triangle = @history.resolve(form) else fail :bad_triangle(@decoded_count)
    @history.record(form, triangle)
    triangles.push(triangle)
    @decoded_count += 1
    position += size
    if @decoded_count == group_end { break }
  }

  position
}

// The rest of this file is only for the proofs.

// Whether triangles were only added at the end, and the added ones have no vertex past the count.
pub spec fn only_grew_below(before: [Triangle], after: [Triangle], vertex_count: Int) -> Bool {
  before.is_prefix_of(after) and every at in before.size..after.size {
    every vertex in after[at] { vertex < vertex_count }
  }
}

// Whether the caller's list has had the same items added to its end as the stream's has.
pub spec fn grew_alike<T: Exact + Equal>(
  before: [T],
  after: [T],
  stream_before: [T],
  stream_after: [T],
) -> Bool {
  stream_before.is_prefix_of(stream_after) and after == before + stream_after[stream_before.size..]
}

spec fn Body.place(self, position: Int) -> Reading {
  Reading { position, surface: @history.surface, label: @label, earlier_rows: @earlier_rows }
}

spec fn Body.yielded(self) -> [Triangle] { @history.surface.triangles }
spec fn Body.rows(self) -> [Group] { @place(0).rows() }

spec fn Reader.yielded(self) -> [Triangle] {
  if @body is some(body) { body.yielded() } else { [] }
}

spec fn Reader.rows(self) -> [Group] {
  if @body is some(body) { body.rows() } else { [] }
}

// Whether the body has read the stream's first labels and forms, and those end at this position.
spec fn Body.is_at(self, received: [u8], position: Int) -> Bool {
  header_in(received) == @header
    and stream.is_aligned(received) == @is_aligned
    and @place(position).is_reached(received)
}

// Whether it has read as far as anything can.
spec fn Body.has_read_all(self, received: [u8]) -> Bool {
  header_in(received) == @header
    and triangles_in(received) == @yielded()
    and rows_in(received) == @rows()
    and open_group_in(received) == @place(0).open_group()
}

// Whether it has got that far at this position, and either is done or needs more bits.
spec fn Body.waits_at(self, received: [u8], position: Int) -> Bool {
  @is_at(received, position)
    and before_form(received, @header.triangle_count) == @place(position)
    and (@decoded_count == @header.triangle_count or problem_in(received) == :truncated)
}

spec fn Reader.has_read_all(self, received: [u8]) -> Bool {
  if @body is some(body) { body.has_read_all(received) } else { header_in(received) is none }
}

// Where the reader is, among the bits of the whole stream.
spec fn Reader.position_in(self, received: [u8]) -> Int {
  8 * (received.size - @unread.size) + @position
}

// Whether the reader is waiting for the header, or between two of its labels or forms, and
// has found no damage.
spec fn Reader.is_within(self, received: [u8]) -> Bool {
  if @damage is not none { return false }
  body = @body
    else return @unread == received
      and @position == 0
      and @word_offset == 0
      and header_in(received) is none
      and problem_in(received) == :truncated

  is_tail(@unread, received)
    and @word_offset == (received.size - @unread.size) % 4
    and body.is_at(received, @position_in(received))
}

// Whether it has also read every label and form that's there.
spec fn Reader.has_stopped(self, received: [u8]) -> Bool {
  @is_within(received)
    and @has_read_all(received)
    and if @body is some(body) { body.waits_at(received, @position_in(received)) }
}

// Whether it has read all that there is, and that has no damage. No form has 120 bits.
spec fn Reader.has_caught_up(self, received: [u8]) -> Bool {
  @is_within(received)
    and @has_read_all(received)
    and 8 * @unread.size - @position < 120
    and problem_in(received) == if @is_at_end() { none } else { :truncated }
}

// Whether it has done all that it can with these bytes, as it has between one push and the next.
spec fn Reader.is_at_rest(self, received: [u8]) -> Bool {
  @damage == damage_in(received)
    and @has_read_all(received)
    and if @damage is none { @has_caught_up(received) and @unread.size <= 16 }
}

// Each group has a triangle, and a stream has fewer than 2^32 of those.
spec fn Reader.work_left(self) -> Int {
  (1 << 32) - if @body is some(body) { body.decoded_count } else { 0 }
}

// Whether it has read the last triangle, and holds all of the padding.
spec fn Reader.is_at_end(self) -> Bool {
  body = @body else return false
  size = (@position + 7) / 8
  body.decoded_count == body.header.triangle_count
    and @unread.size
      == if body.is_aligned { (@word_offset + size + 3) / 4 * 4 - @word_offset } else { size }
}

spec fn is_tail(tail: [u8], bytes: [u8]) -> Bool {
  tail.size <= bytes.size and bytes[bytes.size - tail.size..] == tail
}
