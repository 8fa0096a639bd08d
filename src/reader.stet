// Holds a decoder's bytes from one piece to the next, and reads what's around the stream's body:
// the header and the padding. Each piece goes through `take_in`, then `read_group` until that
// returns none, and then `pause`.
part proofs/reader

import ./appending { grew_alike }
import ./bits { are_shifted, peek }
import ./body { Body }
import ./damage { Damaged }
import ./groups { Group }
import ./header { Header, word_size }
import ./mesh { Triangle }
import ./stream { damage_in, header_in, is_zero_from, problem_in, rows_in, triangles_in }

type WordOffset = Int where 0 <= it < word_size

// How far a decoder has got.
pub type Reader {
  pub readonly body: Body? = none,
  // The bytes that haven't been used up, and how many of their bits have been.
  pub readonly unread: List<u8> = [],
  position: Int = 0,
  // How far into one of the stream's words those bytes start.
  word_offset: WordOffset = 0,
  // Once there's damage, nothing more is read.
  pub readonly damage: Damaged? = none,
}
  claim 0 <= @position <= 8 * @unread.size

pub fn Reader.new() -> Reader { Reader {} }

// Adds bytes to those that are waiting, and reads the header if they complete it.
pub fn Reader.take_in(edit self, bytes: [u8], edit received: ProofOnly<List<u8>>) fails Damaged {
  proved require @is_at_rest(received)

  claim never panics
  claim received == old received + bytes
  claim @yielded() == triangles_in(old received) and @rows() == rows_in(old received)
  claim if fails damage {
    @damage == damage and @is_at_rest(received)
  } else {
    @is_within(received)
  }

  proof stream.more_bytes_only_add(received, bytes)
  proof if @damage is none { place_is_kept(self, received, bytes) }
  received = proof_only(received + bytes)
  if @damage is some(damage) { fail damage }
  @unread.extend(bytes)
  if @body is none { @read_header() }
}

// Appends triangles until a group is complete, and returns its row. It returns none once it has
// read all that there is, so call it until then.
pub inline fn Reader.read_group(
  edit self,
  edit triangles: List<Triangle>,
  received: ProofOnly<List<u8>>,
) -> Group? fails Damaged {
  proved require @is_within(received)

  claim never panics
  claim terminates
  claim grew_alike(old triangles, triangles, (old self).yielded(), @yielded())
  claim if fails damage {
    @damage == damage and @is_at_rest(received) and @rows() == (old self).rows()
  } else if succeeds and result is some(row) {
    @is_within(received)
      and @rows() == (old self).rows() + [row]
      and @work_left() < (old self).work_left()
  } else {
    @has_stopped(received) and @rows() == (old self).rows()
  }

  edit body = @body else return none
  (position, row) = body.read_group(@unread, @position, edit triangles, received) catch damage {
    fail @keep(damage)
  }

  @position = position
  row
}

// Checks any padding, and lets go of the bytes that have been read.
pub fn Reader.pause(edit self, received: ProofOnly<List<u8>>) fails Damaged {
  proved require @has_stopped(received)

  claim never panics
  claim @is_at_rest(received)
    and @yielded() == (old self).yielded()
    and @rows() == (old self).rows()
  claim if fails damage { @damage == damage } else { @damage is none }

  @check_padding(received)
  @drop_used_bytes(received)
}

pub fn Reader.header(self) -> Header? { @body?.header }

// `is_at_end` says why it has a copy of this.
pub fn Reader.is_done(self) -> Bool {
  @body is some(body) and body.is_done() and @unread.size == @padded_size(body.is_aligned)
}

// Starts the body, if the header is all there.
fn Reader.read_header(edit self) fails Damaged {
  version = @unread.first() else return
  if not header.is_known(version) { fail @keep(:unknown_version(version)) }

  (found, size) = header.read(@unread) else return
  @body = Body.new(version, found)
  @position = size
}

fn Reader.check_padding(edit self, received: ProofOnly<List<u8>>) fails Damaged {
  proved require @has_stopped(received)

  claim if fails damage {
    @damage == damage and @is_at_rest(received)
  } else {
    @has_caught_up(received)
  }

  proof padding_is_alike(self, received)
  if @body is some(body) and body.is_done() and not @has_only_padding(body.is_aligned) {
    fail @keep(:trailing_data)
  }
}

// After the last triangle, returns whether all that's left is its padding, or the start of that.
fn Reader.has_only_padding(self, is_aligned: Bool) -> Bool {
  claim result == (@unread.size <= @padded_size(is_aligned) and is_zero_from(@unread, @position))

  @unread.size <= @padded_size(is_aligned) and peek(@unread, @position) == 0
}

// After the last triangle, returns how many unread bytes there are once all its padding has come.
fn Reader.padded_size(self, is_aligned: Bool) -> Int {
  size = @position.ceil_div(8)
  if is_aligned { (@word_offset + size).round_up(word_size) - @word_offset } else { size }
}

fn Reader.drop_used_bytes(edit self, received: ProofOnly<List<u8>>) {
  claim if (old self).has_caught_up(received) { @has_caught_up(received) and @unread.size <= 16 }

  @unread.remove_range(0, @position / 8)
  @word_offset = (@word_offset + @position / 8) % word_size
  @position %= 8
}

// Returns the damage, which every later call will fail with too.
fn Reader.keep(edit self, damage: Damaged) -> Damaged {
  @damage = damage
  damage
}

// The rest of this file is only for the proofs.

pub spec fn Reader.yielded(self) -> [Triangle] {
  if @body is some(body) { body.yielded() } else { [] }
}

pub spec fn Reader.rows(self) -> [Group] {
  if @body is some(body) { body.rows() } else { [] }
}

pub spec fn Reader.has_read_all(self, received: [u8]) -> Bool {
  if @body is some(body) { body.has_read_all(received) } else { header_in(received) is none }
}

// Where the reader is, among the bits of the whole stream.
spec fn Reader.position_in(self, received: [u8]) -> Int {
  8 * (received.size - @unread.size) + @position
}

// Whether the reader is waiting for the header, or between two of its labels or forms, and
// has found no damage.
pub spec fn Reader.is_within(self, received: [u8]) -> Bool {
  if @damage is not none { return false }
  body = @body
    else return @unread == received
      and @position == 0
      and @word_offset == 0
      and header_in(received) is none
      and problem_in(received) == :truncated

  is_tail(@unread, received)
    and @word_offset == (received.size - @unread.size) % 4
    and body.is_at(received, @position_in(received))
}

// Whether it has also read every label and form that's there.
pub spec fn Reader.has_stopped(self, received: [u8]) -> Bool {
  @is_within(received)
    and @has_read_all(received)
    and if @body is some(body) { body.waits_at(received, @position_in(received)) }
}

// Whether it has read all that there is, and that has no damage. No form has 120 bits.
pub spec fn Reader.has_caught_up(self, received: [u8]) -> Bool {
  @is_within(received)
    and @has_read_all(received)
    and 8 * @unread.size - @position < 120
    and problem_in(received) == if @is_at_end() { none } else { :truncated }
}

// Whether it has done all that it can with these bytes, as it has between one push and the next.
pub spec fn Reader.is_at_rest(self, received: [u8]) -> Bool {
  @damage == damage_in(received)
    and @has_read_all(received)
    and if @damage is none { @has_caught_up(received) and @unread.size <= 16 }
}

// Whether it has read the last triangle, and holds all of the padding. It repeats `is_done` on
// purpose. Decoder's claims use it, through `has_caught_up`, and an importer's proof fails if a
// type's claim reaches an ordinary function (AGENTS.md).
spec fn Reader.is_at_end(self) -> Bool {
  body = @body else return false
  size = (@position + 7) / 8
  body.decoded_count == body.header.triangle_count
    and @unread.size
      == if body.is_aligned { (@word_offset + size + 3) / 4 * 4 - @word_offset } else { size }
}

// Each group has a triangle, and a stream has fewer than 2^32 of those.
pub spec fn Reader.work_left(self) -> Int {
  (1 << 32) - if @body is some(body) { body.decoded_count } else { 0 }
}

spec fn is_tail(tail: [u8], bytes: [u8]) -> Bool {
  tail.size <= bytes.size and bytes[bytes.size - tail.size..] == tail
}
