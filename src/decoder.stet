// The calls that decode a stream, in pieces of any size. The work is in reader.stet and body.stet.
import ./appending { grew_alike, only_grew_below }
import ./damage { Damaged }
import ./groups { Group, GroupLabel }
import ./header { Header }
import ./mesh { Triangle, vertex_span }
import ./reader { Reader }
import ./stream { damage_in, header_in, open_group_in, problem_in, rows_in, triangles_in }

pub type Decoder {
  reader: Reader = Reader.new(),
  // All the bytes that have been pushed. They aren't really kept, since only claims read them.
  pub readonly received: ProofOnly<List<u8>> = proof_only([]),
}
  claim @reader.damage == damage_in(@received) and @reader.body?.header == header_in(@received)
  claim @reader.has_read_all(@received)
  claim if @reader.damage is none { @reader.has_caught_up(@received) }
  // However long the stream is, only one unfinished form or label waits for the next push.
  claim if @reader.damage is none { @reader.unread.size <= 16 }

pub fn Decoder.new() -> Decoder {
  claim result.received.is_empty()

  Decoder {}
}

// Takes the next bytes of the stream, and appends every triangle that they complete. If they're
// damaged, it appends the triangles before the damage and fails, and so does every later call.
pub fn Decoder.push(edit self, bytes: [u8], edit triangles: List<Triangle>) fails Damaged {
  claim never panics
  claim terminates
  claim if @header() is some(found) {
    only_grew_below(old triangles, triangles, found.vertex_count)
  } else {
    triangles == old triangles
  }

  claim if (old self).header() is some(known) { @header() == known }

  // What comes out depends only on the bytes so far, and not on how they were split.
  claim @received == old @received + bytes
  claim grew_alike(old triangles, triangles, triangles_in(old @received), triangles_in(@received))
  claim if fails damage { damage_in(@received) == damage } else { damage_in(@received) is none }

  proof stream.more_bytes_only_add(@received, bytes)
  proof stream.header_is_kept(@received + bytes)
  @reader.take_in(bytes, edit @received)

  // Each row is dropped as it comes, since one piece may complete millions of groups.
  while @reader.read_group(edit triangles, @received) is not none {
    invariant @reader.is_within(@received)
    invariant grew_alike(old triangles, triangles, triangles_in(old @received), @reader.yielded())
    decreases @reader.work_left()
  }

  @reader.pause(@received)
}

// Does what `push` does, and also appends the row of every group that the bytes complete, even if
// there's damage after it.
pub fn Decoder.push_grouped(
  edit self,
  bytes: [u8],
  edit triangles: List<Triangle>,
  edit rows: List<Group>,
) fails Damaged {
  claim never panics
  claim terminates
  claim @received == old @received + bytes
  claim grew_alike(old triangles, triangles, triangles_in(old @received), triangles_in(@received))
  claim grew_alike(old rows, rows, rows_in(old @received), rows_in(@received))
  claim if fails damage { damage_in(@received) == damage } else { damage_in(@received) is none }

  @reader.take_in(bytes, edit @received)
  while @reader.read_group(edit triangles, @received) is some(row) {
    invariant @reader.is_within(@received)
    invariant grew_alike(old triangles, triangles, triangles_in(old @received), @reader.yielded())
    invariant grew_alike(old rows, rows, rows_in(old @received), @reader.rows())
    decreases @reader.work_left()

    rows.push(row)
  }

  @reader.pause(@received)
}

// Returns the stream's counts, once its first few bytes have arrived. They're only what the stream
// says, so check them before you allocate by them.
pub fn Decoder.header(self) -> Header? {
  claim result == header_in(@received)

  @reader.header()
}

// Returns the group that has started but isn't complete, if there is one. Any triangles that no row
// covers yet belong to it. Its count is only what the stream says, as the header's are.
pub fn Decoder.open_group(self) -> GroupLabel? {
  claim result == open_group_in(@received)

  (try @reader.body).open_group()
}

// Returns how many vertices the triangles so far use. They name none at or past that number.
pub fn Decoder.vertices_needed(self) -> Size {
  claim result == vertex_span(triangles_in(@received))

  if @reader.body is some(body) { body.history.used_count } else { 0 }
}

// Whether the last triangle and its padding have arrived, and no damage has been found.
pub fn Decoder.is_done(self) -> Bool {
  claim result == (problem_in(@received) is none)

  @reader.damage is none and @reader.is_done()
}

// Call this when there are no more bytes. It fails unless they made up a whole stream.
pub fn Decoder.finish(self) fails Damaged {
  claim never panics
  claim if fails problem { problem_in(@received) == problem } else { problem_in(@received) is none }

  if @reader.damage is some(damage) { fail damage }
  if not @is_done() { fail :truncated }
}
