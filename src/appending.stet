// The words in which the decoder's claims say what it has appended to a caller's list.
import ./mesh { Triangle }

// Whether triangles were only added at the end, and the added ones have no vertex past the count.
pub spec fn only_grew_below(before: [Triangle], after: [Triangle], vertex_count: Int) -> Bool {
  before.is_prefix_of(after) and every at in before.size..after.size {
    every vertex in after[at] { vertex < vertex_count }
  }
}

// Whether the caller's list has had the same items added to its end as the stream's has.
pub spec fn grew_alike<T: Exact + Equal>(
  before: [T],
  after: [T],
  stream_before: [T],
  stream_after: [T],
) -> Bool {
  stream_before.is_prefix_of(stream_after) and after == before + stream_after[stream_before.size..]
}
