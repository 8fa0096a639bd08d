// Fills a stream out to a whole number of 32-bit words.
import ./header { word_size }
import ./stream { aligned_form }

// Turns an unaligned stream into the aligned one that holds the same mesh. The version has to say
// that there's padding, or a stream that had lost it would be taken for a whole one.
pub fn align(edit bytes: List<u8>) {
  proved require bytes.first() is some(1..=2)

  claim never panics
  claim bytes == aligned_form(old bytes)

  bytes[0] = header.aligned_version(bytes[0])
  bytes.grow_to(bytes.size.round_up(word_size), 0)
}
