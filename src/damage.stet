// The ways that bytes can fail to be a whole stream.

// `bad_triangle` has the position of the triangle in the stream, counted from 0, and `bad_group`
// has the position that the group's first triangle would have had.
pub type Damaged =
  | unknown_version(u8)
  | bad_triangle(Size)
  | truncated
  | trailing_data
  | bad_group(Size)

Damaged is Shown {
  fn text(self) -> Text {
    match self {
      :unknown_version(version) => "the stream's version is {version}, and not 1, 2, 3 or 4"
      :bad_triangle(at) => "triangle {at} refers to an edge or a vertex that isn't there"
      :truncated => "the stream is cut short, or has lost its padding"
      :trailing_data => "there's more data after the last triangle"
      :bad_group(at) => "the group at triangle {at} has too high a number or too many triangles"
    }
  }
}
