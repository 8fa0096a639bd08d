import ./neighbors { find_twins }
import ../tests/helpers/meshes { Drawn }

type Rim = Int where 0 <= it < 12

// A row of squares, listed from one end.
fn ladder(square_count: Size) -> List<Triangle> {
  List.filled_by(2 * square_count, at => {
    a = u32(at / 2 * 2)
    if at % 2 == 0 { [a, a + 2, a + 1] } else { [a + 1, a + 2, a + 3] }
  })
}

fn twins_of(triangles: [Triangle], vertex_count: Size) -> List<Side> {
  find_twins(triangles, Spokes(triangles, vertex_count))
}

test "a patch stops growing when its rim is long enough" {
  (triangles, twins) = (ladder(6), twins_of(ladder(6), 14))
  expect find_patches(twins, triangles, Spokes(triangles, 14), 6)
    == [0, 0, 0, 0, 0, 5, 5, 5, 5, 5, 10, 10]
  expect find_patches(twins, triangles, Spokes(triangles, 14), 20) == List.filled(12, u32(0))
}

test "only an order that leaves sides waiting has long laps" {
  twins = twins_of(ladder(1000), 2002)
  along = List.filled_by(2000, at => u32(at))
  there_and_back = along.filter(at => at % 2 == 0) + along.filter(at => at % 2 == 1)
  expect not has_long_laps(along, twins, 50)
  expect has_long_laps(there_and_back, twins, 50)
  expect not has_long_laps(there_and_back, twins, 600)
}

test "a cut parts just the twins on a seam, from both sides" (drawn: Drawn<9>, longest: Rim) {
  triangles = drawn.faces()
  (spokes, whole) = (Spokes(triangles, 9), twins_of(triangles, 9))
  patches = find_patches(whole, triangles, spokes, longest)
  expect not patches.has(no_patch)

  var twins = copy whole
  cut_into_patches(edit twins, triangles, spokes, longest)
  for side, twin in whole {
    is_inside = twin != no_side and patches[twin / 3] == patches[side / 3]
    expect twins[side] == if is_inside { twin } else { no_side }
  }
}
