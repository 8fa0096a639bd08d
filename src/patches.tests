import ./mesh { Triangle }
import ../tests/helpers/meshes { Drawn }

type Rim = Int where 0 <= it < 12

// A row of squares, listed from one end.
fn ladder(square_count: Size) -> List<Triangle> {
  List.filled_by(2 * square_count, at => {
    a = u32(at / 2 * 2)
    if at % 2 == 0 { [a, a + 2, a + 1] } else { [a + 1, a + 2, a + 3] }
  })
}

test "a patch stops growing when its rim is long enough" {
  triangles = ladder(6)
  mesh = Neighbors(triangles, 14)
  expect find_patches(mesh, 6) == [0, 0, 0, 0, 0, 5, 5, 5, 5, 5, 10, 10]
  expect find_patches(mesh, 20) == List.filled(12, u32(0))
}

test "only an order that leaves sides waiting has long laps" {
  triangles = ladder(1000)
  mesh = Neighbors(triangles, 2002)
  along = List.filled_by(2000, at => u32(at))
  there_and_back = along.filter(at => at % 2 == 0) + along.filter(at => at % 2 == 1)
  expect not has_long_laps(mesh, along, 50)
  expect has_long_laps(mesh, there_and_back, 50)
  expect not has_long_laps(mesh, there_and_back, 600)
}

test "a cut parts just the twins on a seam, from both sides" (drawn: Drawn<9>, longest: Rim) {
  triangles = drawn.faces()
  whole = Neighbors(triangles, 9)
  patches = find_patches(whole, longest)
  expect not patches.has(no_patch)

  var cut = copy whole
  cut.cut_seams(patches)
  for side, twin in whole.twins {
    is_inside = twin != no_side and patches[twin / 3] == patches[side / 3]
    expect cut.twins[side] == if is_inside { twin } else { no_side }
  }
}
