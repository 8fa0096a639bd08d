// Surfaces of any size, tidy and untidy, for the tests and the benchmark.
import random
import triangles { Triangle }

pub data Mesh { triangles: List<Triangle>, vertex_count: Size }

pub table Shape | title: Str {
  grid          | "grid"
  terrain       | "grid with random diagonals"
  torus         | "the same, closed into a torus"
  shuffled      | "that torus, shuffled"
  ribbon        | "grid that's four squares wide"
  holes         | "grid with 3% of its triangles missing"
  mixed_winding | "grid with half its triangles flipped"
  doubled       | "grid with every triangle twice"
  soup          | "triangles that share nothing"
  fan           | "one vertex in every triangle"
  book          | "one edge in every triangle"
  repeated      | "one triangle, over and over"
  noise         | "vertices picked at random"
}

// Returns a mesh of about 2 * side * side triangles. It's the same one each time.
pub fn Shape.mesh(self, side: Size) -> Mesh {
  var rng = random.new(1)
  count = 2 * side * side
  match self {
    :grid => squares(side, side, (_, _) => true)
    :terrain => terrain(side)
    :torus => torus(side)
    :shuffled => shuffled(torus(side), edit rng)
    :ribbon => listed(count, 5 * (count / 8 + 2), n => {
      corner = n / 8 * 5 + n / 2 % 4
      if n % 2 == 0 { [corner, corner + 1, corner + 6] } else { [corner, corner + 6, corner + 5] }
    })
    :holes => {
      var mesh = terrain(side)
      mesh.triangles.retain(_ => rng.below(100) >= 3)
      mesh
    }
    :mixed_winding => {
      var mesh = terrain(side)
      for edit triangle in mesh.triangles {
        if rng.below(2) == 0 { triangle.reverse() }
      }

      mesh
    }
    :doubled => {
      half = terrain(side * 7 / 10)
      Mesh { ..half, triangles: half.triangles + half.triangles }
    }
    :soup => listed(count, 3 * count, n => [3 * n, 3 * n + 1, 3 * n + 2])
    :fan => listed(count, count + 2, n => [0, n + 1, n + 2])
    :book => listed(count, count + 2, n => [n % 2, 1 - n % 2, n + 2])
    :repeated => listed(count, 3, _ => [0, 1, 2])
    :noise => listed(count, count, _ => [rng.below(count), rng.below(count), rng.below(count)])
  }
}

// Returns a group number for each triangle of a grid, in blocks of 16 by 16 squares, row by row.
pub fn blocks(side: Size) -> List<u32> {
  List.filled_by(2 * side * side, at => {
    (x, y) = (at / 2 % side, at / 2 / side)
    u32(y / 16 * side.ceil_div(16) + x / 16)
  })
}

fn terrain(side: Size) -> Mesh { random_squares(side, :flat) }
fn torus(side: Size) -> Mesh { random_squares(side, :torus) }

fn random_squares(side: Size, joining: Joining) -> Mesh {
  var rng = random.new(1)
  squares(side, side, (_, _) => rng.below(2) == 0, joining)
}

fn listed(count: Size, vertex_count: Size, corners: fn(Int) -> [Int; 3]) -> Mesh {
  triangles: List<Triangle> = List.filled_by(count, n => {
    [a, b, c] = corners(n)
    [u32(a), u32(b), u32(c)]
  })

  Mesh { triangles, vertex_count }
}

// A tube has its left border joined to its right, and a torus its top to its bottom as well.
pub type Joining = flat | tube | torus

// Returns a grid of so many squares, listed row by row. The closure gets a square's column and row.
pub fn squares(
  columns: Size,
  rows: Size,
  has_rising_diagonal: fn(Int, Int) -> Bool,
  joining: Joining = :flat,
) -> Mesh {
  width = if joining is :flat { columns + 1 } else { columns }
  height = if joining is :torus { rows } else { rows + 1 }
  var triangles = List<Triangle>()
  for y in 0..rows {
    for x in 0..columns {
      (row, next_row, next_x) = (y * width, (y + 1) % height * width, (x + 1) % width)
      (a, b, c, d) = (u32(row + x), u32(row + next_x), u32(next_row + next_x), u32(next_row + x))
      triangles.extend(
        if has_rising_diagonal(x, y) { [[a, b, c], [a, c, d]] } else { [[a, b, d], [b, c, d]] }
      )
    }
  }

  Mesh { triangles, vertex_count: width * height }
}

// Returns a tube whose ends are each closed by a fan around a pole.
pub fn globe(columns: Size, rows: Size, has_rising_diagonal: fn(Int, Int) -> Bool) -> Mesh {
  var mesh = squares(columns, rows, has_rising_diagonal, :tube)
  (south, north, top) = (u32(mesh.vertex_count), u32(mesh.vertex_count + 1), u32(rows * columns))
  for x in 0..columns {
    (left, right) = (u32(x), u32((x + 1) % columns))
    mesh.triangles.extend([[right, left, south], [top + left, top + right, north]])
  }

  Mesh { ..mesh, vertex_count: mesh.vertex_count + 2 }
}

pub fn shuffled(take mesh: Mesh, edit rng: random.Rng) -> Mesh {
  var numbers = List.filled_by(mesh.vertex_count, vertex => u32(vertex))
  rng.shuffle(edit numbers)
  rng.shuffle(edit mesh.triangles)
  for edit triangle in mesh.triangles {
    for edit vertex in triangle { vertex = numbers[vertex] }
  }

  mesh
}
