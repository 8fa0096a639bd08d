// Draws tidy surfaces that are at least 30 squares each way, and fails if any takes more than 2.5
// bits a triangle. Its arguments are the first seed and the last, and each seed draws one surface.
import random
import triangles { encode, encode_grouped }
import ../../samples/shapes { Mesh, globe, shuffled, squares }

const most_bits = 2.5

type Surface = flat | tube | torus | globe
type Diagonals = alike | checkered | tiled | random
type Listing = by_rows | from_anywhere | shuffled

// Most are near the least breadth, which has the least to spare. A few are up to 300 across.
fn draw_size(edit rng: random.Rng) -> (Size, Size) {
  breadth = if rng.below(8) == 0 { 30 + rng.below(271) } else { 30 + rng.below(4) }
  length = 30 + rng.below(if breadth < 100 { 100_000 } else { 50_000 })
  if rng.below(4) == 0 { (breadth, length) } else { (length, breadth) }
}

fn draw_mesh(
  surface: Surface,
  columns: Size,
  rows: Size,
  diagonals: Diagonals,
  edit rng: random.Rng,
) -> Mesh {
  (tile, tile_width, tile_height) = (rng.below(1 << 16), 1 + rng.below(4), 1 + rng.below(4))
  rises = List.filled_by(columns * rows, at => {
    (x, y) = (at % columns, at / columns)
    match diagonals {
      :alike => tile % 2 == 0
      :checkered => (x + y) % 2 == 0
      :tiled => (tile >> (y % tile_height * 4 + x % tile_width)) % 2 == 0
      :random => rng.below(2) == 0
    }
  })

  match surface {
    :flat => squares(columns, rows, (x, y) => rises[y * columns + x])
    :tube => squares(columns, rows, (x, y) => rises[y * columns + x], :tube)
    :torus => squares(columns, rows, (x, y) => rises[y * columns + x], :torus)
    :globe => globe(columns, rows, (x, y) => rises[y * columns + x])
  }
}

fn relisted(take mesh: Mesh, listing: Listing, edit rng: random.Rng) -> Mesh {
  if listing is :shuffled { return shuffled(mesh, edit rng) }
  if listing is :from_anywhere {
    mesh.triangles.swap(0, rng.below(mesh.triangles.size))
    (first, turn) = (mesh.triangles[0], rng.below(3))
    mesh.triangles[0] = [first[turn], first[(turn + 1) % 3], first[(turn + 2) % 3]]
  }

  mesh
}

fn pick<T: Plain>(choices: [T], edit rng: random.Rng) -> T { choices[rng.below(choices.size)] }

// Prints what a seed draws and how many bits it takes, and returns whether that's few enough.
fn is_small(seed: Int) -> Bool {
  var rng = random.new(u64(seed))
  (columns, rows) = draw_size(edit rng)
  surface = if rng.below(2) == 0 { Surface.flat } else { pick(Surface.all, edit rng) }
  (diagonals, listing) = (pick(Diagonals.all, edit rng), pick(Listing.all, edit rng))
  mesh = relisted(draw_mesh(surface, columns, rows, diagonals, edit rng), listing, edit rng)

  is_grouped = rng.below(4) == 0
  encoded = if is_grouped {
    encode_grouped(mesh.triangles, mesh.vertex_count, mesh.triangles.map(_ => u32(5))).0
  } else {
    encode(mesh.triangles, mesh.vertex_count)
  }

  bits = 8.0 * F64(encoded.bytes.size) / F64(mesh.triangles.size)
  title = "{surface.name}, {columns} by {rows}, {diagonals.name} diagonals, {listing.name}"
  grouping = if is_grouped { ", as one group" } else { "" }
  Console.print("{bits.to_fixed(2)} bits for seed {seed}: {title}{grouping}")
  bits <= most_bits
}

fn main() -> u8 {
  [first, last] = Env.args().filter_map(arg => arg.to_int()) else {
    Log.line("usage: tidy_surfaces FIRST_SEED LAST_SEED")
    return 2
  }

  var large_count = 0
  for seed in first..=last {
    if not is_small(seed) { large_count += 1 }
  }

  Console.print("{large_count} of {last - first + 1} took more than {most_bits} bits a triangle")
  if large_count == 0 { 0 } else { 1 }
}
