// Finds the patches to cut a surface into, if it's too long to be walked whole.
//
// The walk spirals along the rim, and a triangle is only short if the decoder still has the fans
// from the lap before. So each patch has a rim that's short enough, and is walked by itself.
import ./history { rim_window }
import ./neighbors { Neighbors, no_side }

// The first lap along a border numbers two rows of vertices, and both have to be remembered.
pub const longest_rim = rim_window / 2

// Only the first triangles of each run are looked at, which is enough to judge an order by.
const run_size = 256
const sample_size = 16

const no_patch: u32 = 0xffff_ffff

// Whether many sides wait longer for their twins than a lap of the longest rim takes. Each may cost
// about 15 bits more, so one for every 32 triangles is half a bit for each.
pub fn has_long_laps(mesh: Neighbors, order: [u32], longest: Size) -> Bool {
  proved require order.size == mesh.triangles.size and every at in order { at < order.size }

  claim never panics

  lap_size = 2 * longest
  var is_written = List.filled(order.size, false), waiting_count = 0
  for at, triangle in order {
    is_written[triangle] = true
    if at >= lap_size and at % run_size < sample_size {
      first_side = 3 * Int(order[at - lap_size])
      waiting_count += mesh.twins[first_side..first_side + 3].count(twin => {
        twin != no_side and not is_written[twin / 3]
      })
    }
  }

  waiting_count > order.size / (run_size / sample_size) / 32
}

// Returns each triangle's patch, which is named by its first triangle. A patch grows until its rim
// is about `longest`. It takes all the triangles at a vertex at once, so that its seams run the way
// that laps do. Growing across edges would slant them, and on some grids that costs over a bit.
pub fn find_patches(mesh: Neighbors, longest: Size) -> List<u32> {
  claim never panics
  claim terminates
  claim result.size == mesh.triangles.size

  Neighbors { triangles, vertex_count, spokes, twins } = mesh
  var patches = List.filled(triangles.size, no_patch)
  var is_surrounded = List.filled(vertex_count, false)
  for first in 0..triangles.size {
    if patches[first] != no_patch { continue }

    // The rim is the border that the patch has passed, and the front where it's still growing.
    patch = u32(first)
    var front = Deque<u32>(), border_size = 0
    patches[first] = patch
    front.push_back(patch)
    while border_size + front.size < longest and front.pop_front() is some(at) {
      invariant every queued in front { queued < triangles.size }
      decreases work_left(patches, front)

      spec work_before = work_left(patches, front)
      for corner, vertex in triangles[at] {
        invariant work_left(patches, front) == work_before

        if not replace(edit is_surrounded[vertex], true) {
          for side in spokes.sides[spokes.starts[vertex]..spokes.starts[vertex + 1]] {
            invariant work_left(patches, front) == work_before

            if patches[side / 3] == no_patch {
              patches[side / 3] = patch
              front.push_back(side / 3)
            }
          }
        }

        twin = twins[3 * Int(at) + corner]
        if twin == no_side or patches[twin / 3] != patch { border_size += 1 }
      }
    }
  }

  patches
}

// The rest of this file is only for the proofs.

// A triangle only joins the front as it gets its patch, so each that leaves it leaves less to do.
spec fn work_left(patches: [u32], front: Deque<u32>) -> Int {
  patches.count(patch => patch == no_patch) + front.size
}
