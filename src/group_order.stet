// Orders triangles so that each group is one range, in which neighbors follow one another.
import ./groups { GroupLabel }
import ./mesh { Triangle, VertexCount }
import ./ordering { walk_order }
import ./renumbering { Numbering }

// Returns the position of each triangle, in the order to write them, and the groups in that order.
pub fn group_order(
  triangles: [Triangle],
  vertex_count: VertexCount,
  group_numbers: [u32],
) -> (List<u32>, List<GroupLabel>) {
  var sorted = List.filled_by(triangles.size, at => u32(at))
  sorted.sort_by_int(at => Int(group_numbers[at]))  // A radix sort keeps the time linear.
  labels = label_runs(sorted.map(at => group_numbers[at]))

  var order = List<u32>(), numbering = Numbering.new(vertex_count)
  for label in labels {
    order.append(walk_group(sorted[label.first..label.end()], triangles, edit numbering))
  }

  (order, labels)
}

// Returns a label for each run of equal numbers.
fn label_runs(numbers: [u32]) -> List<GroupLabel> {
  var labels = List<GroupLabel>(), first = 0
  for at, number in numbers {
    if numbers.get(at + 1) != number {
      labels.push(GroupLabel { number, first, triangle_count: at + 1 - first })
      first = at + 1
    }
  }

  labels
}

// Walks a group as a mesh of its own. Its vertices are numbered afresh, so that the work depends on
// the group's size and not on the whole mesh's.
fn walk_group(members: [u32], triangles: [Triangle], edit numbering: Numbering) -> List<u32> {
  numbering.clear()
  var own = List<Triangle>()
  for at in members { own.push(numbering.add(triangles[at])) }
  walk_order(own, numbering.old_numbers.size).map(at => members[at])
}
