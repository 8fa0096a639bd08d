// Orders triangles so that each group is one range, in which neighbors follow one another.
import ./groups { GroupLabel, divide, end_of }
import ./mesh { Triangle, VertexCount, are_below }
import ./neighbors { max_triangle_count }
import ./ordering { lists_each_once, walk_order }
import ./renumbering { Numbering }

// Returns the position of each triangle, in the order to write them, and the groups in that order.
pub fn group_order(
  triangles: [Triangle],
  vertex_count: VertexCount,
  group_numbers: [u32],
) -> (List<u32>, List<GroupLabel>) {
  proved require triangles.size <= max_triangle_count and group_numbers.size == triangles.size
  proved require are_below(triangles, vertex_count)

  claim never panics
  claim terminates
  claim result.0.size == triangles.size and lists_each_once(result.0)
  claim divide(result.1, triangles.size)
  claim every label in result.1 { has_own_triangles(label, result.0, group_numbers) }

  var entries = List.filled_by(triangles.size, at => (group_numbers[at], u32(at)))
  entries.sort_by_int(((number, _)) => Int(number))  // A radix sort keeps the time linear.
  sorted = entries.map(((_, at)) => at)
  prove every entry in entries { group_numbers.get(entry.1) == entry.0 }

  // Pruning would remove this, but importers have to find this proof again (AGENTS.md).
  prove sorted.all_distinct(at => Int(at))
  labels = label_runs(entries.map(((number, _)) => number))

  var order = List<u32>(), numbering = Numbering.new(vertex_count)
  for done, label in labels {
    invariant order.size == end_of(labels, done) and order.all_distinct(at => Int(at))
    invariant every at in order {
      done > 0 and at < triangles.size and group_numbers[at] <= labels[done - 1].number
    }

    invariant every earlier in labels[..done] { has_own_triangles(earlier, order, group_numbers) }

    order.append(walk_group(sorted[label.first..label.end()], triangles, edit numbering))
  }

  proof pigeonhole_in_range(order, at => Int(at), 0, triangles.size)
  (order, labels)
}

// Returns a label for each run of equal numbers.
fn label_runs(numbers: [u32]) -> List<GroupLabel> {
  proved require numbers.size <= max_triangle_count
  proved require every at in 1..numbers.size { numbers[at - 1] <= numbers[at] }

  claim never panics
  claim divide(result, numbers.size)
  claim every label in result {
    every at in label.first..label.end() { numbers[at] == label.number }
  }

  var labels = List<GroupLabel>(), first = 0
  for at, number in numbers {
    // Pruning would remove this, but importers have to find this proof again (AGENTS.md).
    invariant 0 <= first <= at and divide(labels, first)
    invariant every earlier in first..at { numbers.get(at) == numbers[earlier] }  // Kept too.

    if numbers.get(at + 1) != number {
      labels.push(GroupLabel { number, first, triangle_count: at + 1 - first })
      first = at + 1
    }
  }

  labels
}

// Walks a group as a mesh of its own. Its vertices are numbered afresh, so that the work depends on
// the group's size and not on the whole mesh's.
fn walk_group(members: [u32], triangles: [Triangle], edit numbering: Numbering) -> List<u32> {
  proved require members.size <= max_triangle_count and members.all_distinct(at => Int(at))
  proved require every at in members { at < triangles.size }
  proved require are_below(triangles, numbering.new_numbers.size)

  claim never panics
  claim terminates
  claim numbering.new_numbers.size == old numbering.new_numbers.size
  claim result.size == members.size and result.all_distinct(at => Int(at))
  claim every at in result { members.has(at) }

  numbering.clear()
  var own = List<Triangle>()
  for at in members {
    invariant are_below(own, numbering.old_numbers.size)

    own.push(numbering.add(triangles[at]))
  }

  walk_order(own, numbering.old_numbers.size).map(at => members[at])
}

// Whether each triangle in the group's range of the order was given the group's number.
pub spec fn has_own_triangles(label: GroupLabel, order: [u32], group_numbers: [u32]) -> Bool {
  label.end() <= order.size
    and every at in label.first..label.end() { group_numbers.get(order[at]) == label.number }
}
