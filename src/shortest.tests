import ./renumbering { Numbering }
import ../tests/helpers/meshes { Drawn }

fn choose_all(triangles: [Triangle]) -> List<Form> {
  var history = History.new(10_000), forms = List<Form>()
  for triangle in triangles {
    choice = shortest(history, triangle) else panic("the test's triangle has no form")
    history.record(choice.form, choice.triangle)
    forms.push(choice.form)
  }

  forms
}

test "a closed fan is new vertices and then the one to the right, however it's rotated" {
  expect choose_all([[0, 1, 2], [1, 3, 2], [4, 3, 1], [0, 4, 1]]) == [
    :loose(:new, :new, :new),
    :attached(0, :corner(:new)),
    :attached(0, :corner(:new)),
    :attached(0, :right),
  ]
}

test "a loose form is chosen over a recent edge, if it saves a long offset" {
  var triangles: List<Triangle> =
    List.filled_by(1000, n => [u32(3 * n), u32(3 * n + 1), u32(3 * n + 2)])
  triangles.extend([[0, 1, 2], [1500, 1501, 1502]])
  expect choose_all(triangles + [[1, 0, 1503]]).last() == :loose(:offset(1), :recent(4), :recent(5))
  expect choose_all(triangles + [[1, 0, 3]]).last() == :attached(5, :corner(:offset(3)))
}

test "two new vertices exchange their numbers only if that saves bits" {
  best = Choice { form: :loose(:new, :recent(0), :new), triangle: [0, 0, 1] }
  other = Choice { form: :loose(:new, :new, :offset(0)), triangle: [0, 1, 1] }
  expect shortest(History.new(2), other.triangle) == other
  expect shorter_if_swapped(History.new(2), other) == best
  expect shorter_if_swapped(History.new(2), best) is none
}

test "a triangle whose new vertices are out of order has no form" {
  expect shortest(History.new(9), [0, 2, 1]) is none
  expect shortest(History.new(2), [0, 1, 2]) is none
  expect shortest(History.new(9), [2, 0, 1])?.triangle == [0, 1, 2]
}

test "no form on any recent edge is shorter" (drawn: Drawn<6>) {
  var tips: List<Tip> = [:right, :second_right, :left, :corner(:new)]
  for age in 0..recent_count { tips.push(:corner(:recent(age))) }
  for offset in -5..=5 { tips.push(:corner(:offset(i32(offset)))) }

  var history = History.new(6), numbering = Numbering.new(6)
  for face in drawn.faces() {
    triangle = numbering.add(face)
    rotations = [triangle, rotated(triangle), rotated(rotated(triangle))]
    choice = shortest(history, triangle) else panic("a numbered triangle has a form")
    expect history.resolve(choice.form) == choice.triangle and rotations.has(choice.triangle)

    for age in 0..history.edge_count {
      for tip in tips {
        form = Form.attached(age, tip)
        if history.resolve(form) is some(other) and rotations.has(other) {
          expect choice.form.size() <= form.size()
        }
      }
    }

    history.record(choice.form, choice.triangle)
  }
}
