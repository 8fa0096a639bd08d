// Finds the shortest form of a triangle.
import ./forms { Age, Corner, Form, Tip, recent_count }
import ./history { Edge, History, used_with }
import ./mesh { Triangle, is_rotation, is_same_face, rotated, skips_no_vertex }

// A form, and the rotation of the triangle that it stands for.
pub data Choice { form: Form, triangle: Triangle }

// Returns none if the triangle has no form, as when its new vertices aren't the next in order.
pub inline fn shortest(history: History, triangle: Triangle) -> Choice? {
  claim if can_come_next(history, triangle) { result is not none }
  claim if result is some(choice) {
    is_sound(history, choice) and is_rotation(choice.triangle, triangle)
  }

  claim every form: Form {
    if history.resolve(form) is some(turned) and is_rotation(turned, triangle) {
      is_no_longer(result, form)
    }
  }

  common_choice(history, triangle) else search(history, triangle)
}

// A form can only bring in new vertices in order, so having two rules out some rotations. This
// returns the choice with their numbers exchanged, if that saves bits. With three new vertices,
// every rotation takes the same bits.
pub inline fn shorter_if_swapped(history: History, choice: Choice) -> Choice? {
  proved require history.is_valid() and history.is_faithful()
  proved require history.surface.meaning(choice.form) == choice.triangle

  claim if result is some(other) {
    swapped(choice.triangle, history.used_count) is some(triangle)
      and is_sound(history, other)
      and is_rotation(other.triangle, triangle)
      and other.form.size() < choice.form.size()
  }

  // With the rotations that `shortest` has tried, this covers every numbering.
  claim every form: Form {
    if history.resolve(form) is some(face)
        and is_same_face(face, choice.triangle, history.used_count) {
      is_rotation(face, choice.triangle) or is_no_longer(result else choice, form)
    }
  }

  other = try search(history, try swapped(choice.triangle, history.used_count))
  if other.form.size() < choice.form.size() { other } else { none }
}

// Exchanges the triangle's new vertices, or returns none unless it has just two.
inline fn swapped(triangle: Triangle, used_count: Size) -> Triangle? {
  [a, b, c] = triangle
  second = max(a, max(b, c))
  if second != used_count + 1 { return none }
  first = second - 1
  [exchanged(a, first, second), exchanged(b, first, second), exchanged(c, first, second)]
}

inline fn exchanged(vertex: u32, first: u32, second: u32) -> u32 {
  if vertex == first { second } else if vertex == second { first } else { vertex }
}

// Most triangles take one of the two shortest forms there are, so those are tried first.
inline fn common_choice(history: History, triangle: Triangle) -> Choice? {
  claim if result is some(choice) {
    is_sound(history, choice) and is_rotation(choice.triangle, triangle)
  }

  claim every form: Form {
    if result is not none
        and history.resolve(form) is some(turned)
        and is_rotation(turned, triangle) {
      is_no_longer(result, form)
    }
  }

  edge = try history.edge(0)
  tip = try tip_on(edge, triangle)
  turned: Triangle = [edge.from, edge.to, tip]
  if history.resolve_tip(:corner(:new), edge) == tip {
    Choice { form: :attached(0, :corner(:new)), triangle: turned }
  } else if history.resolve_tip(:right, edge) == tip {
    Choice { form: :attached(0, :right), triangle: turned }
  } else {
    none
  }
}

// Returns the triangle's third vertex, if the edge is one of its sides.
inline fn tip_on(edge: Edge, triangle: Triangle) -> u32? {
  [a, b, c] = triangle
  if edge.from == a and edge.to == b { return c }
  if edge.from == b and edge.to == c { return a }
  if edge.from == c and edge.to == a { b } else { none }
}

fn search(history: History, triangle: Triangle) -> Choice? {
  claim if can_come_next(history, triangle) { result is not none }
  claim if result is some(choice) {
    is_sound(history, choice) and is_rotation(choice.triangle, triangle)
  }

  claim every form: Form {
    if history.resolve(form) is some(turned) and is_rotation(turned, triangle) {
      is_no_longer(result, form)
    }
  }

  second = rotated(triangle)
  third = rotated(second)
  attached = shorter(
    shorter(attached_choice(history, triangle), attached_choice(history, second)),
    attached_choice(history, third),
  )

  // No loose form is shorter than three new vertices.
  if attached is some(choice) and choice.form.size() <= Form.loose(:new, :new, :new).size() {
    return attached
  }

  loose = shorter(
    shorter(loose_choice(history, triangle), loose_choice(history, second)),
    loose_choice(history, third),
  )

  shorter(attached, loose)
}

// The first wins a tie.
inline fn shorter(first: Choice?, second: Choice?) -> Choice? {
  a = first else return second
  b = second else return first
  if b.form.size() < a.form.size() { second } else { first }
}

// Returns the shortest form that has the triangle's first side as its edge.
fn attached_choice(history: History, triangle: Triangle) -> Choice? {
  claim if result is some(choice) { is_sound(history, choice) and choice.triangle == triangle }
  claim every form: Form {
    if form is :attached(_, _) and history.resolve(form) == triangle { is_no_longer(result, form) }
  }

  edge = Edge { from: triangle[0], to: triangle[1] }
  age = try edge_age(history, edge)
  Choice { form: :attached(age, try shortest_tip(history, age, edge, triangle[2])), triangle }
}

// Returns the shortest loose form that has the triangle's corners in this order.
fn loose_choice(history: History, triangle: Triangle) -> Choice? {
  claim if can_come_next(history, triangle) { result is not none }
  claim if result is some(choice) { is_sound(history, choice) and choice.triangle == triangle }
  claim every form: Form {
    if form is :loose(_, _, _) and history.resolve(form) == triangle { is_no_longer(result, form) }
  }

  [a, b, c] = triangle
  used_with_a = used_with(history.used_count, a)
  first = try shortest_corner(history, a, history.vertex(0), history.used_count)
  second = try shortest_corner(history, b, a, used_with_a)
  third = try shortest_corner(history, c, b, used_with(used_with_a, b))
  Choice { form: :loose(first, second, third), triangle }
}

fn shortest_tip(history: History, age: Age, edge: Edge, vertex: u32) -> Tip? {
  claim if result is some(tip) { history.resolve_tip(tip, edge) == vertex }
  claim every other: Tip {
    if history.resolve_tip(other, edge) == vertex {
      result is some(tip) and Form.attached(age, tip).size() <= Form.attached(age, other).size()
    }
  }

  // The one to the right has a short code of its own, but only on the newest edge.
  is_right = history.resolve_tip(:right, edge) == vertex
  if is_right and age == 0 { return :right }
  if history.resolve_tip(:second_right, edge) == vertex { return :second_right }
  if is_right { return :right }
  if history.resolve_tip(:left, edge) == vertex { return :left }
  :corner(try shortest_corner(history, vertex, edge.to, history.used_count))
}

fn shortest_corner(history: History, vertex: u32, previous: u32, used_count: Size) -> Corner? {
  claim if vertex <= used_count and vertex < history.vertex_count { result is not none }
  claim if result is some(corner) {
    history.resolve_corner(corner, previous, used_count) == vertex
  }

  claim every other: Corner {
    if history.resolve_corner(other, previous, used_count) == vertex {
      result is some(corner) and corner.size() <= other.size()
    }
  }

  if vertex >= used_count {
    return if vertex == used_count and vertex < history.vertex_count { :new } else { none }
  }

  for age in 0..recent_count {
    if history.vertex(age) == vertex { return :recent(age) }
  }

  :offset(i32.wrap(vertex -% previous))
}

// A newer edge never has a longer code, so this returns the first that matches.
fn edge_age(history: History, edge: Edge) -> Age? {
  claim if result is some(age) { history.edge(age) == edge }
  claim every other: Age {
    if history.edge(other) == edge { result is some(age) and age <= other }
  }

  for age in 0..history.edge_count {
    if history.edge(age) == edge { return age }
  }

  none
}

// Whether the decoder would read the chosen form as the chosen triangle.
pub spec fn is_sound(history: History, choice: Choice) -> Bool {
  history.resolve(choice.form) == choice.triangle
}

pub spec fn is_no_longer(found: Choice?, other: Form) -> Bool {
  found is some(choice) and choice.form.size() <= other.size()
}

// Whether the triangle's vertices all exist, and its new ones are the next in order.
pub spec fn can_come_next(history: History, triangle: Triangle) -> Bool {
  skips_no_vertex(triangle, history.used_count)
    and every vertex in triangle { vertex < history.vertex_count }
}
