const three_new: Form = :loose(:new, :new, :new)
const one_new: Form = :attached(0, :corner(:new))

fn History.play(edit self, form: Form) -> Triangle {
  triangle = @resolve(form) else panic("the test's form names nothing")
  @record(form, triangle)
  triangle
}

// Five of the six triangles around vertex 1. The rim runs 0, 2, 3, 4, 5, 6, 1.
fn open_hexagon() -> History {
  var history = History.new(100)
  expect history.play(three_new) == [0, 1, 2]
  for tip in 3..=6 { expect history.play(one_new) == [u32(tip - 1), 1, u32(tip)] }
  history
}

test "a tip can be any of three neighbors along the rim" {
  history = open_hexagon()
  expect history.resolve(:attached(0, :right)) == [6, 1, 0]
  expect history.resolve(:attached(0, :second_right)) == [6, 1, 2]
  expect history.resolve(:attached(0, :left)) == [6, 1, 5]
  expect history.resolve(:attached(1, :left)) == [5, 6, 4]
}

test "a corner can be recent, or at an offset from the one before" {
  history = open_hexagon()
  expect history.resolve(:attached(0, :corner(:recent(3)))) == [6, 1, 3]
  expect history.resolve(:attached(0, :corner(:offset(3)))) == [6, 1, 4]
  expect history.resolve(:loose(:offset(-4), :new, :offset(0))) == [2, 7, 7]
}

test "a side that closes the rim isn't kept as a recent edge" {
  var history = open_hexagon()
  _ = history.play(:attached(0, :right))
  expect history.edge(0) == Edge { from: 6, to: 0 } and history.edge(1) == Edge { from: 5, to: 6 }
}

test "using an edge drops it and all the newer ones" {
  var history = open_hexagon()
  expect history.play(:attached(5, :corner(:new))) == [0, 2, 7]
  expect history.edge_count == 3 and history.edge(2) == Edge { from: 1, to: 0 }
}

test "a form can't name an edge or a vertex that isn't there" {
  var history = History.new(3)
  expect history.resolve(one_new) is none
  expect history.resolve(:loose(:recent(0), :new, :new)) is none
  _ = history.play(three_new)
  expect history.resolve(one_new) is none
  expect history.resolve(:attached(3, :right)) is none
  expect history.resolve(:attached(0, :corner(:offset(each(-2, 2))))) is none
}

test "a vertex forgets the rim when it leaves the window, and memory stops growing" {
  var history = History.new(100_000)
  _ = history.play(three_new)
  while history.used_count < rim_window + 1 { _ = history.play(one_new) }
  expect history.resolve(:attached(0, :right)) == [rim_window, 1, 0]
  _ = history.play(one_new)
  expect history.resolve(:attached(0, :right)) is none

  // This vertex has the slot that vertex 1 had.
  _ = history.play(one_new)
  expect history.resolve(:attached(1, :left)) == [rim_window + 1, rim_window + 2, rim_window]
  expect history.fans.size == rim_window and history.edge_count == recent_count
}
