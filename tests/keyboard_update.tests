// Where an update leaves the gap of a drag by keyboard.
import draglists { Board, Move, Slot, Step }
import ./helpers { dropped, holding, lanes_of }

fn holding_2(steps: [Step], capacity: Size? = none) -> Board<Int> {
  holding(lanes_of([[1, 2, 3], [11, 12, 13]], capacity), 2, steps)
}

test "an item that's put straight down keeps its place when another is added above it" {
  var board = holding(lanes_of([[1, 2, 3, 4, 5]]), 3, [])
  outcome = board.update(lanes_of([[9, 1, 2, 3, 4, 5]]))
  expect dropped(board) == [[9, 1, 2, 3, 4, 5]]
  expect outcome == :gap_moved
  expect board.handle(:drop)
    == :dropped(Move { keys: [3], to: Slot { lane: 0, index: 3 }, before: 4 })
}

test "the gap stays ahead of the chosen item when one above it is removed" {
  var board = holding_2([:right])
  expect board.update(lanes_of([[1, 2, 3], [12, 13]])) == :gap_moved
  expect dropped(board) == [[1, 3], [2, 12, 13]]
}

test "a gap at the item's own place follows it to another lane" {
  var board = holding_2([])
  expect board.update(lanes_of([[1, 3], [11, 12, 13, 2]])) == :gap_moved
  expect dropped(board) == [[1, 3], [11, 12, 13, 2]]
}

test "if the chosen item leaves the lane, the gap is ahead of the next one that's left" {
  var board = holding_2([:right])
  _ = board.update(lanes_of([[1, 3, 2, 12], [9, 11, 8, 13]]))
  expect dropped(board) == [[1, 3, 12], [9, 11, 8, 2, 13]]
}

test "a gap at the end stays at the end" {
  var board = holding_2([:right, :end])
  _ = board.update(lanes_of([[1, 2, 3], [11, 12, 13, 9]]))
  expect dropped(board) == [[1, 3], [11, 12, 13, 9, 2]]
}

test "the place is kept while its lane has no room" {
  var board = holding_2([:right], capacity: 4)
  expect board.update(lanes_of([[1, 2, 3], [9, 11, 12, 13]], capacity: 4)) == :gap_moved
  expect board.slot() is none
  expect board.update(lanes_of([[1, 2, 3], [9, 11, 12]], capacity: 4)) == :gap_moved
  expect board.slot() == Slot { lane: 1, index: 2 }
  expect dropped(board) == [[1, 3], [9, 11, 2, 12]]
}

test "a gap that has stepped away and back is at the item's own place again" {
  var board = holding_2([:down, :up])
  expect board.update(lanes_of([[1, 2, 9, 3], [11, 12, 13]])) == :nothing
  expect dropped(board) == [[1, 2, 9, 3], [11, 12, 13]]
}

// Takes 4 across a lane that only has 11, and that an update replaces while the gap is in it.
fn dropped_beyond(middle: List<Int>) -> List<Int> {
  var board = holding(lanes_of([[1, 2, 3, 4], [11], [21, 22, 23, 24]]), 4, [:right])
  _ = board.update(lanes_of([[1, 2, 3, 4], middle, [21, 22, 23, 24]]))
  _ = board.handle(:step(:right))
  dropped(board)[2]
}

test "the arrows remember their index until an update changes the gap's lane" {
  expect dropped_beyond([11]) == [21, 22, 23, 4, 24]
  expect dropped_beyond([9, 11]) == [21, 22, 4, 23, 24]
}

test "the arrows remember their index when only sizes or other lanes change" {
  var board = holding(lanes_of([[1, 2, 3, 4], [11], [21, 22, 23, 24]]), 4, [:right])
  var lanes = lanes_of([[4, 1], [11], [9, 21, 22, 23, 24]])
  lanes[1].items[0].size = 50
  expect board.update(lanes) == :nothing
  _ = board.handle(:step(:right))
  expect board.slot() == Slot { lane: 2, index: 3 }
}

test "a gap can be at the item's own place while the arrows remember a greater index" {
  lanes = lanes_of([[1, 2], [11, 12, 13]])
  board = holding(lanes, 2, [:right, :end, :left])

  var changed = board
  _ = changed.update(lanes_of([[1, 2, 9], [11, 12, 13]]))
  expect dropped(changed) == [[1, 2, 9], [11, 12, 13]]

  var unchanged = board
  _ = unchanged.update(lanes)
  _ = unchanged.handle(:step(:right))
  expect dropped(unchanged) == [[1], [11, 12, 13, 2]]
}

test "the item that the gap stays ahead of is the first in the old order" {
  var board = holding_2([:right, :home])
  _ = board.update(lanes_of([[1, 2, 3], [13, 12]]))
  expect dropped(board) == [[1, 3], [13, 2, 12]]
}

test "the gap doesn't follow a carried item that came after it" {
  var board = holding(lanes_of([[1, 2, 3], [11, 12, 13]]), 2, [:right], selection: [2, 12])
  _ = board.update(lanes_of([[1, 2, 3], [12, 9, 11, 13]]))
  expect dropped(board) == [[1, 3], [9, 11, 2, 12, 13]]
}

test "the item's own place is kept while its lane has no room for the selection" {
  var board = holding(lanes_of([[1, 2, 3], [11]], capacity: 3), 2, [], selection: [2, 11])
  expect board.update(lanes_of([[2, 3, 1], [11]], capacity: 3)) == :nothing
  expect board.slot() is none
  expect board.update(lanes_of([[2, 3], [11]], capacity: 3)) == :gap_moved
  expect dropped(board) == [[2, 11, 3], []]
}

test "once an update brings the item's own place to the gap, the gap stays with the item" {
  var board = holding(lanes_of([[1, 2, 3, 4]]), 2, [:down])
  _ = board.update(lanes_of([[1, 2, 4]]))
  _ = board.update(lanes_of([[1, 2, 9, 4]]))
  expect dropped(board) == [[1, 2, 9, 4]]
}
