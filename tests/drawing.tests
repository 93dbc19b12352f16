import draglists { Board, Options, Point, Rect }
import ./helpers { board_of, column, keys, placement_of }

// Each item that's displaced, with how far.
fn offsets(board: Board<Text>) -> List<(Text, Int, Int)> {
  board.placements()
    .filter(each => each.offset != Point { x: 0, y: 0 })
    .map(each => (each.key, each.offset.x, each.offset.y))
}

test "picking up one item shifts nothing" {
  var board = board_of("aBc", Options { spacing: 5, padding: 8 })
  _ = board.handle(:pick_up("B", []))
  expect offsets(board) == []
  expect board.placements().map(each => each.is_dragged) == [false, true, false]
  expect board.gap() == Rect { x: 0, y: 33, width: 100, height: 200 }
}

test "a neighbor moves aside by the dragged item's size, and not by its own" {
  var board = board_of("aBc", Options { spacing: 5 })
  _ = board.handle(:pick_up("a", []))
  _ = board.handle(:step(:down))
  expect offsets(board) == [("a", 0, 205), ("B", 0, -25)]
}

test "the old lane closes up, and the new one opens a gap for all the items" {
  var board = board_of("abcd|ef", Options { spacing: 5 })
  _ = board.handle(:pick_up("c", keys("ac")))
  _ = board.handle(:step(:right))
  expect offsets(board)
    == [("a", 120, 25), ("b", 0, -25), ("c", 120, 0), ("d", 0, -50), ("f", 0, 50)]
  expect board.gap() == Rect { x: 120, y: 25, width: 100, height: 45 }
}

test "nothing jumps at a drop" {
  var board = board_of("aBcd|Ef", Options { spacing: 5, padding: 3 })
  _ = board.handle(:pick_up("c", keys("acf")))
  _ = board.handle(:step(:right))
  shown = board
  _ = board.handle(:drop)
  for key in keys("aBcdEf") {
    expect placement_of(board, key).rect == placement_of(shown, key).rect
  }
}

test "canceling draws everything where it was" {
  var board = board_of("abc|de")
  before = board.placements()
  _ = board.handle(:pick_up("a", keys("ae")))
  _ = board.handle(:step(:right))
  _ = board.handle(:cancel)
  expect board.placements() == before and board.gap() is none
}

test "nothing shifts while no lane is on offer" {
  var board = Board.new([column(0, "ab", capacity: 2), column(1, "cd")])
  _ = board.handle(:pick_up("a", keys("ac")))
  expect offsets(board) == [] and board.gap() is none
}
