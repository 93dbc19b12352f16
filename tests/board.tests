import draglists { Board, Item, Lane, Options, Rect }
import ./helpers { board_of, column, described, placement_of }

test "items are stacked with padding before them and spacing between them" {
  board = board_of("aBc|d", Options { spacing: 5, padding: 8 })
  expect board.placements().map(each => (each.lane, each.rect)) == [
    (0, Rect { x: 0, y: 8, width: 100, height: 20 }),
    (0, Rect { x: 0, y: 33, width: 100, height: 200 }),
    (0, Rect { x: 0, y: 238, width: 100, height: 20 }),
    (1, Rect { x: 120, y: 8, width: 100, height: 20 }),
  ]
}

test "a horizontal lane runs from left to right" {
  board = board_of("|ab", Options { axis: :horizontal, spacing: 5 })
  expect placement_of(board, "b").rect == Rect { x: 145, y: 0, width: 20, height: 300 }
}

test "a repeated key is refused" {
  expect board_of(each("aba", "ab|ca")) fails :repeated_key("a")
}

test "a board may have no lanes, or a lane that's over its capacity" {
  expect Board<Text>.new([]).placements().is_empty()
  expect described(Board.new([column(0, "abc", capacity: 1)])) == "abc"
}

test "the items may be a billion units long in all, and no more" {
  frame = Rect { x: 0, y: 0, width: 1, height: 1 }
  lanes = [1, 2].map(key => Lane<Int> { items: [Item { key, size: 499_999_990 }], frame })
  expect Board.new(lanes, Options { spacing: 10, padding: 5 }) succeeds
  expect Board.new(lanes, Options { spacing: 11, padding: 5 }) fails :too_long
}
