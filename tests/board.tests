import draglists { Board, Extent, Item, Lane, Options, Point, Rect }
import ./helpers { board_of, column, described, lane_of, placement_of }

test "items are stacked with padding before them and spacing between them" {
  board = board_of("aBc|d", Options { spacing: 5, padding: 8 })
  expect board.placements().map(each => (each.lane, each.rect)) == [
    (0, Rect { x: 0, y: 8, width: 100, height: 20 }),
    (0, Rect { x: 0, y: 33, width: 100, height: 200 }),
    (0, Rect { x: 0, y: 238, width: 100, height: 20 }),
    (1, Rect { x: 120, y: 8, width: 100, height: 20 }),
  ]
}

test "a horizontal lane runs from left to right" {
  board = board_of("|ab", Options { axis: :horizontal, spacing: 5 })
  expect placement_of(board, "b").rect == Rect { x: 145, y: 0, width: 20, height: 300 }
}

test "a repeated key is refused" {
  expect board_of(each("aba", "ab|ca")) fails :repeated_key("a")
}

test "a board may have no lanes, or a lane that's over its capacity" {
  expect Board<Text>.new([]).placements().is_empty()
  expect described(Board.new([column(0, "abc", capacity: 1)])) == "abc"
}

test "the items may be a billion units long in all, and no more" {
  frame = Rect { x: 0, y: 0, width: 1, height: 1 }
  lanes = [1, 2].map(key => Lane<Int> { items: [Item { key, size: 499_999_990 }], frame })
  expect Board.new(lanes, Options { spacing: 10, padding: 5 }) succeeds
  expect Board.new(lanes, Options { spacing: 11, padding: 5 }) fails :too_long
}

test "the padding counts toward that length, even if there are no items" {
  expect board_of("", Options { padding: 500_000_000, spacing: 9 }) succeeds
  expect board_of("", Options { padding: 500_000_001, spacing: 9 }) fails :too_long
}

// Why these lanes can't make a board, or none if they can.
fn refusal_of(lanes: List<Lane<Int>>) -> Text? {
  _ = Board.new(lanes) catch problem { return "{problem}" }
  none
}

test "a refusal says what's wrong" {
  expect refusal_of([lane_of(0, [1, 2, 1])]) == "two items have the same key"

  var long = lane_of(0, [1, 2])
  for edit item in long.items { item.size = 600_000_000 }
  expect refusal_of([long])
    == "the items would be more than 1000000000 units long if they shared a lane"
}

test "a drag works with every number at its limit" {
  billion = 1_000_000_000
  lanes = [-billion, 0].map(start => Lane<Int> {
    items: [Item { key: start, size: billion / 2 }],
    frame: Rect { x: start, y: start, width: billion, height: billion / 4 },
  })

  window = Extent { width: billion, height: billion }
  options = Options { window, reach: billion, scroll_edge: billion, scroll_speed: billion }
  var board = Board.new(lanes, options)
  _ = board.handle(:press(Point { x: 0, y: 0 }, [0, -billion]))
  ends = [-billion, billion]
  corner = Point { x: ends[each(0, 1)], y: ends[each(0, 1)] }
  expect board.handle(:move(corner)) == :picked_up
  _ = board.handle(:scrolled(each(:window(corner), :lane(1, corner.y), :lane(0, corner.x))))
  for request in board.scroll_requests(Duration.from_ms(Int.max_value())) {
    _ = board.handle(:scrolled(request))
  }

  expect board.placements().all(item => item.is_dragged)
  _ = board.handle(:release)
  expect board.lanes.flat_map(lane => lane.items.map(item => item.key)) == [-billion, 0]
}
