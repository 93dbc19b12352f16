// What a window shows, and how far it scrolls. Tests of whether scrolling turns the gap back go in
// still_pointer.tests.
import draglists { Board, Extent, Lane, Options, Point, Rect, Slot, Step }
import ./helpers {
  board_of, column, hold_at, lane_of, move_to, numbers, placement_of, press, scroll_until_still,
  seen_through,
}

test "a scrolled window shifts the frames, the items and what a press finds" {
  var board = board_of("a|b|c", seen_through(200, 300))
  _ = board.handle(:scrolled(:window(Point { x: 100, y: 0 })))
  expect board.frame(1).x == 20 and placement_of(board, "c").rect.x == 140
  press(edit board, 30, 10)
  expect board.handle(:release) == :clicked("b")
  press(edit board, 210, 10)
  expect board.handle(:release) == :nothing
}

test "nothing can be pressed through a window that has no area" {
  var board = board_of("a", each(seen_through(200, 0), seen_through(0, 300)))
  press(edit board, 0, 0)
  expect board.handle(:release) == :nothing
}

test "scrolling isn't undone by a cancel, or by an update that takes the window away" {
  var board = Board.new([lane_of(0, numbers(0, 100)), lane_of(3, [])], seen_through(640, 600))
  press(edit board, 100, 60)
  move_to(edit board, 100, 300)
  _ = board.handle(:scrolled(:lane(0, 500)))
  _ = board.handle(:scrolled(:window(Point { x: 30, y: 0 })))
  expect board.handle(:cancel) == :canceled
  expect board.lane_scroll(0) == 500 and board.window_scroll() == Point { x: 30, y: 0 }
  _ = board.update(board.lanes, Options { window: none })
  expect board.lane_scroll(0) == 500 and board.window_scroll() == Point { x: 30, y: 0 }
}

test "the window's edge brings the other lanes under the pointer, and stops at the last" {
  var board = board_of("a|||", seen_through(200, 300))
  press(edit board, 50, 10)
  move_to(edit board, 199, 10)
  var lanes = scroll_until_still(edit board).map(slot => slot?.lane)
  lanes.dedup()
  expect lanes == [2, 3] and board.window_scroll() == Point { x: 260, y: 0 }
}

test "a pointer outside the window stays with the lane at its edge" {
  var board = board_of("a||", seen_through(200, 300))
  press(edit board, 50, 10)
  move_to(edit board, 263, 10)
  expect board.slot() == Slot { lane: 1, index: 0 }
  move_to(edit board, 290, 10)
  expect board.slot() is none and board.scroll_requests(16ms) == []
}

test "the window scrolls to the end of a lane's frame, and then the lane scrolls" {
  var board = board_of("aBCD", seen_through(100, 200))
  press(edit board, 50, 10)
  move_to(edit board, 50, 199)
  expect board.scroll_requests(1s) == [:window(Point { x: 0, y: 100 })]
  scroll_until_still(edit board)
  expect board.lane_scroll(0) == 320 and board.slot() == Slot { lane: 0, index: 3 }
}

test "a taller neighbor doesn't keep a lane from scrolling at the window's foot" {
  var board =
    Board.new([lane_of(0, numbers(0, 100)), lane_of(1, [], height: 2000)], seen_through(640, 600))
  press(edit board, 100, 60)
  hold_at(edit board, 100, 590)
  expect board.window_scroll() == (Point { x: 0, y: 0 }) and board.lane_scroll(0) == 3400
  expect board.slot() == (Slot { lane: 0, index: 99 }) and board.gap()?.y == 560
}

test "the window goes on to a lane that's in line, and stops at the end of its cards" {
  lanes = [lane_of(0, [1, 2, 3]), lane_of(1, [], height: 2000), lane_of(0, [21, 22, 23], y: 1000)]
  var board = Board.new(lanes, seen_through(640, 600))
  press(edit board, 100, 60)
  hold_at(edit board, 100, 590)
  expect board.window_scroll() == Point { x: 0, y: 560 }
  expect board.slot() == (Slot { lane: 2, index: 3 }) and board.gap()?.y == 560
}

test "a pile doesn't scroll the window into empty space, either way" {
  var board = Board.new([lane_of(0, numbers(0, 200), height: 8000)], Options {
    ..seen_through(640, 600),
    pile_limit: 120,
  })

  press(edit board, 100, 300, numbers(0, 30))
  hold_at(edit board, 100, 599)
  expect board.window_scroll() == Point { x: 0, y: 6520 }
  expect board.slot() == (Slot { lane: 0, index: 170 }) and board.gap()?.y == 560
  hold_at(edit board, 100, 0)
  expect board.window_scroll() == Point { x: 0, y: 280 }
  expect board.slot() == (Slot { lane: 0, index: 0 }) and board.gap()?.y == 0
}

test "a window that's past its stop isn't pulled back" {
  var board = Board.new([lane_of(0, numbers(0, 20), height: 2000)], seen_through(640, 600))
  _ = board.handle(:scrolled(:window(Point { x: 0, y: 500 })))
  press(edit board, 100, 60)
  hold_at(edit board, 100, 590)
  expect board.window_scroll() == Point { x: 0, y: 500 }
}

test "with no gap, the window goes to the end of the tallest frame" {
  full = Lane { ..lane_of(1, [11, 12, 13]), capacity: 3 }
  var board = Board.new(
    [lane_of(0, [1, 2, 3]), full, lane_of(2, [21, 22, 23], height: 2000)],
    seen_through(640, 600),
  )
  press(edit board, 100, 60)
  expect hold_at(edit board, 320, 590) == [none]
  expect board.window_scroll() == Point { x: 0, y: 1400 }
}

test "the keyboard scrolls the lane and the window at once" {
  var board = board_of("a||BCD", seen_through(200, 200))
  _ = board.handle(:pick_up("a", []))
  for step in [Step.right, :right, :end] { _ = board.handle(:step(step)) }
  expect board.scroll_requests(16ms) == [:lane(2, 320), :window(Point { x: 140, y: 100 })]
  expect scroll_until_still(edit board).size == 1
  expect board.gap() == Rect { x: 100, y: 180, width: 100, height: 20 }
}

test "a pointer below the window stays with the lane at its edge" {
  below = Lane { ..column(0, "b"), frame: Rect { x: 0, y: 300, width: 100, height: 300 } }
  var board = Board.new([column(0, "a"), below], seen_through(100, 300))
  press(edit board, 50, 10)
  move_to(edit board, 50, 330)
  expect board.slot() == Slot { lane: 0, index: 0 }
}

test "the window scrolls back to a lane that's before the board's corner" {
  before = Lane { ..column(0, ""), frame: Rect { x: -120, y: 0, width: 100, height: 300 } }
  var board = Board.new([before, column(0, "a")], seen_through(200, 300))
  press(edit board, 10, 10)
  move_to(edit board, 100, 10)
  move_to(edit board, 10, 10)
  scroll_until_still(edit board)
  expect board.window_scroll() == Point { x: -120, y: 0 } and board.slot()?.lane == 0
}

test "a lane scrolls at its own edge, far from the window's" {
  var board = board_of("aBCD", seen_through(100, 600))
  press(edit board, 50, 10)
  move_to(edit board, 50, 299)
  expect board.scroll_requests(100ms) == [:lane(0, 90)]
}

test "a tremble at the limit of the reach doesn't stop the window" {
  var board = board_of("a||", seen_through(200, 300))
  press(edit board, 50, 10)
  move_to(edit board, 263, 10)
  move_to(edit board, 265, 10)
  expect board.scroll_requests(100ms) == [:window(Point { x: 90, y: 0 })]
}

test "the keyboard scrolls the window no further than it has to" {
  lower = Lane { ..column(1, ""), frame: Rect { x: 120, y: 900, width: 100, height: 300 } }
  var board = Board.new([column(0, "aBCD"), lower], seen_through(100, 200))
  _ = board.handle(:pick_up("a", []))
  expect board.scroll_requests(16ms) == []
  _ = board.handle(:step(:end))
  expect board.scroll_requests(16ms) == [:lane(0, 320), :window(Point { x: 0, y: 100 })]
}

test "one request can scroll the window by more than a billion" {
  billion = 1_000_000_000
  far = Lane { ..column(0, "a"), frame: Rect { x: -billion, y: 0, width: 100, height: 300 } }
  var board = Board.new([far, column(1, "")], seen_through(200, 300))
  _ = board.handle(:scrolled(:window(Point { x: -billion, y: 0 })))
  press(edit board, 50, 10)
  move_to(edit board, 199, 10)
  expect board.scroll_requests(1000h) == [:window(Point { x: 20, y: 0 })]
}
