import draglists { Board, Extent, Lane, Options, Point, Rect, Slot, Step }
import ./helpers { board_of, column, move_to, placement_of, press, scroll_until_still }

fn seen_through(width: u16, height: u16) -> Options { Options { window: Extent { width, height } } }

test "a scrolled window shifts the frames, the items and what a press finds" {
  var board = board_of("a|b|c", seen_through(200, 300))
  _ = board.handle(:scrolled(:window(Point { x: 100, y: 0 })))
  expect board.frame(1).x == 20 and placement_of(board, "c").rect.x == 140
  press(edit board, 30, 10)
  expect board.handle(:release) == :clicked("b")
  press(edit board, 210, 10)
  expect board.handle(:release) == :nothing
}

test "nothing can be pressed through a window that has no area" {
  var board = board_of("a", each(seen_through(200, 0), seen_through(0, 300)))
  press(edit board, 0, 0)
  expect board.handle(:release) == :nothing
}

test "the window's edge brings the other lanes under the pointer, and stops at the last" {
  var board = board_of("a|||", seen_through(200, 300))
  press(edit board, 50, 10)
  move_to(edit board, 199, 10)
  var lanes = scroll_until_still(edit board).map(slot => slot?.lane)
  lanes.dedup()
  expect lanes == [2, 3] and board.window_scroll() == Point { x: 260, y: 0 }
}

test "a pointer outside the window stays with the lane at its edge" {
  var board = board_of("a||", seen_through(200, 300))
  press(edit board, 50, 10)
  move_to(edit board, 263, 10)
  expect board.slot() == Slot { lane: 1, index: 0 }
  move_to(edit board, 290, 10)
  expect board.slot() is none and board.scroll_requests(16ms) == []
}

test "the window scrolls to the end of a lane's frame, and then the lane scrolls" {
  var board = board_of("aBCD", seen_through(100, 200))
  press(edit board, 50, 10)
  move_to(edit board, 50, 199)
  expect board.scroll_requests(1s) == [:window(Point { x: 0, y: 100 })]
  scroll_until_still(edit board)
  expect board.lane_scroll(0) == 320 and board.slot() == Slot { lane: 0, index: 3 }
}

test "a lane doesn't scroll against the window" {
  strip = Lane { ..column(0, "bcdefgh"), frame: Rect { x: 0, y: 340, width: 100, height: 60 } }
  var board = Board.new([column(0, "a"), strip], seen_through(100, 350))
  _ = board.handle(:scrolled(:lane(1, 80)))
  press(edit board, 50, 10)
  move_to(edit board, 50, 340)
  move_to(edit board, 50, 305)
  scroll_until_still(edit board)
  expect board.window_scroll().y == 50 and board.lane_scroll(1) == 80
}

test "a short lane at the window's foot scrolls back, once the window has no further to go" {
  strip = Lane { ..column(0, "bcdefgh"), frame: Rect { x: 0, y: 355, width: 100, height: 45 } }
  height = u16(each(400, 350))
  var board = Board.new([column(0, "a"), strip], seen_through(100, height))
  _ = board.handle(:scrolled(:lane(1, 80)))
  press(edit board, 50, 10)
  move_to(edit board, 50, height - 22)
  scroll_until_still(edit board)
  move_to(edit board, 50, board.frame(1).y)
  scroll_until_still(edit board)
  expect board.lane_scroll(1) == 0 and board.slot() == Slot { lane: 1, index: 0 }
}

test "the keyboard scrolls the lane and the window at once" {
  var board = board_of("a||BCD", seen_through(200, 200))
  _ = board.handle(:pick_up("a", []))
  for step in [Step.right, :right, :end] { _ = board.handle(:step(step)) }
  expect board.scroll_requests(16ms) == [:lane(2, 320), :window(Point { x: 140, y: 100 })]
  expect scroll_until_still(edit board).size == 1
  expect board.gap() == Rect { x: 100, y: 180, width: 100, height: 20 }
}

test "a pointer below the window stays with the lane at its edge" {
  below = Lane { ..column(0, "b"), frame: Rect { x: 0, y: 300, width: 100, height: 300 } }
  var board = Board.new([column(0, "a"), below], seen_through(100, 300))
  press(edit board, 50, 10)
  move_to(edit board, 50, 330)
  expect board.slot() == Slot { lane: 0, index: 0 }
}

test "the window scrolls back to a lane that's before the board's corner" {
  before = Lane { ..column(0, ""), frame: Rect { x: -120, y: 0, width: 100, height: 300 } }
  var board = Board.new([before, column(0, "a")], seen_through(200, 300))
  press(edit board, 10, 10)
  move_to(edit board, 100, 10)
  move_to(edit board, 10, 10)
  scroll_until_still(edit board)
  expect board.window_scroll() == Point { x: -120, y: 0 } and board.slot()?.lane == 0
}

test "a lane scrolls at its own edge, far from the window's" {
  var board = board_of("aBCD", seen_through(100, 600))
  press(edit board, 50, 10)
  move_to(edit board, 50, 299)
  expect board.scroll_requests(100ms) == [:lane(0, 90)]
}

test "a wheel that scrolls the window back doesn't stop a lane from scrolling on" {
  var board = board_of("aBCD", seen_through(100, 600))
  press(edit board, 50, 10)
  move_to(edit board, 50, 310)
  _ = board.handle(:scrolled(:window(Point { x: 0, y: -5 })))
  expect board.scroll_requests(100ms) == [:lane(0, 90)]
}

test "a tremble at the limit of the reach doesn't stop the window" {
  var board = board_of("a||", seen_through(200, 300))
  press(edit board, 50, 10)
  move_to(edit board, 263, 10)
  move_to(edit board, 265, 10)
  expect board.scroll_requests(100ms) == [:window(Point { x: 90, y: 0 })]
}

test "the keyboard scrolls the window no further than it has to" {
  lower = Lane { ..column(1, ""), frame: Rect { x: 120, y: 900, width: 100, height: 300 } }
  var board = Board.new([column(0, "aBCD"), lower], seen_through(100, 200))
  _ = board.handle(:pick_up("a", []))
  expect board.scroll_requests(16ms) == []
  _ = board.handle(:step(:end))
  expect board.scroll_requests(16ms) == [:lane(0, 320), :window(Point { x: 0, y: 100 })]
}

test "one request can scroll the window by more than a billion" {
  billion = 1_000_000_000
  far = Lane { ..column(0, "a"), frame: Rect { x: -billion, y: 0, width: 100, height: 300 } }
  var board = Board.new([far, column(1, "")], seen_through(200, 300))
  _ = board.handle(:scrolled(:window(Point { x: -billion, y: 0 })))
  press(edit board, 50, 10)
  move_to(edit board, 199, 10)
  expect board.scroll_requests(1000h) == [:window(Point { x: 20, y: 0 })]
}
