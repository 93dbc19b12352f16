// Scrolling a lane, on a board that has no window.
import draglists { Board, Lane, Options, Point, Rect, Scroll, Slot }
import ./helpers {
  board_of, column, described, keys, lane_of, move_to, numbers, placement_of, press,
  scroll_until_still,
}

// The first lane is 1020 long, and is scrolled by 300. Its frame shows B and then C.
fn long_board(options: Options = Options {}) -> Board<Text> {
  var board = board_of("ABCDEf|g", options)
  _ = board.handle(:scrolled(:lane(0, 300)))
  board
}

fn requests_at(y: Int, elapsed: Duration) -> List<Scroll> {
  var board = long_board(Options { scroll_edge: 50, scroll_speed: 1000 })
  press(edit board, 50, 150)
  move_to(edit board, 60, y)
  board.scroll_requests(elapsed)
}

test requests_at {
  50, 100ms   => []
  249, 100ms  => []
  250, 100ms  => [:lane(0, 302)]
  274, 100ms  => [:lane(0, 350)]
  299, 100ms  => [:lane(0, 400)]
  340, 100ms  => [:lane(0, 400)]
  400, 100ms  => []
  49, 100ms   => [:lane(0, 298)]
  0, 100ms    => [:lane(0, 200)]
  250, 1ms    => [:lane(0, 301)]
  299, 0s     => []
  299, -1s    => []
  299, 10000h => [:lane(0, 720)]
  0, 10000h   => [:lane(0, 0)]
}

test "rounding exceeds a slow speed, unless the requests are far enough apart" {
  (calls, distance) = each((125, 125), (20, 20))
  var board = long_board(Options { scroll_speed: 20 })
  press(edit board, 50, 150)
  move_to(edit board, 50, 299)
  for _ in 0..calls {
    for request in board.scroll_requests(1s / calls) { _ = board.handle(:scrolled(request)) }
  }

  expect board.lane_scroll(0) == 300 + distance
}

test "a scrolled lane is drawn and pressed where it shows" {
  var board = long_board()
  expect placement_of(board, "C").rect.y == 100
  press(edit board, 50, 100)
  expect board.handle(:release) == :clicked("C")
}

test "an item that's picked up near an edge doesn't scroll until it's taken toward that edge" {
  var board = long_board()
  press(edit board, 50, 280)
  move_to(edit board, 70, 283)
  expect board.scroll_requests(16ms) == []
  move_to(edit board, 70, 290)
  expect board.scroll_requests(16ms) != []
}

test "an item that's taken away from an edge and back scrolls, once it's back by more than the slack" {
  (start, away, toward) = each((280, 270, 1), (20, 30, -1))
  var board = long_board()
  press(edit board, 50, start)
  move_to(edit board, 50, away)
  move_to(edit board, 70, away + 4 * toward)
  expect board.scroll_requests(16ms) == []

  // This is within the slack of the last move, so it doesn't count.
  move_to(edit board, 70, away + 5 * toward)
  expect board.scroll_requests(16ms) == []
  move_to(edit board, 50, away + 5 * toward)
  expect board.scroll_requests(16ms) != []
}

test "a tremble at the start of the scrolling zone doesn't stop and start it" {
  var board = long_board(Options { scroll_edge: 50 })
  press(edit board, 50, 150)
  move_to(edit board, 50, 251)
  requests = board.scroll_requests(100ms)
  move_to(edit board, 50, 248)
  expect requests != [] and board.scroll_requests(100ms) == requests
}

test "the middle third of a frame never scrolls" {
  (y, scrolls) = each((99, true), (100, false), (199, false), (200, true))
  var board = long_board(Options { scroll_edge: 1000 })
  press(edit board, 50, 150)
  move_to(edit board, 50, y)
  expect (board.scroll_requests(16ms) != []) == scrolls
}

test "under a still pointer, scrolling carries the gap through each slot in turn" {
  var board = long_board()
  press(edit board, 170, 10)
  move_to(edit board, 50, 295)
  var slots = scroll_until_still(edit board)
  slots.dedup()
  expect slots.map(slot => slot?.index) == [3, 4, 5, 6]
  expect board.lane_scroll(0) == 740 and placement_of(board, "g").rect.y == 285
  _ = board.handle(:release)
  expect described(board) == "ABCDEfg|"
}

test "the wheel moves the gap, and leaves the dragged item under the pointer" {
  var board = long_board()
  press(edit board, 50, 150)
  move_to(edit board, 60, 150)
  expect board.handle(:scrolled(:lane(0, 100))) == :gap_moved
  expect board.slot() == Slot { lane: 0, index: 1 } and placement_of(board, "C").rect.y == 100
  expect board.handle(:scrolled(:lane(7, 100))) == :nothing
}

test "a lane grows for the gap, but doesn't shrink when its items are picked up" {
  var board = board_of("AB|CD", Options { spacing: 10, padding: 5 })
  expect (board.max_scroll(0), board.max_scroll(1)) == (120, 120)
  _ = board.handle(:pick_up("A", []))
  _ = board.handle(:step(:right))
  expect (board.max_scroll(0), board.max_scroll(1)) == (120, 330)
}

test "the keyboard asks for the gap to be shown" {
  var board = board_of("aBCD", Options { padding: 5 })
  _ = board.handle(:pick_up("a", []))
  _ = board.handle(:step(:down))
  expect board.scroll_requests(16ms) == []
  _ = board.handle(:step(:end))
  expect board.scroll_requests(16ms) == [:lane(0, 330)]
  scroll_until_still(edit board)
  _ = board.handle(:step(:home))
  expect board.scroll_requests(16ms) == [:lane(0, 0)]
}

test "a scroll edge of 0 turns off the pointer's scrolling, but not the keyboard's" {
  var board = Board.new([lane_of(0, numbers(0, 100))], Options { scroll_edge: 0 })
  press(edit board, 100, 60)
  expect move_to(edit board, 100, 599) == :picked_up
  expect board.scroll_requests(16ms) == []
  _ = board.handle(:cancel)
  _ = board.handle(:pick_up(1, []))
  _ = board.handle(:step(:end))
  expect board.scroll_requests(16ms) == [:lane(0, 3400)]
}

test "a gap that's longer than its frame is shown from its start" {
  var board = board_of("ABc")
  _ = board.handle(:pick_up("A", keys("AB")))
  _ = board.handle(:step(:down))
  scroll_until_still(edit board)
  expect board.gap()?.y == 0
}

test "a gap is shown in the middle of its frame if the padding doesn't fit around it" {
  lane = Lane { ..column(0, "ABCD"), frame: Rect { x: 0, y: 70, width: 100, height: 300 } }
  var board = Board.new([lane], Options { padding: 80 })
  _ = board.handle(:scrolled(:lane(0, each(0, 600))))
  _ = board.handle(:pick_up("B", []))
  expect scroll_until_still(edit board).size == 1
  expect board.gap() == Rect { x: 0, y: 120, width: 100, height: 200 }
}
