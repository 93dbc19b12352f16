// Behavior that could surprise a user, and that README.md gives under "Limits".
import draglists { Board, Extent, Lane, Options, Point, Rect, Slot }
import ./helpers { arrangement, lanes_of, move_to, numbers, press, seen_through }

fn three_lanes() -> List<Lane<Int>> { lanes_of([[1, 2, 3], [11, 12, 13], [21, 22, 23]]) }

fn let_go_at(take board: Board<Int>, x: Int, y: Int) -> List<List<Int>> {
  move_to(edit board, x, y)
  expect board.handle(:release) is :dropped(_)
  arrangement(board)
}

test "a click that slips beyond the slack sends a queue's card to the back" {
  var lanes = three_lanes()
  lanes[1].is_queue = true
  var board = Board.new(lanes)
  press(edit board, 320, 20)
  expect let_go_at(board, 323, 22)[1] == [12, 13, 11]
}

test "a click that slips takes its card back from where an update moved it" {
  var board = Board.new(three_lanes())
  press(edit board, 100, 100)
  _ = board.update(lanes_of([[1, 2], [11, 12, 13], [21, 22, 23, 3]]))
  expect let_go_at(board, 103, 102)[0] == [1, 2, 3]
}

test "a second pointer's press replaces one that isn't a drag yet" {
  var board = Board.new(three_lanes())
  press(edit board, 100, 60)
  press(edit board, 540, 60)
  expect let_go_at(board, 100, 61)[0] == [1, 22, 2, 3]
}

test "when lanes are swapped, a gap and a scroll offset stay at their position" {
  var board = Board.new(three_lanes())
  _ = board.handle(:scrolled(:lane(1, 30)))
  _ = board.handle(:pick_up(2, []))
  _ = board.handle(:step(:right))
  _ = board.update(lanes_of([[1, 2, 3], [21, 22, 23], [11, 12, 13]]))
  expect board.slot()?.lane == 1 and board.lane_scroll(1) == 30
}

test "a pile can leave a scrolled lane looking empty, with its gap out of sight" {
  lanes = lanes_of([[1, 2, 3], numbers(100, 200)])
  var board = Board.new(lanes, Options { pile_limit: 100 })
  _ = board.handle(:scrolled(:lane(1, 3400)))
  press(edit board, 100, 60, [2] + numbers(180, 200))
  move_to(edit board, 320, 300)
  expect board.gap()?.y == -200 and board.scroll_requests(16ms) == []
}

test "a pointer is offered a lane within reach that's wholly outside the window" {
  var board = Board.new(three_lanes(), Options { window: Extent { width: 438, height: 600 } })
  press(edit board, 100, 60)
  move_to(edit board, 435, 60)
  expect board.slot() == (Slot { lane: 2, index: 1 }) and board.frame(2).x > 438
}

test "where lanes overlap, a wide one loses the gap to a narrow one and gets it back" {
  var lanes = lanes_of([[1, 2, 3], [11, 12, 13]])
  lanes[0].frame = Rect { ..lanes[0].frame, width: 2000 }
  lanes[1].frame = Rect { ..lanes[1].frame, x: 800 }
  var board = Board.new(lanes, seen_through(640, 600))
  press(edit board, 100, 60)
  move_to(edit board, 639, 60)
  expect board.slot() == Slot { lane: 0, index: 1 }

  // The window's x, and the new slot, each time that the gap moves.
  var changes = List<(Int, Slot?)>()
  while board.scroll_requests(16ms) is [request] {
    if board.handle(:scrolled(request)) == :gap_moved {
      changes.push((board.window_scroll().x, board.slot()))
    }
  }

  expect changes == [(165, Slot { lane: 1, index: 1 }), (375, Slot { lane: 0, index: 1 })]
  expect board.scroll_requests(16ms) == [] and board.window_scroll() == Point { x: 1360, y: 0 }
}
