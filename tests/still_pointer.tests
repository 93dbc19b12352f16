// Scrolling never turns the gap back under a still pointer, and that rule doesn't hold up scrolling
// that's harmless. Tests of how far a window scrolls go in window.tests.
import draglists { Board, Lane, Options, Point, Rect, Slot }
import ./helpers {
  board_of, column, hold_at, lane_of, move_to, numbers, press, returns_in, scroll_until_still,
  seen_through,
}

// Lanes with these numbers of cards, whose frames just fit them.
fn fitted(counts: [Size]) -> List<Lane<Int>> {
  List.filled_by(
    counts.size,
    at => lane_of(at, numbers(100 * at, 100 * at + counts[at]), height: 40 * counts[at]),
  )
}

test "in the window's corner, it scrolls across the lanes as far as it can, and then along them" {
  var board = Board.new(fitted([30, 30, 30, 30, 30]), seen_through(640, 600))
  press(edit board, 100, 60)
  move_to(edit board, 639, 599)
  expect board.scroll_requests(16ms) == [:window(Point { x: 15, y: 0 })]
  _ = board.handle(:scrolled(:window(Point { x: 435, y: 0 })))
  expect board.scroll_requests(16ms) == [:window(Point { x: 440, y: 0 })]
  _ = board.handle(:scrolled(:window(Point { x: 440, y: 0 })))
  expect board.scroll_requests(16ms) == [:window(Point { x: 440, y: 15 })]
}

test "in the window's corner, the gap doesn't jump back and forth between two lanes" {
  var board = Board.new(fitted([30, 30, 17, 16, 30]), seen_through(640, 600))
  press(edit board, 100, 60)
  expect returns_in(hold_at(edit board, 615, 591)) == []
  expect board.window_scroll() == Point { x: 440, y: 600 }
  expect board.slot()?.lane == 4
}

test "in the window's corner, the gap doesn't vanish and return" {
  var board = Board.new(fitted([18, 20, 15, 19, 3, 5]), seen_through(640, 600))
  press(edit board, 100, 60)
  expect returns_in(hold_at(edit board, 594, 583)) == []
  expect board.window_scroll().x == 660
}

test "in the window's corner, a lane that starts lower doesn't take the gap and give it back" {
  lanes = fitted([3, 3]) + [lane_of(2, [200, 201, 202], y: 670), lane_of(3, [], y: 600)]
  var board = Board.new(lanes, seen_through(640, 600))
  press(edit board, 100, 60)
  expect returns_in(hold_at(edit board, 600, 599)) == []
  expect board.window_scroll() == Point { x: 220, y: 40 }
}

test "past a full lane, the window waits for a move before it gives the same slot again" {
  queue = Lane { ..lane_of(1, numbers(100, 160), height: 3000), is_queue: true }
  full = Lane { ..lane_of(2, [21, 22, 23], height: 120, y: 800), capacity: 3 }
  var board = Board.new([lane_of(0, [1, 2, 3]), queue, full], seen_through(640, 600))
  end = Slot { lane: 1, index: 60 }
  press(edit board, 100, 60)
  expect hold_at(edit board, 450, 590) == [end, none]
  expect hold_at(edit board, 450, 595).last() == some(end) and board.gap()?.y == 560
}

test "the window doesn't turn against a lane that's scrolling back" {
  lanes = [lane_of(0, [1, 2, 3]), lane_of(1, numbers(100, 140), y: 520)]
  var board = Board.new(lanes, Options { ..seen_through(640, 600), pile_limit: 120 })
  _ = board.handle(:scrolled(:lane(1, 1000)))
  press(edit board, 100, 59, [2] + numbers(126, 140))
  move_to(edit board, 320, 590)
  expect returns_in(hold_at(edit board, 320, 560)) == []
  expect board.window_scroll().y == 0 and board.lane_scroll(1) == 0
}

test "a lane doesn't scroll against the window" {
  strip = Lane { ..column(0, "bcdefgh"), frame: Rect { x: 0, y: 340, width: 100, height: 60 } }
  var board = Board.new([column(0, "a"), strip], seen_through(100, 350))
  _ = board.handle(:scrolled(:lane(1, 80)))
  press(edit board, 50, 10)
  move_to(edit board, 50, 340)
  move_to(edit board, 50, 305)
  scroll_until_still(edit board)
  expect board.window_scroll().y == 50 and board.lane_scroll(1) == 80
}

test "a short lane at the window's foot scrolls back, once the window has no further to go" {
  strip = Lane { ..column(0, "bcdefgh"), frame: Rect { x: 0, y: 355, width: 100, height: 45 } }
  height = u16(each(400, 350))
  var board = Board.new([column(0, "a"), strip], seen_through(100, height))
  _ = board.handle(:scrolled(:lane(1, 80)))
  press(edit board, 50, 10)
  move_to(edit board, 50, height - 22)
  scroll_until_still(edit board)
  move_to(edit board, 50, board.frame(1).y)
  scroll_until_still(edit board)
  expect board.lane_scroll(1) == 0 and board.slot() == Slot { lane: 1, index: 0 }
}

test "after a wheel takes the window back, a still pointer scrolls it to the same lane again" {
  var board = Board.new([lane_of(0, [1, 2, 3]), lane_of(0, [], y: 1000)], seen_through(640, 600))
  press(edit board, 100, 60)
  slots = hold_at(edit board, 100, 590)
  _ = board.handle(:scrolled(:window(Point { x: 0, y: 0 })))
  expect hold_at(edit board, 100, 590) == slots and board.slot() == Slot { lane: 1, index: 0 }
}

test "a wheel that scrolls a lane back doesn't stop the window from scrolling on" {
  var board = Board.new([lane_of(0, numbers(0, 100), height: 1000)], seen_through(640, 600))
  _ = board.handle(:scrolled(:lane(0, 400)))
  press(edit board, 100, 60)
  move_to(edit board, 100, 599)
  _ = board.handle(:scrolled(:lane(0, 300)))
  expect board.scroll_requests(100ms) == [:window(Point { x: 0, y: 90 })]
}

test "a wheel that scrolls the window back doesn't stop a lane from scrolling on" {
  var board = board_of("aBCD", seen_through(100, 600))
  press(edit board, 50, 10)
  move_to(edit board, 50, 310)
  _ = board.handle(:scrolled(:window(Point { x: 0, y: -5 })))
  expect board.scroll_requests(100ms) == [:lane(0, 90)]
}
