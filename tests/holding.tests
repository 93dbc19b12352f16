// Holding items still at the edge of a window, over lanes of unequal height.
import draglists { Board, Extent, Lane, Options, Point, Slot }
import ./helpers { hold_at, lane_of, move_to, numbers, press, returns_in }

const windowed = Options { window: Extent { width: 640, height: 600 } }

test "a taller neighbor doesn't keep a lane from scrolling at the window's foot" {
  var board = Board.new([lane_of(0, numbers(0, 100)), lane_of(1, [], height: 2000)], windowed)
  press(edit board, 100, 60)
  hold_at(edit board, 100, 590)
  expect board.window_scroll() == (Point { x: 0, y: 0 }) and board.lane_scroll(0) == 3400
  expect board.slot() == (Slot { lane: 0, index: 99 }) and board.gap()?.y == 560
}

test "the window goes on to a lane that's in line, and stops at the end of its cards" {
  lanes = [lane_of(0, [1, 2, 3]), lane_of(1, [], height: 2000), lane_of(0, [21, 22, 23], y: 1000)]
  var board = Board.new(lanes, windowed)
  press(edit board, 100, 60)
  hold_at(edit board, 100, 590)
  expect board.window_scroll() == Point { x: 0, y: 560 }
  expect board.slot() == (Slot { lane: 2, index: 3 }) and board.gap()?.y == 560
}

test "a pile doesn't scroll the window into empty space, either way" {
  var board =
    Board.new([lane_of(0, numbers(0, 200), height: 8000)], Options { ..windowed, pile_limit: 120 })
  press(edit board, 100, 300, numbers(0, 30))
  hold_at(edit board, 100, 599)
  expect board.window_scroll() == Point { x: 0, y: 6520 }
  expect board.slot() == (Slot { lane: 0, index: 170 }) and board.gap()?.y == 560
  hold_at(edit board, 100, 0)
  expect board.window_scroll() == Point { x: 0, y: 280 }
  expect board.slot() == (Slot { lane: 0, index: 0 }) and board.gap()?.y == 0
}

test "a window that's past its stop isn't pulled back" {
  var board = Board.new([lane_of(0, numbers(0, 20), height: 2000)], windowed)
  _ = board.handle(:scrolled(:window(Point { x: 0, y: 500 })))
  press(edit board, 100, 60)
  hold_at(edit board, 100, 590)
  expect board.window_scroll() == Point { x: 0, y: 500 }
}

test "with no gap, the window goes to the end of the tallest frame" {
  full = Lane { ..lane_of(1, [11, 12, 13]), capacity: 3 }
  var board =
    Board.new([lane_of(0, [1, 2, 3]), full, lane_of(2, [21, 22, 23], height: 2000)], windowed)
  press(edit board, 100, 60)
  expect hold_at(edit board, 320, 590) == [none]
  expect board.window_scroll() == Point { x: 0, y: 1400 }
}

// Lanes with these numbers of cards, whose frames just fit them.
fn fitted(counts: [Size]) -> List<Lane<Int>> {
  List.filled_by(
    counts.size,
    at => lane_of(at, numbers(100 * at, 100 * at + counts[at]), height: 40 * counts[at]),
  )
}

test "in the window's corner, the gap doesn't jump back and forth between two lanes" {
  var board = Board.new(fitted([30, 30, 17, 16, 30]), windowed)
  press(edit board, 100, 60)
  expect returns_in(hold_at(edit board, 615, 591)) == []
  expect board.window_scroll() == Point { x: 440, y: 600 }
  expect board.slot()?.lane == 4
}

test "in the window's corner, the gap doesn't vanish and return" {
  var board = Board.new(fitted([18, 20, 15, 19, 3, 5]), windowed)
  press(edit board, 100, 60)
  expect returns_in(hold_at(edit board, 594, 583)) == []
  expect board.window_scroll().x == 660
}

test "in the window's corner, a lane that starts lower doesn't take the gap and give it back" {
  lanes = fitted([3, 3]) + [lane_of(2, [200, 201, 202], y: 670), lane_of(3, [], y: 600)]
  var board = Board.new(lanes, windowed)
  press(edit board, 100, 60)
  expect returns_in(hold_at(edit board, 600, 599)) == []
  expect board.window_scroll() == Point { x: 220, y: 40 }
}

test "past a full lane, the window waits for a move before it gives the same slot again" {
  queue = Lane { ..lane_of(1, numbers(100, 160), height: 3000), is_queue: true }
  full = Lane { ..lane_of(2, [21, 22, 23], height: 120, y: 800), capacity: 3 }
  var board = Board.new([lane_of(0, [1, 2, 3]), queue, full], windowed)
  end = Slot { lane: 1, index: 60 }
  press(edit board, 100, 60)
  expect hold_at(edit board, 450, 590) == [end, none]
  expect hold_at(edit board, 450, 595).last() == some(end) and board.gap()?.y == 560
}

test "the window doesn't turn against a lane that's scrolling back" {
  lanes = [lane_of(0, [1, 2, 3]), lane_of(1, numbers(100, 140), y: 520)]
  var board = Board.new(lanes, Options { ..windowed, pile_limit: 120 })
  _ = board.handle(:scrolled(:lane(1, 1000)))
  press(edit board, 100, 59, [2] + numbers(126, 140))
  move_to(edit board, 320, 590)
  expect returns_in(hold_at(edit board, 320, 560)) == []
  expect board.window_scroll().y == 0 and board.lane_scroll(1) == 0
}

test "after a wheel takes the window back, a still pointer scrolls it to the same lane again" {
  var board = Board.new([lane_of(0, [1, 2, 3]), lane_of(0, [], y: 1000)], windowed)
  press(edit board, 100, 60)
  slots = hold_at(edit board, 100, 590)
  _ = board.handle(:scrolled(:window(Point { x: 0, y: 0 })))
  expect hold_at(edit board, 100, 590) == slots and board.slot() == Slot { lane: 1, index: 0 }
}

test "a wheel that scrolls a lane back doesn't stop the window from scrolling on" {
  var board = Board.new([lane_of(0, numbers(0, 100), height: 1000)], windowed)
  _ = board.handle(:scrolled(:lane(0, 400)))
  press(edit board, 100, 60)
  move_to(edit board, 100, 599)
  _ = board.handle(:scrolled(:lane(0, 300)))
  expect board.scroll_requests(100ms) == [:window(Point { x: 0, y: 90 })]
}
