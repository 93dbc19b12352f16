// Holding items still at the edge of a window, over lanes of unequal height.
import draglists { Board, Extent, Item, Lane, Options, Point, Rect, Slot }
import ./helpers { returns_in, scroll_until_still }

const windowed = Options { window: Extent { width: 640, height: 600 } }

// A lane that's 200 wide, with 20 between it and the next. Its cards are 40 long, and have
// consecutive keys.
fn lane(position: Size, first_key: Int, count: Size, height: Size, y: Int = 0) -> Lane<Int> {
  Lane {
    items: List.filled_by(count, at => Item<Int> { key: first_key + at, size: 40 }),
    frame: Rect { x: 220 * position, y, width: 200, height },
  }
}

fn press(edit board: Board<Int>, x: Int, y: Int, selection: List<Int> = []) {
  expect board.handle(:press(Point { x, y }, selection)) == :nothing
}

// Moves there and scrolls as asked. Returns the slots that the gap went through.
fn hold(edit board: Board<Int>, x: Int, y: Int) -> ignorable List<Slot?> {
  _ = board.handle(:move(Point { x, y }))
  first = board.slot()
  var slots = [first] + scroll_until_still(edit board, 16ms)
  slots.dedup()
  slots
}

test "a taller neighbor doesn't keep a lane from scrolling at the window's foot" {
  var board = Board.new([lane(0, 0, 100, 600), lane(1, 100, 0, 2000)], windowed)
  press(edit board, 100, 60)
  hold(edit board, 100, 590)
  expect board.window_scroll() == (Point { x: 0, y: 0 }) and board.lane_scroll(0) == 3400
  expect board.slot() == (Slot { lane: 0, index: 99 }) and board.gap()?.y == 560
}

test "the window goes on to a lane that's in line, and stops at the end of its cards" {
  lanes = [lane(0, 1, 3, 600), lane(1, 11, 0, 2000), lane(0, 21, 3, 600, y: 1000)]
  var board = Board.new(lanes, windowed)
  press(edit board, 100, 60)
  hold(edit board, 100, 590)
  expect board.window_scroll() == Point { x: 0, y: 560 }
  expect board.slot() == (Slot { lane: 2, index: 3 }) and board.gap()?.y == 560
}

test "a pile doesn't scroll the window into empty space, either way" {
  var board = Board.new([lane(0, 0, 200, 8000)], Options { ..windowed, pile_limit: 120 })
  press(edit board, 100, 300, List.filled_by(30, key => key))
  hold(edit board, 100, 599)
  expect board.window_scroll() == Point { x: 0, y: 6520 }
  expect board.slot() == (Slot { lane: 0, index: 170 }) and board.gap()?.y == 560
  hold(edit board, 100, 0)
  expect board.window_scroll() == Point { x: 0, y: 280 }
  expect board.slot() == (Slot { lane: 0, index: 0 }) and board.gap()?.y == 0
}

test "a window that's past its stop isn't pulled back" {
  var board = Board.new([lane(0, 0, 20, 2000)], windowed)
  _ = board.handle(:scrolled(:window(Point { x: 0, y: 500 })))
  press(edit board, 100, 60)
  hold(edit board, 100, 590)
  expect board.window_scroll() == Point { x: 0, y: 500 }
}

test "with no gap, the window goes to the end of the tallest frame" {
  full = Lane { ..lane(1, 11, 3, 600), capacity: 3 }
  var board = Board.new([lane(0, 1, 3, 600), full, lane(2, 21, 3, 2000)], windowed)
  press(edit board, 100, 60)
  expect hold(edit board, 320, 590) == [none]
  expect board.window_scroll() == Point { x: 0, y: 1400 }
}

// Lanes with these numbers of cards, whose frames just fit them.
fn fitted(counts: [Size]) -> List<Lane<Int>> {
  List.filled_by(counts.size, at => lane(at, 100 * at, counts[at], 40 * counts[at]))
}

test "in the window's corner, the gap doesn't jump back and forth between two lanes" {
  var board = Board.new(fitted([30, 30, 17, 16, 30]), windowed)
  press(edit board, 100, 60)
  expect returns_in(hold(edit board, 615, 591)) == []
  expect board.window_scroll() == Point { x: 440, y: 600 }
  expect board.slot()?.lane == 4
}

test "in the window's corner, the gap doesn't vanish and return" {
  var board = Board.new(fitted([18, 20, 15, 19, 3, 5]), windowed)
  press(edit board, 100, 60)
  expect returns_in(hold(edit board, 594, 583)) == []
  expect board.window_scroll().x == 660
}

test "in the window's corner, a lane that starts lower doesn't take the gap and give it back" {
  lanes = fitted([3, 3]) + [lane(2, 200, 3, 600, y: 670), lane(3, 300, 0, 600, y: 600)]
  var board = Board.new(lanes, windowed)
  press(edit board, 100, 60)
  expect returns_in(hold(edit board, 600, 599)) == []
  expect board.window_scroll() == Point { x: 220, y: 40 }
}

test "past a full lane, the window waits for a move before it gives the same slot again" {
  queue = Lane { ..lane(1, 100, 60, 3000), is_queue: true }
  full = Lane { ..lane(2, 21, 3, 120, y: 800), capacity: 3 }
  var board = Board.new([lane(0, 1, 3, 600), queue, full], windowed)
  end = Slot { lane: 1, index: 60 }
  press(edit board, 100, 60)
  expect hold(edit board, 450, 590) == [end, none]
  expect hold(edit board, 450, 595).last() == some(end) and board.gap()?.y == 560
}

test "the window doesn't turn against a lane that's scrolling back" {
  lanes = [lane(0, 1, 3, 600), lane(1, 100, 40, 600, y: 520)]
  var board = Board.new(lanes, Options { ..windowed, pile_limit: 120 })
  _ = board.handle(:scrolled(:lane(1, 1000)))
  press(edit board, 100, 59, [2] + List.filled_by(14, at => 126 + at))
  _ = board.handle(:move(Point { x: 320, y: 590 }))
  expect returns_in(hold(edit board, 320, 560)) == []
  expect board.window_scroll().y == 0 and board.lane_scroll(1) == 0
}

test "after a wheel takes the window back, a still pointer scrolls it to the same lane again" {
  var board = Board.new([lane(0, 1, 3, 600), lane(0, 21, 0, 600, y: 1000)], windowed)
  press(edit board, 100, 60)
  slots = hold(edit board, 100, 590)
  _ = board.handle(:scrolled(:window(Point { x: 0, y: 0 })))
  expect hold(edit board, 100, 590) == slots and board.slot() == Slot { lane: 1, index: 0 }
}

test "a wheel that scrolls a lane back doesn't stop the window from scrolling on" {
  var board = Board.new([lane(0, 0, 100, 1000)], windowed)
  _ = board.handle(:scrolled(:lane(0, 400)))
  press(edit board, 100, 60)
  _ = board.handle(:move(Point { x: 100, y: 599 }))
  _ = board.handle(:scrolled(:lane(0, 300)))
  expect board.scroll_requests(100ms) == [:window(Point { x: 0, y: 90 })]
}
