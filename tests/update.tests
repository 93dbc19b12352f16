import draglists { Board, Extent, Options, Point, Rect, Slot }
import ./helpers {
  board_of, column, described, keys, move_to, placement_of, press, scroll_until_still,
}

// a is held, with b, over the top of the second lane.
fn mid_drag() -> Board<Text> {
  var board = board_of("abc|d")
  press(edit board, 50, 10, keys("ab"))
  move_to(edit board, 170, 10)
  board
}

test "a drag carries on over someone else's edit" {
  var board = mid_drag()
  expect board.update([column(0, "cax"), column(1, "yd")]) == :nothing
  _ = board.handle(:release)
  expect described(board) == "cx|ayd"
}

test "a lane that fills up during a drag is no longer offered" {
  var board = mid_drag()
  expect board.update([column(0, "abc"), column(1, "de", capacity: 3)]) == :gap_moved
  expect board.handle(:release) == :canceled and described(board) == "abc|de"
}

test "a drag ends if the item that's held is deleted" {
  var board = mid_drag()
  expect board.update([column(0, "bc"), column(1, "d")]) == :canceled
  expect board.handle(:release) == :nothing
}

test "a press ends if its item is deleted" {
  var board = board_of("ab")
  press(edit board, 50, 10)
  _ = board.update([column(0, "b")])
  expect move_to(edit board, 50, 100) == :nothing and not board.is_dragging()
}

test "an update that's refused leaves the drag as it was" {
  var board = mid_drag()
  before = board.placements()
  expect board.update([column(0, "aa")]) fails :repeated_key("a")
  expect board.placements() == before
}

test "the keyboard's gap goes back to the grabbed item when a lane is removed" {
  var board = board_of("ab|c|d")
  _ = board.handle(:pick_up("b", keys("b")))
  _ = board.handle(:step(:right))
  expect board.update([column(0, "ab"), column(1, "d")]) == :gap_moved
  expect board.slot() == Slot { lane: 0, index: 1 }
}

test "scrolling is kept, and so are the options unless there are new ones" {
  var board = board_of("AB", Options { spacing: 10 })
  _ = board.handle(:scrolled(:lane(0, 50)))
  _ = board.update([column(0, "AB"), column(1, "c")])
  expect placement_of(board, "B").rect.y == 160 and board.lane_scroll(1) == 0
  _ = board.update([column(0, "AB")], Options {})
  expect placement_of(board, "B").rect.y == 150
}

test "the window's scroll is kept" {
  var board = board_of("a|b|c", Options { window: Extent { width: 200, height: 200 } })
  _ = board.handle(:scrolled(:window(Point { x: 100, y: 30 })))
  _ = board.update([column(0, "a"), column(1, "bc")])
  expect board.window_scroll() == Point { x: 100, y: 30 }
  expect placement_of(board, "b").rect.corner() == Point { x: 20, y: -30 }
}

test "a drag that carries on takes the new spacing" {
  var board = mid_drag()
  _ = board.update(board.lanes, Options { spacing: 7 })
  expect board.gap() == Rect { x: 120, y: 0, width: 100, height: 47 }
  expect ["a", "b", "c", "d"].map(key => placement_of(board, key).rect.y) == [0, 27, 0, 54]
}

test "a gap that appears when a full lane gets room is reported" {
  var board = mid_drag()
  _ = board.update([column(0, "abc"), column(1, "d", capacity: 2)])
  expect board.slot() is none
  expect board.update([column(0, "abc"), column(1, "d", capacity: 3)]) == :gap_moved
  expect board.slot() == Slot { lane: 1, index: 0 }
}

test "a selected key that wasn't on the board doesn't join the drag when it arrives" {
  var board = board_of("ab|c")
  _ = board.handle(:pick_up("a", keys("az")))
  _ = board.update([column(0, "ab"), column(1, "cz")])
  _ = board.handle(:drop)
  expect described(board) == "ab|cz"
}

test "an item that was deleted during a drag doesn't rejoin it" {
  var board = mid_drag()
  _ = board.update([column(0, "ac"), column(1, "d")])
  _ = board.update([column(0, "acb"), column(1, "d")])
  _ = board.handle(:release)
  expect described(board) == "cb|ad"
}

test "an item that shrinks while it's held can still be taken to the end of a long lane" {
  var board = board_of("Abcdefghijklmnopqrstuvwxyz")
  press(edit board, 50, 190)
  if each(false, true) { move_to(edit board, 50, 199) }
  var collapsed = board.lanes
  collapsed[0].items[0].size = 20
  _ = board.update(collapsed)
  move_to(edit board, 50, 299)
  scroll_until_still(edit board)
  _ = board.handle(:release)
  expect described(board) == "bcdefghijklmnopqrstuvwxyzA"
}

test "an item stays under the pointer when its lane narrows" {
  var board = mid_drag()
  var narrowed = board.lanes
  narrowed[0].frame = Rect { x: 0, y: 0, width: 30, height: 300 }
  _ = board.update(narrowed)
  expect placement_of(board, "a").rect == Rect { x: 141, y: 0, width: 30, height: 20 }
}
