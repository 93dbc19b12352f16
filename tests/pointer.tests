import draglists { Board, Lane, Options, Point, Rect, Slot }
import ./helpers { board_of, column, described, keys, move_to, placement_of, press }

// Takes hold of the first lane at one height, with a selection, and lets go at a point.
fn after_drag(description: Str, selection: Str, from_y: Int, x: Int, y: Int) -> Text {
  var board = board_of(description)
  press(edit board, 50, from_y, keys(selection))
  move_to(edit board, x, y)
  _ = board.handle(:release)
  described(board)
}

test "an item passes a neighbor once it has moved more than half of the neighbor's size" {
  expect after_drag("aB", "", 10, 50, 110) == "aB"
  expect after_drag("aB", "", 10, 50, 111) == "Ba"
  expect after_drag("Ab", "", 190, 50, 200) == "Ab"
  expect after_drag("Ab", "", 190, 50, 201) == "bA"
}

test after_drag {
  "abc|de", "", 10, 170, 30   => "bc|dae"
  "abc|de", "", 10, 170, 290  => "bc|dea"
  "abc|", "", 30, 170, 150    => "ac|b"
  "abc|de", "ac", 50, 170, 50 => "b|dace"
  "abc|de", "ac", 30, 170, 10 => "ac|bde"
  "a|", "", 10, 109, 10       => "a|"
  "a|", "", 10, 110, 10       => "|a"
  "a|", "", 10, 283, 10       => "|a"
  "a|", "", 10, 284, 10       => "a|"
}

test "a press that stays within the slack is a click" {
  var board = board_of("ab")
  press(edit board, 50, 30)
  expect move_to(edit board, 52, 32) == :nothing and not board.is_dragging()
  expect board.handle(:release) == :clicked("b")
  press(edit board, 50, 30)
  expect move_to(edit board, 52, 33) == :picked_up
}

test "a press on spacing, beside a lane or on a clipped item holds nothing" {
  var board = board_of("AB", Options { spacing: 10 })
  (x, y) = each((50, 200), (100, 10), (50, 300))
  press(edit board, x, y)
  expect move_to(edit board, 50, 100) == :nothing and board.handle(:release) == :nothing
}

test "the carried items line up around the one that's held" {
  var board = board_of("abcde", Options { spacing: 5 })
  press(edit board, 30, 57, keys("ace"))
  move_to(edit board, 40, 157)
  expect placement_of(board, "c").offset == Point { x: 10, y: 100 }
  expect ["a", "c", "e"].map(key => placement_of(board, key).rect.y) == [125, 150, 175]
}

test "a full lane isn't offered, and nor is its neighbor in its place" {
  var board = Board.new([column(0, "ab"), column(1, "c", capacity: 1)])
  press(edit board, 50, 10)
  move_to(edit board, 50, 50)
  expect move_to(edit board, 125, 10) == :gap_moved and board.slot() is none
  expect board.handle(:release) == :canceled and described(board) == "ab|c"
}

test "a frame with no area takes drops, unless its capacity is 0" {
  is_closed = each(false, true)
  shrunk = Lane {
    ..column(1, "", capacity: if is_closed { 0 } else { none }),
    frame: Rect { x: 120, y: 0, width: 0, height: 0 },
  }

  var board = Board.new([column(0, "a"), shrunk])
  if each(false, true) {
    press(edit board, 50, 10)
    move_to(edit board, 130, 5)
    _ = board.handle(:release)
  } else {
    _ = board.handle(:pick_up("a", []))
    _ = board.handle(:step(:right))
    _ = board.handle(:drop)
  }

  expect described(board) == if is_closed { "a|" } else { "|a" }
}

test "the gap opens past the end of a frame that just fits its items" {
  snug = Lane { ..column(1, "bc"), frame: Rect { x: 120, y: 0, width: 100, height: 40 } }
  var board = Board.new([column(0, "a"), snug])
  press(edit board, 50, 10)
  move_to(edit board, 170, 50)
  expect board.gap() == Rect { x: 120, y: 40, width: 100, height: 20 }
  expect board.scroll_requests(1s) == [:lane(1, 20)]
  _ = board.handle(:release)
  expect described(board) == "|bca"
}

test "a hand that trembles on the line between two slots doesn't shake the gap" {
  var board = board_of("aB")
  press(edit board, 50, 10)
  move_to(edit board, 50, 111)
  for y in [110, 111, 108, 112, 111] { expect move_to(edit board, 50, y) == :nothing }
  expect move_to(edit board, 50, 106) == :gap_moved and board.slot() == Slot { lane: 0, index: 0 }
}

test "where frames overlap, the later lane is on top" {
  popup = Lane { ..column(0, "b"), frame: Rect { x: 50, y: 0, width: 100, height: 100 } }
  var board = Board.new([column(0, "a"), popup])
  press(edit board, 60, 10)
  expect board.handle(:release) == :clicked("b")
}

test "a drag by pointer ignores the keys and a second finger, but can be canceled" {
  var board = board_of("abc")
  press(edit board, 50, 10)
  move_to(edit board, 50, 50)
  expect board.handle(each(:step(:up), :drop, :pick_up("b", []))) == :nothing
  expect board.handle(:press(Point { x: 50, y: 30 }, [])) == :nothing
  expect board.handle(:cancel) == :canceled
  expect board.handle(:release) == :nothing and described(board) == "abc"
}

test "a drag by keyboard ignores the pointer until it's pressed" {
  var board = board_of("abc")
  _ = board.handle(:pick_up("a", []))
  expect move_to(edit board, 50, 50) == :nothing and board.handle(:release) == :nothing
  expect board.handle(:press(Point { x: 50, y: 50 }, [])) == :canceled
}
