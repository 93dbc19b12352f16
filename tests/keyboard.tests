import draglists { Board, Lane, Move, Options, Rect, Slot, Step }
import ./helpers { board_of, column, described, keys }

// Picks up the first of `selection` with the rest of it, takes the steps and drops.
fn dragged(take board: Board<Text>, selection: Str, steps: [Step]) -> Text {
  expect board.handle(:pick_up(keys(selection)[0], keys(selection))) == :picked_up
  for step in steps { _ = board.handle(:step(step)) }
  _ = board.handle(:drop)
  described(board)
}

fn after_steps(description: Str, selection: Str, steps: [Step]) -> Text {
  dragged(board_of(description), selection, steps)
}

test after_steps {
  "abc", "b", []                          => "abc"
  "abc", "a", [:down]                     => "bac"
  "abc", "b", [:up, :up, :up, :down]      => "abc"
  "abc", "a", [:end]                      => "bca"
  "abc", "c", [:home]                     => "cab"
  "abc|de", "b", [:right]                 => "ac|dbe"
  "abc|de", "b", [:left]                  => "abc|de"
  "abc||defg", "c", [:right, :right]      => "ab||decfg"
  "abc|d", "c", [:right, :up]             => "ab|cd"
  "abcde", "db", []                       => "acbde"
  "abc|de|f", "fae", [:left, :left, :end] => "bcaef|d|"
}

test "a drop returns one move" {
  var board = board_of("abc|de")
  _ = board.handle(:pick_up("c", keys("cza")))
  expect board.handle(:step(:right)) == :gap_moved
  expect board.handle(:step(:right)) == :nothing
  expect described(board) == "abc|de"
  expect board.handle(:drop)
    == :dropped(Move { keys: keys("ac"), to: Slot { lane: 1, index: 1 }, before: "e" })
  expect board.handle(:drop) == :nothing
}

test "an item that isn't selected is dragged alone" {
  var board = board_of("abc")
  _ = board.handle(:pick_up("c", keys("ab")))
  expect board.handle(:drop)
    == :dropped(Move { keys: keys("c"), to: Slot { lane: 0, index: 2 }, before: none })
}

test "canceling moves nothing" {
  var board = board_of("abc|de")
  _ = board.handle(:pick_up("a", []))
  _ = board.handle(:step(:right))
  expect board.handle(:cancel) == :canceled
  expect described(board) == "abc|de" and board.slot() is none
  expect board.handle(:cancel) == :nothing
}

test "an unknown item, or a second one, isn't picked up" {
  var board = board_of("ab")
  expect board.handle(:pick_up("z", keys("az"))) == :nothing
  expect board.handle(:pick_up("a", [])) == :picked_up
  expect board.handle(:pick_up("b", [])) == :nothing
}

test "a lane is skipped unless it has room for all the items" {
  board = Board.new([column(0, "ab"), column(1, "cd", capacity: 3), column(2, "")])
  expect dragged(board, "a", [:right]) == "b|acd|"
  expect dragged(board, "ab", [:right]) == "|cd|ab"
  expect dragged(board, "ac", [:right]) == "b|acd|"
}

test "a lane that's over its capacity can be reordered" {
  expect dragged(Board.new([column(0, "abc", capacity: 1)]), "a", [:down]) == "bac"
}

test "there's no gap at first if the grabbed item's own lane can't take the selection" {
  var board = Board.new([column(0, "a", capacity: 1), column(1, "b")])
  expect dragged(board, "ab", [:down]) == "a|b"
  expect dragged(board, "ab", [:right]) == "|ab"
  _ = board.handle(:pick_up("a", keys("ab")))
  expect board.slot() is none and board.handle(:drop) == :canceled
}

test "the arrows follow the screen, and reach lanes that are stacked" {
  below = Lane { ..column(1, ""), frame: Rect { x: 120, y: 400, width: 100, height: 300 } }
  board = Board.new([below, column(1, ""), column(0, "a")])
  expect dragged(board, "a", [:right]) == "|a|"
  expect dragged(board, "a", [:right, :right]) == "a||"
  expect dragged(board, "a", [:right, :right, :left]) == "|a|"
}

test "the arrows turn with the axis" {
  below = Lane { ..column(0, "cd"), frame: Rect { x: 0, y: 400, width: 100, height: 300 } }
  board = Board.new([column(0, "ab"), below], Options { axis: :horizontal })
  expect dragged(board, "a", [:right, :down]) == "b|cad"
  expect dragged(board, "d", [:left, :up]) == "dab|c"
}
