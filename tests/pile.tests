// Carrying a large selection as a pile.
import draglists { Board, Item, ItemSize, Lane, Options, Placement, Point, Rect }

const piling = Options { pile_limit: 120 }

// A lane that's 200 wide and 600 tall, with 20 between it and the next.
fn lane_of(position: Size, cards: [(Int, ItemSize)]) -> Lane<Int> {
  Lane {
    items: cards.map(((key, size)) => Item<Int> { key, size }),
    frame: Rect { x: 220 * position, y: 0, width: 200, height: 600 },
  }
}

fn even_lane(position: Size, keys: [Int]) -> Lane<Int> {
  lane_of(position, keys.map(key => (key, ItemSize(40))))
}

fn numbers(from: Int, until: Int) -> List<Int> { List.filled_by(until - from, at => from + at) }

fn playlist(options: Options = piling) -> Board<Int> {
  Board.new([even_lane(0, numbers(0, 200))], options)
}

fn holding_thirty(options: Options = piling) -> Board<Int> {
  var board = playlist(options)
  _ = board.handle(:press(Point { x: 100, y: 300 }, numbers(0, 30)))
  expect board.handle(:move(Point { x: 100, y: 305 })) == :picked_up
  board
}

fn holding_four() -> Board<Int> {
  var board = playlist()
  expect board.handle(:pick_up(6, [2, 4, 6, 8])) == :picked_up
  board
}

fn card(board: Board<Int>, key: Int) -> Placement<Int> {
  board.placements().first_where(each => each.key == key) else panic("no such card")
}

// Each card that has a depth, with that depth.
fn depths(board: Board<Int>) -> List<(Int, Int)> {
  board.placements().filter_map(each => (each.key, Int(try each.depth)))
}

// Picks up the first `count` cards of the playlist.
fn pile_size_of(count: Int, spacing: Int, pile_limit: Int?) -> Size? {
  var board = playlist(Options { spacing, pile_limit })
  _ = board.handle(:pick_up(0, numbers(0, count)))
  board.pile_size()
}

test pile_size_of {
  3, 0, 120    => none
  3, 0, 119    => 3
  3, 10, 140   => none
  3, 10, 139   => 3
  2, 0, 0      => 2
  1, 0, 0      => none
  200, 0, none => none
}

test "the grabbed card is on top of a pile, and the rest are in the board's order" {
  expect depths(holding_four()) == [(2, 1), (4, 2), (6, 0), (8, 3)]

  board = holding_thirty()
  expect board.pile_size() == 30
  expect [7, 0, 29, 30].map(key => card(board, key).depth) == [0, 1, 29, none]
}

test "keys that aren't on the board don't count toward a pile" {
  var board = playlist()
  _ = board.handle(:pick_up(1, [1, 1, 2, 3, 500]))
  expect board.pile_size() is none
}

test "there's no pile before a drag starts, or after it ends" {
  var pressed = playlist(), ended = holding_four()
  _ = pressed.handle(:press(Point { x: 100, y: 300 }, numbers(0, 30)))
  _ = ended.handle(each(:drop, :cancel))
  for board in [pressed, ended] { expect board.pile_size() is none and depths(board) == [] }
}

test "an update decides afresh, from the cards that are left and the new sizes and options" {
  var board = holding_four()
  _ = board.update([even_lane(0, [2, 4, 6])])
  expect board.pile_size() is none and depths(board) == []
  _ = board.update([lane_of(0, [(6, 40), (4, 41), (2, 40)])])
  expect board.pile_size() == 3 and depths(board) == [(6, 0), (4, 1), (2, 2)]
  _ = board.update(board.lanes, Options {})
  expect board.pile_size() is none
  _ = board.update(board.lanes, Options { pile_limit: 122, spacing: 1 })
  expect board.pile_size() == 3
}
