// Carrying a large selection as a pile.
import draglists { Board, Extent, Item, ItemSize, Lane, Options, Rect, Slot }
import ./helpers {
  arrangement, hold_at, lane_of, move_to, numbers, placement_of, press, scroll_until_still,
}

const piling = Options { pile_limit: 120 }

// Each card is given as its key and its size.
fn uneven_lane(position: Size, cards: [(Int, ItemSize)]) -> Lane<Int> {
  Lane { ..lane_of(position, []), items: cards.map(((key, size)) => Item<Int> { key, size }) }
}

fn playlist(options: Options = piling) -> Board<Int> {
  Board.new([lane_of(0, numbers(0, 200))], options)
}

fn holding_thirty(options: Options = piling) -> Board<Int> {
  var board = playlist(options)
  press(edit board, 100, 300, numbers(0, 30))
  expect move_to(edit board, 100, 305) == :picked_up
  board
}

fn holding_four() -> Board<Int> {
  var board = playlist()
  expect board.handle(:pick_up(6, [2, 4, 6, 8])) == :picked_up
  board
}

fn tops(board: Board<Int>, keys: [Int]) -> List<Int> {
  keys.map(key => placement_of(board, key).rect.y)
}

// Every rectangle in which a carried card is drawn.
fn carried_rects(board: Board<Int>) -> List<Rect> {
  var rects = board.placements().filter(each => each.is_dragged).map(each => each.rect)
  rects.dedup()
  rects
}

fn rect(x: Int, y: Int, height: Int) -> Rect { Rect { x, y, width: 200, height } }

fn staying_in_view(board: Board<Int>) -> Int {
  board.placements().count(each => not each.is_dragged and -each.rect.height < each.rect.y < 600)
}

// Each card that has a depth, with that depth.
fn depths(board: Board<Int>) -> List<(Int, Int)> {
  board.placements().filter_map(each => (each.key, Int(try each.depth)))
}

// Picks up the first `count` cards of the playlist.
fn pile_size_of(count: Int, spacing: Int, pile_limit: Int?) -> Size? {
  var board = playlist(Options { spacing, pile_limit })
  _ = board.handle(:pick_up(0, numbers(0, count)))
  board.pile_size()
}

test pile_size_of {
  3, 0, 120    => none
  3, 0, 119    => 3
  3, 10, 140   => none
  3, 10, 139   => 3
  2, 0, 0      => 2
  1, 0, 0      => none
  200, 0, none => none
}

test "the grabbed card is on top of a pile, and the rest are in the board's order" {
  expect depths(holding_four()) == [(2, 1), (4, 2), (6, 0), (8, 3)]

  board = holding_thirty()
  expect board.pile_size() == 30
  expect [7, 0, 29, 30].map(key => placement_of(board, key).depth) == [0, 1, 29, none]
}

test "keys that aren't on the board don't count toward a pile" {
  var board = playlist()
  _ = board.handle(:pick_up(1, [1, 1, 2, 3, 500]))
  expect board.pile_size() is none
}

test "there's no pile before a drag starts, or after it ends" {
  var pressed = playlist(), ended = holding_four()
  press(edit pressed, 100, 300, numbers(0, 30))
  _ = ended.handle(each(:drop, :cancel))
  for board in [pressed, ended] { expect board.pile_size() is none and depths(board) == [] }
}

test "an update decides afresh, from the cards that are left and the new sizes and options" {
  var board = holding_four()
  _ = board.update([lane_of(0, [2, 4, 6])])
  expect board.pile_size() is none and depths(board) == []
  _ = board.update([uneven_lane(0, [(6, 40), (4, 41), (2, 40)])])
  expect board.pile_size() == 3 and depths(board) == [(6, 0), (4, 1), (2, 2)]
  _ = board.update(board.lanes, Options {})
  expect board.pile_size() is none
  _ = board.update(board.lanes, Options { pile_limit: 122, spacing: 1 })
  expect board.pile_size() == 3
}

test "a pile is drawn as the grabbed card, over a gap where that card rests" {
  var board = holding_thirty()
  expect carried_rects(board) == [rect(0, 285, 40)]
  expect [0, 7, 29].map(key => placement_of(board, key).offset.y) == [285, 5, -875]
  expect board.slot() == Slot { lane: 0, index: 0 } and board.gap() == rect(0, 280, 40)
  expect tops(board, [30]) == [320]
  expect board.handle(:release) is :dropped(_)
  expect board.lanes == playlist().lanes
}

test "far down a list, a pile leaves the other cards in view" {
  var board = holding_thirty()
  _ = board.handle(:scrolled(:lane(0, 3000)))
  move_to(edit board, 100, 300)
  expect board.slot() == Slot { lane: 0, index: 75 } and board.gap() == rect(0, 280, 40)
  expect tops(board, [104, 105]) == [240, 320] and staying_in_view(board) == 14
  _ = board.handle(:release)
  expect arrangement(board) == [numbers(30, 105) + numbers(0, 30) + numbers(105, 200)]
  expect tops(board, [7]) == [280]
}

test "with the limit off, the same selection fills the view" {
  var board = holding_thirty(Options {})
  _ = board.handle(:scrolled(:lane(0, 3000)))
  move_to(edit board, 100, 300)
  expect board.slot() == Slot { lane: 0, index: 75 } and board.gap() == rect(0, 0, 1200)
  expect staying_in_view(board) == 0 and board.pile_size() is none
}

fn holding_unequal_cards_at(y: Int) -> Board<Int> {
  lanes = [
    uneven_lane(0, [(1, 100), (2, 40), (3, 60), (4, 30)]),
    uneven_lane(1, [(11, 50), (12, 80), (13, 20)]),
  ]

  var board = Board.new(lanes, Options { ..piling, spacing: 10 })
  press(edit board, 100, 160, [2, 3, 4])
  move_to(edit board, 320, y)
  board
}

test "a pile gets the nearest gap in another list, and a tie goes to the earlier" {
  var board = holding_unequal_cards_at(105)
  expect carried_rects(board) == [rect(220, 105, 60)] and tops(board, [1, 12]) == [50, 130]
  expect board.slot() == Slot { lane: 1, index: 1 } and board.gap() == rect(220, 60, 60)
  _ = board.handle(:release)
  expect arrangement(board) == [[1], [11, 2, 3, 4, 12, 13]]
  expect holding_unequal_cards_at(106).slot() == Slot { lane: 1, index: 2 }
}

test "while a pile has no gap, the cards that stay are at rest" {
  board = holding_unequal_cards_at(900)
  expect board.gap() is none and carried_rects(board) == [rect(220, 900, 60)]
  expect tops(board, [1, 11, 12, 13]) == [0, 0, 60, 150]
}

test "the keyboard carries a pile in its gap" {
  var board = holding_four()
  expect tops(board, [0, 5, 7]) == [80, 200, 280] and carried_rects(board) == [rect(0, 240, 40)]
  expect board.slot() == Slot { lane: 0, index: 4 } and board.gap() == rect(0, 240, 40)
  _ = board.handle(:step(:down))
  expect carried_rects(board) == [rect(0, 280, 40)]
  _ = board.handle(:drop)
  expect arrangement(board)[0][..10] == [0, 1, 3, 5, 7, 2, 4, 6, 8, 9]
}

test "cards that an update leaves no longer than the limit are lined up again" {
  var board = holding_four()
  expect board.update([lane_of(0, numbers(0, 8) + numbers(9, 200))]) == :nothing
  expect board.pile_size() is none and depths(board) == []
  expect board.slot() == Slot { lane: 0, index: 4 } and board.gap() == rect(0, 160, 120)
  expect tops(board, [0, 2, 4, 6]) == [0, 160, 200, 240]
}

test "a pile counts as all of its cards, and with no gap it's where the grabbed card rests" {
  lanes = [Lane { ..lane_of(0, [1, 2, 3]), capacity: 5 }, lane_of(1, [11, 12, 13])]
  var board = Board.new(lanes, piling)
  _ = board.handle(:pick_up(2, [2, 11, 12, 13]))
  expect board.gap() is none and board.pile_size() == 4
  expect carried_rects(board) == [rect(0, 40, 40)] and tops(board, [3]) == [80]
  _ = board.handle(:step(:right))
  expect board.gap() == rect(220, 0, 40) and carried_rects(board) == [rect(220, 0, 40)]
  expect tops(board, [3]) == [40]
  _ = board.handle(:drop)
  expect arrangement(board) == [[1, 3], [2, 11, 12, 13]]
}

test "only the grabbed card's list has empty room, and cards from other lists add none" {
  var board = Board.new([lane_of(0, [1, 2, 3]), lane_of(1, [11, 12, 13, 14])], piling)
  _ = board.handle(:pick_up(13, [1, 2, 12, 13]))
  expect tops(board, [3, 11, 13, 14]) == [0, 40, 80, 120]
}

test "a pile is as wide as the grabbed card under a pointer, and as its gap by keyboard" {
  narrow = Lane { ..lane_of(1, [11]), frame: Rect { x: 220, y: 0, width: 50, height: 600 } }
  var pointed = Board.new([lane_of(0, [1, 2, 3]), narrow], piling), stepped = copy pointed
  press(edit pointed, 0, 0, [1, 2, 3, 11])
  move_to(edit pointed, 230, 0)
  expect carried_rects(pointed) == [rect(230, 0, 40)]
  _ = stepped.handle(:pick_up(1, [1, 2, 3, 11]))
  _ = stepped.handle(:step(:right))
  expect carried_rects(stepped) == [Rect { x: 220, y: 0, width: 50, height: 40 }]
}

test "another list grows by just the pile's gap" {
  var board = Board.new([lane_of(0, numbers(0, 200)), lane_of(1, numbers(200, 220))], piling)
  _ = board.handle(:pick_up(7, numbers(0, 30)))
  expect (board.max_scroll(0), board.max_scroll(1)) == (7400, 200)
  _ = board.handle(:step(:right))
  expect (board.max_scroll(0), board.max_scroll(1)) == (7400, 240)
}

test "a pile at an edge scrolls no further than the cards and the gap" {
  var board = holding_thirty()
  hold_at(edit board, 100, 599)
  expect board.lane_scroll(0) == 6520 and board.max_scroll(0) == 7400
  expect board.slot() == Slot { lane: 0, index: 170 } and board.gap() == rect(0, 560, 40)
  hold_at(edit board, 100, 0)
  expect board.lane_scroll(0) == 280
  expect board.slot() == Slot { lane: 0, index: 0 } and board.gap() == rect(0, 0, 40)
}

test "at each stop, the padding shows beyond the gap" {
  var board = holding_thirty(Options { ..piling, spacing: 10, padding: 25 })
  hold_at(edit board, 100, 599)
  expect board.gap() == rect(0, 535, 40)
  hold_at(edit board, 100, 0)
  expect board.gap() == rect(0, 25, 40) and board.lane_scroll(0) == 250
}

test "a list that's past a stop isn't pulled back, but can be scrolled toward its cards" {
  (offset, outward, inward, stop) = each((100, 0, 599, 6520), (7000, 599, 0, 280))
  var board = holding_thirty()
  _ = board.handle(:scrolled(:lane(0, offset)))
  hold_at(edit board, 100, outward)
  expect board.lane_scroll(0) == offset
  hold_at(edit board, 100, inward)
  expect board.lane_scroll(0) == stop
}

test "a list with no empty room scrolls back to its start, and forward over what's left in it" {
  var board = Board.new([lane_of(0, numbers(0, 10)), lane_of(1, numbers(10, 50))], piling)
  press(edit board, 100, 300, numbers(0, 20))
  hold_at(edit board, 320, 599)
  expect board.lane_scroll(1) == 640 and board.max_scroll(1) == 1000
  hold_at(edit board, 320, 0)
  expect board.lane_scroll(1) == 0
}

test "a pile of a whole list doesn't scroll its gap out of view" {
  var board = playlist()
  _ = board.handle(:scrolled(:lane(0, 3000)))
  press(edit board, 100, 300, numbers(0, 200))
  hold_at(edit board, 100, each(0, 599))
  expect board.lane_scroll(0) == 3000 and board.gap() == rect(0, 280, 40)
}

test "the keyboard brings a pile's gap into view, in its list and in the window" {
  var board = playlist(Options { ..piling, window: Extent { width: 200, height: 400 } })
  _ = board.handle(:pick_up(100, numbers(50, 150)))
  scroll_until_still(edit board)
  expect board.gap() == rect(0, 360, 40) and board.lane_scroll(0) == 3440
  _ = board.handle(:step(:home))
  scroll_until_still(edit board)
  expect board.gap() == rect(0, 0, 40) and board.lane_scroll(0) == 2000
}
