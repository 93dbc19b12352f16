// Lanes that are first come, first served.
import draglists { Board, Lane, Move, Options, Rect, Slot, Step }
import ./helpers {
  arrangement, dropped, holding, lane_of, lanes_of, move_to, numbers, placement_of, press,
}

// Three lanes, of which the second is a queue of these cards.
fn with_queue(cards: List<Int> = [11, 12, 13]) -> List<Lane<Int>> {
  lanes_of([[1, 2, 3], cards, [21, 22, 23]], queue: 1)
}

fn with_long_queue() -> List<Lane<Int>> { with_queue(numbers(100, 400)) }

fn with_full_queue() -> List<Lane<Int>> {
  var lanes = with_queue()
  lanes[1].capacity = 3
  lanes
}

fn unmarked(cards: List<Int> = [11, 12, 13]) -> List<Lane<Int>> {
  with_queue(cards).map(lane => Lane { ..lane, is_queue: false })
}

// Takes 2 to this height in the queue.
fn pointing_with_2(take lanes: List<Lane<Int>>, y: Int) -> Board<Int> {
  var board = Board.new(lanes)
  press(edit board, 100, 60)
  expect move_to(edit board, 320, y) == :picked_up
  board
}

// A card's rectangle, at this height in the queue.
fn in_queue(y: Int) -> Rect { Rect { x: 220, y, width: 200, height: 40 } }

test "a pointer gets a queue's end, wherever along it it points" {
  var board = pointing_with_2(with_queue(), 20)
  expect board.slot() == (Slot { lane: 1, index: 3 }) and board.gap() == in_queue(120)
  expect placement_of(board, 11).rect == in_queue(0)
  expect move_to(edit board, 320, 70) == :nothing
  expect board.handle(:release)
    == :dropped(Move { keys: [2], to: Slot { lane: 1, index: 3 }, before: none })
  expect board.lanes == lanes_of([[1, 3], [11, 12, 13, 2], [21, 22, 23]], queue: 1)
}

test "under a pointer, a long queue's gap is out of sight, and only an edge scrolls it" {
  var board = pointing_with_2(with_long_queue(), 300)
  expect board.slot() == (Slot { lane: 1, index: 300 }) and board.gap() == in_queue(12_000)
  expect board.scroll_requests(1s) == []
  expect move_to(edit board, 320, 599) == :nothing
  expect board.scroll_requests(1s) == [:lane(1, 900)]
}

test "a pointer sends a queue's own card to the back" {
  var board = Board.new(with_queue())
  press(edit board, 320, 20)
  move_to(edit board, 100, 60)
  expect board.slot() == Slot { lane: 0, index: 1 }
  move_to(edit board, 320, 60)
  expect board.slot() == (Slot { lane: 1, index: 2 }) and board.gap() == in_queue(80)
  _ = board.handle(:release)
  expect arrangement(board)[1] == [12, 13, 11]
}

test "a pile goes to a queue's end" {
  var board = Board.new(with_queue(), Options { pile_limit: 100 })
  press(edit board, 100, 100, [1, 3, 22])
  move_to(edit board, 320, 20)
  expect board.slot() == (Slot { lane: 1, index: 3 }) and board.gap() == in_queue(120)
  _ = board.handle(:release)
  expect arrangement(board) == [[2], [11, 12, 13, 1, 3, 22], [21, 23]]
}

test "a pile goes to the end of a horizontal queue" {
  var lanes = with_queue()
  for at in 0..lanes.size {
    lanes[at].frame = Rect { x: 0, y: 220 * at, width: 600, height: 200 }
  }

  var board = Board.new(lanes, Options { axis: :horizontal, pile_limit: 100 })
  press(edit board, 100, 100, [1, 3, 22])
  move_to(edit board, 20, 320)
  expect board.pile_size() == 3 and board.gap() == Rect { x: 120, y: 220, width: 40, height: 200 }
  _ = board.handle(:release)
  expect arrangement(board)[1] == [11, 12, 13, 1, 3, 22]
}

test "a pointer isn't offered a full queue" {
  var board = pointing_with_2(with_full_queue(), 20)
  expect board.gap() is none
  expect board.handle(:release) == :canceled
}

test "a pointer's gap is after the cards that an update adds to a queue" {
  var board = pointing_with_2(with_queue(), 20)
  expect board.update(with_queue([11, 12, 13, 14])) == :gap_moved
  expect board.slot() == Slot { lane: 1, index: 4 }
}

test "the keyboard asks for a long queue's end to be scrolled into view" {
  var board = pointing_with_2(with_long_queue(), 300)
  expect board.handle(:cancel) == :canceled
  _ = board.handle(:pick_up(2, []))
  _ = board.handle(:step(:right))
  expect board.slot() == Slot { lane: 1, index: 300 }
  expect board.scroll_requests(16ms) == [:lane(1, 11_440)]
}

test "every step gives a queue's end, and crossing it keeps the arrows' index" {
  var board = holding(with_queue(), 2, [:right])
  expect board.slot() == Slot { lane: 1, index: 3 }
  for step in [Step.up, :home, :down, :end] { expect board.handle(:step(step)) == :nothing }
  expect board.handle(:step(:right)) == :gap_moved
  expect board.slot() == Slot { lane: 2, index: 1 }
  expect dropped(board)[2] == [21, 2, 22, 23]
}

test "the arrows skip a full queue" {
  expect holding(with_full_queue(), 2, [:right]).slot() == Slot { lane: 2, index: 1 }
}

test "the keyboard's gap is after the cards that an update adds to a queue" {
  var board = holding(with_queue(), 2, [:right])
  expect board.update(with_queue([11, 12, 13, 14])) == :gap_moved
  expect board.slot() == Slot { lane: 1, index: 4 }
  expect dropped(board)[1] == [11, 12, 13, 14, 2]
}

test "a queue's card that's put straight down keeps its place" {
  var board = holding(with_queue(), each(11, 12, 13), [])
  expect board.update(with_queue([11, 12, 13, 14])) == :nothing
  expect dropped(board)[1] == [11, 12, 13, 14]
}

test "any step along a queue sends its own card to the back" {
  var board = holding(with_queue(), 12, [])
  expect board.handle(:step(each(:up, :down, :home, :end))) == :gap_moved
  expect dropped(board)[1] == [11, 13, 12]
  _ = board.handle(:step(:right))
  expect board.slot() == Slot { lane: 2, index: 1 }
  _ = board.handle(:step(:left))
  expect dropped(board)[1] == [11, 13, 12]
}

test "an arrow that finds no lane to go to leaves a queue's card in its place" {
  expect dropped(holding(lanes_of([[1], [11, 12]], queue: 1), 11, [:right]))[1] == [11, 12]
}

test "a gap that was stepped to a queue's end stays there, even if that's the card's own place" {
  var board = holding(with_queue(), 13, [:left, :right])
  expect board.update(with_queue([11, 12, 13, 14])) == :gap_moved
  expect dropped(board)[1] == [11, 12, 14, 13]
}

test "the arrows remember their index, whatever an update does to the queue's cards" {
  queue: List<Int> = each([11, 12, 13], [12, 13], [12, 13, 14], [])
  var board = holding(with_queue(), 2, [:right])
  _ = board.update(with_queue(queue))
  _ = board.handle(:step(:right))
  expect dropped(board)[2] == [21, 2, 22, 23]
}

test "a gap stays ahead of the chosen card when its lane becomes a queue, until the next step" {
  var board = holding(unmarked(), 2, [:right])
  expect board.update(with_queue()) == :nothing
  expect board.update(with_queue([11, 12, 13, 14])) == :nothing
  expect dropped(board)[1] == [11, 2, 12, 13, 14]
  expect board.handle(:step(:up)) == :gap_moved
  expect dropped(board)[1] == [11, 12, 13, 14, 2]
}

test "a gap stays at the end of a lane that stops being a queue, and steps on from there" {
  var board = holding(with_queue(), 2, [:right])
  expect board.update(unmarked()) == :nothing
  _ = board.handle(:step(:up))
  expect dropped(board)[1] == [11, 12, 2, 13]
}

test "a selection that's picked up in a queue starts at its end" {
  board = holding(with_queue(), 11, [], selection: [2, 11, 22])
  expect board.slot() == Slot { lane: 1, index: 2 }
  expect dropped(board)[1] == [12, 13, 2, 11, 22]
}

test "a selection with only one card on the board keeps its turn" {
  expect dropped(holding(with_queue(), 11, [], selection: [11, 11, 99]))[1] == [11, 12, 13]
}

test "a selection leaves its queue at the grabbed card's index" {
  expect dropped(holding(with_queue(), 12, [:right], selection: [2, 12]))[2] == [21, 2, 12, 22, 23]
}

test "an update that adds a lane gives the arrows the grabbed card's new index" {
  board = holding(with_queue(), 12, [], selection: [2, 12])
  lanes = with_queue([10, 11, 12, 13])

  var widened = board
  _ = widened.update(lanes + [lane_of(3, [])])
  _ = widened.handle(:step(:right))
  expect dropped(widened)[2] == [21, 22, 2, 12, 23]

  var as_wide = board
  _ = as_wide.update(lanes)
  _ = as_wide.handle(:step(:right))
  expect dropped(as_wide)[2] == [21, 2, 12, 22, 23]
}

test "an update that adds a lane leaves a selection at its queue's end" {
  var board = holding(with_queue(), 11, [:end], selection: [2, 11])
  expect board.update(lanes_of([[1, 2, 3], [11, 12, 13], [21, 22, 23], []], queue: 1)) == :nothing
  expect dropped(board)[1] == [12, 13, 2, 11]
}

test "an update that adds a lane gives back its turn to the one card that's left" {
  var board = holding(with_queue(), 11, [:end], selection: [2, 11])
  expect board.update(lanes_of([[1, 3], [11, 12, 13], [21, 22, 23], []], queue: 1)) == :gap_moved
  expect dropped(board)[1] == [11, 12, 13]
}

test "a selection's gap follows the grabbed card into a queue, and stays at its end" {
  var board = holding(with_queue(), 2, [], selection: [2, 22])
  expect board.update(lanes_of([[1, 3], [11, 2, 12, 13], [21, 22, 23]], queue: 1)) == :gap_moved
  expect dropped(board)[1] == [11, 12, 13, 2, 22]
  expect board.update(lanes_of([[1, 3, 2], [11, 12, 13, 14], [21, 22, 23]], queue: 1)) == :gap_moved
  expect dropped(board)[1] == [11, 12, 13, 14, 2, 22]
}

test "marking a selection's lane as a queue moves no gap, but the next change to its cards does" {
  var board = holding(unmarked(), 11, [], selection: [2, 11])
  expect board.update(with_queue()) == :nothing
  expect dropped(board)[1] == [2, 11, 12, 13]
  expect board.update(with_queue([11, 12, 13, 14])) == :gap_moved
  expect dropped(board)[1] == [12, 13, 14, 2, 11]
}
