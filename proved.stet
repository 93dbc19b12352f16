// Laws about several calls. This file is only here for its proofs, and users can't import it.
import ./draglists { Board, Event, Lane, Position }

// Whatever the user does short of letting go, a cancel leaves the lanes as they were.
pub fn cancel_restores(edit board: Board<Text>, events: [Event<Text>]) {
  require events.all(event => event is not :release and event is not :drop)

  claim identical(board.lanes, old board.lanes) and not board.is_dragging()

  for event in events { _ = board.handle(event) }

  _ = board.handle(:cancel)
}

// A pointer that reports the same place again changes nothing, so it can do that for ever.
pub fn still_pointer_changes_nothing(edit board: Board<Text>, at: Position) -> ProofOnly<Bool> {
  claim result

  _ = board.handle(:move(at))
  settled = copy board
  outcome = board.handle(:move(at))
  proof_only(outcome is :nothing and identical(board, settled))
}

// Once a pointer has been to two places that are within the slack of each other, it can go back and
// forth between them for ever without moving the gap.
pub fn trembling_changes_nothing(
  edit board: Board<Text>,
  here: Position,
  there: Position,
  trips: [Bool],
) -> Bool {
  require (here.x - there.x).abs() + (here.y - there.y).abs() <= board.options().slack

  claim result

  _ = board.handle(:move(here))
  _ = board.handle(:move(there))
  slot = board.slot()
  for is_here in trips {
    invariant board.is_settled_at(here) and board.is_settled_at(there) and board.slot() == slot

    if board.handle(:move(if is_here { here } else { there })) is not :nothing { return false }
  }

  board.slot() == slot
}

// Generic code is proved for the types that it's called with. With the laws above, these
// cover Int and Text keys.
pub fn with_int_keys(first: List<Lane<Int>>, second: List<Lane<Int>>, event: Event<Int>) {
  var board = Board.new(first)
  _ = board.update(second)
  _ = board.handle(event)
}

pub fn with_text_keys(first: List<Lane<Text>>, second: List<Lane<Text>>) {
  var board = Board.new(first)
  _ = board.update(second)
}
