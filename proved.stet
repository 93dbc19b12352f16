// Laws about several calls. This file is only here for its proofs, and users can't import it.
import ./draglists { Board, Event, Lane, Options, Placement, Position, Rect, lands_as_shown }
import ./core/geometry { is_inside }

// Whatever the user does short of letting go, a cancel leaves the lanes as they were.
fn cancel_restores<K: Key + Copy + Owned>(edit board: Board<K>, events: [Event<K>]) {
  require events.all(event => event is not :release and event is not :drop)

  claim identical(board.lanes, old board.lanes) and not board.is_dragging()

  for event in events { _ = board.handle(event) }

  _ = board.handle(:cancel)
}

// A pointer that reports the same place again changes nothing, so it can do that for ever.
fn still_pointer_changes_nothing<K: Key + Copy + Owned>(
  edit board: Board<K>,
  at: Position,
) -> ProofOnly<Bool> {
  claim result

  _ = board.handle(:move(at))
  settled = copy board
  outcome = board.handle(:move(at))
  proof_only(outcome is :nothing and identical(board, settled))
}

// Once a pointer has been to two places that are within the slack of each other, it can go back and
// forth between them for ever without moving the gap.
fn trembling_changes_nothing<K: Key + Copy + Owned>(
  edit board: Board<K>,
  here: Position,
  there: Position,
  trips: [Bool],
) -> Bool {
  require (here.x - there.x).abs() + (here.y - there.y).abs() <= board.options().slack

  claim result

  _ = board.handle(:move(here))
  _ = board.handle(:move(there))
  slot = board.slot()
  for is_here in trips {
    invariant board.is_settled_at(here) and board.is_settled_at(there) and board.slot() == slot

    if board.handle(:move(if is_here { here } else { there })) is not :nothing { return false }
  }

  board.slot() == slot
}

// The items land in the gap that was shown, and no other item jumps as they do.
fn drop_matches_what_was_shown<K: Key + Copy + Owned>(
  edit board: Board<K>,
  event: Event<K>,
) -> ProofOnly<Bool> {
  claim result

  shown = board.placements()
  gap = board.gap()
  spec held = board
  :dropped(move) = board.handle(event) else return proof_only(true)
  landed = board.placements()
  space = gap else return proof_only(false)
  prove every before in shown {
    every after in landed { is_as_shown(before, after, space) }
  } by {
    if before.key == after.key { lands_as_shown(held, move, board, space, before, after) }
  }

  proof_only(
    every before in shown {
      every after in landed { is_as_shown(before, after, space) }
    }
  )
}

spec fn is_as_shown<K: Key + Copy + Owned>(
  before: Placement<K>,
  after: Placement<K>,
  gap: Rect,
) -> Bool {
  if before.key != after.key { return true }
  if before.is_dragged { is_inside(after.rect, gap) } else { after.rect == before.rect }
}

// Generic code is only proved for the types that it's called with, so each law and each method that
// has claims is called here, for both kinds of key.
fn call_everything<K: Key + Copy + Owned>(
  lanes: List<Lane<K>>,
  options: Options,
  events: [Event<K>],
  at: Position,
) {
  var board = Board.new(lanes, options)
  _ = board.update(lanes, options)
  for event in events { _ = drop_matches_what_was_shown(edit board, event) }
  _ = still_pointer_changes_nothing(edit board, at)
  _ = trembling_changes_nothing(edit board, at, at, [])
  cancel_restores(edit board, events)
}

pub fn with_int_keys(lanes: List<Lane<Int>>, options: Options, events: [Event<Int>], at: Position) {
  call_everything(lanes, options, events, at)
}

pub fn with_text_keys(
  lanes: List<Lane<Text>>,
  options: Options,
  events: [Event<Text>],
  at: Position,
) {
  call_everything(lanes, options, events, at)
}
