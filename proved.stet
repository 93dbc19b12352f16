// Laws about several calls. This file is only here for its proofs, and users can't import it.
import ./draglists {
  Board, Event, Lane, Options, Placement, Position, Rect, Slot, is_offered_its_place,
  lands_as_shown, lands_in_place, stays_ahead, stays_in_place,
}
import ./core/geometry { is_inside }

// Whatever the user does short of letting go, a cancel leaves the lanes as they were.
fn cancel_restores<K: Key + Copy + Owned>(edit board: Board<K>, events: [Event<K>]) {
  require events.all(event => event is not :release and event is not :drop)

  claim identical(board.lanes, old board.lanes) and not board.is_dragging()

  for event in events { _ = board.handle(event) }

  _ = board.handle(:cancel)
}

// A pointer that reports the same place again changes nothing, so it can do that for ever.
fn still_pointer_changes_nothing<K: Key + Copy + Owned>(
  edit board: Board<K>,
  at: Position,
) -> ProofOnly<Bool> {
  claim result

  _ = board.handle(:move(at))
  settled = copy board
  outcome = board.handle(:move(at))
  proof_only(outcome is :nothing and identical(board, settled))
}

// Once a pointer has been to two places that are within the slack of each other, it can go back and
// forth between them for ever without moving the gap.
fn trembling_changes_nothing<K: Key + Copy + Owned>(
  edit board: Board<K>,
  here: Position,
  there: Position,
  trips: [Bool],
) -> Bool {
  require (here.x - there.x).abs() + (here.y - there.y).abs() <= board.options().slack

  claim result

  _ = board.handle(:move(here))
  _ = board.handle(:move(there))
  slot = board.slot()
  for is_here in trips {
    invariant board.is_settled_at(here) and board.is_settled_at(there) and board.slot() == slot

    if board.handle(:move(if is_here { here } else { there })) is not :nothing { return false }
  }

  board.slot() == slot
}

// Items that are let go well inside a lane that has room for them always land in it. `spot` is all
// the points within the slack of the pointer.
fn lane_with_room_takes_the_drop<K: Key + Copy + Owned>(
  edit board: Board<K>,
  at: Position,
  lane: Size,
) -> ProofOnly<Bool> {
  require lane < board.lanes.size

  claim result

  options = board.options()
  width = 2 * options.slack + 1
  spot = Rect { x: at.x - options.slack, y: at.y - options.slack, width, height: width }
  spec is_fair = board.is_let_go_by(:release)
    and board.has_room_in(lane)
    and is_inside(spot, board.frame(lane))
    and (if options.window is some(size) {
      is_inside(spot, Rect { x: 0, y: 0, width: size.width, height: size.height })
    } else {
      true
    })
    and every other in lane + 1..board.lanes.size { are_apart(spot, board.frame(other)) }

  _ = board.handle(:move(at))
  outcome = board.handle(:release)
  proof_only(not is_fair or (outcome is :dropped(move) and move.to.lane == lane))
}

spec fn are_apart(one: Rect, other: Rect) -> Bool {
  one.x + one.width <= other.x
    or other.x + other.width <= one.x
    or one.y + one.height <= other.y
    or other.y + other.height <= one.y
}

// An item that the keyboard picks up alone is offered its own place, however full its lane is.
fn one_item_is_never_stranded<K: Key + Copy + Owned>(
  edit board: Board<K>,
  lane: Size,
  index: Size,
) -> Bool {
  require not board.is_dragging()
    and lane < board.lanes.size
    and index < board.lanes[lane].items.size

  claim result

  key = copy board.lanes[lane].items[index].key
  outcome = board.handle(:pick_up(key, []))
  proof is_offered_its_place(board, lane, index)
  outcome is :picked_up and board.slot() == Slot { lane, index }
}

// An item that the keyboard picks up alone and puts down without a step leaves the lanes as they
// were last given, whatever updates came in between.
fn putting_straight_down_moves_nothing<K: Key + Copy + Owned>(
  edit board: Board<K>,
  key: K,
  updates: [(List<Lane<K>>, Options?)],
) -> ProofOnly<Bool> {
  require not board.is_dragging()

  claim result

  var given = copy board.lanes
  _ = board.handle(:pick_up(key, []))
  for (lanes, options) in updates {
    // Each update leaves the gap at the item's own place, or else ends the drag.
    invariant identical(board.lanes, given) and board.leaves_in_place(key)

    spec before = board
    _ = board.update(lanes, options) catch _ { continue }
    proof stays_in_place(before, board, key)
    given = lanes
  }

  spec held = board
  outcome = board.handle(:drop)
  if outcome is :dropped(move) {
    proof lands_in_place(held, key, move, board.lanes)
  }

  proof_only(identical(board.lanes, given))
}

// Items whose gap was stepped to just ahead of another land just ahead of it, after any update that
// keeps the number of lanes and the drag, and leaves that item in its lane with room for them.
fn gap_stays_ahead_of_the_chosen_item<K: Key + Copy + Owned>(
  edit board: Board<K>,
  chosen: K,
  lanes: List<Lane<K>>,
  options: Options?,
) -> ProofOnly<Bool> {
  claim result

  slot = board.slot() else return proof_only(true)
  spec held = board
  _ = board.update(lanes, options) catch _ { return proof_only(true) }
  spec is_fair = held.is_stepped_away()
    and held.is_gap_ahead_of(chosen, slot.lane)
    and lanes.size == held.lanes.size
    and lanes[slot.lane].items.any(item => item.key == chosen)
    and board.has_room_in(slot.lane)

  prove if is_fair { board.is_gap_ahead_of(chosen, slot.lane) } by {
    stays_ahead(held, board, slot.lane, chosen)
  }

  outcome = board.handle(:drop)
  proof_only(
    not is_fair
      or (outcome is :dropped(move) and move.to.lane == slot.lane and move.before == chosen)
  )
}

// The items land in the gap that was shown, and no other item jumps as they do.
fn drop_matches_what_was_shown<K: Key + Copy + Owned>(
  edit board: Board<K>,
  event: Event<K>,
) -> ProofOnly<Bool> {
  claim result

  shown = board.placements()
  gap = board.gap()
  spec held = board
  :dropped(move) = board.handle(event) else return proof_only(true)
  landed = board.placements()
  space = gap else return proof_only(false)
  prove every before in shown {
    every after in landed { is_as_shown(before, after, space) }
  } by {
    if before.key == after.key { lands_as_shown(held, move, board, space, before, after) }
  }

  proof_only(
    every before in shown {
      every after in landed { is_as_shown(before, after, space) }
    }
  )
}

spec fn is_as_shown<K: Key + Copy + Owned>(
  before: Placement<K>,
  after: Placement<K>,
  gap: Rect,
) -> Bool {
  if before.key != after.key { return true }
  if before.is_dragged { is_inside(after.rect, gap) } else { after.rect == before.rect }
}

// Generic code is only proved for the types that it's called with, so each law and each method that
// has claims is called here, for both kinds of key.
fn call_everything<K: Key + Copy + Owned>(
  lanes: List<Lane<K>>,
  options: Options,
  events: [Event<K>],
  at: Position,
) {
  var board = Board.new(lanes, options)
  _ = board.update(lanes, options)
  for event in events { _ = drop_matches_what_was_shown(edit board, event) }
  _ = still_pointer_changes_nothing(edit board, at)
  _ = trembling_changes_nothing(edit board, at, at, [])
  _ = lane_with_room_takes_the_drop(edit board, at, 0)
  cancel_restores(edit board, events)
  _ = one_item_is_never_stranded(edit board, 0, 0)
  key = lanes[0].items[0].key
  _ = gap_stays_ahead_of_the_chosen_item(edit board, key, lanes, options)
  _ = putting_straight_down_moves_nothing(edit board, key, [])
}

pub fn with_int_keys(lanes: List<Lane<Int>>, options: Options, events: [Event<Int>], at: Position) {
  call_everything(lanes, options, events, at)
}

pub fn with_text_keys(
  lanes: List<Lane<Text>>,
  options: Options,
  events: [Event<Text>],
  at: Position,
) {
  call_everything(lanes, options, events, at)
}
