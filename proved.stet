// Laws about several calls. This file is only here for its proofs, and users can't import it.
//
// A law is a function that makes the real calls. Most return whether the law held, and claim that
// it always does, whatever their arguments are. Where a law has conditions, it holds trivially
// outside them: it returns true early, or names them `applies` and ends with `not applies or …`.
//
// The laws' terms are in definitions.stet and proofs/law_terms.stet. A `proof` or `prove` line is
// only a hint for the prover, and the lemmas that those cite are in proofs/draglists.stet.
import ./draglists {
  Board, Event, Lane, Options, Position, Rect, Slot, Step, carries_one, own_place_is_in,
  is_offered_its_place, keeps_its_side, pile_gap_fits, pile_lands_as_shown, lands_as_shown,
  lands_in_place, stays_ahead, stays_in_place,
}
import ./core/geometry { are_equally_long, is_inside }
import ./core/keyboard { is_across }

// Whatever the user does short of letting go, a cancel leaves the lanes as they were.
fn cancel_restores<K: Key + Copy + Owned>(edit board: Board<K>, events: [Event<K>]) {
  require events.all(event => event is not :release and event is not :drop)

  claim identical(board.lanes, old board.lanes) and not board.is_dragging()

  for event in events { _ = board.handle(event) }

  _ = board.handle(:cancel)
}

// A pointer that reports the same place again changes nothing, so it can do that for ever.
fn still_pointer_changes_nothing<K: Key + Copy + Owned>(
  edit board: Board<K>,
  at: Position,
) -> ProofOnly<Bool> {
  claim result

  _ = board.handle(:move(at))
  settled = copy board
  outcome = board.handle(:move(at))
  proof_only(outcome is :nothing and identical(board, settled))
}

// Once a pointer has been to two places that are within the slack of each other, it can go back and
// forth between them for ever without moving the gap.
fn trembling_changes_nothing<K: Key + Copy + Owned>(
  edit board: Board<K>,
  here: Position,
  there: Position,
  trips: [Bool],
) -> Bool {
  require (here.x - there.x).abs() + (here.y - there.y).abs() <= board.options().slack

  claim result

  _ = board.handle(:move(here))
  _ = board.handle(:move(there))
  slot = board.slot()
  for is_here in trips {
    invariant board.is_settled_at(here) and board.is_settled_at(there) and board.slot() == slot

    if board.handle(:move(if is_here { here } else { there })) is not :nothing { return false }
  }

  board.slot() == slot
}

// Items that are let go well inside a lane that has room for them always land in it, and land last
// if it's a queue. `spot` is all the points within the slack of the pointer.
fn lane_with_room_takes_the_drop<K: Key + Copy + Owned>(
  edit board: Board<K>,
  at: Position,
  lane: Size,
) -> ProofOnly<Bool> {
  require lane < board.lanes.size

  claim result

  options = board.options()
  width = 2 * options.slack + 1
  spot = Rect { x: at.x - options.slack, y: at.y - options.slack, width, height: width }
  spec applies = board.is_let_go_by(:release)
    and board.has_room_in(lane)
    and is_inside(spot, board.frame(lane))
    and (if options.window is some(size) {
      is_inside(spot, Rect { x: 0, y: 0, width: size.width, height: size.height })
    } else {
      true
    })
    and every other in lane + 1..board.lanes.size { are_apart(spot, board.frame(other)) }

  spec is_queue = board.lanes[lane].is_queue
  _ = board.handle(:move(at))
  outcome = board.handle(:release)
  proof_only(
    not applies
      or (outcome is :dropped(move)
        and move.to.lane == lane
        and (move.before is none or not is_queue))
  )
}

spec fn are_apart(one: Rect, other: Rect) -> Bool {
  one.x + one.width <= other.x
    or other.x + other.width <= one.x
    or one.y + one.height <= other.y
    or other.y + other.height <= one.y
}

// Items that are stepped into a queue, or along it, land after every item that's there if it has
// room. That's still so after any updates that keep the number of lanes and leave it a queue.
fn stepping_never_jumps_a_queue<K: Key + Copy + Owned>(
  edit board: Board<K>,
  step: Step,
  lane: Size,
  updates: [(List<Lane<K>>, Options?)],
) -> ProofOnly<Bool> {
  require lane < board.lanes.size and board.lanes[lane].is_queue

  claim result

  // An arrow across either leaves the lane that it starts in, or does nothing.
  spec is_leaving = board.is_asked_for(lane) and is_across(step, board.options().axis)
  _ = board.handle(:step(step))
  spec has_joined = board.is_let_go_by(:drop) and board.is_asked_for(lane) and not is_leaving

  for (lanes, options) in updates {
    invariant lane < board.lanes.size
    invariant if has_joined { board.waits_at_end_of(lane) }

    if lanes.size != board.lanes.size or not lanes[lane].is_queue { return proof_only(true) }
    _ = board.update(lanes, options) catch _ { continue }
  }

  spec applies = has_joined and board.has_room_in(lane)
  outcome = board.handle(:drop)
  proof_only(
    not applies or (outcome is :dropped(move) and move.to.lane == lane and move.before is none)
  )
}

// Items that wait at a queue's end go on to an ordinary lane at the index that the arrows
// remembered, or at its end if it's shorter. That's so after any updates that keep the number of
// lanes and leave the queue a queue.
fn a_busy_queue_keeps_the_place<K: Key + Copy + Owned>(
  edit board: Board<K>,
  lane: Size,
  index: Size,
  updates: [(List<Lane<K>>, Options?)],
  step: Step,
) -> ProofOnly<Bool> {
  require lane < board.lanes.size

  claim result

  spec is_waiting = board.waits_at_end_of(lane) and board.remembers(index)
  for (lanes, options) in updates {
    invariant lane < board.lanes.size
    invariant if is_waiting { board.waits_at_end_of(lane) and board.remembers(index) }

    if lanes.size != board.lanes.size or not lanes[lane].is_queue { return proof_only(true) }
    _ = board.update(lanes, options) catch _ { continue }
  }

  _ = board.handle(:step(step))
  :dropped(move) = board.handle(:drop) else return proof_only(true)
  spec applies = is_waiting and move.to.lane != lane and not board.lanes[move.to.lane].is_queue
  proof_only(
    not applies or move.to.index == index or (move.to.index < index and move.before is none)
  )
}

// Two or more items that the keyboard picks up by one in a queue, and puts down without a step,
// land after every item that stays there if it has room. That's still so after any updates that
// leave the grabbed item in that queue, and two or more to carry.
fn a_selection_never_jumps_its_queue<K: Key + Copy + Owned>(
  edit board: Board<K>,
  key: K,
  selection: List<K>,
  lane: Size,
  updates: [(List<Lane<K>>, Options?)],
) -> ProofOnly<Bool> {
  require not board.is_dragging()

  claim result

  if not is_queued_in(board.lanes, lane, key) { return proof_only(true) }
  _ = board.handle(:pick_up(key, selection))
  proof own_place_is_in(board, lane, key)
  spec var are_several = board.carries_several()
  for (lanes, options) in updates {
    invariant board.has_grabbed(key)
    invariant if are_several { board.waits_at_end_of(lane) }

    if not is_queued_in(lanes, lane, key) { return proof_only(true) }
    _ = board.update(lanes, options) catch _ { continue }
    proof own_place_is_in(board, lane, key)
    spec are_several = are_several and board.carries_several()
  }

  spec applies = are_several and board.has_room_in(lane)
  outcome = board.handle(:drop)
  proof_only(
    not applies or (outcome is :dropped(move) and move.to.lane == lane and move.before is none)
  )
}

fn is_queued_in<K: Key + Copy + Owned>(lanes: [Lane<K>], at: Size, key: K) -> Bool {
  lane = lanes.get(at) else return false
  lane.is_queue and lane.items.any(item => item.key == key)
}

// An item that the keyboard picks up alone is offered its own place, however full its lane is.
fn one_item_is_never_stranded<K: Key + Copy + Owned>(
  edit board: Board<K>,
  lane: Size,
  index: Size,
) -> Bool {
  require not board.is_dragging()
    and lane < board.lanes.size
    and index < board.lanes[lane].items.size

  claim result

  key = copy board.lanes[lane].items[index].key
  outcome = board.handle(:pick_up(key, []))
  proof is_offered_its_place(board, lane, index)
  outcome is :picked_up and board.slot() == Slot { lane, index }
}

// An item that the keyboard picks up alone and puts down without a step leaves the lanes as they
// were last given, whatever updates came in between.
fn putting_straight_down_moves_nothing<K: Key + Copy + Owned>(
  edit board: Board<K>,
  key: K,
  updates: [(List<Lane<K>>, Options?)],
) -> ProofOnly<Bool> {
  require not board.is_dragging()

  claim result

  var given = copy board.lanes
  _ = board.handle(:pick_up(key, []))
  proof carries_one(board, key)
  for (lanes, options) in updates {
    // Each update leaves the gap at the item's own place, or else ends the drag.
    invariant identical(board.lanes, given) and board.leaves_in_place(key)

    spec before = board
    _ = board.update(lanes, options) catch _ { continue }
    proof stays_in_place(before, board, key)
    given = lanes
  }

  spec held = board
  outcome = board.handle(:drop)
  if outcome is :dropped(move) {
    proof lands_in_place(held, key, move, board.lanes)
  }

  proof_only(identical(board.lanes, given))
}

// Items whose gap was stepped to just ahead of another land just ahead of it, after any update that
// keeps the number of lanes and the drag, and leaves that item in its lane with room for them.
fn gap_stays_ahead_of_the_chosen_item<K: Key + Copy + Owned>(
  edit board: Board<K>,
  chosen: K,
  lanes: List<Lane<K>>,
  options: Options?,
) -> ProofOnly<Bool> {
  claim result

  slot = board.slot() else return proof_only(true)
  spec held = board
  _ = board.update(lanes, options) catch _ { return proof_only(true) }
  spec applies = held.is_stepped_away()
    and held.is_gap_ahead_of(chosen, slot.lane)
    and lanes.size == held.lanes.size
    and lanes[slot.lane].items.any(item => item.key == chosen)
    and board.has_room_in(slot.lane)

  prove if applies { board.is_gap_ahead_of(chosen, slot.lane) } by {
    stays_ahead(held, board, slot.lane, chosen)
  }

  outcome = board.handle(:drop)
  proof_only(
    not applies
      or (outcome is :dropped(move) and move.to.lane == slot.lane and move.before == chosen)
  )
}

// Items that aren't a pile land in the gap that was shown, and no other item jumps as they do. The
// indexes choose any item as it was shown, and any as it landed.
fn drop_matches_what_was_shown<K: Key + Copy + Owned>(
  edit board: Board<K>,
  event: Event<K>,
  shown_index: Size,
  landed_index: Size,
) -> ProofOnly<Bool> {
  claim result

  if board.pile_size() is not none { return proof_only(true) }
  shown = board.placements()
  gap = board.gap()
  spec held = board
  :dropped(move) = board.handle(event) else return proof_only(true)
  landed = board.placements()
  space = gap else return proof_only(false)
  before = shown.get(shown_index) else return proof_only(true)
  after = landed.get(landed_index) else return proof_only(true)
  if before.key != after.key { return proof_only(true) }

  proof lands_as_shown(held, move, board, space, before, after)
  proof_only(
    if before.is_dragged { is_inside(after.rect, space) } else { after.rect == before.rect }
  )
}

// A pile's gap is as long as the grabbed item, and at that item's own place it's exactly where the
// item rests, which a cancel shows. The index chooses any item.
fn pile_gap_stands_for_the_grabbed_item<K: Key + Copy + Owned>(
  edit board: Board<K>,
  index: Size,
) -> ProofOnly<Bool> {
  claim result

  if board.pile_size() is none { return proof_only(true) }
  slot = board.slot() else return proof_only(true)
  gap = board.gap() else return proof_only(false)
  spec held = board
  _ = board.handle(:cancel)
  rested = board.placements()
  item = rested.get(index) else return proof_only(true)
  spec applies = held.has_grabbed(item.key)
  spec stands_for_it = are_equally_long(gap, item.rect, held.options().axis)
    and (gap == item.rect or not held.is_own_place(slot))

  prove if applies { stands_for_it } by { pile_gap_fits(held, board, slot, gap, item) }
  proof_only(not applies or stands_for_it)
}

// A pile lands between the items that were drawn on either side of its gap. That all of it lands
// there, in order, is claimed by `handle`. The index chooses any item.
fn pile_lands_between_its_neighbors<K: Key + Copy + Owned>(
  edit board: Board<K>,
  event: Event<K>,
  index: Size,
) -> ProofOnly<Bool> {
  claim result

  if board.pile_size() is none { return proof_only(true) }
  shown = board.placements()
  gap = board.gap()
  axis = board.options().axis
  spec held = board
  :dropped(move) = board.handle(event) else return proof_only(true)
  space = gap else return proof_only(false)
  neighbor = shown.get(index) else return proof_only(true)
  if neighbor.lane != move.to.lane or neighbor.is_dragged { return proof_only(true) }

  proof pile_lands_as_shown(held, move, board.lanes, space, neighbor)
  proof_only(keeps_its_side(neighbor, space, move, board.lanes[move.to.lane].items, axis))
}

// Generic code is only proved for the types that it's called with, so each law and each method that
// has claims is called here, for both kinds of key.
fn call_everything<K: Key + Copy + Owned>(
  lanes: List<Lane<K>>,
  options: Options,
  events: [Event<K>],
  at: Position,
) {
  var board = Board.new(lanes, options)
  _ = board.update(lanes, options)
  _ = board.scroll_requests(16ms)
  for event in events { _ = drop_matches_what_was_shown(edit board, event, 0, 0) }
  for event in events { _ = pile_lands_between_its_neighbors(edit board, event, 0) }
  _ = pile_gap_stands_for_the_grabbed_item(edit board, 0)
  _ = still_pointer_changes_nothing(edit board, at)
  _ = trembling_changes_nothing(edit board, at, at, [])
  _ = lane_with_room_takes_the_drop(edit board, at, 0)
  _ = stepping_never_jumps_a_queue(edit board, :end, 0, [])
  _ = a_busy_queue_keeps_the_place(edit board, 0, 0, [], :right)
  cancel_restores(edit board, events)
  _ = one_item_is_never_stranded(edit board, 0, 0)
  key = lanes[0].items[0].key
  _ = gap_stays_ahead_of_the_chosen_item(edit board, key, lanes, options)
  _ = putting_straight_down_moves_nothing(edit board, key, [])
  _ = a_selection_never_jumps_its_queue(edit board, key, [], 0, [])
}

pub fn with_int_keys(lanes: List<Lane<Int>>, options: Options, events: [Event<Int>], at: Position) {
  call_everything(lanes, options, events, at)
}

pub fn with_text_keys(
  lanes: List<Lane<Text>>,
  options: Options,
  events: [Event<Text>],
  at: Position,
) {
  call_everything(lanes, options, events, at)
}
