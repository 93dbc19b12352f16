// The steps of proofs that have to look at a board's private fields.
part of draglists

internal proof fn lands_as_shown<K: Key + Copy + Owned>(
  held: Board<K>,
  move: Move<K>,
  dropped: Board<K>,
  gap: Rect,
  before: Placement<K>,
  after: Placement<K>,
) {
  require held.leads_to(move, dropped.lanes) and identical(held.layout, dropped.layout)
  require held.is_gap_at(gap, move.to) and not held.has_pile() and not dropped.is_dragging()
  require held.draws(before) and dropped.draws(after) and before.key == after.key

  claim if before.is_dragged { is_inside(after.rect, gap) } else { after.rect == before.rect }

  if held.gesture is :dragging(drag) {
    if before.is_dragged {
      drawing.lands_in_the_gap(
        after, gap, held.lanes, dropped.lanes, drag.load.keys, move.to, held.layout,
      )
    } else {
      drawing.has_one_place(before, after, dropped.lanes, held.layout)
    }
  }
}

// Only one item has the grabbed key, so the one that rests is the one that the load measured.
internal proof fn pile_gap_fits<K: Key + Copy + Owned>(
  held: Board<K>,
  canceled: Board<K>,
  slot: Slot,
  gap: Rect,
  rested: Placement<K>,
) {
  require held.has_pile() and held.is_gap_at(gap, slot) and held.has_grabbed(rested.key)
  require identical(held.lanes, canceled.lanes) and identical(held.layout, canceled.layout)
  require not canceled.is_dragging() and canceled.draws(rested)

  claim are_equally_long(gap, rested.rect, held.options().axis)
  claim if held.is_own_place(slot) { gap == rested.rect }

  if held.gesture is :dragging(drag) {
    (lanes, at) = (held.lanes, rested.lane)
    if lanes[at].items.find_where(item => item.key == rested.key) is some(index) {
      has_key_only_at(lanes, at, index)
      drawing.carried_order(lanes, drag.load.keys, at, index)
      lane_rules.key_is_carried_once(lanes, drag.load.keys, rested.key)
      drawing.own_place_is_at_rest(drag.load, lanes, held.options())
    }
  }
}

internal proof fn pile_lands_as_shown<K: Key + Copy + Owned>(
  held: Board<K>,
  move: Move<K>,
  after: [Lane<K>],
  gap: Rect,
  placed: Placement<K>,
) {
  require held.has_pile() and held.leads_to(move, after) and held.is_gap_at(gap, move.to)
  require held.draws(placed) and not placed.is_dragged and placed.lane == move.to.lane

  claim keeps_its_side(placed, gap, move, after[move.to.lane].items, held.options().axis)

  if held.gesture is :dragging(drag) {
    drawing.is_clear_of_the_gap(placed, gap, move.to, drag.load, held.lanes, held.layout)
  }
}

internal proof fn is_offered_its_place<K: Key + Copy + Owned>(
  board: Board<K>,
  lane: Size,
  index: Size,
) {
  require lane < board.lanes.size and index < board.lanes[lane].items.size
  require board.gesture is :dragging(drag)
    and drag.load.is_of(board.lanes[lane].items[index].key, [])
    and drag.steering is :keyboard(cursor)
    and cursor.is_initial(drag.load)

  claim board.slot() == Slot { lane, index }

  carries_one(board, board.lanes[lane].items[index].key)
  if board.gesture is :dragging(drag) {
    own_place_is_at(board, lane, index)
    lane_rules.one_is_carried(board.lanes, drag.load.keys, drag.load.grabbed, lane, index)
  }
}

// Only one item has the key, so a drag of just that key keeps its turn in a queue.
internal proof fn carries_one<K: Key + Copy + Owned>(board: Board<K>, key: K) {
  require every other: K {
    if board.is_carrying(other) { other == key }
  }

  claim not board.carries_several()

  if board.gesture is :dragging(drag) {
    items = carried(board.lanes, drag.load.keys)
    lane_rules.key_is_carried_once(board.lanes, drag.load.keys, key)
    prove every item in items { item.key == key }
    prove if items.size >= 2 { items[0].key == key and items[1].key == key }
  }
}

// Only one item has the grabbed key, so its own place is in the lane that holds it.
internal proof fn own_place_is_in<K: Key + Copy + Owned>(board: Board<K>, lane: Size, key: K) {
  require board.has_grabbed(key) and lane < board.lanes.size
  require board.lanes[lane].items.any(item => item.key == key)

  claim board.gesture is :dragging(drag) and drag.load.own_place.lane == lane

  if board.lanes[lane].items.find_where(item => item.key == key) is some(index) {
    own_place_is_at(board, lane, index)
  }
}

// If an update leaves a lane with the same keys, the same ones stay in it, so each of its slots
// means what it did.
proof fn same_keys_keep_slots<K: Key + Copy + Owned>(held: Board<K>, updated: Board<K>, at: Size) {
  require updated.resumes(held) and at < held.lanes.size and at < updated.lanes.size
  require keys_of(updated.lanes[at].items) == keys_of(held.lanes[at].items)

  claim if held.gesture is :dragging(drag) and updated.gesture is :dragging(next) {
    keys_of(staying(updated.lanes[at], next.load.keys))
        == keys_of(staying(held.lanes[at], drag.load.keys))
      and (drag.load.own_place.lane != at or next.load.own_place == drag.load.own_place)
  }

  if held.gesture is :dragging(drag) and updated.gesture is :dragging(next) {
    old_items = held.lanes[at].items
    lane_rules.same_ones_stay(old_items, drag.load.keys, updated.lanes[at].items, next.load.keys)
    key = drag.load.grabbed
    if drag.load.own_place.lane == at
        and old_items.find_where(item => item.key == key) is some(index) {
      own_place_is_at(held, at, index)
      own_place_is_at(updated, at, index)
    }
  }
}

// Only one item has the grabbed key, so the load's `own_place` is that item's slot.
proof fn own_place_is_at<K: Key + Copy + Owned>(board: Board<K>, lane: Size, index: Size) {
  require lane < board.lanes.size and index < board.lanes[lane].items.size
  require board.gesture is :dragging(drag)
    and drag.load.grabbed == board.lanes[lane].items[index].key

  claim board.gesture is :dragging(drag)
    and drag.load.own_place.lane == lane
    and drag.load.own_place.index
      == board.lanes[lane].items[..index].count(item => not drag.load.keys.has(item.key))

  has_key_only_at(board.lanes, lane, index)
}

proof fn has_key_only_at<K: Key + Copy + Owned>(lanes: [Lane<K>], lane: Size, index: Size) {
  require are_keys_unique(lanes) and lane < lanes.size and index < lanes[lane].items.size

  claim every at, each in lanes {
    every other, item in each.items {
      if item.key == lanes[lane].items[index].key { at == lane and other == index }
    }
  } by {
    if item.key == lanes[lane].items[index].key {
      lane_rules.key_has_one_place(lanes, lane, index, at, other)
    }
  }
}

internal proof fn stays_in_place<K: Key + Copy + Owned>(held: Board<K>, updated: Board<K>, key: K) {
  require updated.resumes(held) and held.leaves_in_place(key)

  claim updated.leaves_in_place(key)

  carries_one(updated, key)
  if held.gesture is :dragging(drag) and updated.lanes.size == held.lanes.size {
    at = drag.load.own_place.lane
    items = held.lanes[at].items
    if keys_of(updated.lanes[at].items) == keys_of(items) {
      same_keys_keep_slots(held, updated, at)
    } else if items.find_where(item => item.key == drag.load.grabbed) is some(index) {
      own_place_is_at(held, at, index)
    }
  }
}

internal proof fn stays_ahead<K: Key + Copy + Owned>(
  held: Board<K>,
  updated: Board<K>,
  at: Size,
  key: K,
) {
  require updated.resumes(held) and updated.lanes.size == held.lanes.size
  require held.is_stepped_away() and held.is_gap_ahead_of(key, at)
  require updated.has_room_in(at) and updated.lanes[at].items.any(item => item.key == key)

  claim updated.is_gap_ahead_of(key, at)

  if held.gesture is :dragging(drag) and drag.steering is :keyboard(from) {
    rest = staying(held.lanes[at], drag.load.keys)
    prove from.lane == at and from.index < rest.size and rest[from.index].key == key
    if keys_of(updated.lanes[at].items) == keys_of(held.lanes[at].items) {
      same_keys_keep_slots(held, updated, at)
    }
  }
}

internal proof fn lands_in_place<K: Key + Copy + Owned>(
  held: Board<K>,
  key: K,
  move: Move<K>,
  after: [Lane<K>],
) {
  require held.leaves_in_place(key) and held.leads_to(move, after)

  claim identical(after, held.lanes)

  if held.gesture is :dragging(drag) {
    lanes = held.lanes
    lane = drag.load.own_place.lane
    if lanes[lane].items.find_where(item => item.key == key) is some(index) {
      own_place_is_at(held, lane, index)
      prove every at, each in lanes {
        every other, item in each.items {
          drag.load.keys.has(item.key) == (at == lane and other == index)
        }
      } by {
        if item.key == key { lane_rules.key_has_one_place(lanes, lane, index, at, other) }
      }

      lane_rules.moving_in_place_changes_nothing(lanes, after, drag.load.keys, move.to)
    }
  }
}

// Only one item has the grabbed key, so the one that's drawn is the one that the load measured.
proof fn is_under_the_pointer<K: Key + Copy + Owned>(board: Board<K>, placed: Placement<K>) {
  require board.draws(placed)

  claim board.keeps_hold_of(placed)

  if board.gesture is :dragging(drag) and placed.key == drag.load.grabbed {
    lanes = board.lanes
    own_lane = drag.load.own_place.lane
    lane_rules.key_is_carried_once(lanes, drag.load.keys, placed.key)
    prove every index, item in lanes[own_lane].items {
      every other_index, other in lanes[placed.lane].items {
        if item.key == other.key { own_lane == placed.lane }
      }
    } by {
      lane_rules.key_has_one_place(lanes, own_lane, index, placed.lane, other_index)
    }
  }
}
