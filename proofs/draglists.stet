// The steps of proofs that have to look at a board's private fields.
part of draglists

internal proof fn lands_as_shown<K: Key + Copy + Owned>(
  held: Board<K>,
  move: Move<K>,
  dropped: Board<K>,
  gap: Rect,
  before: Placement<K>,
  after: Placement<K>,
) {
  require held.leads_to(move, dropped.lanes) and identical(held.layout, dropped.layout)
  require held.is_gap_at(gap, move.to) and not dropped.is_dragging()
  require held.draws(before) and dropped.draws(after) and before.key == after.key

  claim if before.is_dragged { is_inside(after.rect, gap) } else { after.rect == before.rect }

  if held.gesture is :dragging(drag) {
    if before.is_dragged {
      drawing.lands_in_the_gap(
        after, gap, held.lanes, dropped.lanes, drag.load.keys, move.to, held.layout,
      )
    } else {
      drawing.has_one_place(before, after, dropped.lanes, held.layout)
    }
  }
}

internal proof fn is_offered_its_place<K: Key + Copy + Owned>(
  board: Board<K>,
  lane: Size,
  index: Size,
) {
  require lane < board.lanes.size and index < board.lanes[lane].items.size
  require board.gesture is :dragging(drag)
    and drag.load.is_of(board.lanes[lane].items[index].key, [])
    and drag.steering is :keyboard(wanted)
    and wanted == drag.load.home

  claim board.slot() == Slot { lane, index }

  if board.gesture is :dragging(drag) {
    lanes = board.lanes
    keys = drag.load.keys
    key = drag.load.grabbed
    home = drag.load.home
    prove every other, item in lanes[home.lane].items {
      if item.key == key { home.lane == lane and other == index }
    } by {
      lane_rules.key_has_one_place(lanes, lane, index, home.lane, other)
    }

    lane_rules.one_is_carried(lanes, keys, key, lane, index)
  }
}

// Only one item has the grabbed key, so the one that's drawn is the one that the load measured.
proof fn is_under_the_pointer<K: Key + Copy + Owned>(board: Board<K>, placed: Placement<K>) {
  require board.draws(placed)

  claim board.keeps_hold_of(placed)

  if board.gesture is :dragging(drag) and placed.key == drag.load.grabbed {
    lanes = board.lanes
    home = drag.load.home.lane
    lane_rules.key_is_carried_once(lanes, drag.load.keys, placed.key)
    prove every index, item in lanes[home].items {
      every other_index, other in lanes[placed.lane].items {
        if item.key == other.key { home == placed.lane }
      }
    } by {
      lane_rules.key_has_one_place(lanes, home, index, placed.lane, other_index)
    }
  }
}
