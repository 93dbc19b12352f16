// Why a drop leaves each item where the drag showed it.
part of draglists

internal proof fn lands_as_shown<K: Key + Copy + Owned>(
  held: Board<K>,
  move: Move<K>,
  dropped: Board<K>,
  gap: Rect,
  before: Placement<K>,
  after: Placement<K>,
) {
  require held.leads_to(move, dropped.lanes) and identical(held.layout, dropped.layout)
  require held.is_gap_at(gap, move.to) and not dropped.is_dragging()
  require held.draws(before) and dropped.draws(after) and before.key == after.key

  claim if before.is_dragged { is_inside(after.rect, gap) } else { after.rect == before.rect }

  if held.gesture is :dragging(drag) {
    if before.is_dragged {
      drawing.lands_in_the_gap(
        after, gap, held.lanes, dropped.lanes, drag.load.keys, move.to, held.layout,
      )
    } else {
      prove identical(
        dropped.lanes[before.lane].items,
        lane_rules.after_drop(held.lanes, drag.load.keys, move.to, before.lane),
      )
      drawing.has_one_place(before, after, dropped.lanes, held.layout)
    }
  }
}

internal proof fn is_offered_its_place<K: Key + Copy + Owned>(
  board: Board<K>,
  lane: Size,
  index: Size,
) {
  require lane < board.lanes.size and index < board.lanes[lane].items.size
  require board.gesture is :dragging(drag)
    and drag.load.is_of(board.lanes[lane].items[index].key, [])
    and drag.steering is :keyboard(wanted)
    and wanted == drag.load.home

  claim board.slot() == Slot { lane, index }

  if board.gesture is :dragging(drag) {
    lanes = board.lanes
    keys = drag.load.keys
    key = drag.load.grabbed
    home = drag.load.home
    prove every other, item in lanes[home.lane].items {
      if item.key == key { home.lane == lane and other == index }
    } by {
      lane_rules.key_has_one_place(lanes, lane, index, home.lane, other)
    }

    prove home.lane == lane
    prove every item in lanes[lane].items[..index] { not keys.has(item.key) }
    prove home.index == index
    lane_rules.one_is_carried(lanes, keys, key, lane, index)
  }
}
