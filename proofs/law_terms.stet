// The terms that only the laws in proved.stet need. They're a part of draglists so that they can
// look at a board's private fields, and are never compiled.
part of draglists

// Pointers.

// A move to this point would be within the slack, or there's no pointer to move.
internal spec fn Board.is_settled_at(self, at: Point) -> Bool {
  match @gesture {
    :idle => true
    :pressed(press) => press.pointer.is_near(at, @layout.options.slack)
    :dragging(drag) => if drag.steering is :pointer(pointer, _) {
      pointer.is_near(at, @layout.options.slack)
    } else {
      true
    }
  }
}

// What is carried.

internal spec fn Board.has_grabbed(self, key: K) -> Bool {
  @gesture is :dragging(drag) and drag.load.grabbed == key
}

internal spec fn Board.carries_several(self) -> Bool {
  @gesture is :dragging(drag) and carried(@lanes, drag.load.keys).size >= 2
}

// The slot is the grabbed item's own place.
internal spec fn Board.is_own_place(self, slot: Slot) -> Bool {
  @gesture is :dragging(drag) and slot == drag.load.own_place
}

// The keyboard's gap.

// Any drag is by keyboard, carries just this item, and asks for the item's own place.
internal spec fn Board.leaves_in_place(self, key: K) -> Bool {
  :dragging(drag) = @gesture else return true
  drag.steering is :keyboard(cursor)
    and cursor.is_at(drag.load.own_place)
    and every other: K { @is_carrying(other) == (other == key) }
}

// A drag by keyboard has its gap somewhere other than the grabbed item's own place.
internal spec fn Board.is_stepped_away(self) -> Bool {
  @gesture is :dragging(drag) and drag.steering is :keyboard(_) and @slot() != drag.load.own_place
}

// The gap is in this lane, just ahead of the item with this key.
internal spec fn Board.is_gap_ahead_of(self, key: K, at: Int) -> Bool {
  :dragging(drag) = @gesture else return false
  slot = @slot() else return false
  lane = @lanes.get(at) else return false
  slot.lane == at and staying(lane, drag.load.keys).get(slot.index)?.key == key
}

// Any drag is by keyboard, and its gap has been sent to the end of this lane.
internal spec fn Board.waits_at_end_of(self, lane: Int) -> Bool {
  :dragging(drag) = @gesture else return true
  drag.steering is :keyboard(cursor) and cursor.lane == lane and cursor.is_at_end
}

// Any drag is by keyboard, and this is the index that its arrows remember.
internal spec fn Board.remembers(self, index: Int) -> Bool {
  :dragging(drag) = @gesture else return true
  drag.steering is :keyboard(cursor) and cursor.index == index
}

// Piles.

// `landed` is the lane's items after the move. This one is ahead of those that moved and was drawn
// ahead of the gap, or is behind them and was drawn behind it.
internal spec fn keeps_its_side<K: Key + Copy + Owned>(
  placed: Placement<K>,
  gap: Rect,
  move: Move<K>,
  landed: [Item<K>],
  axis: Axis,
) -> Bool {
  any index, item in landed {
    item.key == placed.key
      and if index < move.to.index {
        is_wholly_before(placed.rect, gap, axis)
      } else {
        index >= move.to.index + move.keys.size and is_wholly_before(gap, placed.rect, axis)
      }
  }
}
