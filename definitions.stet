// The claims in draglists.stet are written in terms of these definitions, which are never compiled.
// They're in the order of the methods that use them. Terms that only the laws in proved.stet need
// are in proofs/law_terms.stet.
part of draglists

// For `new` and `update`.

// No key is repeated, and the items would fit in one lane.
pub spec fn are_valid<K: Key + Copy + Owned>(lanes: [Lane<K>], options: Options) -> Bool {
  length = max(0, length_of(all_items(lanes), options.spacing) - options.spacing)
  are_keys_unique(lanes) and length + 2 * options.padding <= 1_000_000_000
}

// The gesture in `before` goes on over these lanes if its item is in them. A drag keeps the carried
// items that are left, and gains none.
pub spec fn Board.resumes(self, before: Board<K>) -> Bool {
  match before.gesture {
    :idle => @gesture is :idle
    :pressed(press) => if is_on_board(@lanes, press.key) {
      identical(@gesture, before.gesture)
    } else {
      @gesture is :idle
    }
    :dragging(drag) => {
      if not is_on_board(@lanes, drag.load.grabbed) { return @gesture is :idle }
      :dragging(next) = @gesture else return false
      is_steered = if drag.steering is :keyboard(from) {
        next.steering is :keyboard(to)
          and keyboard.is_resumed(from, to, before.lanes, drag.load, @lanes, next.load)
      } else {
        identical(next.steering, drag.steering)
      }

      is_steered and next.load.grabbed == drag.load.grabbed and every key: K {
        @is_carrying(key) == (before.is_carrying(key) and is_on_board(@lanes, key))
      }
    }
  }
}

pub spec fn Board.is_carrying(self, key: K) -> Bool {
  @gesture is :dragging(drag) and drag.load.keys.has(key) and is_on_board(@lanes, key)
}

// For `handle`: a press, and the start, the course and the end of a drag.

pub spec fn Board.is_pressed_at(self, at: Point, selection: [K]) -> Bool {
  match @gesture {
    :idle => every key: K { not drawing.is_showing_at(at, key, @lanes, @layout) }
    :pressed(press) => drawing.is_showing_at(at, press.key, @lanes, @layout)
      and press.selection == selection
      and press.pointer.aim == at
      and @rests_at(press.key, at.x - press.pointer.grip.x, at.y - press.pointer.grip.y)
    :dragging(_) => false
  }
}

// Between drags, this is the corner of the item with this key.
spec fn Board.rests_at(self, key: K, x: Int, y: Int) -> Bool {
  any at, lane in @lanes {
    any index, item in lane.items {
      item.key == key
        and @layout.is_corner(x, y, at, length_of(lane.items[..index], @layout.options.spacing))
    }
  }
}

// A press lasts, unchanged, until it's released, canceled or turned into a drag.
pub spec fn Board.keeps_press_of(self, before: Board<K>, event: Event<K>) -> Bool {
  is_over = event is :release | :cancel or before.is_lifted_by(event)
  if before.gesture is :pressed(_) and not is_over {
    identical(@gesture, before.gesture)
  } else {
    @gesture is not :pressed(_)
  }
}

pub spec fn Board.is_lifted_by(self, event: Event<K>) -> Bool {
  match event {
    :pick_up(key, _) => @gesture is not :dragging(_) and is_on_board(@lanes, key)
    :move(at) =>
      @gesture is :pressed(press) and not press.pointer.is_near(at, @layout.options.slack)
    else => false
  }
}

// `after` is dragging what the event picked up, and is steered by whatever sent it.
pub spec fn Board.lifts(self, event: Event<K>, after: Board<K>) -> Bool {
  :dragging(drag) = after.gesture else return false
  match event {
    :pick_up(key, selection) => drag.load.is_of(key, selection)
      and drag.steering is :keyboard(cursor)
      and cursor.is_initial(drag.load)
    :move(at) => @gesture is :pressed(press)
      and drag.load.is_of(press.key, press.selection)
      and drag.steering is :pointer(pointer, _)
      and pointer.at == at
      and pointer.aim == at
      and pointer.grip == press.pointer.grip
    else => false
  }
}

// `after` is dragging the same items, and the event has steered them as it should.
pub spec fn Board.carries_on(self, event: Event<K>, after: Board<K>) -> Bool {
  :dragging(drag) = @gesture else return false
  :dragging(next) = after.gesture else return false
  identical(next.load, drag.load) and match (drag.steering, event) {
    (:keyboard(from), :step(step)) => next.steering is :keyboard(to)
      and keyboard.is_step(from, to, step, drag.load.targets, @layout)
    (:pointer(from, _), :move(at)) => next.steering is :pointer(to, _)
      and to.at == at
      and to.grip == from.grip
      and to.aim == if from.is_near(at, @layout.options.slack) { from.aim } else { at }
    (:pointer(from, trail), :scrolled(_)) => next.steering is :pointer(to, next_trail)
      and identical(to, from)
      and next_trail.has_same_start(trail)
    else => identical(next.steering, drag.steering)
  }
}

pub spec fn Board.is_change_reported(self, before: Board<K>, outcome: Outcome<K>) -> Bool {
  if @slot() == before.slot() { outcome is :nothing } else { outcome is :gap_moved }
}

// What the report names is scrolled as it says, and everything else as it was.
pub spec fn Board.has_recorded(self, scroll: Scroll, before: Board<K>) -> Bool {
  window = if scroll is :window(corner) { corner } else { before.window_scroll() }
  @window_scroll() == window and @lanes.size == before.lanes.size and every lane in 0..@lanes.size {
    if scroll is :lane(scrolled, offset) and scrolled == lane {
      @lane_scroll(lane) == offset
    } else {
      @lane_scroll(lane) == before.lane_scroll(lane)
    }
  }
}

pub spec fn Board.is_ended_by(self, event: Event<K>) -> Bool {
  :dragging(drag) = @gesture else return false
  @is_let_go_by(event)
    or event is :cancel
    or (event is :press(_, _) and drag.steering is :keyboard(_))
}

pub spec fn Board.is_let_go_by(self, event: Event<K>) -> Bool {
  :dragging(drag) = @gesture else return false
  match drag.steering {
    :pointer(_, _) => event is :release
    :keyboard(_) => event is :drop
  }
}

// The move names the dragged items, the slot that's on offer and the item that stays just after
// that slot. `after` has the items there.
pub spec fn Board.leads_to(self, move: Move<K>, after: [Lane<K>]) -> Bool {
  :dragging(drag) = @gesture else return false
  @slot() == move.to
    and move.keys == carried(@lanes, drag.load.keys).map(item => item.key)
    and is_moved(@lanes, after, drag.load.keys, move.to)
    and move.before == staying(@lanes[move.to.lane], drag.load.keys).get(move.to.index)?.key
}

// For `slot`.

// The slot exists, and its lane has room for everything that's being dragged.
pub spec fn Board.can_land_at(self, slot: Slot) -> Bool {
  :dragging(drag) = @gesture else return false
  lane = @lanes.get(slot.lane) else return false
  slot.index <= staying(lane, drag.load.keys).size and @has_room_in(slot.lane)
}

pub spec fn Board.has_room_in(self, at: Int) -> Bool {
  :dragging(drag) = @gesture else return false
  lane = @lanes.get(at) else return false
  can_hold(lane, staying(lane, drag.load.keys).size + carried(@lanes, drag.load.keys).size)
}

pub spec fn Board.is_asked_for(self, lane: Int) -> Bool {
  @gesture is :dragging(drag) and drag.asks_for(lane, @layout)
}

pub spec fn Board.is_place_asked_for(self, slot: Slot) -> Bool {
  :dragging(drag) = @gesture else return false
  lane = @lanes.get(slot.lane) else return false
  rest = staying(lane, drag.load.keys)
  match drag.steering {
    :keyboard(cursor) => slot.index == cursor.count_ahead(rest.size)
    :pointer(_, _) if lane.is_queue => slot.index == rest.size
    :pointer(pointer, _) => {
      position = pointer.block_position(slot.lane, drag.load, @layout)
      is_nearest_gap(slot.index, position, rest, @layout.options.spacing)
    }
  }
}

// No gap among these items would start nearer to the position, and no earlier one as near.
spec fn is_nearest_gap<K: Key + Copy + Owned>(
  index: Int,
  position: Int,
  items: [Item<K>],
  spacing: Int,
) -> Bool {
  if not (0 <= index <= items.size) { return false }
  own = (length_of(items[..index], spacing) - position).abs()
  every other in 0..=items.size {
    distance = (length_of(items[..other], spacing) - position).abs()
    if other < index { distance > own } else { distance >= own }
  }
}

// For `placements`, `gap` and `pile_size`.

// The item is drawn at rest, or during a drag, where letting go would leave it. A pile, and the
// items around it, have rules of their own.
pub spec fn Board.draws(self, placed: Placement<K>) -> Bool {
  :dragging(drag) = @gesture else return drawing.is_at_rest(placed, @lanes, @layout)
  drawing.is_previewed(placed, drag, @slot(), @lanes, @layout)
}

// If a pointer is holding this item, it's on it. In a lane with no width, it's on the item's edge.
pub spec fn Board.keeps_hold_of(self, placed: Placement<K>) -> Bool {
  :dragging(drag) = @gesture else return true
  :pointer(pointer, _) = drag.steering else return true
  placed.key != drag.load.grabbed
    or (0 <= pointer.at.x - placed.rect.x < max(1, placed.rect.width)
      and 0 <= pointer.at.y - placed.rect.y < max(1, placed.rect.height))
}

// `gap` starts after the items that stay ahead of the slot, and is just long enough for the carried
// items and the spacing between them. A pile's gap has rules of its own.
pub spec fn Board.is_gap_at(self, gap: Rect, slot: Slot) -> Bool {
  :dragging(drag) = @gesture else return false
  if @has_pile() {
    return drawing.is_pile_gap(gap, slot, drag.load, @lanes, @layout)
  }

  lane = @lanes.get(slot.lane) else return false
  rest = staying(lane, drag.load.keys)
  spacing = @layout.options.spacing
  slot.index <= rest.size
    and @layout.is_rect(
      gap,
      slot.lane,
      length_of(rest[..slot.index], spacing),
      length_of(carried(@lanes, drag.load.keys), spacing) - spacing,
    )
}

// Two or more items are carried, and lined up they'd be longer than the pile limit.
pub spec fn Board.has_pile(self) -> Bool {
  @gesture is :dragging(drag) and are_piled(carried(@lanes, drag.load.keys), @layout.options)
}

// For `scroll_requests`.

// If a pointer has a gap, taking the window to this corner doesn't pass the point where the end of
// what's drawn in that lane's frame shows, or the end of another frame that's in line with it.
pub spec fn Board.may_scroll_window_to(self, corner: Point) -> Bool {
  :dragging(drag) = @gesture else return false
  if drag.steering is :keyboard(_) { return true }
  slot = @slot() else return true
  lane = @lanes.get(slot.lane) else return false
  Options { spacing, padding, .. } = @options()
  (empty_room, gap_length) = if @has_pile() {
    (drag.load.empty_room_if_piled(slot.lane), Int(drag.load.grabbed_size))
  } else {
    (0, length_of(carried(@lanes, drag.load.keys), spacing) - spacing)
  }

  end = empty_room + length_of(staying(lane, drag.load.keys), spacing) + gap_length + 2 * padding
  pointer_scrolling.is_needed(corner, slot.lane, empty_room, end, @layout)
}
