// Works out where each item should be drawn.
part proofs/drawing

import ./drag { Drag }
import ./geometry { Point, Rect, Span, is_inside, is_wholly_before }
import ./lanes {
  Item, Lane, Slot, after_drop, all_items, are_keys_unique, carried, is_moved, key_has_one_place,
  length_of, staying,
}
import ./layout { Layout }
import ./load { Load }
import ./options { Options }
import ./pointer { Pointer }

pub data Placement<K: Key + Copy + Owned> {
  key: K,
  // The lane that the item belongs to. That doesn't change until it's dropped.
  lane: Size,
  // Where to draw it. Unless it's being dragged, clip it to its lane's frame.
  rect: Rect,
  // How far `rect` is from where the item would be if nothing were being dragged.
  offset: Point = Point { x: 0, y: 0 },
  is_dragged: Bool = false,
  // How far down a pile it is: 0 for the grabbed item, and then 1, 2 and so on in the board's
  // order. It's none unless the item is in a pile.
  depth: Size? = none,
}

// Where every item is when nothing is being dragged, in the board's order.
pub fn at_rest<K: Key + Copy + Owned>(lanes: [Lane<K>], layout: Layout) -> List<Placement<K>> {
  claim are_listed(result, all_items(lanes))
  claim every each in result { is_at_rest(each, lanes, layout) }

  var placements = List<Placement<K>>()
  for at, lane in lanes {
    invariant every each in placements { is_at_rest(each, lanes, layout) }

    var start = 0
    for index, item in lane.items {
      invariant are_listed(placements, all_items(lanes[..at]) + lane.items[..index])
      invariant start == length_of(lane.items[..index], layout.options.spacing)

      placements.push(Placement {
        key: item.key,
        lane: at,
        rect: layout.rect(at, start, item.size),
      })

      start += item.size + layout.options.spacing
    }
  }

  placements
}

// Where every item is during a drag. If there's no gap, the items that stay are left at rest, to
// show that letting go would put the others back.
pub fn during<K: Key + Copy + Owned>(
  drag: Drag<K>,
  lanes: [Lane<K>],
  layout: Layout,
) -> List<Placement<K>> {
  // As a `proved require`, this would have to be proved again by each program that imports the
  // package.
  spec is_current = drag.load.is_from(lanes, layout.options)

  claim are_listed(result, all_items(lanes))
  claim if is_current {
    every each in result { is_previewed(each, drag, drag.slot(layout), lanes, layout) }
  }

  slot = drag.slot(layout)
  var placements = List<Placement<K>>(), carried_count = 0
  for at, lane in lanes {
    invariant are_listed(placements, all_items(lanes[..at]))
    invariant if is_current {
      every each in placements { is_previewed(each, drag, slot, lanes, layout) }
    }

    invariant carried_count == carried(lanes[..at], drag.load.keys).size

    var start = 0, staying_count = 0
    for index, item in lane.items {
      invariant are_listed(placements, all_items(lanes[..at]) + lane.items[..index])
      invariant start == length_of(lane.items[..index], layout.options.spacing)
      invariant carried_count
        == carried(lanes[..at], drag.load.keys).size
          + lane.items[..index].count(each => drag.load.keys.has(each.key))
      invariant staying_count == lane.items[..index].count(each => not drag.load.keys.has(each.key))

      rest = layout.rect(at, start, item.size)
      is_dragged = drag.load.keys.has(item.key)
      rect = if is_dragged and drag.load.is_pile {
        pile_rect(drag, slot, layout)
      } else if is_dragged {
        carried_rect(drag, slot, carried_count, rest, layout)
      } else if slot is some(gap) {
        layout.rect(at, shifted_start(drag.load, gap, at, staying_count), item.size)
      } else {
        rest
      }

      offset = rect.corner().minus(rest.corner())
      depth = if is_dragged { drag.load.depth(carried_count) } else { none }
      placed = Placement { key: item.key, lane: at, rect, offset, is_dragged, depth }
      prove is_offset_from_rest(placed, lane.items, layout)
      prove if is_current { is_previewed(placed, drag, slot, lanes, layout) } by {
        if drag.load.is_pile {
          if is_dragged {
            carried_order(lanes, drag.load.keys, at, index)
            own_place_is_at_rest(drag.load, lanes, layout.options)
          } else {
            staying_order(lane, drag.load.keys, index)
          }
        } else if slot is some(gap) {
          if is_dragged {
            where_it_lands(drag.load, gap, lanes, at, index, layout.options)
          } else {
            where_it_stays(drag.load, gap, lanes, at, index, layout.options)
          }
        }
      }

      placements.push(placed)
      if is_dragged { carried_count += 1 } else { staying_count += 1 }
      start += item.size + layout.options.spacing
    }
  }

  placements
}

// Where every item of a pile is drawn. With no gap, the keyboard leaves it where the grabbed item
// rests, which is where a gap at that item's own place would be.
fn pile_rect<K: Key + Copy + Owned>(drag: Drag<K>, slot: Slot?, layout: Layout) -> Rect {
  match drag.steering {
    :pointer(pointer, _) => {
      Point { x, y } = pointer.held_corner(drag.load, layout)
      Rect { ..drag.gap_at(drag.load.own_place, layout), x, y }
    }
    :keyboard(_) => drag.gap_at(slot else drag.load.own_place, layout)
  }
}

// Where the carried item with this index is drawn, if there's no pile. Under a pointer, the items
// line up around the one that's held. The keyboard puts them in the gap.
fn carried_rect<K: Key + Copy + Owned>(
  drag: Drag<K>,
  slot: Slot?,
  index: Size,
  rest: Rect,
  layout: Layout,
) -> Rect {
  axis = layout.options.axis
  start = drag.load.block.start(index)
  match drag.steering {
    :pointer(pointer, _) => {
      held = pointer.held_corner(drag.load, layout)
      along = Span { ..rest.span(axis), start: held.along(axis) - drag.load.grabbed_start + start }
      axis.rect(along, Span { ..rest.span(axis.other()), start: held.along(axis.other()) })
    }
    :keyboard(_) => {
      gap = slot else return rest
      layout.rect(gap.lane, drag.load.gap_start(gap) + start, rest.span(axis).length)
    }
  }
}

// Where an item that stays starts, once the holes in its lane have closed and the gap has opened.
// `index` counts only the items that stay.
fn shifted_start<K: Key + Copy + Owned>(load: Load<K>, gap: Slot, lane: Size, index: Size) -> Int {
  is_after_gap = lane == gap.lane and index >= gap.index
  load.gap_start(Slot { lane, index }) + (if is_after_gap { load.displacement } else { 0 })
}

// The item that's showing at a point, when nothing is being dragged.
pub fn item_at<K: Key + Copy + Owned>(
  point: Point,
  lanes: [Lane<K>],
  layout: Layout,
) -> Placement<K>? {
  claim if result is some(placed) {
    is_showing_at(point, placed.key, lanes, layout) and is_at_rest(placed, lanes, layout)
  } else {
    every key: K { not is_showing_at(point, key, lanes, layout) }
  }

  if layout.window() is some(window) and window.distance_to(point) > 0 { return none }
  lane = try layout.lane_near(point)
  if layout.frame(lane).distance_to(point) > 0 { return none }
  var start = 0
  for index, item in lanes[lane].items {
    invariant start == length_of(lanes[lane].items[..index], layout.options.spacing)
    invariant every earlier in 0..index {
      not covers(point, lanes[lane].items, earlier, lane, layout)
    }

    rect = layout.rect(lane, start, item.size)
    if rect.distance_to(point) == 0 { return Placement { key: item.key, lane, rect } }
    start += item.size + layout.options.spacing
  }

  none
}

// The claims are written in terms of these definitions, which are never compiled.

// The item is one of `items`, and is drawn where it would rest if they were the lane's.
pub spec fn is_laid_out<K: Key + Copy + Owned>(
  placed: Placement<K>,
  lane: Int,
  items: [Item<K>],
  layout: Layout,
) -> Bool {
  any index, item in items {
    item.key == placed.key
      and layout.is_rect(
        placed.rect,
        lane,
        length_of(items[..index], layout.options.spacing),
        item.size,
      )
  }
}

pub spec fn is_at_rest<K: Key + Copy + Owned>(
  placed: Placement<K>,
  lanes: [Lane<K>],
  layout: Layout,
) -> Bool {
  lane = lanes.get(placed.lane) else return false
  is_laid_out(placed, placed.lane, lane.items, layout)
    and placed.offset.x == 0
    and placed.offset.y == 0
    and not placed.is_dragged
    and placed.depth is none
}

// The item is drawn where letting go would leave it, unless it's following a pointer or there's a
// pile.
pub spec fn is_previewed<K: Key + Copy + Owned>(
  placed: Placement<K>,
  drag: Drag<K>,
  slot: Slot?,
  lanes: [Lane<K>],
  layout: Layout,
) -> Bool {
  own_lane = lanes.get(placed.lane) else return false
  if placed.is_dragged != drag.load.keys.has(placed.key) { return false }
  if not is_offset_from_rest(placed, own_lane.items, layout) { return false }
  if drag.load.is_pile {
    return if placed.is_dragged {
      has_its_depth(placed, drag.load, lanes)
        and is_pile_rect(placed.rect, drag, slot, lanes, layout)
    } else {
      placed.depth is none and is_beside_pile(placed, drag.load, slot, own_lane, layout)
    }
  }

  if placed.depth is not none { return false }
  if placed.is_dragged and drag.steering is :pointer(pointer, _) {
    return follows(placed, pointer, drag.load, lanes, layout)
  }

  gap = slot else return is_laid_out(placed, placed.lane, own_lane.items, layout)
  lane = if placed.is_dragged { gap.lane } else { placed.lane }
  is_laid_out(placed, lane, after_drop(lanes, drag.load.keys, gap, lane), layout)
}

// The grabbed item is on top of the pile, and the others are under it in the board's order.
spec fn has_its_depth<K: Key + Copy + Owned>(
  placed: Placement<K>,
  load: Load<K>,
  lanes: [Lane<K>],
) -> Bool {
  depth = placed.depth else return false
  index = if depth == 0 {
    load.grabbed_index
  } else if depth <= load.grabbed_index {
    depth - 1
  } else {
    depth
  }

  carried(lanes, load.keys).get(index)?.key == placed.key
}

// `rect` has the grabbed item's size, and is under the pointer, in the keyboard's gap, or else
// where that item rests.
spec fn is_pile_rect<K: Key + Copy + Owned>(
  rect: Rect,
  drag: Drag<K>,
  slot: Slot?,
  lanes: [Lane<K>],
  layout: Layout,
) -> Bool {
  load = drag.load
  if drag.steering is :pointer(pointer, _) {
    return layout.is_sized(rect, load.own_place.lane, load.grabbed_size)
      and pointer.carries_at(rect, load.grabbed_start, load, layout)
  }

  if slot is some(gap) { return is_pile_gap(rect, gap, load, lanes, layout) }
  own_lane = lanes.get(load.own_place.lane) else return false
  any index, item in own_lane.items {
    item.key == load.grabbed
      and layout.is_rect(
        rect,
        load.own_place.lane,
        length_of(own_lane.items[..index], layout.options.spacing),
        load.grabbed_size,
      )
  }
}

// `rect` is as long as the grabbed item, and follows any empty room and the items that stay ahead
// of the slot.
pub spec fn is_pile_gap<K: Key + Copy + Owned>(
  rect: Rect,
  slot: Slot,
  load: Load<K>,
  lanes: [Lane<K>],
  layout: Layout,
) -> Bool {
  lane = lanes.get(slot.lane) else return false
  rest = staying(lane, load.keys)
  if slot.index > rest.size { return false }
  start =
    load.empty_room_if_piled(slot.lane) + length_of(rest[..slot.index], layout.options.spacing)
  layout.is_rect(rect, slot.lane, start, load.grabbed_size)
}

// An item that stays in `lane` follows any empty room, and the items and the gap that are ahead of
// it. With no gap, it's at rest.
pub spec fn is_beside_pile<K: Key + Copy + Owned>(
  placed: Placement<K>,
  load: Load<K>,
  slot: Slot?,
  lane: Lane<K>,
  layout: Layout,
) -> Bool {
  gap = slot else return is_laid_out(placed, placed.lane, lane.items, layout)
  spacing = layout.options.spacing
  rest = staying(lane, load.keys)
  any index, item in rest {
    is_after_gap = placed.lane == gap.lane and index >= gap.index
    start = load.empty_room_if_piled(placed.lane)
      + length_of(rest[..index], spacing)
      + (if is_after_gap { load.grabbed_size + spacing } else { 0 })
    item.key == placed.key and layout.is_rect(placed.rect, placed.lane, start, item.size)
  }
}

// The item keeps its size, and is lined up with the other carried ones under the pointer.
pub spec fn follows<K: Key + Copy + Owned>(
  placed: Placement<K>,
  pointer: Pointer,
  load: Load<K>,
  lanes: [Lane<K>],
  layout: Layout,
) -> Bool {
  items = carried(lanes, load.keys)
  any index, item in items {
    item.key == placed.key
      and layout.is_sized(placed.rect, placed.lane, item.size)
      and pointer.carries_at(
        placed.rect,
        length_of(items[..index], layout.options.spacing),
        load,
        layout,
      )
  }
}

// The item is one of its lane's `items`, and its offset leads from where it rests among them.
spec fn is_offset_from_rest<K: Key + Copy + Owned>(
  placed: Placement<K>,
  items: [Item<K>],
  layout: Layout,
) -> Bool {
  (x, y) = (placed.rect.x - placed.offset.x, placed.rect.y - placed.offset.y)
  any index, item in items {
    item.key == placed.key
      and layout.is_corner(x, y, placed.lane, length_of(items[..index], layout.options.spacing))
  }
}

// There's one placement for each item, in the same order.
pub spec fn are_listed<K: Key + Copy + Owned>(
  placements: [Placement<K>],
  items: [Item<K>],
) -> Bool {
  placements.size == items.size and every at, item in items { placements[at].key == item.key }
}

// The item with this key rests under the point, in the lane that's on top there.
pub spec fn is_showing_at<K: Key + Copy + Owned>(
  point: Point,
  key: K,
  lanes: [Lane<K>],
  layout: Layout,
) -> Bool {
  any at, lane in lanes {
    layout.is_on_top(at, point) and any index, item in lane.items {
      item.key == key and covers(point, lane.items, index, at, layout)
    }
  }
}

spec fn covers<K: Key + Copy + Owned>(
  point: Point,
  items: [Item<K>],
  index: Int,
  lane: Int,
  layout: Layout,
) -> Bool {
  item = items.get(index) else return false
  layout.is_within(point, lane, length_of(items[..index], layout.options.spacing), item.size)
}
