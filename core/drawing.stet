// Works out where each item should be drawn.
import ./drag { Drag }
import ./geometry { Point, Rect, Span }
import ./lanes { Item, Lane, Slot, all_items, length_of }
import ./layout { Layout }
import ./load { Load }

pub data Placement<K: Key + Copy + Owned> {
  key: K,
  // The lane that the item belongs to. That doesn't change until it's dropped.
  lane: Size,
  // Where to draw it. Unless it's being dragged, clip it to its lane's frame.
  rect: Rect,
  // How far `rect` is from where the item would be if nothing were being dragged.
  offset: Point = Point { x: 0, y: 0 },
  is_dragged: Bool = false,
}

// Where every item is when nothing is being dragged, in the board's order.
pub fn at_rest<K: Key + Copy + Owned>(lanes: [Lane<K>], layout: Layout) -> List<Placement<K>> {
  claim are_listed(result, all_items(lanes))
  claim every each in result { is_at_rest(each, lanes, layout) }

  var placements = List<Placement<K>>()
  for at, lane in lanes {
    invariant are_listed(placements, all_items(lanes[..at]))
    invariant every each in placements { is_at_rest(each, lanes, layout) }

    var start = 0
    for index, item in lane.items {
      invariant are_listed(placements, all_items(lanes[..at]) + lane.items[..index])
      invariant every each in placements { is_at_rest(each, lanes, layout) }
      invariant start == length_of(lane.items[..index], layout.options.spacing)

      placements.push(Placement {
        key: item.key,
        lane: at,
        rect: layout.rect(at, start, item.size),
      })

      start += item.size + layout.options.spacing
    }
  }

  placements
}

// Where every item is during a drag. If there's no gap, the items that stay are left at rest, to
// show that letting go would put the others back.
pub fn during<K: Key + Copy + Owned>(
  drag: Drag<K>,
  lanes: [Lane<K>],
  layout: Layout,
) -> List<Placement<K>> {
  slot = drag.slot(layout)
  var placements = at_rest(lanes, layout)
  var carried_count = 0, staying_counts = List.filled(lanes.size, 0)
  for edit placement in placements {
    rest = placement.rect
    if drag.load.keys.has(placement.key) {
      placement.is_dragged = true
      placement.rect = carried_rect(drag, slot, carried_count, rest, layout)
      carried_count += 1
    } else if slot is some(gap) {
      start = shifted_start(drag.load, gap, placement.lane, staying_counts[placement.lane])
      placement.rect = layout.rect(placement.lane, start, rest.span(layout.options.axis).length)
      staying_counts[placement.lane] += 1
    }

    placement.offset = placement.rect.corner().minus(rest.corner())
  }

  placements
}

// Where the carried item with this index is drawn. Under a pointer, the items line up around the
// one that's held. The keyboard puts them in the gap.
fn carried_rect<K: Key + Copy + Owned>(
  drag: Drag<K>,
  slot: Slot?,
  index: Size,
  rest: Rect,
  layout: Layout,
) -> Rect {
  axis = layout.options.axis
  start = drag.load.block.start(index)
  match drag.steering {
    :pointer(pointer) => {
      held = pointer.held_corner()
      along = Span { ..rest.span(axis), start: held.along(axis) - drag.load.grabbed_start + start }
      axis.rect(along, Span { ..rest.span(axis.other()), start: held.along(axis.other()) })
    }
    :keyboard(_) => {
      gap = slot else return rest
      layout.rect(gap.lane, drag.load.gap_start(gap) + start, rest.span(axis).length)
    }
  }
}

// Where an item that stays starts, once the holes in its lane have closed and the gap has opened.
// `index` counts only the items that stay.
fn shifted_start<K: Key + Copy + Owned>(load: Load<K>, gap: Slot, lane: Size, index: Size) -> Int {
  is_after_gap = lane == gap.lane and index >= gap.index
  load.targets[lane].track.start(index) + (if is_after_gap { load.block.length() } else { 0 })
}

// The item that's showing at a point, when nothing is being dragged.
pub fn item_at<K: Key + Copy + Owned>(
  point: Point,
  lanes: [Lane<K>],
  layout: Layout,
) -> Placement<K>? {
  if layout.in_window(point) != point { return none }
  lane = try layout.lane_near(point)
  if layout.frame(lane).distance_to(point) > 0 { return none }
  placements = at_rest(lanes, layout)
  try placements.first_where(each => each.lane == lane and each.rect.distance_to(point) == 0)
}

// The claims are written in terms of these definitions, which are never compiled.

// The item is one of `items`, and is drawn where it would rest if they were the lane's.
pub spec fn is_laid_out<K: Key + Copy + Owned>(
  placed: Placement<K>,
  lane: Int,
  items: [Item<K>],
  layout: Layout,
) -> Bool {
  any index, item in items {
    item.key == placed.key
      and layout.is_rect(
        placed.rect,
        lane,
        length_of(items[..index], layout.options.spacing),
        item.size,
      )
  }
}

pub spec fn is_at_rest<K: Key + Copy + Owned>(
  placed: Placement<K>,
  lanes: [Lane<K>],
  layout: Layout,
) -> Bool {
  lane = lanes.get(placed.lane) else return false
  is_laid_out(placed, placed.lane, lane.items, layout)
    and placed.offset.x == 0
    and placed.offset.y == 0
    and not placed.is_dragged
}

// There's one placement for each item, in the same order.
pub spec fn are_listed<K: Key + Copy + Owned>(
  placements: [Placement<K>],
  items: [Item<K>],
) -> Bool {
  placements.size == items.size and every at, item in items { placements[at].key == item.key }
}
