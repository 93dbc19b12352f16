// Works out where each item should be drawn.
import ./drag { Drag }
import ./geometry { Point, Rect }
import ./lanes { Lane, Slot }
import ./layout { Layout }
import ./load { Load }

pub data Placement<K: Key + Copy + Owned> {
  key: K,
  // The lane that the item belongs to. That doesn't change until it's dropped.
  lane: Size,
  // Where to draw it. Unless it's being dragged, clip it to its lane's frame.
  rect: Rect,
  // How far `rect` is from where the item would be if nothing were being dragged.
  offset: Point = Point { x: 0, y: 0 },
  is_dragged: Bool = false,
}

// Where every item is when nothing is being dragged, in the board's order.
pub fn at_rest<K: Key + Copy + Owned>(lanes: [Lane<K>], layout: Layout) -> List<Placement<K>> {
  var placements = List<Placement<K>>()
  for at, lane in lanes {
    var start = 0
    for item in lane.items {
      placements.push(Placement {
        key: item.key,
        lane: at,
        rect: layout.rect(at, start, item.size),
      })

      start += item.size + layout.options.spacing
    }
  }

  placements
}

// Where every item is during a drag. If there's no gap, the items that stay are left at rest, to
// show that letting go would put the others back.
pub fn during<K: Key + Copy + Owned>(
  drag: Drag<K>,
  lanes: [Lane<K>],
  layout: Layout,
) -> List<Placement<K>> {
  slot = drag.slot()
  var placements = at_rest(lanes, layout)
  var carried_count = 0, staying_counts = List.filled(lanes.size, 0)
  for edit placement in placements {
    rest = placement.rect
    size = rest.span(layout.options.axis).length
    if drag.load.keys.has(placement.key) {
      placement.is_dragged = true
      placement.rect = carried_rect(drag, slot, carried_count, size, layout) else rest
      carried_count += 1
    } else if slot is some(gap) {
      start = shifted_start(drag.load, gap, placement.lane, staying_counts[placement.lane])
      placement.rect = layout.rect(placement.lane, start, size)
      staying_counts[placement.lane] += 1
    }

    placement.offset = placement.rect.corner().minus(rest.corner())
  }

  placements
}

// Where the carried item with this index is drawn, or none to leave it at rest.
fn carried_rect<K: Key + Copy + Owned>(
  drag: Drag<K>,
  slot: Slot?,
  index: Size,
  size: Int,
  layout: Layout,
) -> Rect? {
  gap = try slot
  layout.rect(gap.lane, drag.load.gap_start(gap) + drag.load.block.start(index), size)
}

// Where an item that stays starts, once the holes in its lane have closed and the gap has opened.
// `index` counts only the items that stay.
fn shifted_start<K: Key + Copy + Owned>(load: Load<K>, gap: Slot, lane: Size, index: Size) -> Int {
  is_after_gap = lane == gap.lane and index >= gap.index
  load.targets[lane].track.start(index) + (if is_after_gap { load.block.length() } else { 0 })
}
