// Works out where each item should be drawn.
import ./geometry { Point, Rect }
import ./lanes { Lane }
import ./layout { Layout }

pub data Placement<K: Key + Copy + Owned> {
  key: K,
  // The lane that the item belongs to. That doesn't change until it's dropped.
  lane: Size,
  // Where to draw it. Unless it's being dragged, clip it to its lane's frame.
  rect: Rect,
  // How far `rect` is from where the item would be if nothing were being dragged.
  offset: Point = Point { x: 0, y: 0 },
  is_dragged: Bool = false,
}

// Where every item is when nothing is being dragged, in the board's order.
pub fn at_rest<K: Key + Copy + Owned>(lanes: [Lane<K>], layout: Layout) -> List<Placement<K>> {
  var placements = List<Placement<K>>()
  for at, lane in lanes {
    var start = 0
    for item in lane.items {
      placements.push(Placement {
        key: item.key,
        lane: at,
        rect: layout.rect(at, start, item.size),
      })

      start += item.size + layout.options.spacing
    }
  }

  placements
}
