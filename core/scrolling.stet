// Decides what to ask the caller to scroll during a drag.
import ./drag { Drag }
import ./keyboard_scrolling { reveal_gap }
import ./layout { Layout, Scroll }
import ./pointer_scrolling { is_within_stops }

// The scrolling that a drag calls for, in a frame that has lasted this long.
pub fn requests<K: Key + Copy + Owned>(
  drag: Drag<K>,
  layout: Layout,
  elapsed: Duration,
) -> List<Scroll> {
  claim if drag.steering is :pointer(_, _) {
    every request in result {
      is_within_stops(request, drag.slot(layout), drag.load, layout)
    }
  }

  match drag.steering {
    :pointer(pointer, trail) => {
      request = trail.next_scroll(pointer, drag.load, layout, elapsed) else return []
      [request]
    }
    :keyboard(_) => reveal_gap(drag, layout)
  }
}
