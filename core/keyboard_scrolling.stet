// What a drag by keyboard asks the caller to scroll.
import ./drag { Drag }
import ./geometry { Point, Span }
import ./layout { Layout, Scroll }
import ./scroll_limits { lane_request, moved_window }

// Scrolls the gap into its lane's frame, and then the part that's in the frame into the window.
pub fn reveal_gap<K: Key + Copy + Owned>(drag: Drag<K>, layout: Layout) -> List<Scroll> {
  slot = drag.slot(layout) else return []
  axis = layout.options.axis
  frame = layout.frame(slot.lane)
  gap = drag.gap(layout) else panic("a slot has a gap")
  distance = distance_to_reveal(gap.span(axis), frame.span(axis), layout.options.padding)

  var found = List<Scroll>()
  if lane_request(drag.load, slot.lane, distance, layout) is some(request) { found.push(request) }

  window = layout.window() else return found
  along = Span {
    start: gap.span(axis).start - distance,
    length: min(gap.span(axis).length, frame.span(axis).length),
  }

  shown = axis.rect(along, frame.span(axis.other()))
  margin = layout.options.padding
  distances = Point {
    x: distance_to_reveal(shown.span(:horizontal), window.span(:horizontal), margin),
    y: distance_to_reveal(shown.span(:vertical), window.span(:vertical), margin),
  }

  if moved_window(layout, window, distances) is some(corner) { found.push(:window(corner)) }
  found
}

// The least scrolling that shows `target`, with a margin if that fits. If the target itself doesn't
// fit, its start is shown.
fn distance_to_reveal(target: Span, view: Span, wanted_margin: Int) -> Int {
  margin = ((view.length - target.length) / 2).clamp(0, wanted_margin)
  min(target.start - margin - view.start, max(0, target.end() + margin - view.end()))
}
