// How far a lane and the window can scroll, whatever asks them to.
import ./geometry { Point, Rect }
import ./lanes { Lane, Slot }
import ./layout { Layout, Scroll }
import ./load { Load }
import ./options { Options }

// How far a lane has to scroll to show the end of its items, when nothing is being dragged.
pub fn limit_at_rest<K: Key + Copy + Owned>(lanes: [Lane<K>], lane: Size, layout: Layout) -> Int {
  length = lanes[lane].items.sum(item => item.size + layout.options.spacing)
  limit_for(padded(length, layout.options), lane, layout)
}

// The gap can add to that, but picking items up never takes from it, or the lane would lurch under
// the pointer.
pub fn limit_during<K: Key + Copy + Owned>(
  load: Load<K>,
  gap: Slot?,
  lanes: [Lane<K>],
  lane: Size,
  layout: Layout,
) -> Int {
  at_rest = limit_at_rest(lanes, lane, layout)
  if gap?.lane != lane { return at_rest }
  max(at_rest, limit_with_gap(load, lane, layout))
}

// How far the lane that has the gap has to scroll to show the end of what's drawn in it.
fn limit_with_gap<K: Key + Copy + Owned>(load: Load<K>, lane: Size, layout: Layout) -> Int {
  limit_for(length_with_gap(load, lane, layout.options), lane, layout)
}

fn limit_for(length: Int, lane: Size, layout: Layout) -> Int {
  max(0, length - layout.frame(lane).span(layout.options.axis).length)
}

// The length of all that's in the lane that has the gap, including any empty room.
pub fn length_with_gap<K: Key + Copy + Owned>(load: Load<K>, lane: Size, options: Options) -> Int {
  padded(load.empty_room(lane) + load.targets[lane].track.length() + load.displacement, options)
}

// `length` includes the spacing after each item.
fn padded(length: Int, options: Options) -> Int {
  max(0, length - options.spacing) + 2 * options.padding
}

// Scrolls the lane that has the gap, but no further than the ends of what's drawn in it, so that a
// pile doesn't scroll into empty space. Returns none if the lane can't scroll that way.
pub fn lane_request<K: Key + Copy + Owned>(
  load: Load<K>,
  lane: Size,
  distance: Int,
  layout: Layout,
) -> Scroll? {
  if distance == 0 { return none }
  now = layout.lane_scroll(lane)
  offset = advanced(now, distance, load.empty_room(lane), limit_with_gap(load, lane, layout))
  if offset == now { none } else { :lane(lane, offset) }
}

// The window's new corner, or none if it can't scroll that way on either axis.
pub fn moved_window(layout: Layout, window: Rect, distances: Point) -> Point? {
  now = layout.window_scroll
  (left, right) = layout.window_limits(:horizontal, window.width)
  (top, bottom) = layout.window_limits(:vertical, window.height)
  corner = Point {
    x: advanced(now.x, distances.x, left, right),
    y: advanced(now.y, distances.y, top, bottom),
  }

  if corner == now { none } else { corner }
}

// Moves an offset as far as a limit. One that's already past the limit isn't pulled back.
pub fn advanced(offset: Int, distance: Int, low: Int, high: Int) -> Int {
  claim min(offset, offset + distance) <= result <= max(offset, offset + distance)
  claim if low <= offset <= high { low <= result <= high }

  (offset + distance).clamp(min(low, offset), max(high, offset))
}
