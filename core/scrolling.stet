// Decides what to ask the caller to scroll during a drag.
import ./drag { Drag }
import ./geometry { Axis, Span, max_length }
import ./lanes { Lane }
import ./layout { Layout, Scroll }
import ./options { Options }
import ./pointer { Pointer }

// How far a lane has to scroll to show the end of its items, when nothing is being dragged.
pub fn limit_at_rest<K: Key + Copy + Owned>(lanes: [Lane<K>], lane: Size, layout: Layout) -> Int {
  limit_for(lanes[lane].items.sum(item => item.size + layout.options.spacing), lane, layout)
}

// The gap can add to that, but picking items up never takes from it, or the lane would lurch under
// the pointer.
pub fn limit_during<K: Key + Copy + Owned>(
  drag: Drag<K>,
  lanes: [Lane<K>],
  lane: Size,
  layout: Layout,
) -> Int {
  at_rest = limit_at_rest(lanes, lane, layout)
  if drag.slot(layout)?.lane != lane { return at_rest }
  max(
    at_rest,
    limit_for(drag.load.targets[lane].track.length() + drag.load.block.length(), lane, layout),
  )
}

// `length` includes the spacing after each item.
fn limit_for(length: Int, lane: Size, layout: Layout) -> Int {
  options = layout.options
  content = max(0, length - options.spacing) + 2 * options.padding
  max(0, content - layout.frame(lane).span(options.axis).length)
}

// The scrolling that a drag calls for, in a frame that has lasted this long.
pub fn requests<K: Key + Copy + Owned>(
  drag: Drag<K>,
  lanes: [Lane<K>],
  layout: Layout,
  elapsed: Duration,
) -> List<Scroll> {
  options = layout.options
  slot = drag.slot(layout) else return []
  view = layout.frame(slot.lane).span(options.axis)
  distance = match drag.steering {
    :pointer(pointer) =>
      distance_for(pressure(pointer, options.axis, view, options), elapsed, options)
    :keyboard(_) => {
      gap = drag.gap(layout) else panic("a slot has a gap")
      distance_to_reveal(gap.span(options.axis), view, options.padding)
    }
  }

  now = layout.lane_scroll(slot.lane)
  offset = advanced(now, distance, 0, limit_during(drag, lanes, slot.lane, layout))
  if offset == now { [] } else { [:lane(slot.lane, offset)] }
}

// How deep the pointer is in a zone at the edge of a view, out of the zone's size. The depth is
// negative at the view's start.
data Pressure { depth: Int, zone: Int }

fn pressure(pointer: Pointer, axis: Axis, view: Span, options: Options) -> Pressure {
  // However short the view is, its middle is somewhere to rest.
  zone = min(options.scroll_edge, view.length / 3)
  position = pointer.aim.along(axis)
  forward = (position + 1 - (view.end() - zone)).clamp(0, zone)
  backward = (view.start + zone - position).clamp(0, zone)

  // Picking up an item that's already near an edge isn't a request to scroll.
  depth = forward - backward
  is_meant = pointer.travel(axis, depth.sign()) > options.slack
  Pressure { depth: if is_meant { depth } else { 0 }, zone }
}

// This rounds away from zero, so that a slow scroll gets somewhere at any frame rate.
fn distance_for(pressure: Pressure, elapsed: Duration, options: Options) -> Int {
  if pressure.depth == 0 or elapsed <= 0s { return 0 }
  dividend = i128(options.scroll_speed) * pressure.depth.abs() * elapsed.micros()
  divisor = i128(pressure.zone) * 1s.micros()

  // No two offsets are further apart than this.
  pressure.depth.sign() * Int(min((dividend + divisor - 1) / divisor, 2 * max_length))
}

// The least scrolling that shows `target`, with a margin if that fits. If the target itself doesn't
// fit, its start is shown.
fn distance_to_reveal(target: Span, view: Span, wanted_margin: Int) -> Int {
  margin = ((view.length - target.length) / 2).clamp(0, wanted_margin)
  min(target.start - margin - view.start, max(0, target.end() + margin - view.end()))
}

// Moves an offset as far as a limit. One that's already past the limit isn't pulled back.
fn advanced(offset: Int, distance: Int, low: Int, high: Int) -> Int {
  claim min(offset, offset + distance) <= result <= max(offset, offset + distance)
  claim if low <= offset <= high { low <= result <= high }

  (offset + distance).clamp(min(low, offset), max(high, offset))
}
