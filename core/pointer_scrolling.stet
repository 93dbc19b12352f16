// How fast and how far a pointer near an edge would scroll the window, or the lane that has the
// gap. still_pointer.stet chooses which of these is asked for.
import ./geometry { Axis, Point, Span, are_side_by_side, ends_of, max_length }
import ./lanes { Slot }
import ./layout { Layout, Scroll }
import ./load { Load }
import ./options { Options }
import ./pointer { Pointer }
import ./scroll_limits { advanced, lane_request, length_with_gap, moved_window }

// The window's next corner on its way across the lanes, or none if it wouldn't move.
pub fn window_across(pointer: Pointer, layout: Layout, elapsed: Duration) -> Point? {
  window = try layout.window()
  axis = layout.options.axis
  distance = try window_distance(pointer, axis.other(), layout, elapsed)
  moved_window(layout, window, axis.point(0, distance))
}

// The window's next corner on its way along the lanes, or none if it wouldn't move.
pub fn window_along<K: Key + Copy + Owned>(
  pointer: Pointer,
  gap: Slot?,
  load: Load<K>,
  layout: Layout,
  elapsed: Duration,
) -> Point? {
  claim if result is some(corner) { is_within_stops(:window(corner), gap, load, layout) }

  window = try layout.window()
  axis = layout.options.axis
  var distance = try window_distance(pointer, axis, layout, elapsed)
  if gap is some(slot) {
    (first, last) = worth_showing(load, slot.lane, layout)
    now = layout.window_scroll.along(axis)
    distance = advanced(now, distance, first, last - window.span(axis).length) - now
  }

  moved_window(layout, window, axis.point(distance, 0))
}

// The next scroll of the lane that has the gap, or none if it wouldn't move.
pub fn lane_along<K: Key + Copy + Owned>(
  pointer: Pointer,
  lane: Size,
  load: Load<K>,
  layout: Layout,
  elapsed: Duration,
) -> Scroll? {
  distance = distance_for(lane_pressure(pointer, lane, layout), elapsed, layout.options)
  lane_request(load, lane, distance, layout)
}

// How far the pointer would take the window if nothing stopped it, or none if that's nowhere.
fn window_distance(pointer: Pointer, axis: Axis, layout: Layout, elapsed: Duration) -> Int? {
  distance = distance_for(window_pressure(pointer, axis, layout), elapsed, layout.options)
  if distance == 0 or layout.in_window(pointer.aim) is none { none } else { distance }
}

// The stretch of the board, along the axis, that a pointer may scroll the window to show while this
// lane has the gap. It covers what's drawn in the lane's frame, and the other frames in line with
// it.
fn worth_showing<K: Key + Copy + Owned>(load: Load<K>, lane: Size, layout: Layout) -> (Int, Int) {
  axis = layout.options.axis
  own = layout.frames[lane]
  frame = own.span(axis)
  start = frame.start - layout.lane_scroll(lane)
  var first = (start + load.empty_room(lane)).clamp(frame.start, frame.end())
  var last = (start + length_with_gap(load, lane, layout.options)).clamp(frame.start, frame.end())
  spec drawn = (first, last)
  for at, other in layout.frames {
    invariant first == drawn.0 or any each, rect in layout.frames {
      each != lane and not are_side_by_side(own, rect, axis) and first == ends_of(rect, axis).0
    }

    invariant last == drawn.1 or any each, rect in layout.frames {
      each != lane and not are_side_by_side(own, rect, axis) and last == ends_of(rect, axis).1
    }

    if at != lane and other.span(axis.other()).overlaps(own.span(axis.other())) {
      first = min(first, other.span(axis).start)
      last = max(last, other.span(axis).end())
    }
  }

  (first, last)
}

// How deep the pointer is in a zone at the edge of a view, out of the zone's size. The depth is
// negative at the view's start.
pub data Pressure { depth: Int, zone: Int }

// The way that it would scroll the view: 1 is forward, -1 is back, and 0 is not at all.
pub fn Pressure.direction(self) -> Int { @depth.sign() }

pub fn window_pressure(pointer: Pointer, axis: Axis, layout: Layout) -> Pressure {
  window = layout.window() else return Pressure { depth: 0, zone: 0 }
  pressure(pointer, axis, window.span(axis), layout.options)
}

pub fn lane_pressure(pointer: Pointer, lane: Size, layout: Layout) -> Pressure {
  axis = layout.options.axis
  pressure(pointer, axis, layout.frame(lane).span(axis), layout.options)
}

fn pressure(pointer: Pointer, axis: Axis, view: Span, options: Options) -> Pressure {
  // However short the view is, its middle is somewhere to rest.
  zone = min(options.scroll_edge, view.length / 3)
  position = pointer.aim.along(axis)
  forward = (position + 1 - (view.end() - zone)).clamp(0, zone)
  backward = (view.start + zone - position).clamp(0, zone)

  // Picking up an item that's already near an edge isn't a request to scroll.
  depth = forward - backward
  is_meant = pointer.travel(axis, depth.sign()) > options.slack
  Pressure { depth: if is_meant { depth } else { 0 }, zone }
}

// This rounds away from zero, so that a slow scroll gets somewhere at any frame rate.
fn distance_for(pressure: Pressure, elapsed: Duration, options: Options) -> Int {
  if pressure.depth == 0 or elapsed <= 0s { return 0 }
  dividend = i128(options.scroll_speed) * pressure.depth.abs() * elapsed.micros()
  divisor = i128(pressure.zone) * 1s.micros()

  // No two offsets are further apart than this.
  pressure.direction() * Int(min((dividend + divisor - 1) / divisor, 2 * max_length))
}

// The claims are written in terms of these definitions, which are never compiled.

// If this is a request for the window, and a lane has the gap, that lane needs it.
pub spec fn is_within_stops<K: Key + Copy + Owned>(
  request: Scroll,
  gap: Slot?,
  load: Load<K>,
  layout: Layout,
) -> Bool {
  :window(corner) = request else return true
  slot = gap else return true
  end = length_with_gap(load, slot.lane, layout.options)
  is_needed(corner, slot.lane, load.empty_room(slot.lane), end, layout)
}

// What's drawn in this lane runs from `start` to `end`. On its way to the corner, the window
// doesn't pass the point where the end of that shows, as far as it's in the frame, or the end of
// another frame that's in line with it.
pub spec fn is_needed(corner: Point, lane: Int, start: Int, end: Int, layout: Layout) -> Bool {
  own = layout.frames.get(lane) else return false
  size = layout.options.window else return false
  axis = layout.options.axis
  (first, last) = ends_of(own, axis)
  origin = first - layout.lane_scroll(lane)
  drawn = ((origin + start).clamp(first, last), (origin + end).clamp(first, last))
  (from, to, length) = match axis {
    :vertical => (layout.window_scroll.y, corner.y, size.height)
    :horizontal => (layout.window_scroll.x, corner.x, size.width)
  }

  is_on_the_way(from, to, length, drawn) or any at, other in layout.frames {
    at != lane
      and not are_side_by_side(own, other, axis)
      and is_on_the_way(from, to, length, ends_of(other, axis))
  }
}

// A window of this length goes back only until the first end shows, and forward until the second.
spec fn is_on_the_way(from: Int, to: Int, length: Int, ends: (Int, Int)) -> Bool {
  to == from or if to < from { ends.0 <= to } else { to + length <= ends.1 }
}
