// Decides what to ask the caller to scroll during a drag.
import ./drag { Drag }
import ./geometry { Axis, Point, Rect, Span, are_side_by_side, ends_of, max_length }
import ./keyboard_scrolling { reveal_gap }
import ./lanes { Slot }
import ./layout { Layout, Scroll }
import ./load { Load }
import ./options { Options }
import ./pointer { Pointer }
import ./scroll_limits { advanced, lane_request, length_with_gap, moved_window }

// The scrolling that a drag calls for, in a frame that has lasted this long.
pub fn requests<K: Key + Copy + Owned>(
  drag: Drag<K>,
  layout: Layout,
  elapsed: Duration,
) -> List<Scroll> {
  claim every request in result { is_within_stops(request, drag, layout) }

  match drag.steering {
    :pointer(pointer) => if pointer_request(drag, pointer, layout, elapsed) is some(request) {
      [request]
    } else {
      []
    }
    :keyboard(_) => reveal_gap(drag, layout)
  }
}

// The window goes first, since it may be hiding the end of the lane.
fn pointer_request<K: Key + Copy + Owned>(
  drag: Drag<K>,
  pointer: Pointer,
  layout: Layout,
  elapsed: Duration,
) -> Scroll? {
  if window_for_pointer(drag, pointer, layout, elapsed) is some(request) { return request }
  slot = try drag.slot(layout)
  lane_request(drag.load, slot.lane, lane_distance(pointer, slot.lane, layout, elapsed), layout)
}

// A corner scrolls across the lanes, and only then along them. On a diagonal path, two lanes could
// take turns at being the nearest.
fn window_for_pointer<K: Key + Copy + Owned>(
  drag: Drag<K>,
  pointer: Pointer,
  layout: Layout,
  elapsed: Duration,
) -> Scroll? {
  claim if result is some(request) { is_within_stops(request, drag, layout) }

  window = try layout.window()
  if layout.in_window(pointer.aim) is none { return none }
  options = layout.options
  axis = options.axis

  across = distance_for(window_pressure(pointer, axis.other(), layout), elapsed, options)
  if moved_window(layout, window, axis.point(0, across)) is some(corner) { return :window(corner) }

  wanted = distance_for(window_pressure(pointer, axis, layout), elapsed, options)
  if wanted == 0 { return none }
  lane = drag.slot(layout)?.lane
  along = if lane is some(at) {
    distance_along(drag.load, pointer, at, wanted, window, layout)
  } else {
    wanted
  }

  corner = try moved_window(layout, window, axis.point(along, 0))

  // Even a straight path can leave a lane and come back to it, as when it passes a short neighbor
  // that's full. If that would give the same slot again, the window waits for the pointer to move.
  var scrolled = copy layout
  scrolled.set_scroll(:window(corner))
  is_return =
    drag.slot(scrolled) is some(next) and next.lane != lane and pointer.trail.slots.has(next)
  if is_return { none } else { :window(corner) }
}

// How much of the wanted distance the window may go along the lane that has the gap.
fn distance_along<K: Key + Copy + Owned>(
  load: Load<K>,
  pointer: Pointer,
  lane: Size,
  wanted: Int,
  window: Rect,
  layout: Layout,
) -> Int {
  // A lane that scrolls one way can move its other end out of the window. If the window went after
  // that, the gap would turn back. A lane that something else has scrolled doesn't hold it up.
  direction = pointer.trail.lane_direction
  if direction * wanted < 0 and lane_pressure(pointer, lane, layout).depth.sign() == direction {
    return 0
  }

  axis = layout.options.axis
  (first, last) = worth_showing(load, lane, layout)
  now = layout.window_scroll.along(axis)
  advanced(now, wanted, first, last - window.span(axis).length) - now
}

// The stretch of the board, along the axis, that a pointer may scroll the window to show while this
// lane has the gap. It covers what's drawn in the lane's frame, and the other frames in line with
// it.
fn worth_showing<K: Key + Copy + Owned>(load: Load<K>, lane: Size, layout: Layout) -> (Int, Int) {
  axis = layout.options.axis
  own = layout.frames[lane]
  frame = own.span(axis)
  start = frame.start - layout.lane_scroll(lane)
  var first = (start + load.empty_room(lane)).clamp(frame.start, frame.end())
  var last = (start + length_with_gap(load, lane, layout.options)).clamp(frame.start, frame.end())
  spec drawn = (first, last)
  for at, other in layout.frames {
    invariant first == drawn.0 or any each, rect in layout.frames {
      each != lane and not are_side_by_side(own, rect, axis) and first == ends_of(rect, axis).0
    }

    invariant last == drawn.1 or any each, rect in layout.frames {
      each != lane and not are_side_by_side(own, rect, axis) and last == ends_of(rect, axis).1
    }

    if at != lane and other.span(axis.other()).overlaps(own.span(axis.other())) {
      first = min(first, other.span(axis).start)
      last = max(last, other.span(axis).end())
    }
  }

  (first, last)
}

fn lane_distance(pointer: Pointer, lane: Size, layout: Layout, elapsed: Duration) -> Int {
  options = layout.options
  push = lane_pressure(pointer, lane, layout)

  // If a lane scrolled one way after the window had gone the other, the gap would turn back under a
  // still pointer.
  if pointer.window_travel(options.axis, layout).sign() * push.depth.sign() < 0 {
    // A window that something else has scrolled, such as a wheel, doesn't hold the lane up.
    window_push = window_pressure(pointer, options.axis, layout)
    if window_push.depth.sign() * push.depth.sign() < 0 { return 0 }
  }

  distance_for(push, elapsed, options)
}

// Adds a report of scrolling to the pointer's trail. `slot` and `layout` are from before it.
pub fn extend_trail(edit pointer: Pointer, scroll: Scroll, slot: Slot?, layout: Layout) {
  match scroll {
    :lane(lane, offset) => if slot?.lane == lane and offset != layout.lane_scroll(lane) {
      pointer.trail.lane_direction = (offset - layout.lane_scroll(lane)).sign()
    }
    :window(corner) => if not is_pushed_toward(corner, pointer, layout) {
      // Once a wheel has taken the window back, the pointer may cover the same ground again.
      pointer.trail.slots.clear()
    } else if slot is some(passed) {
      _ = pointer.trail.slots.add(passed)
    }
  }
}

fn is_pushed_toward(corner: Point, pointer: Pointer, layout: Layout) -> Bool {
  Axis.all.all(axis => {
    direction = corner.minus(layout.window_scroll).along(axis).sign()
    direction == 0 or direction == window_pressure(pointer, axis, layout).depth.sign()
  })
}

// How deep the pointer is in a zone at the edge of a view, out of the zone's size. The depth is
// negative at the view's start.
data Pressure { depth: Int, zone: Int }

fn window_pressure(pointer: Pointer, axis: Axis, layout: Layout) -> Pressure {
  window = layout.window() else return Pressure { depth: 0, zone: 0 }
  pressure(pointer, axis, window.span(axis), layout.options)
}

fn lane_pressure(pointer: Pointer, lane: Size, layout: Layout) -> Pressure {
  axis = layout.options.axis
  pressure(pointer, axis, layout.frame(lane).span(axis), layout.options)
}

fn pressure(pointer: Pointer, axis: Axis, view: Span, options: Options) -> Pressure {
  // However short the view is, its middle is somewhere to rest.
  zone = min(options.scroll_edge, view.length / 3)
  position = pointer.aim.along(axis)
  forward = (position + 1 - (view.end() - zone)).clamp(0, zone)
  backward = (view.start + zone - position).clamp(0, zone)

  // Picking up an item that's already near an edge isn't a request to scroll.
  depth = forward - backward
  is_meant = pointer.travel(axis, depth.sign()) > options.slack
  Pressure { depth: if is_meant { depth } else { 0 }, zone }
}

// This rounds away from zero, so that a slow scroll gets somewhere at any frame rate.
fn distance_for(pressure: Pressure, elapsed: Duration, options: Options) -> Int {
  if pressure.depth == 0 or elapsed <= 0s { return 0 }
  dividend = i128(options.scroll_speed) * pressure.depth.abs() * elapsed.micros()
  divisor = i128(pressure.zone) * 1s.micros()

  // No two offsets are further apart than this.
  pressure.depth.sign() * Int(min((dividend + divisor - 1) / divisor, 2 * max_length))
}

// The claims are written in terms of these definitions, which are never compiled.

// If this is a pointer's request for the window, and a lane has the gap, that lane needs it.
pub spec fn is_within_stops<K: Key + Copy + Owned>(
  request: Scroll,
  drag: Drag<K>,
  layout: Layout,
) -> Bool {
  if drag.steering is :keyboard(_) { return true }
  :window(corner) = request else return true
  slot = drag.slot(layout) else return true
  end = length_with_gap(drag.load, slot.lane, layout.options)
  is_needed(corner, slot.lane, drag.load.empty_room(slot.lane), end, layout)
}

// What's drawn in this lane runs from `start` to `end`. On its way to the corner, the window
// doesn't pass the point where the end of that shows, as far as it's in the frame, or the end of
// another frame that's in line with it.
pub spec fn is_needed(corner: Point, lane: Int, start: Int, end: Int, layout: Layout) -> Bool {
  own = layout.frames.get(lane) else return false
  size = layout.options.window else return false
  axis = layout.options.axis
  (first, last) = ends_of(own, axis)
  origin = first - layout.lane_scroll(lane)
  drawn = ((origin + start).clamp(first, last), (origin + end).clamp(first, last))
  (from, to, length) = match axis {
    :vertical => (layout.window_scroll.y, corner.y, size.height)
    :horizontal => (layout.window_scroll.x, corner.x, size.width)
  }

  is_on_the_way(from, to, length, drawn) or any at, other in layout.frames {
    at != lane
      and not are_side_by_side(own, other, axis)
      and is_on_the_way(from, to, length, ends_of(other, axis))
  }
}

// A window of this length goes back only until the first end shows, and forward until the second.
spec fn is_on_the_way(from: Int, to: Int, length: Int, ends: (Int, Int)) -> Bool {
  to == from or if to < from { ends.0 <= to } else { to + length <= ends.1 }
}
