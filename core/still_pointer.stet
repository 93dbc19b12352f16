// A still pointer never turns the gap back.
//
// Scrolling moves the lanes under a pointer, and so moves the gap. There are three ways in which
// that could take it back to where it has been, and `next_scroll` closes each:
//
// 1. On a diagonal path, two lanes could take turns at being the nearest. So in a corner, the
//    window goes across the lanes as far as it can, and only then along them.
// 2. A pointer can push the window one way and the gap's lane the other. Once either has gone its
//    way, the other waits.
// 3. Even a straight path can leave a lane and come back to it, as when it passes a short neighbor
//    that's full. If that would give the same slot again, the window waits.
//
// Each time that the pointer takes aim it gets a new Trail, which ends any wait.
import ./geometry { Axis, Point }
import ./lanes { Slot }
import ./layout { Layout, Scroll }
import ./load { Load }
import ./pointer { Pointer }
import ./pointer_scrolling {
  is_within_stops, lane_along, lane_pressure, window_across, window_along, window_pressure,
}

// What scrolling has done since a pointer last took aim.
pub type Trail {
  // How far the window was scrolled then.
  window_start: Point,
  // The way that the gap's lane last scrolled: 1 is forward, -1 is back, and 0 is not at all.
  lane_direction: Int = 0,
  // The slots that the gap was in while the window scrolled.
  slots: Set<Slot> = Set(),
}

pub fn Trail.new(layout: Layout) -> Trail { Trail { window_start: layout.window_scroll } }

// Takes a report of scrolling. `gap` and `layout` are from before it.
pub fn Trail.record(edit self, scroll: Scroll, pointer: Pointer, gap: Slot?, layout: Layout) {
  match scroll {
    :lane(lane, offset) => if gap?.lane == lane and offset != layout.lane_scroll(lane) {
      @lane_direction = (offset - layout.lane_scroll(lane)).sign()
    }
    :window(corner) => if not is_pushed_toward(corner, pointer, layout) {
      // Once a wheel has taken the window back, the pointer may cover the same ground again.
      @slots.clear()
    } else if gap is some(passed) {
      _ = @slots.add(passed)
    }
  }
}

fn is_pushed_toward(corner: Point, pointer: Pointer, layout: Layout) -> Bool {
  Axis.all.all(axis => {
    direction = corner.minus(layout.window_scroll).along(axis).sign()
    direction == 0 or direction == window_pressure(pointer, axis, layout).direction()
  })
}

// The one thing that the pointer scrolls now, if any. The window goes before the lane, since it may
// be hiding the lane's end.
pub fn Trail.next_scroll<K: Key + Copy + Owned>(
  self,
  pointer: Pointer,
  load: Load<K>,
  layout: Layout,
  elapsed: Duration,
) -> Scroll? {
  claim if result is some(request) {
    is_within_stops(request, pointer.slot(load, layout), load, layout)
  }

  if window_across(pointer, layout, elapsed) is some(corner) { return :window(corner) }

  gap = pointer.slot(load, layout)
  waits = @waits(pointer, gap, layout)
  if not waits.window
      and window_along(pointer, gap, load, layout, elapsed) is some(corner)
      and not @would_return(corner, pointer, gap, load, layout) {
    return :window(corner)
  }

  if waits.lane { none } else { lane_along(pointer, try gap?.lane, load, layout, elapsed) }
}

data Waits { window: Bool = false, lane: Bool = false }

// If the window and the gap's lane are pushed opposite ways, each waits once the other has gone the
// way that it's pushed. One that a wheel has taken some other way holds nothing up.
fn Trail.waits(self, pointer: Pointer, gap: Slot?, layout: Layout) -> Waits {
  slot = gap else return Waits {}
  axis = layout.options.axis
  window_push = window_pressure(pointer, axis, layout).direction()
  lane_push = lane_pressure(pointer, slot.lane, layout).direction()
  if window_push * lane_push >= 0 { return Waits {} }

  window_direction = layout.window_scroll.minus(@window_start).along(axis).sign()
  Waits { window: @lane_direction == lane_push, lane: window_direction == window_push }
}

// Whether taking the window to this corner would bring the gap back into a lane, at a slot that it
// has left.
fn Trail.would_return<K: Key + Copy + Owned>(
  self,
  corner: Point,
  pointer: Pointer,
  gap: Slot?,
  load: Load<K>,
  layout: Layout,
) -> Bool {
  var scrolled = copy layout
  scrolled.set_scroll(:window(corner))
  pointer.slot(load, scrolled) is some(next) and next.lane != gap?.lane and @slots.has(next)
}

// The claims are written in terms of this definition, which is never compiled.

pub spec fn Trail.has_same_start(self, other: Trail) -> Bool { @window_start == other.window_start }
