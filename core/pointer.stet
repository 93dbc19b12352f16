// Where a pointer sends the gap.
//
// A gap flickers when it's chosen by what's drawn under the pointer, since opening it changes
// what's drawn there. So the choice is made from the lanes as they'd be with no gap at all, and
// doesn't depend on where the gap is now, or where it has been.
import ./geometry { Axis, Point, Rect }
import ./lanes { Slot }
import ./layout { Layout }
import ./load { Load }

pub type Pointer {
  pub readonly at: Point,
  // The point that chooses the slot. It only catches up with `at` once that's more than the slack
  // away, so that a trembling hand doesn't shake the gap.
  pub readonly aim: Point,
  // Where the grabbed item was pressed, measured from its corner.
  pub readonly grip: Point,
  // The corners of the box around every point that has been aimed at.
  least: Point,
  greatest: Point,
}

pub fn Pointer.new(at: Point, grip: Point) -> Pointer {
  Pointer { at, aim: at, grip, least: at, greatest: at }
}

// Returns true if the pointer has moved far enough to take aim again.
pub fn Pointer.move_to(edit self, at: Point, layout: Layout) -> Bool {
  @at = at
  if at.distance_to(@aim) <= layout.options.slack { return false }
  @aim = at
  @least = Point { x: min(@least.x, at.x), y: min(@least.y, at.y) }
  @greatest = Point { x: max(@greatest.x, at.x), y: max(@greatest.y, at.y) }
  true
}

// How far the pointer has come along an axis: forward if `sign` is positive, and otherwise back.
pub fn Pointer.travel(self, axis: Axis, sign: Int) -> Int {
  (if sign > 0 { @aim.minus(@least) } else { @greatest.minus(@aim) }).along(axis)
}

// The corner of the grabbed item, as it's drawn.
pub fn Pointer.held_corner<K: Key + Copy + Owned>(self, load: Load<K>, layout: Layout) -> Point {
  @at.minus(@grip_on(load, layout))
}

// Where the pointer has the gap, or none if no lane is on offer.
pub fn Pointer.slot<K: Key + Copy + Owned>(self, load: Load<K>, layout: Layout) -> Slot? {
  load.offer(try @wanted(load, layout))
}

// The slot whose gap would be nearest to the carried items, in the lane that's aimed at. In a
// queue, it's the last slot.
fn Pointer.wanted<K: Key + Copy + Owned>(self, load: Load<K>, layout: Layout) -> Slot? {
  lane = try layout.lane_near(try layout.in_window(@aim))
  target = load.targets[lane]
  if target.is_queue { return Slot { lane, index: target.track.count() } }

  held_start = @aim.minus(@grip_on(load, layout)).along(layout.options.axis)
  block_start = if load.is_pile { held_start } else { held_start - load.grabbed_start }
  track_start = layout.origin(lane) + load.empty_room(lane)
  Slot { lane, index: target.track.nearest(block_start - track_start) }
}

// Where the grabbed item is held now. If an update has shrunk it, that's the nearest point to the
// press that it still has.
fn Pointer.grip_on<K: Key + Copy + Owned>(self, load: Load<K>, layout: Layout) -> Point {
  item = layout.rect(load.own_place.lane, 0, load.grabbed_size)
  Rect { ..item, x: 0, y: 0 }.nearest_point(@grip)
}

// The claims are written in terms of these definitions, which are never compiled.

pub spec fn Pointer.is_near(self, at: Point, slack: Int) -> Bool {
  (at.x - @aim.x).abs() + (at.y - @aim.y).abs() <= slack
}

// The pointer carries an item at `rect`, which is in line with the grabbed item and starts this far
// into the carried items.
pub spec fn Pointer.carries_at<K: Key + Copy + Owned>(
  self,
  rect: Rect,
  start: Int,
  load: Load<K>,
  layout: Layout,
) -> Bool {
  own_frame = layout.frames.get(load.own_place.lane) else return false
  ahead = start - load.grabbed_start
  match layout.options.axis {
    :vertical => rect.x == @at.x - nearest_in(@grip.x, own_frame.width)
      and rect.y == @at.y - nearest_in(@grip.y, load.grabbed_size) + ahead
    :horizontal => rect.x == @at.x - nearest_in(@grip.x, load.grabbed_size) + ahead
      and rect.y == @at.y - nearest_in(@grip.y, own_frame.height)
  }
}

// How far along a lane the carried items start, when the pointer is where it last took aim. A pile
// starts with its top item, and is measured from the end of the lane's empty room.
pub spec fn Pointer.block_position<K: Key + Copy + Owned>(
  self,
  lane: Int,
  load: Load<K>,
  layout: Layout,
) -> Int {
  grip = if layout.options.axis == :vertical { @grip.y } else { @grip.x }
  held = layout.position_in(lane, @aim) - nearest_in(grip, load.grabbed_size)
  if load.is_pile { held - load.empty_room_if_piled(lane) } else { held - load.grabbed_start }
}

// The nearest position in a stretch that starts at 0.
spec fn nearest_in(position: Int, length: Int) -> Int { max(0, min(position, length - 1)) }
