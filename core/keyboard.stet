// Where a key sends the gap, and where an update leaves it.
import ./geometry { Axis }
import ./lanes { Item, Lane, Slot, has_same_keys, keys_of, staying, staying_items }
import ./layout { Layout }
import ./load { Load, Target }

// The four arrows, and the keys for the start and the end of a lane.
pub type Step = up | down | left | right | home | end

type Motion = along(Int) | across(Int) | to_start | to_end

table motion(axis: Axis, step: Step) -> Motion {
  _           | :home  => :to_start
  _           | :end   => :to_end
  :vertical   | :up    => :along(-1)
  :vertical   | :down  => :along(1)
  :vertical   | :left  => :across(-1)
  :vertical   | :right => :across(1)
  :horizontal | :left  => :along(-1)
  :horizontal | :right => :along(1)
  :horizontal | :up    => :across(-1)
  :horizontal | :down  => :across(1)
}

// The slot that the user wants after a step. Its index can be past the end of its lane, so that
// crossing a short lane doesn't lose the user's place.
pub fn stepped(wanted: Slot, step: Step, targets: [Target], layout: Layout) -> Slot {
  claim is_step(wanted, result, step, targets, layout)

  last = targets[wanted.lane].track.count()
  match motion(layout.options.axis, step) {
    :to_start => Slot { ..wanted, index: 0 }
    :to_end => Slot { ..wanted, index: last }
    :along(sign) => Slot { ..wanted, index: (min(wanted.index, last) + sign).clamp(0, last) }
    :across(sign) => Slot {
      ..wanted,
      lane: next_lane(wanted.lane, sign, targets, layout) else wanted.lane,
    }
  }
}

// The next lane that has room, going forward across the screen if `sign` is 1, or back if it's -1.
// Lanes that are level with each other are visited in turn, so that each can be reached.
fn next_lane(current: Size, sign: Int, targets: [Target], layout: Layout) -> Size? {
  List
    .filled_by(targets.size, lane => Size(lane))
    .filter(
      lane => targets[lane].has_room and rank(lane, sign, layout) > rank(current, sign, layout)
    )
    .min_by(lane => rank(lane, sign, layout))
}

fn rank(lane: Size, sign: Int, layout: Layout) -> (Int, Int, Int) {
  frame = layout.frame(lane)
  axis = layout.options.axis
  (sign * frame.span(axis.other()).start, sign * frame.span(axis).start, sign * lane)
}

// The slot that the user wants once `lanes` have replaced `old_lanes`.
pub fn resumed<K: Key + Copy + Owned>(
  wanted: Slot,
  old_lanes: [Lane<K>],
  old_load: Load<K>,
  lanes: [Lane<K>],
  load: Load<K>,
) -> Slot {
  claim is_resumed(wanted, result, old_lanes, old_load, lanes, load)

  // If lanes have come or gone, the position that was asked for may now mean another lane.
  if lanes.size != old_lanes.size { return load.home }

  // The gap has no reason to move, and this keeps an index that's past the lane's end.
  lane = wanted.lane
  if has_same_keys(old_lanes[lane], lanes[lane]) { return wanted }

  rest = staying_items(old_lanes[lane], old_load.keys)
  place = Slot { lane, index: min(wanted.index, rest.size) }
  if place == old_load.home { return load.home }
  Slot { lane, index: index_ahead_of(rest[place.index..], staying_items(lanes[lane], load.keys)) }
}

// The index of the first of `followers` that's among `items`, or the end if none is.
fn index_ahead_of<K: Key + Copy + Owned>(followers: [Item<K>], items: [Item<K>]) -> Size {
  claim is_ahead_of(result, followers, items)

  keys = Set.of(items.map(item => item.key))
  next = followers.first_where(item => keys.has(item.key)) else return items.size
  items.find_where(item => item.key == next.key) else panic("each of the keys has an item")
}

// The claims are written in terms of these definitions, which are never compiled.

// The key takes the slot that's wanted from `from` to `to`.
pub spec fn is_step(from: Slot, to: Slot, step: Step, targets: [Target], layout: Layout) -> Bool {
  last = targets.get(from.lane)?.track.count() else return false
  is_back = step is :up | :left
  if step is :home { return to.lane == from.lane and to.index == 0 }
  if step is :end { return to.lane == from.lane and to.index == last }
  if (step is :up | :down) != (layout.options.axis == :vertical) {
    return to.index == from.index and is_next_lane(from.lane, to.lane, is_back, targets, layout)
  }

  index = min(from.index, last)
  to.lane == from.lane
    and to.index == if is_back { max(index - 1, 0) } else { min(index + 1, last) }
}

// `to` is the first lane beyond `from` that has room, and is only `from` if there's none.
spec fn is_next_lane(from: Int, to: Int, is_back: Bool, targets: [Target], layout: Layout) -> Bool {
  (to == from or (targets.get(to)?.has_room == true and is_beyond(to, from, is_back, layout)))
    and every lane, target in targets {
      if target.has_room and is_beyond(lane, from, is_back, layout) {
        to != from and not is_beyond(to, lane, is_back, layout)
      }
    }
}

spec fn is_beyond(lane: Int, other: Int, is_back: Bool, layout: Layout) -> Bool {
  if is_back { comes_before(lane, other, layout) } else { comes_before(other, lane, layout) }
}

// Lanes are ordered across the screen, then along it, and then as the caller gave them.
spec fn comes_before(first: Int, second: Int, layout: Layout) -> Bool {
  one = layout.frames.get(first) else return false
  other = layout.frames.get(second) else return false
  if one.x == other.x and one.y == other.y { return first < second }
  match layout.options.axis {
    :vertical => one.x < other.x or (one.x == other.x and one.y < other.y)
    :horizontal => one.y < other.y or (one.y == other.y and one.x < other.x)
  }
}

// An update from `old_lanes` to `lanes` takes the slot that's wanted from `from` to `to`.
pub spec fn is_resumed<K: Key + Copy + Owned>(
  from: Slot,
  to: Slot,
  old_lanes: [Lane<K>],
  old_load: Load<K>,
  lanes: [Lane<K>],
  load: Load<K>,
) -> Bool {
  if lanes.size != old_lanes.size { return to == load.home }
  old_lane = old_lanes.get(from.lane) else return false
  lane = lanes[from.lane]
  if keys_of(lane.items) == keys_of(old_lane.items) { return to == from }

  rest = staying(old_lane, old_load.keys)
  index = min(from.index, rest.size)
  if from.lane == old_load.home.lane and index == old_load.home.index { return to == load.home }
  to.lane == from.lane and is_ahead_of(to.index, rest[index..], staying(lane, load.keys))
}

// The item at `index` is the first of `followers` that's among `items`. If none is, it's the end.
spec fn is_ahead_of<K: Key + Copy + Owned>(
  index: Int,
  followers: [Item<K>],
  items: [Item<K>],
) -> Bool {
  if index == items.size { return are_gone(followers, items) }
  next = items.get(index) else return false
  any at, follower in followers {
    follower.key == next.key and are_gone(followers[..at], items)
  }
}

spec fn are_gone<K: Key + Copy + Owned>(followers: [Item<K>], items: [Item<K>]) -> Bool {
  every follower in followers {
    every item in items { item.key != follower.key }
  }
}
