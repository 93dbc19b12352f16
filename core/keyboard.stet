// Where a key sends the gap, and where an update leaves it.
import ./geometry { Axis }
import ./lanes { Item, Lane, Slot, has_same_keys, keys_of, staying, staying_items }
import ./layout { Layout }
import ./load { Load, Target }

// The four arrows, and the keys for the start and the end of a lane.
pub type Step = up | down | left | right | home | end

// The place that the keys have chosen. The arrows remember `index`, which can be past the end of
// the lane, so that crossing a short lane doesn't lose the user's place. A queue leaves it alone
// for the same reason, and sets `is_at_end`, which puts the gap at the lane's end whatever the
// index is.
pub data Cursor { lane: Size, index: Size, is_at_end: Bool = false }

// Where a drag by keyboard starts, or starts again after an update. That's the grabbed item's own
// place. In a queue, that turn is only good for the one item, so two or more go to the end.
pub fn Cursor.initial<K: Key + Copy + Owned>(load: Load<K>) -> Cursor {
  Slot { lane, index } = load.own_place
  Cursor { lane, index, is_at_end: load.targets[lane].is_queue and load.block.count() >= 2 }
}

// The slot that the cursor asks for.
pub fn Cursor.wanted(self, targets: [Target]) -> Slot {
  Slot { lane: @lane, index: @gap_index(targets[@lane].track.count()) }
}

// `last` is the index of the lane's last slot.
fn Cursor.gap_index(self, last: Size) -> Size {
  if @is_at_end { last } else { min(@index, last) }
}

type Motion = along(Int) | across(Int) | to_start | to_end

table motion(axis: Axis, step: Step) -> Motion {
  _           | :home  => :to_start
  _           | :end   => :to_end
  :vertical   | :up    => :along(-1)
  :vertical   | :down  => :along(1)
  :vertical   | :left  => :across(-1)
  :vertical   | :right => :across(1)
  :horizontal | :left  => :along(-1)
  :horizontal | :right => :along(1)
  :horizontal | :up    => :across(-1)
  :horizontal | :down  => :across(1)
}

// Where a step leaves the cursor.
pub fn stepped(cursor: Cursor, step: Step, targets: [Target], layout: Layout) -> Cursor {
  claim is_step(cursor, result, step, targets, layout)

  lane = cursor.lane
  last = targets[lane].track.count()
  match motion(layout.options.axis, step) {
    :across(sign) => {
      next = next_lane(lane, sign, targets, layout) else return cursor
      Cursor { ..cursor, lane: next, is_at_end: targets[next].is_queue }
    }
    :to_start | :to_end | :along(_) if targets[lane].is_queue => Cursor {
      ..cursor,
      is_at_end: true,
    }
    :to_start => Cursor { lane, index: 0 }
    :to_end => Cursor { lane, index: last }
    :along(sign) => Cursor { lane, index: (cursor.gap_index(last) + sign).clamp(0, last) }
  }
}

// The next lane that has room, going forward across the screen if `sign` is 1, or back if it's -1.
// Lanes that are level with each other are visited in turn, so that each can be reached.
fn next_lane(current: Size, sign: Int, targets: [Target], layout: Layout) -> Size? {
  List
    .filled_by(targets.size, lane => Size(lane))
    .filter(
      lane => targets[lane].has_room and rank(lane, sign, layout) > rank(current, sign, layout)
    )
    .min_by(lane => rank(lane, sign, layout))
}

fn rank(lane: Size, sign: Int, layout: Layout) -> (Int, Int, Int) {
  frame = layout.frame(lane)
  axis = layout.options.axis
  (sign * frame.span(axis.other()).start, sign * frame.span(axis).start, sign * lane)
}

// Where the cursor is once `lanes` have replaced `old_lanes`.
pub fn resumed<K: Key + Copy + Owned>(
  cursor: Cursor,
  old_lanes: [Lane<K>],
  old_load: Load<K>,
  lanes: [Lane<K>],
  load: Load<K>,
) -> Cursor {
  claim is_resumed(cursor, result, old_lanes, old_load, lanes, load)

  // If lanes have come or gone, the position that was asked for may now mean another lane.
  if lanes.size != old_lanes.size { return Cursor.initial(load) }

  // The cursor still means what it did, and this keeps the index that the arrows remember.
  lane = cursor.lane
  if cursor.is_at_end and lanes[lane].is_queue { return cursor }
  if has_same_keys(old_lanes[lane], lanes[lane]) { return cursor }

  rest = staying_items(old_lanes[lane], old_load.keys)
  place = Slot { lane, index: cursor.gap_index(rest.size) }
  if place == old_load.own_place { return Cursor.initial(load) }
  Cursor { lane, index: index_ahead_of(rest[place.index..], staying_items(lanes[lane], load.keys)) }
}

// The index of the first of `followers` that's among `items`, or the end if none is.
fn index_ahead_of<K: Key + Copy + Owned>(followers: [Item<K>], items: [Item<K>]) -> Size {
  claim is_ahead_of(result, followers, items)

  keys = Set.of(items.map(item => item.key))
  next = followers.first_where(item => keys.has(item.key)) else return items.size
  items.find_where(item => item.key == next.key) else panic("each of the keys has an item")
}

// The claims are written in terms of these definitions, which are never compiled.

// The cursor names just this slot.
pub spec fn Cursor.is_at(self, slot: Slot) -> Bool {
  @lane == slot.lane and @index == slot.index and not @is_at_end
}

// The cursor is at the grabbed item's own place. If that's in a queue and several items are
// carried, it's as End would then leave it.
pub spec fn Cursor.is_initial<K: Key + Copy + Owned>(self, load: Load<K>) -> Bool {
  target = load.targets.get(load.own_place.lane) else return false
  if target.is_queue and load.block.count() > 1 {
    @lane == load.own_place.lane and @index == load.own_place.index and @is_at_end
  } else {
    @is_at(load.own_place)
  }
}

// How many items are ahead of the gap, if `count` of them stay in its lane.
pub spec fn Cursor.count_ahead(self, count: Int) -> Int {
  if @is_at_end or @index > count { count } else { @index }
}

// The key is an arrow that goes from lane to lane.
pub spec fn is_across(step: Step, axis: Axis) -> Bool {
  if axis == :vertical { step is :left | :right } else { step is :up | :down }
}

// The key takes the cursor from `from` to `to`.
pub spec fn is_step(
  from: Cursor,
  to: Cursor,
  step: Step,
  targets: [Target],
  layout: Layout,
) -> Bool {
  target = targets.get(to.lane) else return false
  is_back = step is :up | :left
  if is_across(step, layout.options.axis) {
    return to.index == from.index
      and is_next_lane(from.lane, to.lane, is_back, targets, layout)
      and to.is_at_end == if to.lane == from.lane { from.is_at_end } else { target.is_queue }
  }

  if to.lane != from.lane or to.is_at_end != target.is_queue { return false }
  if target.is_queue { return to.index == from.index }

  last = target.track.count()
  if step is :home { return to.index == 0 }
  if step is :end { return to.index == last }
  index = from.count_ahead(last)
  to.index == if is_back { max(index - 1, 0) } else { min(index + 1, last) }
}

// `to` is the first lane beyond `from` that has room, and is only `from` if there's none.
spec fn is_next_lane(from: Int, to: Int, is_back: Bool, targets: [Target], layout: Layout) -> Bool {
  (to == from or (targets.get(to)?.has_room == true and is_beyond(to, from, is_back, layout)))
    and every lane, target in targets {
      if target.has_room and is_beyond(lane, from, is_back, layout) {
        to != from and not is_beyond(to, lane, is_back, layout)
      }
    }
}

spec fn is_beyond(lane: Int, other: Int, is_back: Bool, layout: Layout) -> Bool {
  if is_back { comes_before(lane, other, layout) } else { comes_before(other, lane, layout) }
}

// Lanes are ordered across the screen, then along it, and then as the caller gave them.
spec fn comes_before(first: Int, second: Int, layout: Layout) -> Bool {
  one = layout.frames.get(first) else return false
  other = layout.frames.get(second) else return false
  if one.x == other.x and one.y == other.y { return first < second }
  match layout.options.axis {
    :vertical => one.x < other.x or (one.x == other.x and one.y < other.y)
    :horizontal => one.y < other.y or (one.y == other.y and one.x < other.x)
  }
}

// An update from `old_lanes` to `lanes` takes the cursor from `from` to `to`.
pub spec fn is_resumed<K: Key + Copy + Owned>(
  from: Cursor,
  to: Cursor,
  old_lanes: [Lane<K>],
  old_load: Load<K>,
  lanes: [Lane<K>],
  load: Load<K>,
) -> Bool {
  if lanes.size != old_lanes.size { return to.is_initial(load) }
  old_lane = old_lanes.get(from.lane) else return false
  lane = lanes[from.lane]
  if keys_of(lane.items) == keys_of(old_lane.items) { return to == from }
  if from.is_at_end and lane.is_queue { return to == from }

  rest = staying(old_lane, old_load.keys)
  index = from.count_ahead(rest.size)
  if from.lane == old_load.own_place.lane and index == old_load.own_place.index {
    return to.is_initial(load)
  }

  to.lane == from.lane
    and not to.is_at_end
    and is_ahead_of(to.index, rest[index..], staying(lane, load.keys))
}

// The item at `index` is the first of `followers` that's among `items`. If none is, it's the end.
spec fn is_ahead_of<K: Key + Copy + Owned>(
  index: Int,
  followers: [Item<K>],
  items: [Item<K>],
) -> Bool {
  if index == items.size { return are_gone(followers, items) }
  next = items.get(index) else return false
  any at, follower in followers {
    follower.key == next.key and are_gone(followers[..at], items)
  }
}

spec fn are_gone<K: Key + Copy + Owned>(followers: [Item<K>], items: [Item<K>]) -> Bool {
  every follower in followers {
    every item in items { item.key != follower.key }
  }
}
