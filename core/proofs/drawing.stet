// Why the tracks of a load say where each item would rest after a drop.
part of drawing

// An item that stays comes after those that stay ahead of it, and after the carried items too if
// the gap is ahead of it.
proof fn where_it_stays<K: Key + Copy + Owned>(
  load: Load<K>,
  gap: Slot,
  lanes: [Lane<K>],
  at: Size,
  index: Size,
  options: Options,
) {
  spec spacing = options.spacing

  require load.is_from(lanes, options) and load.has_slot(gap)
  require at < lanes.size and index < lanes[at].items.size
  require not load.keys.has(lanes[at].items[index].key)

  spec ahead = lanes[at].items[..index].count(each => not load.keys.has(each.key))
  spec is_shifted = at == gap.lane and ahead >= gap.index
  spec position = ahead + (if is_shifted { carried(lanes, load.keys).size } else { 0 })
  spec after = after_drop(lanes, load.keys, gap, at)

  claim ahead < load.targets[at].track.count()
  claim position < after.size and identical(after[position], lanes[at].items[index])
  claim length_of(after[..position], spacing)
    == load.targets[at].track.start(ahead) + (if is_shifted { load.block.length() } else { 0 })

  staying_order(lanes[at], load.keys, index)
  rest = staying(lanes[at], load.keys)
  if at == gap.lane {
    around_a_gap(rest, carried(lanes, load.keys), gap.index, ahead, spacing)
  }
}

// A carried item comes after those that stay ahead of the gap, and those that are carried ahead of
// it.
proof fn where_it_lands<K: Key + Copy + Owned>(
  load: Load<K>,
  gap: Slot,
  lanes: [Lane<K>],
  at: Size,
  index: Size,
  options: Options,
) {
  spec spacing = options.spacing

  require load.is_from(lanes, options) and load.has_slot(gap)
  require at < lanes.size and index < lanes[at].items.size
  require load.keys.has(lanes[at].items[index].key)

  spec ahead = carried(lanes[..at], load.keys).size
    + lanes[at].items[..index].count(each => load.keys.has(each.key))
  spec after = after_drop(lanes, load.keys, gap, gap.lane)

  claim ahead < load.block.count()
  claim gap.index + ahead < after.size
    and identical(after[gap.index + ahead], lanes[at].items[index])
  claim length_of(after[..gap.index + ahead], spacing)
    == load.targets[gap.lane].track.start(gap.index) + load.block.start(ahead)

  carried_order(lanes, load.keys, at, index)
  rest = staying(lanes[gap.lane], load.keys)
  inside_a_gap(rest, carried(lanes, load.keys), gap.index, ahead, spacing)
}

// Each item that's ahead of the grabbed one either stays ahead of its slot, or adds to the empty
// room.
pub proof fn own_place_is_at_rest<K: Key + Copy + Owned>(
  load: Load<K>,
  lanes: [Lane<K>],
  options: Options,
) {
  require load.is_from(lanes, options)

  spec lane = lanes[load.own_place.lane]
  spec rest = staying(lane, load.keys)

  claim load.own_place.index <= rest.size
  claim any index, item in lane.items {
    item.key == load.grabbed
      and length_of(lane.items[..index], options.spacing)
        == load.empty_room_if_piled(load.own_place.lane)
          + length_of(rest[..load.own_place.index], options.spacing)
  }

  prove every index in 0..=lane.items.size {
    ahead = lane.items[..index].count(each => not load.keys.has(each.key))
    ahead <= rest.size
      and length_of(lane.items[..index], options.spacing)
        == length_of(lane.items[..index].filter(each => load.keys.has(each.key)), options.spacing)
          + length_of(rest[..ahead], options.spacing)
  } by {
    splits_in_two(lane, load.keys, index, options.spacing)
  }
}

proof fn splits_in_two<K: Key + Copy + Owned>(
  lane: Lane<K>,
  keys: Set<K>,
  index: Int,
  spacing: Int,
) {
  require 0 <= index <= lane.items.size

  spec ahead = lane.items[..index].count(each => not keys.has(each.key))

  claim ahead <= staying(lane, keys).size
  claim length_of(lane.items[..index], spacing)
    == length_of(lane.items[..index].filter(each => keys.has(each.key)), spacing)
      + length_of(staying(lane, keys)[..ahead], spacing)

  prove identical(
    staying(lane, keys),
    lane.items[..index].filter(each => not keys.has(each.key))
      + lane.items[index..].filter(each => not keys.has(each.key)),
  )
}

// Filtering keeps the order, so an item's index among those that stay is a count of those before
// it.
proof fn staying_order<K: Key + Copy + Owned>(lane: Lane<K>, keys: Set<K>, index: Size) {
  require index < lane.items.size and not keys.has(lane.items[index].key)

  spec ahead = lane.items[..index].count(each => not keys.has(each.key))

  claim ahead < staying(lane, keys).size
    and identical(staying(lane, keys)[ahead], lane.items[index])

  prove identical(
    staying(lane, keys),
    lane.items[..index].filter(each => not keys.has(each.key))
      + [lane.items[index]]
      + lane.items[index + 1..].filter(each => not keys.has(each.key)),
  )
}

// The same goes for the carried items, across all the lanes.
pub proof fn carried_order<K: Key + Copy + Owned>(
  lanes: [Lane<K>],
  keys: Set<K>,
  at: Size,
  index: Size,
) {
  require at < lanes.size and index < lanes[at].items.size and keys.has(lanes[at].items[index].key)

  spec items = lanes[at].items
  spec ahead = carried(lanes[..at], keys).size + items[..index].count(each => keys.has(each.key))

  claim ahead < carried(lanes, keys).size and identical(carried(lanes, keys)[ahead], items[index])

  own = items.filter(each => keys.has(each.key))
  prove identical(
    own,
    items[..index].filter(each => keys.has(each.key))
      + [items[index]]
      + items[index + 1..].filter(each => keys.has(each.key)),
  )
  prove identical(
    carried(lanes, keys),
    carried(lanes[..at], keys) + own + carried(lanes[at + 1..], keys),
  )
}

// Putting `block` in at `cut` pushes the items after it along by its length.
proof fn around_a_gap<K: Key + Copy + Owned>(
  rest: [Item<K>],
  block: [Item<K>],
  cut: Int,
  ahead: Int,
  spacing: Int,
) {
  require 0 <= cut <= rest.size and 0 <= ahead < rest.size

  spec after = rest[..cut] + block + rest[cut..]
  spec position = ahead + (if ahead >= cut { block.size } else { 0 })

  claim identical(after[position], rest[ahead])
  claim length_of(after[..position], spacing)
    == length_of(rest[..ahead], spacing)
      + (if ahead >= cut { length_of(block, spacing) } else { 0 })
}

proof fn inside_a_gap<K: Key + Copy + Owned>(
  rest: [Item<K>],
  block: [Item<K>],
  cut: Int,
  ahead: Int,
  spacing: Int,
) {
  require 0 <= cut <= rest.size and 0 <= ahead <= block.size

  spec after = rest[..cut] + block + rest[cut..]

  claim length_of(after[..cut + ahead], spacing)
    == length_of(rest[..cut], spacing) + length_of(block[..ahead], spacing)
}

// An item that stays in the lane of a pile's gap is drawn on the side of it that its index says.
pub proof fn is_clear_of_the_gap<K: Key + Copy + Owned>(
  placed: Placement<K>,
  gap: Rect,
  slot: Slot,
  load: Load<K>,
  lanes: [Lane<K>],
  layout: Layout,
) {
  require is_pile_gap(gap, slot, load, lanes, layout) and placed.lane == slot.lane
  require is_beside_pile(placed, load, slot, lanes[slot.lane], layout)

  spec rest = staying(lanes[slot.lane], load.keys)

  claim any index, item in rest {
    item.key == placed.key
      and if index < slot.index {
        is_wholly_before(placed.rect, gap, layout.options.axis)
      } else {
        is_wholly_before(gap, placed.rect, layout.options.axis)
      }
  }
}

// No key is repeated, so there's only one place where an item can rest.
pub proof fn has_one_place<K: Key + Copy + Owned>(
  one: Placement<K>,
  other: Placement<K>,
  lanes: [Lane<K>],
  layout: Layout,
) {
  require are_keys_unique(lanes) and one.key == other.key
  require one.lane < lanes.size and is_laid_out(one, one.lane, lanes[one.lane].items, layout)
  require is_at_rest(other, lanes, layout)

  claim one.rect == other.rect

  prove every index, item in lanes[one.lane].items {
    every other_index, other_item in lanes[other.lane].items {
      if item.key == other_item.key { one.lane == other.lane and index == other_index }
    }
  } by {
    key_has_one_place(lanes, one.lane, index, other.lane, other_index)
  }
}

// After a drop, a carried item rests somewhere within the block, which is as long as the gap.
pub proof fn lands_in_the_gap<K: Key + Copy + Owned>(
  placed: Placement<K>,
  gap: Rect,
  before: [Lane<K>],
  after: [Lane<K>],
  keys: Set<K>,
  slot: Slot,
  layout: Layout,
) {
  spec spacing = layout.options.spacing
  spec block = carried(before, keys)

  require is_moved(before, after, keys, slot)
  require is_at_rest(placed, after, layout) and keys.has(placed.key)
  require layout.is_rect(
    gap,
    slot.lane,
    length_of(staying(before[slot.lane], keys)[..slot.index], spacing),
    length_of(block, spacing) - spacing,
  )

  claim is_inside(placed.rect, gap)

  rest = staying(before[slot.lane], keys)
  items = after[slot.lane].items
  start = length_of(rest[..slot.index], spacing)
  prove every index, item in items {
    if keys.has(item.key) {
      start <= length_of(items[..index], spacing)
        and length_of(items[..index], spacing) + item.size + spacing
          <= start + length_of(block, spacing)
    }
  } by {
    inside_a_gap(rest, block, slot.index, index - slot.index, spacing)
  }
}
