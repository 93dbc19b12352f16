// Which items are in which lane, whether a lane has room, and how a drop rearranges them.
part proofs/lanes

import ./geometry { Frame, max_length }

pub type ItemSize = Int where 1 <= it <= max_length

// `size` is the item's height in a vertical lane, and its width in a horizontal one.
pub data Item<K: Key + Copy + Owned> { key: K, size: ItemSize }

// One list. `frame` is the part of the board that shows its items and accepts drops, and `capacity`
// is the most items that it should hold, or none if there's no limit. Items that are brought to a
// queue go to its end.
pub data Lane<K: Key + Copy + Owned> {
  items: List<Item<K>>,
  frame: Frame,
  capacity: Size? = none,
  is_queue: Bool = false,
}

// A place to drop. `index` is how many of the items that aren't being dragged come before it.
pub data Slot { lane: Size, index: Size }

pub fn has_key<K: Key + Copy + Owned>(lanes: [Lane<K>], key: K) -> Bool {
  claim result == is_on_board(lanes, key)

  lanes.any(lane => lane.items.any(item => item.key == key))
}

// Returns a key that more than one item has, if there is one.
pub fn repeated_key<K: Key + Copy + Owned>(lanes: [Lane<K>]) -> K? {
  claim if result is some(key) { copies(lanes, key) > 1 } else { are_keys_unique(lanes) }

  var seen = Set<K>()
  for at, lane in lanes {
    invariant every key: K { copies(lanes[..at], key) == Int(seen.has(key)) }

    for index, item in lane.items {
      invariant every key: K {
        copies(lanes[..at], key) + lane.items[..index].count(each => each.key == key)
          == Int(seen.has(key))
      }

      if not seen.add(item.key) { return item.key }
    }
  }

  none
}

// The items that a drag of `keys` carries, in the board's order.
pub fn carried_items<K: Key + Copy + Owned>(lanes: [Lane<K>], keys: Set<K>) -> List<Item<K>> {
  claim identical(result, carried(lanes, keys))

  lanes.flat_map(lane => lane.items.filter(item => keys.has(item.key)))
}

pub fn carried_keys<K: Key + Copy + Owned>(lanes: [Lane<K>], keys: Set<K>) -> List<K> {
  claim result == carried(lanes, keys).map(item => item.key)
  claim every key: K {
    result.has(key) == (keys.has(key) and is_on_board(lanes, key))
  }

  carried_items(lanes, keys).map(item => item.key)
}

// The items that a drag of `keys` leaves in a lane.
pub fn staying_items<K: Key + Copy + Owned>(lane: Lane<K>, keys: Set<K>) -> List<Item<K>> {
  lane.items.filter(item => not keys.has(item.key))
}

// Whether two lanes have the same items in the same order, whatever their sizes.
pub fn has_same_keys<K: Key + Copy + Owned>(one: Lane<K>, other: Lane<K>) -> Bool {
  one.items.map(item => item.key) == other.items.map(item => item.key)
}

// Whether a drop may leave this lane with `count` items. A lane that gains nothing always has room,
// so one that's over its capacity can still be reordered.
pub fn has_room<K: Key + Copy + Owned>(lane: Lane<K>, count: Int) -> Bool {
  claim result == can_hold(lane, count)

  limit = lane.capacity else return true
  count <= limit or count <= lane.items.size
}

// Takes the items with these keys out of their lanes, and puts them side by side at `slot`.
pub fn move_items<K: Key + Copy + Owned>(edit lanes: List<Lane<K>>, keys: Set<K>, slot: Slot) {
  require slot.lane < lanes.size
  require slot.index <= lanes[slot.lane].items.count(item => not keys.has(item.key))

  claim is_moved(old lanes, lanes, keys, slot)

  // Nothing is lost or doubled.
  claim every key: K { copies(lanes, key) == copies(old lanes, key) } by {
    moving_keeps_copies(old lanes, lanes, keys, slot, key)
  }

  items = carried_items(lanes, keys)
  for at in 0..lanes.size {
    invariant lanes.size == old lanes.size
    invariant every other, lane in old lanes {
      lanes[other].capacity == lane.capacity
        and lanes[other].is_queue == lane.is_queue
        and lanes[other].frame == lane.frame
        and identical(lanes[other].items, if other < at { staying(lane, keys) } else { lane.items })
    }

    lanes[at].items.retain(item => not keys.has(item.key))
  }

  lanes[slot.lane].items.replace_range(slot.index, slot.index, items)
}

// The claims are written in terms of these definitions, which are never compiled.

// The items that a drag of `keys` leaves in a lane.
pub spec fn staying<K: Key + Copy + Owned>(lane: Lane<K>, keys: Set<K>) -> [Item<K>] {
  lane.items.filter(item => not keys.has(item.key))
}

// The items that a drag of `keys` picks up.
pub spec fn carried<K: Key + Copy + Owned>(lanes: [Lane<K>], keys: Set<K>) -> [Item<K>] {
  lanes.flat_map(lane => lane.items.filter(item => keys.has(item.key)))
}

// The items with these keys are now side by side at `slot`, in the order that they had. All the
// others have kept their lanes and their order.
pub spec fn is_moved<K: Key + Copy + Owned>(
  before: [Lane<K>],
  after: [Lane<K>],
  keys: Set<K>,
  slot: Slot,
) -> Bool {
  if after.size != before.size or slot.lane >= before.size { return false }
  rest = staying(before[slot.lane], keys)
  slot.index <= rest.size
    and identical(
      after[slot.lane].items,
      rest[..slot.index] + carried(before, keys) + rest[slot.index..],
    )
    and every at, lane in before {
      after[at].capacity == lane.capacity
        and after[at].is_queue == lane.is_queue
        and after[at].frame == lane.frame
        and (at == slot.lane or identical(after[at].items, staying(lane, keys)))
    }
}

// What the lane at `at` would hold if the items with these keys were dropped at `slot`.
pub spec fn after_drop<K: Key + Copy + Owned>(
  lanes: [Lane<K>],
  keys: Set<K>,
  slot: Slot,
  at: Int,
) -> [Item<K>] {
  lane = lanes.get(at) else return []
  rest = staying(lane, keys)
  if at != slot.lane or slot.index > rest.size { return rest }
  rest[..slot.index] + carried(lanes, keys) + rest[slot.index..]
}

pub spec fn keys_of<K: Key + Copy + Owned>(items: [Item<K>]) -> [K] { items.map(item => item.key) }

// How many items on the board have this key.
pub spec fn copies<K: Key + Copy + Owned>(lanes: [Lane<K>], key: K) -> Int {
  lanes.sum(lane => lane.items.count(item => item.key == key))
}

pub spec fn is_on_board<K: Key + Copy + Owned>(lanes: [Lane<K>], key: K) -> Bool {
  any lane in lanes {
    any item in lane.items { item.key == key }
  }
}

pub spec fn are_keys_unique<K: Key + Copy + Owned>(lanes: [Lane<K>]) -> Bool {
  every key: K { copies(lanes, key) <= 1 }
}

// Having `count` items wouldn't put this lane over its capacity, or any further over.
pub spec fn can_hold<K: Key + Copy + Owned>(lane: Lane<K>, count: Int) -> Bool {
  if lane.capacity is some(limit) { count <= max(limit, lane.items.size) } else { true }
}

// How long these items are when they're laid end to end, with the spacing that follows each.
pub spec fn length_of<K: Key + Copy + Owned>(items: [Item<K>], spacing: Int) -> Int {
  items.sum(item => item.size + spacing)
}

// Every item, in the board's order.
pub spec fn all_items<K: Key + Copy + Owned>(lanes: [Lane<K>]) -> [Item<K>] {
  lanes.flat_map(lane => lane.items)
}
