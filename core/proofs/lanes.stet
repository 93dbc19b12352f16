// Why a move neither loses nor doubles an item, and what follows from keys being unique.
part of lanes

// Each item is either carried or left where it is.
proof fn carried_or_staying<K: Key + Copy + Owned>(lanes: [Lane<K>], keys: Set<K>, key: K) {
  claim copies(lanes, key)
    == carried(lanes, keys).count(item => item.key == key)
      + lanes.sum(lane => staying(lane, keys).count(item => item.key == key))
}

proof fn moving_keeps_copies<K: Key + Copy + Owned>(
  before: [Lane<K>],
  after: [Lane<K>],
  keys: Set<K>,
  slot: Slot,
  key: K,
) {
  require is_moved(before, after, keys, slot)

  claim copies(after, key) == copies(before, key)

  carried_or_staying(before, keys, key)
  landed = carried(before, keys).count(item => item.key == key)
  rest = staying(before[slot.lane], keys)
  prove after[slot.lane].items.count(item => item.key == key)
    == rest.count(item => item.key == key) + landed
  prove every n in 0..=before.size {
    copies(after[..n], key)
      == before[..n].sum(lane => staying(lane, keys).count(item => item.key == key))
        + (if n > slot.lane { landed } else { 0 })
  }
}

pub proof fn key_has_one_place<K: Key + Copy + Owned>(
  lanes: [Lane<K>],
  at: Size,
  index: Size,
  other_at: Size,
  other_index: Size,
) {
  require are_keys_unique(lanes)
  require at < lanes.size and index < lanes[at].items.size
  require other_at < lanes.size and other_index < lanes[other_at].items.size
  require lanes[at].items[index].key == lanes[other_at].items[other_index].key

  claim at == other_at and index == other_index

  key = lanes[at].items[index].key
  prove copies(lanes, key) <= 1
}

// A drag of one key brings nothing new to that key's own lane.
pub proof fn one_is_carried<K: Key + Copy + Owned>(
  lanes: [Lane<K>],
  keys: Set<K>,
  key: K,
  at: Size,
  index: Size,
) {
  require are_keys_unique(lanes) and every other: K { keys.has(other) == (other == key) }
  require at < lanes.size and index < lanes[at].items.size and lanes[at].items[index].key == key

  claim staying(lanes[at], keys).size + carried(lanes, keys).size <= lanes[at].items.size
  claim staying(lanes[at], keys).size >= lanes[at].items.size - 1

  carried_count(lanes, keys)
  prove carried(lanes, keys).size == copies(lanes, key)
}

// The only item that's carried is dropped where it already is.
pub proof fn moving_in_place_changes_nothing<K: Key + Copy + Owned>(
  before: [Lane<K>],
  after: [Lane<K>],
  keys: Set<K>,
  slot: Slot,
) {
  require is_moved(before, after, keys, slot) and slot.index < before[slot.lane].items.size
  require every at, lane in before {
    every index, item in lane.items {
      keys.has(item.key) == (at == slot.lane and index == slot.index)
    }
  }

  claim identical(after, before)

  items = before[slot.lane].items
  (ahead, own, behind) = (items[..slot.index], items[slot.index], items[slot.index + 1..])
  prove identical(items, ahead + [own] + behind)
  carried_count(before, keys)
  prove items.count(item => keys.has(item.key)) == 1
  prove carried(before, keys).size == 1
  prove identical(carried(before, keys), [own])
  prove identical(ahead.filter(item => not keys.has(item.key)), ahead)
  prove identical(behind.filter(item => not keys.has(item.key)), behind)
  prove identical(staying(before[slot.lane], keys), ahead + behind)
  prove every at, lane in before { identical(after[at].items, lane.items) }
}

pub proof fn same_ones_stay<K: Key + Copy + Owned>(
  old_items: [Item<K>],
  old_keys: Set<K>,
  items: [Item<K>],
  keys: Set<K>,
) {
  require items.size == old_items.size
  require every index, item in items {
    item.key == old_items[index].key and keys.has(item.key) == old_keys.has(item.key)
  }

  claim keys_of(items.filter(item => not keys.has(item.key)))
    == keys_of(old_items.filter(item => not old_keys.has(item.key)))
  claim items.count(item => not keys.has(item.key))
    == old_items.count(item => not old_keys.has(item.key))

  last = items.size - 1
  if last >= 0 {
    same_ones_stay(old_items[..last], old_keys, items[..last], keys)
  }
}

proof fn carried_count<K: Key + Copy + Owned>(lanes: [Lane<K>], keys: Set<K>) {
  claim carried(lanes, keys).size == lanes.sum(lane => lane.items.count(item => keys.has(item.key)))
}

pub proof fn key_is_carried_once<K: Key + Copy + Owned>(lanes: [Lane<K>], keys: Set<K>, key: K) {
  require are_keys_unique(lanes)

  claim every index, item in carried(lanes, keys) {
    every other_index, other in carried(lanes, keys) {
      if item.key == key and other.key == key { index == other_index }
    }
  }

  carried_or_staying(lanes, keys, key)
  prove carried(lanes, keys).count(item => item.key == key) <= 1
}
