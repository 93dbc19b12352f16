// What a drag carries, and what each lane would be like without it. This is worked out once, when
// the items are picked up.
import ./geometry { Length }
import ./lanes {
  Item, ItemSize, Lane, Slot, carried, carried_items, can_hold, has_room, is_on_board, length_of,
  staying, staying_items,
}
import ./options { Options }
import ./track { Track }

// A lane as a place to drop. `track` has the items that stay in it.
pub data Target { has_room: Bool, is_queue: Bool, track: Track }

pub type Load<K: Key + Copy + Owned> {
  // The item that the user took hold of.
  pub readonly grabbed: K,
  pub readonly keys: Set<K>,
  // The carried items, closed up as they'll be when they land.
  pub readonly block: Track,
  // Which of them is the grabbed item, and where it starts in `block`.
  pub readonly grabbed_index: Size,
  pub readonly grabbed_start: Int,
  pub readonly grabbed_size: ItemSize,
  // Where the grabbed item came from.
  pub readonly own_place: Slot,
  pub readonly targets: List<Target>,
  // The items are stacked under the grabbed one, since they're too long to line up.
  pub readonly is_pile: Bool,
  // The length of the carried items that are ahead of the grabbed one in its lane.
  length_ahead: Int,
  // How far the gap pushes the items after it, which is its own length and one spacing.
  pub readonly displacement: Int,
}

// Picks up an item, with the rest of the selection if it's part of that. Returns none if there's no
// such item.
pub fn Load.of(lanes: [Lane<K>], grabbed: K, selection: [K], options: Options) -> Load<K>? {
  claim (result is not none) == is_on_board(lanes, grabbed)
  claim if result is some(load) {
    load.is_from(lanes, options) and load.is_of(grabbed, selection)
  }

  spacing = options.spacing
  keys = if selection.has(grabbed) { Set.of(selection) } else { Set.of([grabbed]) }
  (own_place, length_ahead) = try place_of(lanes, grabbed, keys, spacing)
  items = carried_items(lanes, keys)
  targets = lanes.map(lane => target_of(lane, keys, items.size, spacing))
  block = Track.of(items, spacing)
  index = items.find_where(item => item.key == grabbed) else panic("the grabbed item is carried")
  (grabbed_start, grabbed_size) = (block.start(index), items[index].size)
  is_pile =
    items.size >= 2 and options.pile_limit is some(limit) and block.length() - spacing > limit
  displacement = if is_pile { grabbed_size + spacing } else { block.length() }
  Load {
    grabbed,
    keys,
    block,
    grabbed_index: index,
    grabbed_start,
    grabbed_size,
    own_place,
    targets,
    is_pile,
    length_ahead,
    displacement,
  }
}

fn target_of<K: Key + Copy + Owned>(
  lane: Lane<K>,
  keys: Set<K>,
  carried_count: Size,
  spacing: Length,
) -> Target {
  claim result.describes(lane, keys, carried_count, spacing)

  items = staying_items(lane, keys)
  Target {
    has_room: has_room(lane, items.size + carried_count),
    is_queue: lane.is_queue,
    track: Track.of(items, spacing),
  }
}

// An item's slot, and the length of the carried items that are ahead of it in its lane.
fn place_of<K: Key + Copy + Owned>(
  lanes: [Lane<K>],
  key: K,
  keys: Set<K>,
  spacing: Length,
) -> (Slot, Int)? {
  claim (result is not none) == is_on_board(lanes, key)
  claim if result is some((slot, length)) { is_place_of(slot, length, key, keys, lanes, spacing) }

  for at, lane in lanes {
    position = lane.items.find_where(item => item.key == key) else continue
    ahead = lane.items[..position].filter(item => keys.has(item.key))
    index = position - ahead.size
    prove index == lane.items[..position].count(item => not keys.has(item.key))
    return (Slot { lane: at, index }, ahead.sum(item => item.size + spacing))
  }

  none
}

// The slot to offer when the user asks for `wanted`, or none if its lane has no room. Every way of
// steering comes through here.
pub fn Load.offer(self, wanted: Slot) -> Slot? {
  if @targets[wanted.lane].has_room { wanted } else { none }
}

// The space that a lane starts with while there's a gap. A pile leaves some in the grabbed item's
// lane, so that closing the holes doesn't slide that item's place away from under the user's hand.
pub fn Load.empty_room(self, lane: Size) -> Int {
  if @is_pile and lane == @own_place.lane { @length_ahead } else { 0 }
}

// Where the gap starts, measured from its lane's origin.
pub fn Load.gap_start(self, slot: Slot) -> Int {
  @empty_room(slot.lane) + @targets[slot.lane].track.start(slot.index)
}

// How far down the pile the carried item with this index is, or none if there's no pile.
pub fn Load.depth(self, index: Size) -> Size? {
  if not @is_pile { return none }
  if index == @grabbed_index { 0 } else if index < @grabbed_index { index + 1 } else { index }
}

// The claims are written in terms of these definitions, which are never compiled.

// The load has the grabbed item, and the rest of the selection if that item is part of it.
pub spec fn Load.is_of(self, grabbed: K, selection: [K]) -> Bool {
  @grabbed == grabbed and every key: K {
    @keys.has(key) == (key == grabbed or (selection.has(grabbed) and selection.has(key)))
  }
}

// The load is up to date with these lanes and options.
pub spec fn Load.is_from(self, lanes: [Lane<K>], options: Options) -> Bool {
  spacing = options.spacing
  @block.measures(carried(lanes, @keys), spacing)
    and @keys.has(@grabbed)
    and is_place_of(@own_place, @length_ahead, @grabbed, @keys, lanes, spacing)
    and @measures_grabbed(carried(lanes, @keys), spacing)
    and @is_pile == are_piled(carried(lanes, @keys), options)
    and @displacement == (if @is_pile { @grabbed_size + spacing } else { @block.length() })
    and @targets.size == lanes.size
    and every at, lane in lanes {
      @targets[at].describes(lane, @keys, carried(lanes, @keys).size, spacing)
    }
}

// There are two or more items, and with the spacing between them they're longer than the limit.
pub spec fn are_piled<K: Key + Copy + Owned>(items: [Item<K>], options: Options) -> Bool {
  limit = options.pile_limit else return false
  items.size >= 2 and length_of(items, options.spacing) - options.spacing > limit
}

// The claims' own definition of a lane's empty room, which they check `empty_room` against. Unlike
// that, it doesn't ask whether there's a pile, since each claim decides that for itself.
pub spec fn Load.empty_room_if_piled(self, lane: Int) -> Int {
  if lane == @own_place.lane { @length_ahead } else { 0 }
}

pub spec fn Load.has_slot(self, slot: Slot) -> Bool {
  slot.lane < @targets.size and slot.index <= @targets[slot.lane].track.count()
}

spec fn Load.measures_grabbed(self, items: [Item<K>], spacing: Int) -> Bool {
  item = items.get(@grabbed_index) else return false
  item.key == @grabbed
    and @grabbed_start == length_of(items[..@grabbed_index], spacing)
    and @grabbed_size == item.size
}

// The slot is where the item with this key is now, and the carried items ahead of it in its lane
// have this length.
spec fn is_place_of<K: Key + Copy + Owned>(
  slot: Slot,
  length_ahead: Int,
  key: K,
  keys: Set<K>,
  lanes: [Lane<K>],
  spacing: Int,
) -> Bool {
  lane = lanes.get(slot.lane) else return false
  any index, item in lane.items {
    item.key == key
      and slot.index == lane.items[..index].count(each => not keys.has(each.key))
      and length_ahead == length_of(lane.items[..index].filter(each => keys.has(each.key)), spacing)
  }
}

spec fn Target.describes<K: Key + Copy + Owned>(
  self,
  lane: Lane<K>,
  keys: Set<K>,
  carried_count: Int,
  spacing: Int,
) -> Bool {
  @track.measures(staying(lane, keys), spacing)
    and @has_room == can_hold(lane, staying(lane, keys).size + carried_count)
    and @is_queue == lane.is_queue
}
