// What has to be true of any board, whatever has been done to it.
import draglists { Board, Outcome, Point, Slot }
import ../helpers { arrangement, placement_of, scroll_until_still }
import ./measures { after_drop, dragged_keys, end_of, start_of, staying_in }

pub fn check_outcome(before: Board<Text>, outcome: Outcome<Text>, after: Board<Text>) {
  if outcome is :dropped(move) {
    expect before.slot() == move.to and move.keys == dragged_keys(before)
    expect arrangement(after) == after_drop(before, move.to)
    expect move.before == arrangement(after)[move.to.lane].get(move.to.index + move.keys.size)
  } else {
    expect after.lanes == before.lanes
  }

  expect after.is_dragging() == match outcome {
    :picked_up | :gap_moved => true
    :dropped(_) | :canceled | :clicked(_) => false
    :nothing => before.is_dragging()
  }

  if not after.is_dragging() {
    expect after.placements()
      .all(each => not each.is_dragged and each.offset == Point { x: 0, y: 0 })
  }
}

// The gap has room. Unless there's a pile, everything is drawn where a drop would leave it.
pub fn check_offer(board: Board<Text>) {
  axis = board.options().axis
  slot = board.slot() else return
  lane = board.lanes[slot.lane]
  count = after_drop(board, slot)[slot.lane].size
  expect count == lane.items.size or count <= (lane.capacity else count)

  var dropped = board
  _ = dropped.handle(:release)
  _ = dropped.handle(:drop)
  expect arrangement(dropped) == after_drop(board, slot)
  if board.pile_size() is not none {
    check_pile(board, slot, dropped)
    return
  }

  for each in board.placements() {
    if not each.is_dragged { expect each.rect == placement_of(dropped, each.key).rect }
  }

  landed = dragged_keys(board).map(key => placement_of(dropped, key).rect)
  gap = board.gap() else panic("a slot has a gap")
  last = landed[landed.size - 1]
  expect start_of(gap, axis) == start_of(landed[0], axis)
  expect (gap.x + gap.width, gap.y + gap.height) == (last.x + last.width, last.y + last.height)
}

// The gap is as long as the top item, and the pile lands between the items on either side of it.
fn check_pile(board: Board<Text>, slot: Slot, dropped: Board<Text>) {
  axis = board.options().axis
  gap = board.gap() else panic("a slot has a gap")
  top = board.placements().first_where(each => each.depth == 0) else panic("a pile has a top")
  index = arrangement(board)[top.lane].find(top.key) else panic("an item is in its lane")
  expect end_of(gap, axis) - start_of(gap, axis) == board.lanes[top.lane].items[index].size

  others = staying_in(board, slot.lane)
  ahead = others.filter(each => end_of(each.rect, axis) <= start_of(gap, axis))
  behind = others.filter(each => start_of(each.rect, axis) >= end_of(gap, axis))
  expect arrangement(dropped)[slot.lane]
    == ahead.map(each => each.key) + dragged_keys(board) + behind.map(each => each.key)

  // At the top item's own place, the gap is where that item rests.
  passed = arrangement(board)[top.lane][..index].count(key => not dragged_keys(board).has(key))
  if slot == (Slot { lane: top.lane, index: passed }) {
    var canceled = board
    _ = canceled.handle(:cancel)
    expect gap == placement_of(canceled, top.key).rect
  }
}

// Scrolling comes to an end, and meanwhile the gap only goes one way in each lane.
pub fn check_scrolling(edit board: Board<Text>) {
  first = board.slot()
  slots = ([first] + scroll_until_still(edit board)).filter_map(slot => slot)
  for lane in 0..board.lanes.size {
    indexes = slots.filter(slot => slot.lane == lane).map(slot => slot.index)
    expect indexes.is_sorted() or indexes.reversed().is_sorted()
  }
}

// Some apps report their lanes and offsets again in every frame, which mustn't shake the gap.
pub fn check_redraw(board: Board<Text>) {
  var redrawn = board
  expect redrawn.update(board.lanes, board.options()) == :nothing
  expect redrawn.handle(:scrolled(:window(board.window_scroll()))) == :nothing
  for lane in 0..board.lanes.size {
    expect redrawn.handle(:scrolled(:lane(lane, board.lane_scroll(lane)))) == :nothing
  }

  expect redrawn.gap() == board.gap() and redrawn.placements() == board.placements()
  expect redrawn.scroll_requests(16ms) == board.scroll_requests(16ms)
}
