// Where random updates leave the keyboard's gap.
import draglists { Board }
import random
import ../helpers { arrangement, keys }
import ./generators { edited_lanes, key_pool, random_board, random_step, shared_edits }
import ./measures { after_drop, dragged_keys }

fn queue_with(board: Board<Text>, key: Str) -> Size? {
  board.lanes.find_where(lane => lane.is_queue and lane.items.any(item => item.key == key))
}

// The item that would follow the carried ones, if they were dropped now.
fn key_after_gap(take board: Board<Text>) -> Text? {
  if board.handle(:drop) is :dropped(move) { move.before } else { none }
}

test "an item that's picked up and put straight down leaves the lanes as last given" (seed: u64) {
  var rng = random.new(seed)
  var board = random_board(edit rng, 4, false)
  var lanes = board.lanes
  for key in keys(key_pool) {
    _ = board.handle(:pick_up(key, []))
    for _ in 0..rng.below(5) {
      lanes = shared_edits(edit rng, edited_lanes(edit rng, lanes, board.options().axis))
      _ = board.update(lanes)
    }

    _ = board.handle(:drop)
    expect board.lanes == lanes
  }
}

test "a selection that's picked up in a queue and put straight down lands last" (seed: u64) {
  var rng = random.new(seed)
  start = random_board(edit rng, 4, false)
  axis = start.options().axis
  for key in keys(key_pool) {
    var board = copy start
    lane = queue_with(board, key) else continue
    _ = board.handle(:pick_up(key, [key] + keys(key_pool).filter(_ => rng.below(4) == 0)))
    while dragged_keys(board).size >= 2 and queue_with(board, key) == lane {
      if board.slot() is some(slot) { expect slot.lane == lane and key_after_gap(board) is none }
      _ = board.update(shared_edits(edit rng, edited_lanes(edit rng, board.lanes, axis)))
    }
  }
}

test "a gap that was stepped to just ahead of an item stays ahead of it" (seed: u64) {
  var rng = random.new(seed)
  start = random_board(edit rng, 4, false)
  for key in keys(key_pool) {
    var board = copy start
    _ = board.handle(:pick_up(key, []))
    for _ in 0..3 { _ = board.handle(:step(random_step(edit rng))) }
    slot = board.slot() else continue
    chosen = key_after_gap(board) else continue
    if after_drop(board, slot) == arrangement(board) { continue }

    _ = board.update(shared_edits(edit rng, board.lanes))
    left = arrangement(board)[slot.lane]
    is_full = board.lanes[slot.lane].capacity is some(limit) and left.size >= limit
    if arrangement(board).any(list => list.has(key))
        and left.has(chosen)
        and (left.has(key) or not is_full) {
      expect key_after_gap(board) == chosen
    }
  }
}
