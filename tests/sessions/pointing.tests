// Where a pointer sends the gap, when nothing scrolls.
import draglists { Point }
import random
import ../helpers { placement_of }
import ./generators { random_board, random_point, start_drag }
import ./measures { dragged_keys, offsets_for_ends, start_of }

test "the gap is the one that's nearest to the carried items, or a queue's last" (seed: u64) {
  var rng = random.new(seed)
  var board = random_board(edit rng, 0, false)
  options = board.options()
  if not start_drag(edit rng, edit board) { return }
  for _ in 0..40 {
    _ = board.handle(:move(random_point(edit rng)))
    slot = board.slot() else continue
    carried = dragged_keys(board)
    held_at = start_of(placement_of(board, carried[0]).rect, options.axis)

    // Walk down the lane, and note how far each gap would be from the items.
    var start = start_of(board.frame(slot.lane), options.axis) + options.padding
    if board.pile_size() is not none { start += offsets_for_ends(board, slot.lane).0 }
    var distances: List<Int> = [(start - held_at).abs()]
    for item in board.lanes[slot.lane].items {
      if carried.has(item.key) { continue }
      start += item.size + options.spacing
      distances.push((start - held_at).abs())
    }

    if board.lanes[slot.lane].is_queue {
      expect slot.index == distances.size - 1
    } else {
      expect distances.find_min_by(distance => distance) == slot.index
    }
  }
}

test "a pointer that trembles within the slack moves the gap at most once" (
  seed: u64,
  has_window: Bool,
) {
  var rng = random.new(seed)
  var board = random_board(edit rng, 4, has_window)
  if not start_drag(edit rng, edit board) { return }
  var spot = random_point(edit rng)
  for _ in 0..100 {
    spot = Point { x: spot.x + rng.below(9) - 4, y: spot.y + rng.below(9) - 4 }
    var changes = 0
    for _ in 0..8 {
      at = Point { x: spot.x + rng.below(3), y: spot.y + rng.below(3) }
      changes += Int(board.handle(:move(at)) == :gap_moved)
    }

    expect changes <= 1
  }
}
