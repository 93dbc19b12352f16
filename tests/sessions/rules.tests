// Plays events of every kind, and checks the general rules after each.
import draglists { Board, Options }
import random
import ./checks { check_offer, check_outcome, check_redraw, check_scrolling }
import ./generators { one_of, random_board, random_event, random_lanes, random_options }

test "the rules hold through a random session" (seed: u64, has_window: Bool) {
  var rng = random.new(seed)
  var board = random_board(edit rng, 4, has_window)
  for _ in 0..80 {
    before = board
    match rng.below(20) {
      0 => _ = board.update(random_lanes(edit rng, board.options().axis))
      1..=3 => check_scrolling(edit board)
      else => check_outcome(before, board.handle(random_event(edit rng, before)), board)
    }

    check_offer(board)
    check_redraw(board)
  }
}

test "a drag that isn't a pile is just as it is with the limit off" (seed: u64, has_window: Bool) {
  var rng = random.new(seed)
  options = Options { ..random_options(edit rng, 4, has_window), pile_limit: none }
  var plain = Board.new(random_lanes(edit rng, options.axis), options)
  limited = Options { ..options, pile_limit: one_of(edit rng, [0, 100, 400, 700]) }
  var board = Board.new(plain.lanes, limited)
  for _ in 0..80 {
    event = random_event(edit rng, plain)
    expect board.handle(event) == plain.handle(event)
    if board.pile_size() is not none { expect board.handle(:cancel) == plain.handle(:cancel) }
    expect board.placements() == plain.placements() and board.gap() == plain.gap()
    expect board.scroll_requests(1s) == plain.scroll_requests(1s)
    for lane in 0..board.lanes.size { expect board.max_scroll(lane) == plain.max_scroll(lane) }
  }
}
