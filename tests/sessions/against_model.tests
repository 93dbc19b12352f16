// Gives the board and the plain model the same input, and compares their answers.
import draglists { Board, Options, Point }
import random
import ../model { Model }
import ./generators {
  any_event, edited_lanes, random_board, random_key_event, random_options, shared_edits,
}

fn check_against(model: Model, board: Board<Text>) {
  expect board.lanes == model.lanes and board.options() == model.options
  expect board.is_dragging() == model.is_dragging()
  expect board.slot() == model.slot()
  expect board.gap() == model.gap() and board.pile_size() == model.pile_size()
  expect board.placements() == model.placements()
  expect board.window_scroll() == model.window_scroll
  for lane in 0..board.lanes.size {
    expect board.frame(lane) == model.frame(lane)
    expect board.lane_scroll(lane) == (model.lane_scrolls.get(lane) else 0)
    expect board.max_scroll(lane) == model.max_scroll(lane)
  }
}

test "the board agrees with a plain model through a random session" (seed: u64, has_window: Bool) {
  var rng = random.new(seed)
  var board = random_board(edit rng, 4, has_window)
  var model = Model.new(board.lanes, board.options()), pointer = Point { x: 0, y: 0 }
  for _ in 0..120 {
    if rng.below(6) == 0 {
      new_options: Options? = if rng.below(3) == 0 {
        random_options(edit rng, u8(rng.below(9)), rng.below(2) == 0)
      } else {
        none
      }

      lanes = edited_lanes(edit rng, model.lanes, (new_options else model.options).axis)
      expect board.update(lanes, new_options) == model.update(lanes, new_options)
    } else {
      event = any_event(edit rng, board, pointer)
      if event is :press(at, _) | :move(at) { pointer = at }
      expect board.handle(event) == model.handle(event)
    }

    check_against(model, board)
  }
}

test "a drag by keyboard agrees with the plain model through many edits" (seed: u64) {
  var rng = random.new(seed)
  var board = random_board(edit rng, 4, false)
  var model = Model.new(board.lanes, board.options())
  for _ in 0..60 {
    if rng.below(2) == 0 {
      lanes = shared_edits(edit rng, model.lanes)
      expect board.update(lanes) == model.update(lanes, none)
    } else {
      event = random_key_event(edit rng, board)
      expect board.handle(event) == model.handle(event)
    }

    check_against(model, board)
  }
}
