import random { Rng }

type Demo { app: App = App.new(), session: ui.Session = ui.Session.new((80, 24)) }

fn Demo.screen(edit self) -> Text {
  @session.render((edit provider) => with ui.View = edit provider { show(edit @app) }).text()
}

fn Demo.mouse(edit self, act: tui.MouseAction, column: Int, row: Int) {
  @session.send_event(:mouse(tui.MouseEvent { act, column, row, mods: :plain }))
  _ = @screen()
}

test "two cards are selected and moved by keyboard, past the lanes that lack room" {
  var demo = Demo {}
  demo.session.send_keys(" \u{1b}[B\u{1b}[B \r\u{1b}[C\u{1b}[C\r")
  expect demo.screen().contains("Moved 2 cards to Done.")
  expect demo.app.board.lanes[3].items.map(item => item.key)
    == ["Pick a date", "Book the hall", "Hire plates"]
}

test "a card that's let go over a full lane goes back" {
  var demo = Demo {}
  demo.mouse(:press(:left), 5, 3)
  demo.mouse(:drag(:left), 45, 3)
  expect demo.screen().contains("You can't drop that here.")
  demo.mouse(:release(:left), 45, 3)
  expect demo.screen().contains("Put back.") and demo.screen().contains("To do (7)")
}

test "holding a card at the foot of a lane scrolls it to the end" {
  var demo = Demo {}
  demo.mouse(:press(:left), 65, 3)
  demo.mouse(:drag(:left), 5, 20)
  for _ in 0..20 {
    demo.session.advance(frame_time)
    _ = demo.screen()
  }

  expect demo.screen().contains("To do, position 8") and demo.screen().contains("Borrow an urn")
}

test "clicking another button doesn't drop the card" {
  button: tui.Button = each(:right, :middle, :other(8))
  var demo = Demo {}
  demo.mouse(:press(:left), 5, 3)
  demo.mouse(:drag(:left), 25, 3)
  demo.mouse(:press(button), 25, 3)
  demo.mouse(:release(button), 25, 3)
  demo.mouse(:drag(:left), 65, 3)

  // The oldest terminals don't say which button came up.
  demo.mouse(:release(each(:left, none)), 65, 3)
  expect demo.screen().contains("Moved 1 card to Done.")
}

test "a long selection is carried as a pile, whose top card has the count" {
  var demo = Demo {}
  demo.session.send_keys(" \u{1b}[B \u{1b}[B \r\u{1b}[C")
  screen = demo.screen()
  expect screen.contains("╭ 3 cards ──────*╮") and screen.contains("┃Hire plates")
  expect not screen.contains("Book the hall") and not screen.contains("pudding")

  demo.session.send_keys("\r")
  expect demo.screen().contains("Moved 3 cards to Done.") and not demo.screen().contains("╭ 3")
}

test "a pile follows the mouse, and two short cards aren't one" {
  var demo = Demo {}
  demo.session.send_keys(" \u{1b}[B\u{1b}[B ")
  _ = demo.screen()
  demo.mouse(:press(:left), 5, 3)
  demo.mouse(:drag(:left), 65, 12)
  expect demo.screen().contains("Hire plates") and not demo.screen().contains("╭ 2")

  demo.session.send_event(:key(:escape, :plain))
  demo.mouse(:press(:left), 5, 7)
  demo.mouse(:release(:left), 5, 7)
  demo.mouse(:press(:left), 5, 7)
  demo.mouse(:drag(:left), 8, 12)
  expect demo.screen().lines()[10].contains("╭ 3 cards ──────*╮")
  expect demo.screen().contains("pudding") and not demo.screen().contains("Hire plates")
}

test "Done is headed as a queue, and a card that's let go at its top goes to its end" {
  var demo = Demo {}
  expect demo.screen().contains("Done, a queue (1)") and demo.screen().count("queue") == 1
  demo.mouse(:press(:left), 5, 3)
  demo.mouse(:drag(:left), 65, 2)
  expect demo.screen().contains("Done, position 2")
  demo.mouse(:release(:left), 65, 2)
  expect demo.app.board.lanes[3].items.map(item => item.key) == ["Pick a date", "Book the hall"]
}

fn Demo.drag(edit self, from: (Int, Int), to: (Int, Int)) {
  @mouse(:press(:left), from.0, from.1)
  @mouse(:drag(:left), to.0, to.1)
}

// What the screen has above a lane's frame, and below it.
fn Demo.edges(edit self, lane: Size) -> (Text, Text) {
  frame = @app.board.frame(lane)
  screen = @screen()
  rows = [frame.y - 1, frame.y + frame.height].map(row => screen.lines()[row].pad_end(80))
  cells = rows.map(row => row.char_list()[frame.x..frame.x + frame.width].map(cell => "{cell}"))
  (cells[0].join(""), cells[1].join(""))
}

// "Done" gets this many of the first cards of "To do".
fn with_done(count: Int) -> Demo {
  var demo = Demo {}
  for _ in 0..count {
    demo.drag((5, 3), (65, 11))
    demo.mouse(:release(:left), 65, 11)
  }

  demo
}

// "Done" overflows, and the wheel may have taken it back to its top.
fn with_long_queue() -> Demo {
  var demo = with_done(5)
  for _ in 0..each(0, 3) { demo.mouse(:scroll_up, 65, 11) }
  demo
}

test "a marker shows at the foot of a lane whose gap is below it" {
  var demo = with_long_queue()
  demo.drag((5, 3), (65, 11))
  (head, foot) = demo.edges(3)
  expect foot.contains("▼") and not head.contains("▲")
  demo.mouse(:release(:left), 65, 11)
  expect not demo.screen().contains("▼")
}

test "a marker shows at the head of a lane whose gap is above it" {
  var demo = with_done(6)
  demo.session.send_event(:key(:home, :plain))
  demo.session.send_keys("\r")
  for _ in 0..2 { demo.mouse(:scroll_down, 65, 11) }
  expect not demo.screen().contains("▲")
  demo.mouse(:scroll_down, 65, 11)
  expect demo.edges(3).0.contains("▲")
}

test "a card that's dropped out of sight is scrolled into view, with the focus" {
  var demo = with_long_queue()
  demo.drag((5, 3), (65, 11))
  demo.mouse(:release(:left), 65, 11)
  screen = demo.screen()
  expect screen.lines()[19].ends_with("┃Buy candles     ┃")
  expect screen.lines()[20].ends_with("╰────────────────╯")
}

// Most of these take cards to "To do" or "Done", which have no capacity and so can overflow.
fn Demo.act(edit self, edit rng: Rng) {
  (column, row) = ([5, 5, 25, 65, 65][rng.below(5)], rng.below(24))
  keys = [" ", " ", "\r", "\u{1b}[A", "\u{1b}[B", "\u{1b}[C", "\u{1b}[D"]
  match rng.below(10) {
    0..=2 => @drag(([5, 65][rng.below(2)], 2 + rng.below(19)), (column, row))
    3..=4 => @mouse(:release(:left), column, row)
    5 => for _ in 0..8 {
      @mouse(if row % 2 == 0 { :scroll_up } else { :scroll_down }, column, row)
    }
    6 => @session.advance(frame_time)
    else => @session.send_keys(keys[rng.below(keys.size)])
  }

  _ = @screen()
}

test "a gap that's out of sight always has a marker, and a drop shows the focused card" (
  seed: u64,
) {
  var rng = random.new(seed)
  var demo = with_done(rng.below(7))
  for _ in 0..50 {
    was_dragging = demo.app.board.is_dragging()
    demo.act(edit rng)
    board = copy demo.app.board
    for lane in 0..board.lanes.size {
      frame = board.frame(lane)
      gap = if board.slot()?.lane == lane { board.gap() else frame } else { frame }
      (head, foot) = demo.edges(lane)
      expect head.contains("▲") == (gap.y + gap.height <= frame.y)
      expect foot.contains("▼") == (gap.y >= frame.y + frame.height)
    }

    if was_dragging and demo.app.notice.starts_with("Moved") {
      card = board.placements().first_where(each => each.key == demo.app.focus)
        else panic("the focus is on a card")
      frame = board.frame(card.lane)
      expect frame.y <= card.rect.y and card.rect.y + card.rect.height <= frame.y + frame.height
    }
  }
}
