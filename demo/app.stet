// The demo's state, and how the terminal's events become the board's. Lengths are in cells.
import draglists { Board, Event, Item, Lane, Options, Placement, Point, Rect, Step }
import extra/tui

pub const lane_titles: List<Text> = ["To do", "Doing", "Review", "Done"]
pub const frame_time = 50ms

// A card's key is its text, which has a line for each row inside its border.
pub type App {
  pub readonly board: Board<Text>,
  pub readonly selection: List<Text> = [],
  // The card that the keys act on.
  pub readonly focus: Text,
  pub readonly notice: Text = "",
}

fn lane(
  position: Int,
  cards: [Text],
  capacity: Size? = none,
  is_queue: Bool = false,
) -> Lane<Text> {
  Lane {
    items: cards.map(text => Item<Text> { key: text, size: text.lines().size + 2 }),
    frame: Rect { x: 20 * position, y: 2, width: 18, height: 19 },
    capacity,
    is_queue,
  }
}

pub fn App.new() -> App {
  to_do: List<Text> = [
    "Book the hall",
    "Write the menu:\n- soup\n- two mains\n- pudding",
    "Hire plates",
    "Find a band\nfor the dance",
    "Print tickets",
    "Buy candles",
    "Borrow an urn",
  ]

  lanes = [
    lane(0, to_do),
    lane(1, ["Paint the sign\nand let it dry"], capacity: 3),
    lane(2, ["Check the sums"], capacity: 1),
    lane(3, ["Pick a date"], is_queue: true),
  ]

  // Two one-line cards are carried side by side, and anything longer is a pile.
  options = Options { slack: 0, reach: 3, scroll_edge: 3, scroll_speed: 20, pile_limit: 6 }
  board = Board.new(lanes, options) catch _ { panic("the sample cards are valid") }
  App { board, focus: to_do[0] }
}

// Returns true if the event was one that the demo uses.
pub fn App.take_input(edit self, input: tui.Event) -> Bool {
  match input {
    :mouse(mouse) => @take_mouse(mouse)
    :key(:enter, _) =>
      @send(if @board.is_dragging() { :drop } else { :pick_up(@focus, @selection) })
    :key(:escape, _) => @send(:cancel)
    :key(:char(' '), _) => if not @board.is_dragging() { @toggle(@focus) }
    :key(key, _) => {
      step = step_for(key) else return false
      if @board.is_dragging() { @send(:step(step)) } else { @move_focus(step) }
    }
    else => return false
  }

  true
}

// Call this for each frame of a drag.
pub fn App.tick(edit self) {
  for request in @board.scroll_requests(frame_time) { @send(:scrolled(request)) }
}

table step_for(key: tui.Key) -> Step? {
  :up    => :up
  :down  => :down
  :left  => :left
  :right => :right
  :home  => :home
  :end   => :end
  else   => none
}

fn App.take_mouse(edit self, mouse: tui.MouseEvent) {
  at = Point { x: mouse.column, y: mouse.row }
  match mouse.act {
    :press(:left) => @send(:press(at, @selection))
    :drag(:left) => @send(:move(at))
    :release(some(:left) | none) => @send(:release)
    :scroll_up => @turn_wheel(at, -1)
    :scroll_down => @turn_wheel(at, 1)
    else => {}
  }
}

fn App.send(edit self, event: Event<Text>) {
  match @board.handle(event) {
    :nothing => {}
    :clicked(key) => @toggle(key)
    :picked_up | :gap_moved => @notice = if @board.slot() is some(slot) {
      "{lane_titles[slot.lane]}, position {slot.index + 1}"
    } else {
      "You can't drop that here."
    }
    // A real app would save the move here.
    :dropped(move) => {
      @focus = move.keys[0]
      @selection.clear()
      @finish("Moved {move.keys.size.with_noun("card", "cards")} to {lane_titles[move.to.lane]}.")
      @reveal_focus()
    }
    :canceled => @finish("Put back.")
  }
}

// A lane may be shorter after a drag. A browser would pull its scroll back, and here the app does.
fn App.finish(edit self, notice: Str) {
  @notice = notice
  for lane in 0..@board.lanes.size {
    offset = min(@board.lane_scroll(lane), @board.max_scroll(lane))
    _ = @board.handle(:scrolled(:lane(lane, offset)))
  }
}

fn App.toggle(edit self, key: Str) {
  @focus = key
  if @selection.find(@focus) is some(at) { @selection.remove(at) } else { @selection.push(key) }
}

fn App.turn_wheel(edit self, at: Point, rows: Int) {
  lane = @board.lanes.find_where(each => each.frame.x <= at.x < each.frame.x + each.frame.width)
    else return
  @send(:scrolled(:lane(lane, (@board.lane_scroll(lane) + rows).clamp(0, @board.max_scroll(lane)))))
}

// Moves the focus to the nearest card in a direction, and scrolls that into view.
fn App.move_focus(edit self, step: Step) {
  now = @focused_card()
  candidates = @board.placements().filter(card => match step {
    :up | :home => card.lane == now.lane and card.rect.y < now.rect.y
    :down | :end => card.lane == now.lane and card.rect.y > now.rect.y
    :left => card.lane < now.lane
    :right => card.lane > now.lane
  })

  preference = if step is :home | :end { -1 } else { 1 }
  next = candidates.min_by(
    card => ((card.lane - now.lane).abs(), preference * (card.rect.y - now.rect.y).abs())
  ) else return
  @focus = next.key
  @reveal_focus()
}

fn App.reveal_focus(edit self) {
  card = @focused_card()
  frame = @board.frame(card.lane)
  overhang = card.rect.y + card.rect.height - (frame.y + frame.height)
  offset = @board.lane_scroll(card.lane) + min(card.rect.y - frame.y, max(0, overhang))
  _ = @board.handle(:scrolled(:lane(card.lane, offset)))
}

fn App.focused_card(self) -> Placement<Text> {
  @board.placements().first_where(card => card.key == @focus) else panic("the focus is on a card")
}
