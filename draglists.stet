// Drags items within and between lists, by pointer or keyboard.

pub module

part definitions, proofs/draglists, proofs/law_terms

import ./core/drag { Drag }
import ./core/drawing
import ./core/keyboard { Cursor }
import ./core/geometry { are_equally_long, is_inside, is_wholly_before, max_length }
import ./core/lanes as lane_rules {
  all_items, are_keys_unique, can_hold, carried, carried_keys, copies, has_key, is_moved,
  is_on_board, keys_of, length_of, move_items, repeated_key, staying,
}
import ./core/layout as screen { Layout }
import ./core/load { Load, are_piled }
import ./core/options as settings
import ./core/pointer { Pointer }
import ./core/pointer_scrolling
import ./core/scroll_limits
import ./core/scrolling
import ./core/still_pointer { Trail }

pub type Axis = geometry.Axis
pub type Coordinate = geometry.Coordinate
pub type Extent = geometry.Extent
pub type Frame = geometry.Frame
pub type Length = geometry.Length
pub type Point = geometry.Point
pub type Position = geometry.Position
pub type Rect = geometry.Rect
pub type Item<K: Key + Copy + Owned> = lane_rules.Item<K>
pub type ItemSize = lane_rules.ItemSize
pub type Lane<K: Key + Copy + Owned> = lane_rules.Lane<K>
pub type Slot = lane_rules.Slot
pub type Scroll = screen.Scroll
pub type Step = keyboard.Step
pub type Options = settings.Options
pub type Placement<K: Key + Copy + Owned> = drawing.Placement<K>

// Something that the user did. An event that makes no sense at the time is ignored.
pub type Event<K: Key + Copy + Owned> =
  // The pointer went down. If it's on an item and then moves, that starts a drag. If the item is in
  // the selection, the whole selection comes along.
  | press(at: Position, selection: List<K>)
  | move(Position)
  // The pointer came up, wherever it last was.
  | release
  // Starts a drag by keyboard. The selection works as it does for a press.
  | pick_up(key: K, selection: List<K>)
  | step(Step)
  // Ends a drag by keyboard.
  | drop
  // Ends any drag, and moves nothing.
  | cancel
  // Something was scrolled, for any reason. Send this between drags too.
  | scrolled(Scroll)

// What an event did.
pub type Outcome<K: Key + Copy + Owned> =
  | nothing
  // An item was pressed and released without being dragged.
  | clicked(K)
  | picked_up
  // `Board.slot` has a new answer.
  | gap_moved
  | dropped(Move<K>)
  // The drag was canceled, or was let go where there was no gap.
  | canceled

// To make a move in your own data, remove `keys` from their lists, and then insert them at `to`, in
// this order. `before` is the item that then follows them, or none if they're last.
pub data Move<K: Key + Copy + Owned> { keys: List<K>, to: Slot, before: K? }

// Why some lanes can't make a board.
pub type Problem<K: Key + Copy + Owned> = repeated_key(K) | too_long

Problem<K: Key + Copy + Owned> is Shown {
  fn text(self) -> Text {
    match self {
      :repeated_key(_) => "two items have the same key"
      :too_long => "the items would be more than {max_length} units long if they shared a lane"
    }
  }
}

// A press that may turn out to be a click or a drag.
type Press<K: Key + Copy + Owned> { key: K, selection: List<K>, pointer: Pointer }

type Gesture<K: Key + Copy + Owned> = idle | pressed(Press<K>) | dragging(Drag<K>)

// Some lanes of items, and the drag that's under way in them. K is the type of an item's key.
pub type Board<K: Key + Copy + Owned> {
  // A drag leaves these alone until it's dropped, so canceling has nothing to undo.
  pub readonly lanes: List<Lane<K>>,
  layout: Layout,
  gesture: Gesture<K> = :idle,
}
  // No item is in two places.
  claim are_keys_unique(@lanes)
  // What's worked out from the lanes and the options is never out of date.
  claim @layout.frames.size == @lanes.size
    and every at, lane in @lanes { @layout.frames[at] == lane.frame }
  claim if @gesture is :dragging(drag) { drag.load.is_from(@lanes, @layout.options) }

pub fn Board.new(take lanes: List<Lane<K>>, options: Options = Options {}) -> Board<K>
    fails Problem<K> {
  claim succeeds == are_valid(old lanes, options)
  claim if succeeds {
    identical(result.lanes, old lanes) and result.options() == options and result.gesture is :idle
  }

  claim if succeeds {
    result.window_scroll() == Point { x: 0, y: 0 }
      and every lane in 0..result.lanes.size { result.lane_scroll(lane) == 0 }
  }

  check_lanes(lanes, options)
  layout = Layout.new(lanes.map(lane => lane.frame), options)
  Board { lanes, layout }
}

// Replaces the lanes, and the options if you give any, as when someone else has edited the board or
// it has been resized. A drag carries on with those of its items that are left, unless the one that
// was grabbed has gone. The keyboard's gap stays at a queue's end if it was sent there. Any other
// stays with that item if it's at the item's own place, however it came to be there, and otherwise
// stays ahead of the items that came after it. Two or more items whose gap would be sent to that
// place in a queue go to the queue's end.
pub fn Board.update(edit self, take lanes: List<Lane<K>>, options: Options? = none) -> Outcome<K>
    fails Problem<K> {
  spec wanted_options = options else old @layout.options

  claim succeeds == are_valid(old lanes, wanted_options)
  claim if succeeds { identical(@lanes, old lanes) } else { identical(self, old self) }
  claim if succeeds {
    @options() == wanted_options and @layout.is_scrolled_as(old @layout)
  }

  // A press or a drag carries on exactly when its item is still there.
  claim if succeeds { @resumes(old self) }
  claim if succeeds {
    if (old self).is_dragging() and not @is_dragging() {
      result is :canceled
    } else {
      @is_change_reported(old self, result)
    }
  }

  new_options = options else @layout.options
  check_lanes(lanes, new_options)

  shown = @slot()
  was_dragging = @is_dragging()
  gesture: Gesture<K> = match @gesture {
    :idle => :idle
    :pressed(press) => if has_key(lanes, press.key) { :pressed(press) } else { :idle }
    :dragging(drag) => if drag.resumed(@lanes, lanes, new_options) is some(next) {
      :dragging(next)
    } else {
      :idle
    }
  }

  layout = @layout.with_frames(lanes.map(lane => lane.frame), new_options)
  self = Board { lanes, layout, gesture }
  if was_dragging and not @is_dragging() { :canceled } else { @change_since(shown) }
}

// Takes the user's next event. After a drop, `lanes` already has the new arrangement.
pub fn Board.handle(edit self, event: Event<K>) -> Outcome<K> {
  // Only a drop changes the lanes. It ends the drag, so there's just one move.
  claim if result is :dropped(move) {
    (old self).leads_to(move, @lanes) and not @is_dragging()
  } else {
    identical(@lanes, old @lanes)
  }

  // Letting go drops the items exactly when there's a gap. Canceling never does.
  claim (result is :dropped(_))
    == ((old self).is_let_go_by(event) and (old self).slot() is not none)

  // No item is lost or doubled, and no lane is overfilled.
  claim every key: K { copies(@lanes, key) == copies(old @lanes, key) }
  claim @lanes.size == old @lanes.size
  claim every at, lane in old @lanes { can_hold(lane, @lanes[at].items.size) }

  // A press takes hold of the item that's showing there, if there is one, and keeps hold of it.
  claim if event is :press(at, selection) and not (old self).is_dragging() {
    @is_pressed_at(at, selection)
  } else {
    @keeps_press_of(old self, event)
  }

  // A drag starts with the item that was pressed or picked up, and its selection. It keeps them,
  // and follows the user until they end it.
  claim (result is :picked_up) == (old self).is_lifted_by(event)
  claim if result is :picked_up {
    (old self).lifts(event, self)
  } else if (old self).is_dragging() and not (old self).is_ended_by(event) {
    (old self).carries_on(event, self) and @is_change_reported(old self, result)
  } else {
    not @is_dragging()
  }

  // A drag that ends without a drop is reported, and a press that ends without a drag is a click.
  claim (result is :canceled) == ((old self).is_ended_by(event) and result is not :dropped(_))
  claim if event is :release and (old self).gesture is :pressed(press) {
    result is :clicked(key) and key == press.key
  } else {
    result is not :clicked(_)
  }

  claim if result is :gap_moved { @is_dragging() }

  // Only a report of scrolling moves the lanes on the screen.
  claim if event is :scrolled(scroll) {
    @has_recorded(scroll, old self) and @options() == (old self).options()
  } else {
    identical(@layout, old @layout)
  }

  match event {
    :press(at, selection) => @press(at, selection)
    :move(at) => @move(at)
    :release => @release()
    :pick_up(key, selection) => @pick_up(key, selection)
    :step(step) => @step(step)
    :drop => if @is_keyboard_drag() { @drop() } else { :nothing }
    :cancel => @cancel()
    :scrolled(scroll) => @scrolled(scroll)
  }
}

pub fn Board.options(self) -> Options { @layout.options }

pub fn Board.is_dragging(self) -> Bool { @gesture is :dragging(_) }

// Where the items would land if they were dropped now, or none if they'd go back.
pub fn Board.slot(self) -> Slot? {
  claim if result is some(slot) { @can_land_at(slot) }

  // A lane is offered exactly when the user asks for it and it has room.
  claim every lane in 0..@lanes.size {
    (result is some(slot) and slot.lane == lane) == (@is_asked_for(lane) and @has_room_in(lane))
  }

  // Within that lane, it's the place that the keys have chosen, or the nearest to a pointer's
  // items. A pointer gets a queue's end.
  claim if result is some(slot) { @is_place_asked_for(slot) }

  :dragging(drag) = @gesture else return none
  drag.slot(@layout)
}

// Where to draw every item, in the order of `lanes`.
pub fn Board.placements(self) -> List<Placement<K>> {
  claim drawing.are_listed(result, all_items(@lanes))
  claim every each in result { @draws(each) }

  // Whatever has changed since the press, a pointer is still on the item that it took hold of.
  claim every each in result { @keeps_hold_of(each) } by { is_under_the_pointer(self, each) }

  :dragging(drag) = @gesture else return drawing.at_rest(@lanes, @layout)
  drawing.during(drag, @lanes, @layout)
}

// The space that has opened at `slot`, if you want to draw it.
pub fn Board.gap(self) -> Rect? {
  claim if @slot() is some(slot) {
    result is some(gap) and @is_gap_at(gap, slot)
  } else {
    result is none
  }

  :dragging(drag) = @gesture else return none
  drag.gap(@layout)
}

// How many items are being carried as a pile, or none if there's no pile.
pub fn Board.pile_size(self) -> Size? {
  claim if @has_pile() and @gesture is :dragging(drag) {
    result is some(count) and count == carried(@lanes, drag.load.keys).size
  } else {
    result is none
  }

  :dragging(drag) = @gesture else return none
  if drag.load.is_pile { drag.load.block.count() } else { none }
}

// What to scroll now. Call this for each frame of a drag, with the time since the last. Nothing has
// scrolled until you send a request back, as `:scrolled(request)`.
pub fn Board.scroll_requests(self, elapsed: Duration) -> List<Scroll> {
  // A pointer scrolls the window no further along its gap's lane than it needs to.
  claim every request in result {
    if request is :window(corner) { @may_scroll_window_to(corner) }
  }

  :dragging(drag) = @gesture else return []
  scrolling.requests(drag, @layout, elapsed)
}

// Where to draw a lane. That's its own frame, unless the window is scrolled.
pub fn Board.frame(self, lane: Size) -> Rect {
  require lane < @lanes.size

  spec own = @lanes[lane].frame

  claim result.x == own.x - @window_scroll().x and result.y == own.y - @window_scroll().y
  claim result.width == own.width and result.height == own.height

  @layout.frame(lane)
}

// How far the window is scrolled, as you last reported it.
pub fn Board.window_scroll(self) -> Point { @layout.window_scroll }

// How far a lane is scrolled, as you last reported it.
pub fn Board.lane_scroll(self, lane: Size) -> Int {
  require lane < @lanes.size

  @layout.lane_scroll(lane)
}

// How far a lane has to be able to scroll. It's greater while the gap makes the lane longer.
pub fn Board.max_scroll(self, lane: Size) -> Int {
  require lane < @lanes.size

  :dragging(drag) = @gesture else return scroll_limits.limit_at_rest(@lanes, lane, @layout)
  scroll_limits.limit_during(drag.load, drag.slot(@layout), @lanes, lane, @layout)
}

fn Board.is_keyboard_drag(self) -> Bool {
  @gesture is :dragging(drag) and drag.steering is :keyboard(_)
}

fn Board.press(edit self, at: Point, selection: [K]) -> Outcome<K> {
  claim if not (old self).is_dragging() { @is_pressed_at(at, selection) }

  // Reaching for the pointer gives up a drag by keyboard, but a second finger disturbs nothing.
  if @is_keyboard_drag() { return @cancel() }
  if @is_dragging() { return :nothing }

  @gesture = :idle
  item = drawing.item_at(at, @lanes, @layout) else return :nothing
  pointer = Pointer.new(at, at.minus(item.rect.corner()))
  @gesture = :pressed(Press { key: item.key, selection, pointer })
  :nothing
}

fn Board.move(edit self, at: Point) -> Outcome<K> {
  if @gesture is :pressed(press) {
    var pointer = press.pointer
    if not pointer.move_to(at, @layout) { return :nothing }
    load = Load.of(@lanes, press.key, press.selection, @layout.options)
      else panic("a pressed item is on the board")
    @gesture = :dragging(Drag { load, steering: :pointer(pointer, Trail.new(@layout)) })
    return :picked_up
  }

  shown = @slot()
  if edit @gesture is :dragging(drag) { drag.move_pointer(at, @layout) }
  @change_since(shown)
}

fn Board.release(edit self) -> Outcome<K> {
  if @gesture is :pressed(press) {
    key = press.key
    @gesture = :idle
    return :clicked(key)
  }

  if @is_keyboard_drag() { :nothing } else { @drop() }
}

fn Board.pick_up(edit self, key: K, selection: [K]) -> Outcome<K> {
  if @is_dragging() { return :nothing }
  load = Load.of(@lanes, key, selection, @layout.options) else return :nothing
  @gesture = :dragging(Drag { steering: :keyboard(Cursor.initial(load)), load })
  :picked_up
}

fn Board.step(edit self, step: Step) -> Outcome<K> {
  shown = @slot()
  if edit @gesture is :dragging(drag) { drag.step(step, @layout) }
  @change_since(shown)
}

fn Board.scrolled(edit self, scroll: Scroll) -> Outcome<K> {
  shown = @slot()
  if edit @gesture is :dragging(drag) { drag.record_scroll(scroll, shown, @layout) }
  @layout.set_scroll(scroll)
  @change_since(shown)
}

fn Board.change_since(self, shown: Slot?) -> Outcome<K> {
  if @slot() == shown { :nothing } else { :gap_moved }
}

fn Board.drop(edit self) -> Outcome<K> {
  slot = @slot() else return @cancel()
  :dragging(drag) = replace(edit @gesture, :idle) else panic("only a drag has a slot")
  keys = carried_keys(@lanes, drag.load.keys)
  move_items(edit @lanes, drag.load.keys, slot)
  before = @lanes[slot.lane].items.get(slot.index + keys.size)?.key
  :dropped(Move { keys, to: slot, before })
}

fn Board.cancel(edit self) -> Outcome<K> {
  was_dragging = @is_dragging()
  @gesture = :idle
  if was_dragging { :canceled } else { :nothing }
}

fn check_lanes<K: Key + Copy + Owned>(lanes: [Lane<K>], options: Options) {
  claim succeeds == are_valid(lanes, options)

  if repeated_key(lanes) is some(key) { fail Problem<K>.repeated_key(key) }

  // Drops could gather every item in one lane, and its end would have to be in range too.
  if 2 * options.padding > max_length { fail Problem<K>.too_long }
  var length = 2 * options.padding - options.spacing
  spec start = length
  for at, lane in lanes {
    invariant length == start + length_of(all_items(lanes[..at]), options.spacing)
    invariant length <= max_length

    for index, item in lane.items {
      invariant length
        == start
          + length_of(all_items(lanes[..at]), options.spacing)
          + length_of(lane.items[..index], options.spacing)
      invariant length <= max_length

      length += item.size + options.spacing
      if length > max_length {
        prove identical(
          all_items(lanes),
          all_items(lanes[..at]) + lane.items + all_items(lanes[at + 1..]),
        )
        prove length_of(lane.items[..index + 1], options.spacing)
          <= length_of(lane.items, options.spacing)
        fail Problem<K>.too_long
      }
    }
  }
}
