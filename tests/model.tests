// A slow, plain board, written from README.md and NOTES.md. It's given the same events as the real
// one and never looks at it. To draw a drag, it makes the drop and sees where things end up. For a
// pile, it drops just the grabbed item.
import draglists { Event, Item, Lane, Move, Options, Outcome, Placement, Point, Rect, Slot, Step }

// `aim` is where the pointer last moved to by more than the slack.
data Hand { at: Point, aim: Point, grip: Point }

type Hold = nothing | press(Hand) | pointer(Hand) | keyboard(Slot)

pub type Model {
  pub readonly lanes: List<Lane<Text>>,
  pub readonly options: Options,
  pub readonly lane_scrolls: Map<Int, Int> = Map(),
  pub readonly window_scroll: Point = Point { x: 0, y: 0 },
  hold: Hold = :nothing,
  grabbed: Text = "",
  // During a press this is the selection, and during a drag it's the keys that are carried.
  held: List<Text> = [],
  // The keyboard's gap has been sent to the end of a queue.
  is_queued: Bool = false,
}

pub fn Model.new(lanes: List<Lane<Text>>, options: Options) -> Model { Model { lanes, options } }

pub fn Model.handle(edit self, event: Event<Text>) -> Outcome<Text> {
  shown = @slot()
  match (event, copy @hold) {
    (:cancel, _) | (:press(_, _), :keyboard(_)) => return @cancel()
    (:press(at, selection), :nothing | :press(_)) => @press(at, selection)
    (:move(at), :press(hand)) => if steps_between(at, hand.aim) > @options.slack {
      @lift()
      @hold = :pointer(Hand { ..hand, at, aim: at })
      return :picked_up
    }
    (:move(at), :pointer(hand)) => {
      aim = if steps_between(at, hand.aim) > @options.slack { at } else { hand.aim }
      @hold = :pointer(Hand { ..hand, at, aim })
    }
    (:release, :press(_)) => {
      @hold = :nothing
      return :clicked(@grabbed)
    }
    (:release, :pointer(_)) | (:drop, :keyboard(_)) => return @drop()
    (:pick_up(key, selection), :nothing | :press(_)) => if keys_in(@lanes).has(key) {
      (@grabbed, @held) = (key, selection)
      @lift()
      @start_afresh()
      return :picked_up
    }
    (:step(step), :keyboard(wanted)) => @step(wanted, step)
    (:scrolled(:lane(lane, offset)), _) => if lane < @lanes.size { @lane_scrolls[lane] = offset }
    (:scrolled(:window(corner)), _) => @window_scroll = corner
    else => {}
  }

  if @slot() == shown { :nothing } else { :gap_moved }
}

pub fn Model.update(edit self, lanes: List<Lane<Text>>, options: Options?) -> Outcome<Text> {
  shown = @slot()
  before = copy self
  @lanes = lanes
  @options = options else @options
  @lane_scrolls.retain((lane, _) => lane < lanes.size)
  if not keys_in(lanes).has(@grabbed) { return @cancel() }
  if @is_dragging() { @lift() }
  if @hold is :keyboard(wanted) { @keep_place(wanted, before) }
  if @slot() == shown { :nothing } else { :gap_moved }
}

pub fn Model.is_dragging(self) -> Bool { @hold is :pointer(_) | :keyboard(_) }

pub fn Model.slot(self) -> Slot? {
  wanted = match @hold {
    :nothing | :press(_) => return none
    :pointer(hand) => try @aimed_at(hand)
    :keyboard(slot) => Slot { ..slot, index: @shown_index(slot) }
  }

  if @has_room(wanted.lane) { wanted } else { none }
}

pub fn Model.pile_size(self) -> Size? {
  limit = try @options.pile_limit
  items = @lanes.flat_map(lane => lane.items).filter(item => @held.has(item.key))
  if @is_dragging() and items.size > 1 and @length_of(items) > limit { items.size } else { none }
}

pub fn Model.gap(self) -> Rect? {
  landed = @drawn(try @slot()).filter(each => @held.has(each.key))
  (first, last) = (landed[0].rect, landed[landed.size - 1].rect)
  Rect { ..first, width: last.x + last.width - first.x, height: last.y + last.height - first.y }
}

pub fn Model.placements(self) -> List<Placement<Text>> {
  at_rest = @laid_out(@lanes)
  if not @is_dragging() { return at_rest }
  landed = if @slot() is some(slot) { @drawn(slot) } else { at_rest }
  pile = if @pile_size() is none { [] } else { [@grabbed] + @held.filter(key => key != @grabbed) }
  at_rest.map(rest => {
    is_dragged = @held.has(rest.key)
    depth = pile.find(rest.key)
    drawn_as = if depth is none { rest.key } else { @grabbed }
    var rect = rect_of(landed, drawn_as)
    if is_dragged and @hold is :pointer(hand) {
      lined_up = @laid_out(@after_drop(Slot { lane: 0, index: 0 }))
      (own, grabbed) = (rect_of(lined_up, drawn_as), rect_of(lined_up, @grabbed))
      grip = @grip_of(hand)
      rect = Rect {
        ..rect_of(at_rest, drawn_as),
        x: hand.at.x - grip.x + own.x - grabbed.x,
        y: hand.at.y - grip.y + own.y - grabbed.y,
      }
    }

    offset = Point { x: rect.x - rest.rect.x, y: rect.y - rest.rect.y }
    Placement { ..rest, rect, offset, is_dragged, depth }
  })
}

pub fn Model.frame(self, lane: Size) -> Rect {
  frame = @lanes[lane].frame
  Rect { ..frame, x: frame.x - @window_scroll.x, y: frame.y - @window_scroll.y }
}

pub fn Model.max_scroll(self, lane: Size) -> Int {
  var content = @length_of(@lanes[lane].items)
  if @slot() is some(slot) {
    content = max(content, @empty_room(lane) + @length_of(@shown_lanes(slot)[lane].items))
  }

  frame = @frame(lane)
  max(0, content + 2 * @options.padding - @along(frame.width, frame.height))
}

fn Model.press(edit self, at: Point, selection: List<Text>) {
  @hold = :nothing
  if @window() is some(window) and distance(window, at) > 0 { return }
  lane = @lane_numbers().last_where(each => distance(@frame(each), at) == 0) else return
  for each in @laid_out(@lanes) {
    if each.lane != lane or distance(each.rect, at) > 0 { continue }
    grip = Point { x: at.x - each.rect.x, y: at.y - each.rect.y }
    (@grabbed, @held, @hold) = (each.key, selection, :press(Hand { at, aim: at, grip }))
  }
}

// Works out what's carried, in the board's order.
fn Model.lift(edit self) {
  chosen = if @held.has(@grabbed) { @held } else { [@grabbed] }
  @held = keys_in(@lanes).filter(key => chosen.has(key))
}

fn Model.cancel(edit self) -> Outcome<Text> {
  outcome: Outcome<Text> = if @is_dragging() { :canceled } else { :nothing }
  @hold = :nothing
  outcome
}

fn Model.drop(edit self) -> Outcome<Text> {
  slot = @slot() else return @cancel()
  before = @staying(slot.lane).get(slot.index)?.key
  @lanes = @after_drop(slot)
  @hold = :nothing
  :dropped(Move { keys: @held, to: slot, before })
}

fn Model.staying(self, lane: Size) -> List<Item<Text>> {
  @lanes[lane].items.filter(item => not @held.has(item.key))
}

fn Model.after_drop(self, slot: Slot) -> List<Lane<Text>> {
  var lanes = @lane_numbers().map(lane => Lane { ..@lanes[lane], items: @staying(lane) })
  for item in reverse @lanes.flat_map(lane => lane.items) {
    if @held.has(item.key) { lanes[slot.lane].items.insert(slot.index, item) }
  }

  lanes
}

// The lanes after a drop, in which the grabbed item stands for the whole of a pile.
fn Model.shown_lanes(self, slot: Slot) -> List<Lane<Text>> {
  var lanes = @after_drop(slot)
  if @pile_size() is not none {
    lanes[slot.lane].items.retain(item => item.key == @grabbed or not @held.has(item.key))
  }

  lanes
}

// Where those items are drawn while the gap is at this slot.
fn Model.drawn(self, slot: Slot) -> List<Placement<Text>> {
  var placements = @laid_out(@shown_lanes(slot))
  for edit each in placements {
    room = @empty_room(each.lane)
    if @options.axis == :vertical { each.rect.y += room } else { each.rect.x += room }
  }

  placements
}

fn Model.empty_room(self, lane: Size) -> Int {
  items = @lanes[lane].items
  grabbed = items.find_where(item => item.key == @grabbed) else return 0
  if @pile_size() is none { return 0 }
  items[..grabbed].filter(item => @held.has(item.key)).sum(item => item.size + @options.spacing)
}

fn Model.has_room(self, lane: Size) -> Bool {
  arrivals = @held.count(key => not @lanes[lane].items.any(item => item.key == key))
  limit = @lanes[lane].capacity else return true
  arrivals == 0 or @lanes[lane].items.size + arrivals <= limit
}

fn Model.own_place(self) -> Slot {
  for at, lane in @lanes {
    var index = 0
    for item in lane.items {
      if item.key == @grabbed { return Slot { lane: at, index } }
      if not @held.has(item.key) { index += 1 }
    }
  }

  panic("the grabbed item is on the board")
}

// With two or more items in a queue, it's as if End were then pressed.
fn Model.start_afresh(edit self) {
  own_place = @own_place()
  (@hold, @is_queued) = (:keyboard(own_place), false)
  if @lanes[own_place.lane].is_queue and @held.size > 1 { @step(own_place, :end) }
}

fn Model.shown_index(self, wanted: Slot) -> Size {
  last = @staying(wanted.lane).size
  if @is_queued { last } else { min(wanted.index, last) }
}

// Works out what the keyboard asks for after an update.
fn Model.keep_place(edit self, wanted: Slot, before: Model) {
  lane = wanted.lane
  if @lanes.size != before.lanes.size {
    @start_afresh()
  } else if keys_in([@lanes[lane]]) != keys_in([before.lanes[lane]]) {
    @is_queued = @is_queued and @lanes[lane].is_queue
    if @is_queued { return }
    shown = Slot { lane, index: before.shown_index(wanted) }
    if shown == before.own_place() {
      @start_afresh()
    } else {
      @hold = :keyboard(@kept(shown, before))
    }
  }
}

// The slot that's just ahead of the items that came after `shown`.
fn Model.kept(self, shown: Slot, before: Model) -> Slot {
  lane = shown.lane
  for follower in before.staying(lane)[shown.index..] {
    for at, item in @staying(lane) {
      if item.key == follower.key { return Slot { lane, index: at } }
    }
  }

  Slot { lane, index: @staying(lane).size }
}

// The hand stays on the grabbed item, even if that has shrunk.
fn Model.grip_of(self, hand: Hand) -> Point {
  rect = rect_of(@laid_out(@lanes), @grabbed)
  Point {
    x: min(hand.grip.x, max(0, rect.width - 1)),
    y: min(hand.grip.y, max(0, rect.height - 1)),
  }
}

// Tries every slot of the nearest lane, to see which would move the grabbed item least.
fn Model.aimed_at(self, hand: Hand) -> Slot? {
  var point = hand.aim
  if @window() is some(window) {
    if distance(window, point) > @options.reach { return none }
    point = Point { x: point.x.clamp(0, window.width - 1), y: point.y.clamp(0, window.height - 1) }
  }

  lanes = @lane_numbers().reversed()
  lane = try lanes.min_by(each => distance(@frame(each), point))
  if distance(@frame(lane), point) > @options.reach { return none }
  slots = List.filled_by(@staying(lane).size + 1, index => Slot { lane, index })
  if @lanes[lane].is_queue { return slots.last() }
  grip = @grip_of(hand)
  try slots.min_by(slot => {
    landed = rect_of(@drawn(slot), @grabbed)
    @along(hand.aim.x - grip.x - landed.x, hand.aim.y - grip.y - landed.y).abs()
  })
}

fn Model.step(edit self, wanted: Slot, step: Step) {
  next = @stepped(wanted, step)
  is_within = step is :home | :end or @is_along(step)
  if not is_within and next.lane == wanted.lane { return }
  @is_queued = @lanes[next.lane].is_queue
  @hold = :keyboard(if @is_queued { Slot { ..next, index: wanted.index } } else { next })
}

fn Model.is_along(self, arrow: Step) -> Bool {
  (arrow is :up | :down) == (@options.axis == :vertical)
}

fn Model.stepped(self, wanted: Slot, step: Step) -> Slot {
  last = @staying(wanted.lane).size
  index = @shown_index(wanted)
  is_along = @is_along(step)
  match step {
    :home => Slot { ..wanted, index: 0 }
    :end => Slot { ..wanted, index: last }
    :up | :left if is_along => Slot { ..wanted, index: max(index - 1, 0) }
    :down | :right if is_along => Slot { ..wanted, index: min(index + 1, last) }
    else => {
      var order = @lane_numbers().sorted_by(lane => {
        frame = @frame(lane)
        (@along(frame.y, frame.x), @along(frame.x, frame.y))
      })

      if step is :up | :left { order.reverse() }
      here = order.find(wanted.lane) else panic("the lane is on the board")
      Slot {
        ..wanted,
        lane: order[here + 1..].first_where(lane => @has_room(lane)) else wanted.lane,
      }
    }
  }
}

// Where these lanes' items would rest.
fn Model.laid_out(self, lanes: [Lane<Text>]) -> List<Placement<Text>> {
  var placements = List<Placement<Text>>()
  for at, lane in lanes {
    frame = @frame(at)
    for index, item in lane.items {
      ahead = lane.items[..index].sum(each => each.size) + index * @options.spacing
      start = @options.padding + ahead - (@lane_scrolls.get(at) else 0)
      rect = match @options.axis {
        :vertical => Rect { ..frame, y: frame.y + start, height: item.size }
        :horizontal => Rect { ..frame, x: frame.x + start, width: item.size }
      }

      placements.push(Placement { key: item.key, lane: at, rect })
    }
  }

  placements
}

fn Model.length_of(self, items: [Item<Text>]) -> Int {
  items.sum(item => item.size) + max(0, items.size - 1) * @options.spacing
}

fn Model.along(self, x: Int, y: Int) -> Int {
  if @options.axis == :vertical { y } else { x }
}

fn Model.lane_numbers(self) -> List<Size> { List.filled_by(@lanes.size, lane => Size(lane)) }

fn Model.window(self) -> Rect? {
  @options.window.map(size => Rect { x: 0, y: 0, width: size.width, height: size.height })
}

fn keys_in(lanes: [Lane<Text>]) -> List<Text> {
  lanes.flat_map(lane => lane.items.map(item => item.key))
}

fn rect_of(placements: [Placement<Text>], key: Str) -> Rect {
  placements.first_where(each => each.key == key)?.rect else panic("no such item")
}

fn steps_between(from: Point, to: Point) -> Int { (from.x - to.x).abs() + (from.y - to.y).abs() }

fn distance(rect: Rect, point: Point) -> Int {
  outside(point.x - rect.x, rect.width) + outside(point.y - rect.y, rect.height)
}

// How far a position is from the first or last unit of a stretch that starts at 0.
fn outside(position: Int, length: Int) -> Int {
  if position < 0 { -position } else if position >= length { position - length + 1 } else { 0 }
}
