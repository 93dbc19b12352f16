// A drag that's under way.
import ./geometry { Point, Rect }
import ./keyboard { Cursor, Step }
import ./lanes { Lane, Slot, carried_keys }
import ./layout { Layout, Scroll }
import ./load { Load }
import ./options { Options }
import ./pointer { Pointer }
import ./still_pointer { Trail }

pub type Steering = keyboard(Cursor) | pointer(Pointer, Trail)

pub data Drag<K: Key + Copy + Owned> { load: Load<K>, steering: Steering }

// Where the gap is, or none if no lane is on offer.
pub fn Drag.slot(self, layout: Layout) -> Slot? {
  claim if result is some(slot) { @load.has_slot(slot) }
  claim every lane, target in @load.targets {
    (result is some(slot) and slot.lane == lane) == (@asks_for(lane, layout) and target.has_room)
  }

  match @steering {
    :keyboard(cursor) => @load.offer(cursor.wanted(@load.targets))
    :pointer(pointer, _) => pointer.slot(@load, layout)
  }
}

// The space that has opened for the items, if any has.
pub fn Drag.gap(self, layout: Layout) -> Rect? { @gap_at(try @slot(layout), layout) }

pub fn Drag.gap_at(self, slot: Slot, layout: Layout) -> Rect {
  layout.rect(slot.lane, @load.gap_start(slot), @load.displacement - layout.options.spacing)
}

pub fn Drag.step(edit self, step: Step, layout: Layout) {
  :keyboard(cursor) = @steering else return
  @steering = :keyboard(keyboard.stepped(cursor, step, @load.targets, layout))
}

pub fn Drag.move_pointer(edit self, at: Point, layout: Layout) {
  if edit @steering is :pointer(pointer, trail) {
    if pointer.move_to(at, layout) { trail = Trail.new(layout) }
  }
}

// Takes a report of scrolling. `gap` and `layout` are from before it.
pub fn Drag.record_scroll(edit self, scroll: Scroll, gap: Slot?, layout: Layout) {
  if edit @steering is :pointer(pointer, trail) { trail.record(scroll, pointer, gap, layout) }
}

// The same drag over lanes that have changed, or none if the grabbed item has gone.
pub fn Drag.resumed(self, before: [Lane<K>], lanes: [Lane<K>], options: Options) -> Drag<K>? {
  // The load's keys can include some that no item had. An item that arrives with one of those was
  // never picked up.
  held = carried_keys(before, @load.keys)
  load = try Load.of(lanes, @load.grabbed, held, options)
  :keyboard(cursor) = @steering else return Drag { steering: @steering, load }
  Drag { steering: :keyboard(keyboard.resumed(cursor, before, @load, lanes, load)), load }
}

// The claims are written in terms of this definition, which is never compiled.

// The pointer or the keys have chosen this lane, whether or not it has room.
pub spec fn Drag.asks_for(self, lane: Int, layout: Layout) -> Bool {
  match @steering {
    :keyboard(cursor) => cursor.lane == lane
    :pointer(pointer, _) => layout.is_pointed_at(lane, pointer.aim)
  }
}
