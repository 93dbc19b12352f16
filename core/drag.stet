// A drag that's under way.
import ./geometry { Rect }
import ./keyboard { Step }
import ./lanes { Slot }
import ./layout { Layout }
import ./load { Load }

// The keyboard remembers the slot that was asked for.
pub type Steering = keyboard(Slot)

pub data Drag<K: Key + Copy + Owned> { load: Load<K>, steering: Steering }

// Where the gap is, or none if no lane is on offer.
pub fn Drag.slot(self) -> Slot? {
  match @steering {
    :keyboard(wanted) => @load.offer(wanted)
  }
}

// The space that the items would fill if they were dropped now.
pub fn Drag.gap(self, layout: Layout) -> Rect? {
  slot = try @slot()
  layout.rect(slot.lane, @load.gap_start(slot), @load.block.length() - layout.options.spacing)
}

pub fn Drag.step(edit self, step: Step, layout: Layout) {
  :keyboard(wanted) = @steering
  @steering = :keyboard(keyboard.stepped(wanted, step, @load.targets, layout))
}
