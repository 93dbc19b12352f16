// A drag that's under way.
import ./keyboard { Step }
import ./lanes { Slot }
import ./layout { Layout }
import ./load { Load }

// The keyboard remembers the slot that was asked for.
pub type Steering = keyboard(Slot)

pub data Drag<K: Key + Copy + Owned> { load: Load<K>, steering: Steering }

// Where the gap is, or none if no lane is on offer.
pub fn Drag.slot(self) -> Slot? {
  match @steering {
    :keyboard(wanted) => @load.offer(wanted)
  }
}

pub fn Drag.step(edit self, step: Step, layout: Layout) {
  :keyboard(wanted) = @steering
  @steering = :keyboard(keyboard.stepped(wanted, step, @load.targets, layout))
}
