// Names what has been entered, in a way that means the same under any version of a form.
import ./answers { StepKey }

// Where a page's entry is kept. A key alone would do within one form, but a later one may repeat
// the step over other lists that use the same ids, and then the key is about someone else.
pub data Slot {
  step: Text,
  items: List<Text> = [],
  // The list that each item is in. An earlier draft lacks them: see upgrades.stet.
  lists: List<Text> = [],
}

pub fn Slot.key(self) -> StepKey { StepKey { step: @step, items: @items } }
