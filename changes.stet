// Remembers what a change from the review has overwritten, so that it can be cancelled.
import ./routes { Entry }
import ./slots { Slot }

pub data Change<A: Owned + Copy + Equal> {
  // What the slots that have been written to held when it began. This is none for one that was
  // empty. The other slots are left out, so that a draft doesn't hold every answer twice.
  earlier: Map<Slot, Entry<A>?> = Map(),
  // This is false once the review has been reached again.
  is_under_way: Bool = true,
}

// Call this before writing to a slot.
pub fn Change.remember(edit self, slot: Slot, entries: Map<Slot, Entry<A>>) {
  if not @earlier.has(slot) { @earlier[slot] = entries.get(slot) }
}

// The entries as they were when the change began.
pub fn Change.undone(self, take entries: Map<Slot, Entry<A>>) -> Map<Slot, Entry<A>> {
  claim every slot: Slot { identical(result.get(slot), @began_with(old entries, slot)) }

  for slot, earlier in @earlier {
    if earlier is some(entry) { entries[slot] = entry } else { entries.swap_remove(slot) }
  }

  entries
}

// What a slot held when the change began, given what the slots hold now.
pub spec fn Change.began_with(self, entries: Map<Slot, Entry<A>>, slot: Slot) -> Entry<A>? {
  if @earlier.get(slot) is some(earlier) { earlier } else { entries.get(slot) }
}
