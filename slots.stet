// Names what has been entered, in a way that means the same under any version of a form.
import ./answers { StepKey }
import ./bases { Basis, ListsByKey }
import ./changes { Change }
import ./forms { Index }
import ./routes { Entry }

// Where a page's entry is kept. A key alone would do within one form, but a later one may repeat
// the step over other lists that use the same ids, and then the key is about someone else.
pub data Slot {
  step: Text,
  items: List<Text> = [],
  // The list that each item is in. This is empty in a draft from before they were recorded.
  lists: List<Text> = [],
}

pub fn Slot.key(self) -> StepKey { StepKey { step: @step, items: @items } }

fn Slot.lacks_lists(self) -> Bool { @lists.is_empty() and not @items.is_empty() }

// Where a draft doesn't say which lists its items were in, they're taken to be this form's.
pub fn with_lists<A: Owned + Copy + Equal>(
  saved: Map<Slot, Entry<A>>,
  index: Index<A>,
) -> Map<Slot, Entry<A>> {
  claim carries_over(saved, result, index)

  Map.of(saved.entry_list(), each => {
    own = Slot { ..each.key, lists: index.lists_around(each.key.step) }
    can_move = each.key.lacks_lists() and own.lists.size == own.items.size and not saved.has(own)
    (if can_move { own } else { each.key }, each.value)
  })
}

// Gives lists to the dependencies that a draft has none for, in its entries and in those that its
// change overwrote.
pub fn fill_in_lists<A: Owned + Copy + Equal>(
  edit entries: Map<Slot, Entry<A>>,
  edit last: Change<A>?,
  index: Index<A>,
) {
  claim every slot: Slot { is_carried_over((old entries).get(slot), entries.get(slot)) }
  claim carries_over_change(old last, last) and last?.is_under_way == (old last)?.is_under_way

  is_lacking = entries.any((_, entry) => entry.based_on.lacks_lists())
    or (last is some(change)
      and change.earlier.any((_, entry) => entry?.based_on.lacks_lists() == true))
  if not is_lacking { return }

  var saved = ListsByKey()
  for slot, _ in entries {
    if not slot.lists.is_empty() { saved.get_or_insert(slot.key(), []).push(slot.lists) }
  }

  for _, edit entry in entries { entry.based_on.fill_in_lists(saved, index) }
  if edit last is some(change) {
    for _, edit earlier in change.earlier {
      if edit earlier is some(entry) { entry.based_on.fill_in_lists(saved, index) }
    }
  }
}

// Whether an entry is as it was saved, apart from the lists of one that lacked them.
spec fn is_carried_over<A: Owned + Copy + Equal>(saved: Entry<A>?, now: Entry<A>?) -> Bool {
  was = saved else return now is none
  entry = now else return false
  lists = if was.based_on.lacks_lists() { entry.based_on.lists } else { was.based_on.lists }
  identical(entry, Entry { ..was, based_on: Basis { ..was.based_on, lists } })
}

// Whether each saved entry is still there, and no other is. Only one that lacked its lists may
// move, and only to this form's slot for its page.
pub spec fn carries_over<A: Owned + Copy + Equal>(
  saved: Map<Slot, Entry<A>>,
  entries: Map<Slot, Entry<A>>,
  index: Index<A>,
) -> Bool {
  (every slot, entry in saved {
    is_carried_over(some(entry), entries.get(slot))
      or (slot.lists.is_empty()
        and not slot.items.is_empty()
        and is_carried_over(some(entry), entries.get(index.slot(slot.key()))))
  })
    and every slot, entry in entries {
      is_carried_over(saved.get(slot), some(entry))
        or (slot == index.slot(slot.key())
          and is_carried_over(saved.get(Slot { ..slot, lists: [] }), some(entry)))
    }
}

// Whether a change still has just what it overwrote.
pub spec fn carries_over_change<A: Owned + Copy + Equal>(
  saved: Change<A>?,
  now: Change<A>?,
) -> Bool {
  was = saved else return now is none
  change = now else return false
  was.earlier.keys() == change.earlier.keys() and every slot: Slot {
    if was.earlier.get(slot) is some(earlier) {
      change.earlier.get(slot) is some(kept) and is_carried_over(earlier, kept)
    } else {
      not change.earlier.has(slot)
    }
  }
}
