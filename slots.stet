// Names what has been entered, in a way that means the same under any version of a form.
import ./answers { StepKey }
import ./forms { Index }
import ./routes { Entry }

// Where a page's entry is kept. A key alone would do within one form, but a later one may repeat
// the step over other lists that use the same ids, and then the key is about someone else.
pub data Slot {
  step: Text,
  items: List<Text> = [],
  // The list that each item is in. This is empty in a draft from before they were recorded.
  lists: List<Text> = [],
}

pub fn Slot.key(self) -> StepKey { StepKey { step: @step, items: @items } }

fn Slot.lacks_lists(self) -> Bool { @lists.is_empty() and not @items.is_empty() }

// Where a draft doesn't say which lists its items were in, they're taken to be this form's.
pub fn with_lists<A: Owned + Copy + Equal>(
  saved: Map<Slot, Entry<A>>,
  index: Index<A>,
) -> Map<Slot, Entry<A>> {
  claim carries_over(saved, result, index)

  Map.of(saved.entry_list(), each => {
    own = index.slot(each.key.key())
    can_move = each.key.lacks_lists() and own.lists.size == own.items.size and not saved.has(own)
    (if can_move { own } else { each.key }, each.value)
  })
}

// Whether each saved entry is still there, and no other is. Only one that lacked its lists may
// move, and only to this form's slot for its page.
pub spec fn carries_over<A: Owned + Copy + Equal>(
  saved: Map<Slot, Entry<A>>,
  entries: Map<Slot, Entry<A>>,
  index: Index<A>,
) -> Bool {
  (every slot, entry in saved {
    identical(entries.get(slot), some(entry))
      or (slot.lists.is_empty()
        and not slot.items.is_empty()
        and identical(entries.get(index.slot(slot.key())), some(entry)))
  })
    and every slot, entry in entries {
      identical(saved.get(slot), some(entry))
        or (slot == index.slot(slot.key())
          and identical(saved.get(Slot { ..slot, lists: [] }), some(entry)))
    }
}
