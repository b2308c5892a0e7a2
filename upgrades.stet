// Opens the drafts that earlier versions of this package wrote.
//
// A draft has no version number. Its format has gained four fields, in this order, and each reads
// as empty from a draft that doesn't have it:
//
// 1. `Slot.lists`, which says whom an entry is about. `with_slot_lists` supplies it.
// 2. `Draft.change`. Without it there's nothing to cancel, which needs no upgrade.
// 3. `Entry.erased`. Without it nothing has been erased, which needs none either.
// 4. `Basis.lists`, which says whom an entry's dependencies were about. `add_basis_lists` supplies
//    it.
import ./answers { StepKey }
import ./bases { Basis }
import ./changes { Change }
import ./forms { Index }
import ./routes { Entry }
import ./slots { Slot }

// Returns a draft's entries in today's format, and brings its change up to date too.
pub fn upgrade<A: Owned + Copy + Equal>(
  saved: Map<Slot, Entry<A>>,
  edit last: Change<A>?,
  index: Index<A>,
) -> Map<Slot, Entry<A>> {
  claim carries_over(saved, result, index)
  claim carries_over_change(old last, last) and last?.is_under_way == (old last)?.is_under_way

  // The slots come first, since a basis's lists are worked out from theirs. A change's slots need
  // nothing, since any draft that has a change already had their lists.
  var entries = with_slot_lists(saved, index)
  add_basis_lists(edit entries, edit last, index)
  entries
}

// Where a slot doesn't say which lists its items were in, they're taken to be this form's.
fn with_slot_lists<A: Owned + Copy + Equal>(
  saved: Map<Slot, Entry<A>>,
  index: Index<A>,
) -> Map<Slot, Entry<A>> {
  claim carries_over(saved, result, index)

  Map.of(saved.entry_list(), each => {
    own = Slot { ..each.key, lists: index.lists_around(each.key.step) }
    can_move =
      predates_slot_lists(each.key) and own.lists.size == own.items.size and not saved.has(own)
    (if can_move { own } else { each.key }, each.value)
  })
}

fn predates_slot_lists(slot: Slot) -> Bool { slot.lists.is_empty() and not slot.items.is_empty() }

// Gives lists to each basis that lacks them, in the entries and in those that the change overwrote.
fn add_basis_lists<A: Owned + Copy + Equal>(
  edit entries: Map<Slot, Entry<A>>,
  edit last: Change<A>?,
  index: Index<A>,
) {
  claim every slot: Slot { is_carried_over((old entries).get(slot), entries.get(slot)) }
  claim carries_over_change(old last, last) and last?.is_under_way == (old last)?.is_under_way

  is_needed = entries.any((_, entry) => predates_basis_lists(entry.based_on))
    or (last is some(change)
      and change.earlier.any(
        (_, earlier) => earlier is some(entry) and predates_basis_lists(entry.based_on)
      ))
  if not is_needed { return }

  var saved = ListsByKey()
  for slot, _ in entries {
    if not slot.lists.is_empty() { saved.get_or_insert(slot.key(), []).push(slot.lists) }
  }

  for _, edit entry in entries { infer_lists(edit entry.based_on, saved, index) }
  if edit last is some(change) {
    for _, edit earlier in change.earlier {
      if edit earlier is some(entry) { infer_lists(edit entry.based_on, saved, index) }
    }
  }
}

pub fn predates_basis_lists<A: Owned + Copy + Equal>(basis: Basis<A>) -> Bool {
  basis.by_key.any((key, _) => is_unplaced(key, basis))
}

// Whether a dependency has items, and the basis doesn't say which lists they're in.
fn is_unplaced<A: Owned + Copy + Equal>(key: StepKey, basis: Basis<A>) -> Bool {
  not key.items.is_empty() and not basis.lists.has(key.step)
}

// For each key in a draft, the lists that it has an entry under. It has more than one if its step
// has moved, and was then answered again.
type ListsByKey = Map<StepKey, List<List<Text>>>

// Where a basis doesn't say which lists a step's answers were about, they're those that the draft
// has all of the same pages under. If that leaves a choice, this form's come first, so as to add no
// mark.
fn infer_lists<A: Owned + Copy + Equal>(edit basis: Basis<A>, saved: ListsByKey, index: Index<A>) {
  claim identical(basis.by_key, old basis.by_key)
  claim predates_basis_lists(old basis) or identical(basis.lists, old basis.lists)

  if not predates_basis_lists(basis) { return }
  unplaced = basis.by_key.keys().filter(key => is_unplaced(key, basis))
  for step, keys in unplaced.group_by(key => key.step) {
    candidates = saved.get(keys[0]) else continue
    fitting = candidates.filter(each => keys.all(key => saved.get(key)?.has(each) == true))
    basis.lists[step] = fitting.first_where(each => each == index.lists_around(step))
      else fitting.first()
      else continue
  }
}

// Whether each saved entry is still there, and no other is. Only one that lacked its lists may
// move, and only to this form's slot for its page.
pub spec fn carries_over<A: Owned + Copy + Equal>(
  saved: Map<Slot, Entry<A>>,
  entries: Map<Slot, Entry<A>>,
  index: Index<A>,
) -> Bool {
  (every slot, entry in saved {
    is_carried_over(some(entry), entries.get(slot))
      or (slot.lists.is_empty()
        and not slot.items.is_empty()
        and is_carried_over(some(entry), entries.get(index.slot(slot.key()))))
  })
    and every slot, entry in entries {
      is_carried_over(saved.get(slot), some(entry))
        or (slot == index.slot(slot.key())
          and is_carried_over(saved.get(Slot { ..slot, lists: [] }), some(entry)))
    }
}

// Whether a change still has just what it overwrote.
pub spec fn carries_over_change<A: Owned + Copy + Equal>(
  saved: Change<A>?,
  now: Change<A>?,
) -> Bool {
  was = saved else return now is none
  change = now else return false
  was.earlier.keys() == change.earlier.keys() and every slot: Slot {
    if was.earlier.get(slot) is some(earlier) {
      change.earlier.get(slot) is some(kept) and is_carried_over(earlier, kept)
    } else {
      not change.earlier.has(slot)
    }
  }
}

// Whether an entry is as it was saved, apart from the lists of one that lacked them.
spec fn is_carried_over<A: Owned + Copy + Equal>(saved: Entry<A>?, now: Entry<A>?) -> Bool {
  was = saved else return now is none
  entry = now else return false
  lists = if predates_basis_lists(was.based_on) { entry.based_on.lists } else { was.based_on.lists }
  identical(entry, Entry { ..was, based_on: Basis { ..was.based_on, lists } })
}
