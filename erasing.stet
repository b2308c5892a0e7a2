// Works out what's left of the entries once all that has been taken back is erased.
import ./answers { StepKey }
import ./bases { Basis, has_lists_of, lists_of }
import ./declared { keys_of }
import ./pages { Page }
import ./routes { Entry }
import ./slots { Slot }

// The entries of just these pages, with no earlier values in them.
internal fn entries_on_route<A: Owned + Copy + Equal>(
  entries: Map<Slot, Entry<A>>,
  pages: [Page<A>],
) -> Map<Slot, Entry<A>> {
  proved require pages.all_distinct(page => page.key)
  claim holds_only_the_route(result, pages)
  claim every page in pages { is_kept(page, entries, result) }

  on_route = Set.of(pages.map(page => page.key))
  var kept = Map<Slot, Entry<A>>()
  for at, page in pages {
    invariant holds_only_the_route(kept, pages)
    invariant every slot, _ in kept {
      any earlier in pages[..at] { earlier.slot() == slot }
    }

    invariant every earlier in pages[..at] { is_kept(earlier, entries, kept) }

    slot = page.slot()
    if entries.get(slot) is some(entry) {
      kept[slot] = without_earlier_values(entry, page, on_route)
    }
  }

  kept
}

// The same entry, with no copy of an answer that its page's dependencies no longer have.
fn without_earlier_values<A: Owned + Copy + Equal>(
  entry: Entry<A>,
  page: Page<A>,
  on_route: Set<StepKey>,
) -> Entry<A> {
  claim identical(result.answer, entry.answer)
  claim result.is_current(page) == entry.is_current(page)
  claim holds_only(result, page)
  claim every key in result.erased { on_route.has(key) or key.items.is_empty() }

  // The answers are compared the same way round as in `is_current`, since an app's proof may not
  // see that `==` is symmetric for its type.
  earlier = entry.based_on.by_key
  present = page.dependencies.by_key
  kept = present.filter((key, _) => {
    present.get(key) == earlier.get(key) and not entry.based_on.has_moved(key, page)
  })

  changed = earlier.keys().filter(key => not kept.has(key)) + entry.erased

  // The ids in a key come from lists' answers, so one that's off the route only keeps its step.
  named = changed.map(key => if on_route.has(key) { key } else { StepKey(key.step) })
  lists = lists_of(kept, page.dependency_lists)

  // These steps are for an app whose answers hold floats. See slow/release_with_claim.sh.
  proof if entry.is_current(page) {
    prove every key, _ in present { present.get(key) == earlier.get(key) }
    prove every key, _ in present { kept.has(key) }
    prove changed.is_empty()
    prove every key, answer in present { answer == answer } by {
      if earlier.get(key) is some(other) { equals_itself(answer, other) }
    }

    prove present == kept
  }

  Entry {
    answer: entry.answer,
    based_on: Basis { by_key: kept, lists },
    erased: Set.of(named).keys(),
  }
}

// Whether each entry is one of these pages', holds no answers but its own and that page's present
// dependencies, and names no item of any other page.
internal spec fn holds_only_the_route<A: Owned + Copy + Equal>(
  entries: Map<Slot, Entry<A>>,
  pages: [Page<A>],
) -> Bool {
  every slot, entry in entries {
    (any page in pages { page.slot() == slot and holds_only(entry, page) })
      and every key in entry.erased { key.items.is_empty() or keys_of(pages).has(key) }
  }
}

// Whether all that an entry is based on is among a page's dependencies, and about the same people.
spec fn holds_only<A: Owned + Copy + Equal>(entry: Entry<A>, page: Page<A>) -> Bool {
  has_lists_of(entry.based_on.lists, entry.based_on.by_key, page.dependency_lists)
    and every key, answer in entry.based_on.by_key {
      identical(page.dependencies.by_key.get(key), some(answer))
    }
}

// Whether a page has the same answer or skip as before, if any, which is no more or less current.
spec fn is_kept<A: Owned + Copy + Equal>(
  page: Page<A>,
  before: Map<Slot, Entry<A>>,
  after: Map<Slot, Entry<A>>,
) -> Bool {
  was = before.get(page.slot()) else return after.get(page.slot()) is none
  after.get(page.slot()) is some(entry)
    and identical(entry.answer, was.answer)
    and entry.is_current(page) == was.is_current(page)
}

// A NaN equals nothing, so an answer that equals another holds none.
proof fn equals_itself<A: Owned + Copy + Equal>(answer: A, other: A) {
  require answer == other
  claim answer == answer
}
