// Works out what's left of the entries once all that has been taken back is erased.
import ./declared { Filled, filled, keys_of }
import ./forms { Form }
import ./routes { Entry, Page }
import ./slots { Slot }

// The entries of just these pages, with no earlier values in them.
internal fn entries_on_route<A: Owned + Copy + Equal>(
  entries: Map<Slot, Entry<A>>,
  form: Form<A>,
  pages: [Page<A>],
) -> Map<Slot, Entry<A>> {
  proved require pages.all_distinct(page => page.key)
  claim holds_only_the_route(result, form, pages)
  claim every page in pages { is_kept(page, filled(form, entries), filled(form, result)) }

  on_route = Set.of(pages.map(page => page.key))
  var kept = Map<Slot, Entry<A>>()
  for at, page in pages {
    invariant holds_only_the_route(kept, form, pages)
    invariant every slot, _ in kept {
      any earlier in pages[..at] { form.index.slot(earlier.key) == slot }
    }

    invariant every earlier in pages[..at] {
      is_kept(earlier, filled(form, entries), filled(form, kept))
    }

    slot = form.index.slot(page.key)
    if entries.get(slot) is some(entry) {
      kept[slot] = entry.without_earlier_values(page.dependencies, form.index, on_route)
    }
  }

  kept
}

// Whether each entry is one of these pages', holds no answers but its own and that page's present
// dependencies, and names no item of any other page.
internal spec fn holds_only_the_route<A: Owned + Copy + Equal>(
  entries: Map<Slot, Entry<A>>,
  form: Form<A>,
  pages: [Page<A>],
) -> Bool {
  every slot, entry in entries {
    (any page in pages {
      form.index.slot(page.key) == slot and entry.holds_only(page.dependencies, form.index)
    }) and every key in entry.erased { key.items.is_empty() or keys_of(pages).has(key) }
  }
}

// Whether a page has the same answer or skip as before, if any, which is no more or less current.
spec fn is_kept<A: Owned + Copy + Equal>(
  page: Page<A>,
  before: Filled<A>,
  after: Filled<A>,
) -> Bool {
  was = before.entry(page.key) else return after.entry(page.key) is none
  after.entry(page.key) is some(entry)
    and identical(entry.answer, was.answer)
    and entry.is_current(page.dependencies, after.index)
      == was.is_current(page.dependencies, before.index)
}
