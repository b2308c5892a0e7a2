// What an answer is based on, in a way that means the same under any version of a form.
// A basis comes from `Page.basis`, and is later compared with the page as it is then.
import json { Json }
import ./answers { StepKey }
import ./pages { Page }

// For some repeated steps, the lists that each repeats over, outermost first.
pub type StepLists = Map<Text, List<Text>>

// The answers of a page's dependencies, and whom they were about.
pub data Basis<A: Owned + Copy + Equal> {
  by_key: Map<StepKey, A>,
  // The lists that those keys' items are in. They're given once for each step, since a page may
  // depend on hundreds of its answers. An earlier draft lacks them: see upgrades.stet.
  lists: StepLists = Map(),
}

pub Basis<A: Json> is Json { omits_defaults = true }

// Picks out the lists that these answers' items are in.
pub fn lists_of<A: Owned + Copy + Equal>(by_key: Map<StepKey, A>, known: StepLists) -> StepLists {
  claim has_lists_of(result, by_key, known)

  var lists = StepLists()
  for key, _ in by_key {
    invariant every step, own in lists { known.get(step) == some(own) }

    // Each key so far that has items has its step's lists.
    invariant every other, _ in by_key {
      _rest.has(other) or other.items.is_empty() or lists.has(other.step)
    }

    if not key.items.is_empty() and not lists.has(key.step) {
      lists[key.step] = copy known[key.step]
    }
  }

  lists
}

// Whether each of these answers is about the same person by both sets of lists.
pub spec fn has_lists_of<A: Owned + Copy + Equal>(
  lists: StepLists,
  by_key: Map<StepKey, A>,
  other: StepLists,
) -> Bool {
  every key, _ in by_key { means_the_same(key, lists, other) }
}

spec fn means_the_same(key: StepKey, lists: StepLists, other: StepLists) -> Bool {
  key.items.is_empty() or (lists.has(key.step) and lists.get(key.step) == other.get(key.step))
}

// Whether a page has just these dependencies, about the same people.
pub spec fn Basis.is_current(self, page: Page<A>) -> Bool {
  page.dependencies.by_key == @by_key and has_lists_of(@lists, @by_key, page.dependency_lists)
}

// Whether an answer is different, gained or lost, or is now about an item of another list.
pub spec fn Basis.has_changed(self, key: StepKey, page: Page<A>) -> Bool {
  page.dependencies.by_key.get(key) != @by_key.get(key)
    or (@by_key.has(key) and not means_the_same(key, @lists, page.dependency_lists))
}

// Whether one of a page's dependencies is about someone else than it was here.
pub fn Basis.has_moved(self, key: StepKey, page: Page<A>) -> Bool {
  claim result == not means_the_same(key, @lists, page.dependency_lists)

  if key.items.is_empty() { return false }
  own = @lists.get(key.step) else return true
  present = page.dependency_lists.get(key.step) else return true
  own != present
}

// The keys of a page's dependencies that have changed.
pub fn Basis.changes_in(self, page: Page<A>) -> List<StepKey> {
  claim result.is_empty() == @is_current(page)
  claim every key: StepKey { result.has(key) == @has_changed(key, page) }

  present = page.dependencies.by_key
  changed_or_added =
    present.keys().filter(key => present.get(key) != @by_key.get(key) or @has_moved(key, page))
  removed = @by_key.keys().filter(key => not present.has(key))
  prove every key, _ in present { present.keys().has(key) }
  prove every key, _ in present {
    if @has_moved(key, page) { changed_or_added.has(key) }
  }

  prove every key, _ in present {
    changed_or_added.has(key) or means_the_same(key, @lists, page.dependency_lists)
  }

  changed_or_added + removed
}
