// What an answer is based on, in a way that means the same under any version of a form.
import json { Json }
import ./answers { Answers, StepKey }
import ./forms { Index }

// For some repeated steps, the lists that each repeats over, outermost first.
pub type StepLists = Map<Text, List<Text>>

// The answers of a page's dependencies, and whom they were about.
pub data Basis<A: Owned + Copy + Equal> {
  by_key: Map<StepKey, A>,
  // The lists that those keys' items are in. They're given once for each step, since a page may
  // depend on hundreds of its answers. This is empty in a draft from before they were recorded.
  lists: StepLists = Map(),
}

pub Basis<A: Json> is Json { omits_defaults = true }

// The lists that a form has these answers' items in.
pub fn lists_of<A: Owned + Copy + Equal>(by_key: Map<StepKey, A>, index: Index<A>) -> StepLists {
  claim has_lists_of(result, by_key, index)

  var lists = StepLists()
  for key, _ in by_key {
    invariant every step, own in lists { own == index.lists_around(step) }
    invariant every other, _ in by_key {
      _rest.has(other) or other.items.is_empty() or lists.has(other.step)
    }

    if not key.items.is_empty() and not lists.has(key.step) {
      lists[key.step] = copy index.lists_around(key.step)
    }
  }

  lists
}

pub spec fn has_lists_of<A: Owned + Copy + Equal>(
  lists: StepLists,
  by_key: Map<StepKey, A>,
  index: Index<A>,
) -> Bool {
  every key, _ in by_key { means_the_same(key, lists, index) }
}

// Whether a key is about the same person under a form as it is with these lists.
spec fn means_the_same<A: Owned + Copy + Equal>(
  key: StepKey,
  lists: StepLists,
  index: Index<A>,
) -> Bool {
  key.items.is_empty() or lists.get(key.step) == some(index.slot(key).lists)
}

// Whether a page has just these dependencies, about the same people.
pub spec fn Basis.is_current(self, dependencies: Answers<A>, index: Index<A>) -> Bool {
  dependencies.by_key == @by_key and has_lists_of(@lists, @by_key, index)
}

// Whether an answer is different, gained or lost, or is now about an item of another list.
pub spec fn Basis.has_changed(
  self,
  key: StepKey,
  dependencies: Answers<A>,
  index: Index<A>,
) -> Bool {
  dependencies.by_key.get(key) != @by_key.get(key)
    or (@by_key.has(key) and not means_the_same(key, @lists, index))
}

// Whether a key means someone else under this form than it did here.
pub fn Basis.has_moved(self, key: StepKey, index: Index<A>) -> Bool {
  claim result == not means_the_same(key, @lists, index)

  if key.items.is_empty() { return false }
  own = @lists.get(key.step) else return true
  own != index.lists_around(key.step)
}

// The keys of the dependencies that have changed.
pub fn Basis.changes_in(self, dependencies: Answers<A>, index: Index<A>) -> List<StepKey> {
  claim result.is_empty() == @is_current(dependencies, index)
  claim every key: StepKey { result.has(key) == @has_changed(key, dependencies, index) }

  present = dependencies.by_key
  changed_or_added =
    present.keys().filter(key => present.get(key) != @by_key.get(key) or @has_moved(key, index))
  removed = @by_key.keys().filter(key => not present.has(key))
  prove every key, _ in present { present.keys().has(key) }
  prove every key, _ in present {
    if @has_moved(key, index) { changed_or_added.has(key) }
  }

  prove every key, _ in present {
    changed_or_added.has(key) or means_the_same(key, @lists, index)
  }

  changed_or_added + removed
}

pub fn Basis.lacks_lists(self) -> Bool { @by_key.any((key, _) => @lacks_lists_for(key)) }

fn Basis.lacks_lists_for(self, key: StepKey) -> Bool {
  not key.items.is_empty() and not @lists.has(key.step)
}

// For each key in a draft, the lists that it has an entry under. It has more than one if its step
// has moved, and was then answered again.
pub type ListsByKey = Map<StepKey, List<List<Text>>>

// Where a draft doesn't say which lists a step's answers were about, they're those that it has all
// of the same pages under. If that leaves a choice, this form's come first, so as to add no mark.
pub fn Basis.fill_in_lists(edit self, saved: ListsByKey, index: Index<A>) {
  claim identical(@by_key, old @by_key)
  claim (old self).lacks_lists() or identical(@lists, old @lists)

  if not @lacks_lists() { return }
  lacking = @by_key.keys().filter(key => @lacks_lists_for(key))
  for step, keys in lacking.group_by(key => key.step) {
    candidates = saved.get(keys[0]) else continue
    fitting = candidates.filter(each => keys.all(key => saved.get(key)?.has(each) == true))
    @lists[step] = fitting.first_where(each => each == index.lists_around(step))
      else fitting.first()
      else continue
  }
}
