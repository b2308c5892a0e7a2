// What has been entered for a page.
//
// This is a part of routes, and not a module, since an app that saves drafts has recorded Entry
// under that module's name. If the name changed, its release would stop until it ran `stet accept`.
part of routes

// What was last entered for a step, whether or not that step is on the live route now.
pub data Entry<A: Owned + Copy + Equal> {
  answer: A?,  // This is none if the step was skipped.
  // Its dependencies' answers at the time. Keeping these, and not a flag, catches a change that's
  // made while the entry is set aside, and forgives one that's undone.
  based_on: Basis<A>,
  // The dependencies whose answers at the time have been erased. Nothing can tell whether they've
  // been changed back, so they always count as changed.
  erased: List<StepKey> = [],
}

pub Entry<A: Json> is Json { omits_defaults = true }

internal spec fn Entry.is_current(self, page: Page<A>) -> Bool {
  @based_on.is_current(page) and @erased.is_empty()
}

internal spec fn Entry.has_changed(self, key: StepKey, page: Page<A>) -> Bool {
  @based_on.has_changed(key, page) or @erased.has(key)
}

// The dependencies of its page that have changed since this was entered.
fn Entry.changes_in(self, page: Page<A>) -> List<StepKey> {
  claim result.is_empty() == @is_current(page)
  claim every key: StepKey { result.has(key) == @has_changed(key, page) }

  changed = @based_on.changes_in(page)
  if @erased.is_empty() { changed } else { Set.of(changed + @erased).keys() }
}
